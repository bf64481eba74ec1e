// One fold of a meander. It leaves a stretch of trace, turns over and comes back to it.
//
//                 .--.         crest
//        .-.      |  |         legs, once it's higher than two radii
//     --'   '--  -'  '-        rise and fall
//
// Every arc has the same radius, so a low fold is a gentle ripple and never a sharp kink.
import math { pi }
import ./path { Arc, Path, Piece, line_between }
import ./point { Distance, Vector }
import ./shape { Shape }

pub type Side = left | right

// A place for a fold on a trace. It's four radii long, and `middle` is on the trace.
pub data Slot {
  trace: Size,
  stretch: Size,
  middle: Vector,
  forward: Vector,
  radius: F64,
  trace_radius: Distance,
}

pub type Fold {
  pub readonly slot: Slot,
  pub readonly side: Side,
  // From the trace's center line to the crest's.
  pub readonly height: F64,
  pub readonly rise: Arc,
  pub readonly crest: Arc,
  pub readonly fall: Arc,
  // The fold's copper is all inside these two. The foot holds the rise and the fall, and the body
  // holds the legs and the crest.
  pub readonly foot: Shape,
  pub readonly body: Shape,
}

pub fn Fold.new(slot: Slot, side: Side, height: F64) -> Fold {
  radius = slot.radius
  bend_height = min(height / 2.0, radius)
  bend_width = (bend_height * (2.0 * radius - bend_height)).sqrt()
  leg_top = height - bend_height
  is_clockwise = side == :right

  rise = Arc {
    from: slot.place(side, -2.0 * bend_width, 0.0),
    to: slot.place(side, -bend_width, bend_height),
    center: slot.place(side, -2.0 * bend_width, radius),
    is_clockwise,
  }

  crest = Arc {
    from: slot.place(side, -bend_width, leg_top),
    to: slot.place(side, bend_width, leg_top),
    center: slot.place(side, 0.0, height - radius),
    is_clockwise: not is_clockwise,
  }

  fall = Arc {
    from: slot.place(side, bend_width, bend_height),
    to: slot.place(side, 2.0 * bend_width, 0.0),
    center: slot.place(side, 2.0 * bend_width, radius),
    is_clockwise,
  }

  // The body is a capsule, which lies flat under a ripple and stands upright in a fold with legs.
  spread = bend_width - bend_height
  spine = [slot.place(side, -spread, bend_height), slot.place(side, spread, leg_top)]
  body = Shape(spine, point.rounded(bend_height) + slot.trace_radius)
  foot = Shape([rise.from, rise.to, fall.from, fall.to], slot.trace_radius)
  Fold { slot, side, height, rise, crest, fall, foot, body }
}

fn Slot.place(self, side: Side, along: F64, out: F64) -> point.Point {
  rightward = if side == :right { out } else { -out }
  (@middle + @forward * along + @forward.turned_right() * rightward).point()
}

pub fn Slot.shares_stretch_with(self, other: Slot) -> Bool {
  // Such folds are let off part of the clearance, so this mustn't take in any others.
  claim result == ((@trace, @stretch) == (other.trace, other.stretch))

  @trace == other.trace and @stretch == other.stretch
}

// How much longer a fold makes its trace.
pub fn added_length(radius: F64, height: F64) -> F64 {
  if height >= 2.0 * radius { return 2.0 * height + (2.0 * pi - 8.0) * radius }
  angle = (1.0 - height / (2.0 * radius)).acos()
  4.0 * radius * (angle - angle.sin())
}

pub fn Fold.added_length(self) -> F64 { added_length(@slot.radius, @height) }

pub spec fn Fold.arcs(self) -> [Arc] { [@rise, @crest, @fall] }

// The crest, and the legs if it has any.
pub spec fn Fold.upper_pieces(self) -> [Piece] {
  line_between(@rise.to, @crest.from) + [Piece.arc(@crest)] + line_between(@crest.to, @fall.from)
}

pub spec fn Fold.pieces(self) -> [Piece] {
  [Piece.arc(@rise)] + @upper_pieces() + [Piece.arc(@fall)]
}

pub spec fn Fold.is_inside_outline(self) -> Bool {
  opaque

  @foot.encloses(:arc(@rise), @slot.trace_radius)
    and @foot.encloses(:arc(@fall), @slot.trace_radius)
    and every piece in @upper_pieces() { @body.encloses(piece, @slot.trace_radius) }
}

pub fn Fold.fits_outline(self) -> Bool {
  claim if result { @is_inside_outline() }

  radius = @slot.trace_radius
  @foot.has_inside(:arc(@rise), radius)
    and @body.has_inside(:line(from: @rise.to, to: @crest.from), radius)
    and @body.has_inside(:arc(@crest), radius)
    and @body.has_inside(:line(from: @crest.to, to: @fall.from), radius)
    and @foot.has_inside(:arc(@fall), radius)
}

pub fn Fold.has_legs(self) -> Bool { @rise.to != @crest.from or @crest.to != @fall.from }

pub fn Fold.first_leg(self) -> Shape { Shape([@rise.to, @crest.from], @slot.trace_radius) }

pub fn Fold.second_leg(self) -> Shape { Shape([@crest.to, @fall.from], @slot.trace_radius) }

pub fn Fold.add_to(self, edit path: Path) {
  claim path.start == old path.start and path.arcs() == old path.arcs() + @arcs()
  claim path.pieces == old path.pieces + line_between(old path.end, @rise.from) + @pieces()
  claim path.end == @fall.to

  path.add_arc(@rise)
  path.add_arc(@crest)
  path.add_arc(@fall)
}

pub fn Fold.path(self) -> Path {
  var path = Path(@rise.from)
  @add_to(edit path)
  path
}
