// A straight stretch of trace, from one turn to the next, and how its folds have to lie on it.
import ./board { Trace }
import ./exact
import ./fold { Fold }
import ./offset { Offset }
import ./path { Path, Piece }
import ./point { Distance, Point, allowance }
import ./shape { Shape }

pub data Stretch { from: Point, to: Point }

// A trace without the bends at which it goes straight on. What's left is its stretches, each of
// which may take in several segments of its route.
pub type Straightened { pub readonly trace: Trace }

pub fn Straightened.new(route: Trace) -> Straightened {
  Straightened { trace: route.straightened() }
}

pub fn Straightened.stretch_count(self) -> Int { @trace.segment_count() }

// The corners are the start, the turns and then the end.
pub fn Straightened.corner(self, index: Int) -> Point { @trace.corner(index) }

pub fn Straightened.stretch(self, index: Int) -> Stretch {
  Stretch { from: @corner(index), to: @corner(index + 1) }
}

pub fn Straightened.is_stretch_clear_of(
  self,
  index: Int,
  shape: Shape,
  radius: Distance,
  gap: Distance,
) -> Bool {
  @trace.is_segment_clear_of(index, shape, radius, gap)
}

pub fn Stretch.length(self) -> F64 { @from.distance_to(@to) }

pub fn Stretch.copper(self, radius: Distance) -> Shape { Shape([@from, @to], radius) }

// How far along the stretch a point is, times the stretch's length.
pub fn Stretch.along(self, point: Point) -> Int { Offset(@from, @to).dot(Offset(@from, point)) }

pub fn Stretch.has_beside(self, point: Point, reach: Distance) -> Bool {
  claim result == exact.place_of(point).is_beside(@from, @to, reach)

  line = Offset(@from, @to)
  aside = i128(line.cross(Offset(@from, point)))
  line.squared() > 0
    and 0 <= @along(point) <= line.squared()
    and aside * aside <= i128(reach) * reach * line.squared()
}

// Where two folds meet, rounding can start the second a nanometer before the first one's end.
fn Stretch.goes_forward(self, from: Point, to: Point) -> Bool {
  spec way = exact.step(from, to)
  claim result == (exact.step(@from, @to).dot(way) >= 0 or way.is_at_most(allowance))

  @along(from) <= @along(to) or Offset(from, to).is_at_most(allowance)
}

// The fold leaves the stretch and comes back to it further on, and its foot is between the two.
pub spec fn Stretch.carries(self, fold: Fold) -> Bool {
  opaque

  exact.place_of(fold.rise.from).is_beside(@from, @to, allowance)
    and exact.place_of(fold.fall.to).is_beside(@from, @to, allowance)
    and @along(fold.rise.from)
      < @along(fold.rise.to)
      < @along(fold.fall.from)
      < @along(fold.fall.to)
}

pub fn Stretch.can_carry(self, fold: Fold) -> Bool {
  claim result == @carries(fold)

  @has_beside(fold.rise.from, allowance)
    and @has_beside(fold.fall.to, allowance)
    and @along(fold.rise.from)
      < @along(fold.rise.to)
      < @along(fold.fall.from)
      < @along(fold.fall.to)
}

// Unless `a` starts after `b` does, it has ended by then.
pub spec fn Stretch.waits_for(self, a: Fold, b: Fold) -> Bool {
  opaque

  if @along(a.rise.from) <= @along(b.rise.from) { @goes_forward(a.fall.to, b.rise.from) }
}

pub fn Stretch.are_in_turn(self, a: Fold, b: Fold) -> Bool {
  claim result == (@waits_for(a, b) and @waits_for(b, a))

  (a_start, b_start) = (@along(a.rise.from), @along(b.rise.from))
  (a_start > b_start or @goes_forward(a.fall.to, b.rise.from))
    and (b_start > a_start or @goes_forward(b.fall.to, a.rise.from))
}

// No place on the fold's center line is further than this from the stretch.
pub spec fn Stretch.keeps_within(self, fold: Fold, reach: Int) -> Bool {
  opaque

  every piece in fold.pieces() { piece.is_within(reach, [@from, @to]) }
}

// One allowance is for the fold's outline, and the other for the lines and arcs inside that.
pub fn Stretch.keeps_low(self, fold: Fold, highest: Distance) -> Bool {
  claim if result and fold.is_inside_outline() { @keeps_within(fold, highest + 2 * allowance) }

  radius = fold.slot.trace_radius
  @has_outline_beside(fold.foot, radius, highest)
    and @has_outline_beside(fold.body, radius, highest)
}

fn Stretch.has_outline_beside(self, outline: Shape, radius: Distance, highest: Distance) -> Bool {
  claim if result {
    every piece: Piece {
      if outline.encloses(piece, radius) { piece.is_within(highest + 2 * allowance, [@from, @to]) }
    }
  }

  reach = Distance.of(highest + allowance - (outline.radius - radius)) else return false
  if not outline.corners.all(corner => @has_beside(corner, reach)) { return false }
  prove every piece: Piece {
    if outline.encloses(piece, radius) { piece.is_within(highest + 2 * allowance, [@from, @to]) }
  } by {
    path.within_both_reaches(
      piece,
      outline.radius - radius + allowance,
      outline.corners,
      reach,
      @from,
      @to,
    )
  }

  true
}

// The piece is a line that stays on the stretch, and goes forward along it.
pub spec fn Stretch.leads(self, piece: Piece) -> Bool {
  opaque

  :line(from, to) = piece else return false
  @has_beside(from, allowance) and @has_beside(to, allowance) and @goes_forward(from, to)
}

// Goes on to the end of the stretch, by way of these folds.
pub fn Stretch.add_to(self, edit path: Path, folds: [Fold]) {
  proved require path.end == @from
  proved require every fold in folds { @carries(fold) }
  proved require every i in 1..folds.size {
    @along(folds[i - 1].rise.from) <= @along(folds[i].rise.from)
      and @waits_for(folds[i - 1], folds[i])
  }

  claim path.start == old path.start and path.end == @to
  claim path.arcs() == old path.arcs() + folds.flat_map(fold => fold.arcs())
  claim path.pieces.size >= old path.pieces.size
    and path.pieces[..old path.pieces.size] == old path.pieces
  claim every piece in path.pieces[old path.pieces.size..] {
    @leads(piece) or any fold in folds { fold.pieces().has(piece) }
  }

  for done, fold in folds {
    invariant path.end == if done == 0 { @from } else { folds[done - 1].fall.to }
    invariant path.pieces.size >= old path.pieces.size
      and path.pieces[..old path.pieces.size] == old path.pieces
    invariant every piece in path.pieces[old path.pieces.size..] {
      @leads(piece) or any own in folds { own.pieces().has(piece) }
    }

    prove if path.end != fold.rise.from { @leads(:line(from: path.end, to: fold.rise.from)) } by {
      unfold @carries(fold)
    }

    fold.add_to(edit path)
  }

  prove if path.end != @to { @leads(:line(from: path.end, to: @to)) }
  path.line_to(@to)
}
