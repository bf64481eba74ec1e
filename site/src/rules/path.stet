// The center line of a finished trace, as lines and arcs.
import math { tau }
import ./exact { Place, step }
import ./point { Distance, Point }

// It's clockwise as the board is seen from above.
pub data Arc { from: Point, to: Point, center: Point, is_clockwise: Bool }

pub type Piece = line(from: Point, to: Point) | arc(Arc)

pub fn Arc.radius(self) -> F64 { @center.distance_to(@from) }

// The angle that the arc turns through, in radians.
pub fn Arc.sweep(self) -> F64 {
  (start, end) = (@from.vector() - @center.vector(), @to.vector() - @center.vector())
  clockwise = end.dot(start.turned_right()).atan2(end.dot(start))
  (if @is_clockwise { clockwise } else { -clockwise }).floor_mod(tau)
}

pub fn Piece.start(self) -> Point {
  match self {
    :line(from, _) => from
    :arc(arc) => arc.from
  }
}

pub fn Piece.end(self) -> Point {
  match self {
    :line(_, to) => to
    :arc(arc) => arc.to
  }
}

pub fn Piece.length(self) -> F64 {
  match self {
    :line(from, to) => from.distance_to(to)
    :arc(arc) => arc.radius() * arc.sweep()
  }
}

// The arc's two ends, in clockwise order.
pub fn Arc.ends(self) -> (Point, Point) {
  if @is_clockwise { (@from, @to) } else { (@to, @from) }
}

// Rounding can leave an arc's ends at slightly different distances from its center, so this takes
// in every distance between the two.
pub spec fn Arc.passes_through(self, place: Place) -> Bool {
  (start, end) = (step(@center, @ends().0), step(@center, @ends().1))
  (way, scale) = (place.seen_from(@center), place.parts * place.parts)
  (is_past_start, is_before_end) = (start.cross(way) >= 0, way.cross(end) >= 0)
  is_under_half_a_turn = start.cross(end) > 0
  min(start.squared(), end.squared()) * scale <= way.squared()
    and way.squared() <= max(start.squared(), end.squared()) * scale
    and (if is_under_half_a_turn {
      is_past_start and is_before_end
    } else {
      is_past_start or is_before_end
    })
}

pub spec fn Piece.passes_through(self, place: Place) -> Bool {
  opaque

  match self {
    :line(from, to) => place.is_beside(from, to, 0)
    :arc(arc) => arc.passes_through(place)
  }
}

// All of the piece is at most `reach` from the convex polygon that has these corners.
pub spec fn Piece.is_within(self, reach: Int, corners: [Point]) -> Bool {
  opaque

  every place: Place {
    if @passes_through(place) { place.is_within(reach, corners) }
  }
}

// What's near a polygon whose corners are beside a line is near that line.
pub proof fn within_both_reaches(
  piece: Piece,
  reach: Int,
  corners: [Point],
  aside: Distance,
  from: Point,
  to: Point,
) {
  require piece.is_within(reach, corners)
  require every corner in corners { exact.place_of(corner).is_beside(from, to, aside) }
  claim piece.is_within(reach + aside, [from, to])

  prove every place: Place {
    if piece.passes_through(place) { place.is_within(reach + aside, [from, to]) }
  } by {
    exact.within_both_reaches(place, reach, corners, aside, from, to)
  }
}

// The point is within `radius` of the center line, so it's copper if a trace has that radius.
pub spec fn Piece.has_copper_at(self, point: Point, radius: Int) -> Bool {
  opaque

  any center: Place {
    @passes_through(center) and center.seen_from(point).is_at_most(radius * center.parts)
  }
}

pub spec fn line_between(from: Point, to: Point) -> [Piece] {
  if from == to { [] } else { [Piece.line(from, to)] }
}

// An unbroken run of pieces, each of which starts where the one before it ends.
pub type Path {
  pub readonly start: Point,
  pub readonly end: Point,
  pub readonly pieces: List<Piece>,
}
  claim if @pieces.is_empty() {
    @end == @start
  } else {
    @pieces[0].start() == @start and @pieces[@pieces.size - 1].end() == @end
  }
  claim every i in 1..@pieces.size { @pieces[i].start() == @pieces[i - 1].end() }

pub fn Path.new(start: Point) -> Path { Path { start, end: start, pieces: [] } }

pub spec fn Path.arcs(self) -> [Arc] {
  @pieces.flat_map(piece => if piece is :arc(arc) { [arc] } else { [] })
}

pub fn Path.line_to(edit self, to: Point) {
  claim @start == old @start and @end == to and @arcs() == old @arcs()
  claim @pieces == old @pieces + line_between(old @end, to)

  if to == @end { return }
  @pieces.push(:line(from: @end, to))
  @end = to
}

// Goes straight to the start of the arc, and then round it.
pub fn Path.add_arc(edit self, arc: Arc) {
  claim @start == old @start and @end == arc.to and @arcs() == old @arcs() + [arc]
  claim @pieces == old @pieces + line_between(old @end, arc.from) + [Piece.arc(arc)]

  @line_to(arc.from)
  @pieces.push(:arc(arc))
  @end = arc.to
}

// In whole nanometers.
pub fn Path.length(self) -> Int { point.rounded(@pieces.sum(piece => piece.length())) }
