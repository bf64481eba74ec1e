// The center line of a finished trace, as lines and arcs.
import math { tau }
import ./point { Point }

// It's clockwise as the board is seen from above.
pub data Arc { from: Point, to: Point, center: Point, is_clockwise: Bool }

pub type Piece = line(from: Point, to: Point) | arc(Arc)

pub fn Arc.radius(self) -> F64 { @center.distance_to(@from) }

// The angle that the arc turns through, in radians.
pub fn Arc.sweep(self) -> F64 {
  (start, end) = (@from.vector() - @center.vector(), @to.vector() - @center.vector())
  clockwise = end.dot(start.turned_right()).atan2(end.dot(start))
  (if @is_clockwise { clockwise } else { -clockwise }).floor_mod(tau)
}

pub fn Piece.start(self) -> Point {
  match self {
    :line(from, _) => from
    :arc(arc) => arc.from
  }
}

pub fn Piece.end(self) -> Point {
  match self {
    :line(_, to) => to
    :arc(arc) => arc.to
  }
}

pub fn Piece.length(self) -> F64 {
  match self {
    :line(from, to) => from.distance_to(to)
    :arc(arc) => arc.radius() * arc.sweep()
  }
}

// An unbroken run of pieces, each of which starts where the one before it ends.
pub type Path {
  pub readonly start: Point,
  pub readonly end: Point,
  pub readonly pieces: List<Piece>,
}
  claim if @pieces.is_empty() {
    @end == @start
  } else {
    @pieces[0].start() == @start and @pieces[@pieces.size - 1].end() == @end
  }
  claim every i in 1..@pieces.size { @pieces[i].start() == @pieces[i - 1].end() }

pub fn Path.new(start: Point) -> Path { Path { start, end: start, pieces: [] } }

pub spec fn Path.arcs(self) -> [Arc] {
  @pieces.flat_map(piece => if piece is :arc(arc) { [arc] } else { [] })
}

pub fn Path.line_to(edit self, to: Point) {
  claim @start == old @start and @end == to and @arcs() == old @arcs()

  if to == @end { return }
  @pieces.push(:line(from: @end, to))
  @end = to
}

// Goes straight to the start of the arc, and then round it.
pub fn Path.add_arc(edit self, arc: Arc) {
  claim @start == old @start and @end == arc.to and @arcs() == old @arcs() + [arc]

  @line_to(arc.from)
  @pieces.push(:arc(arc))
  @end = arc.to
}

// In whole nanometers.
pub fn Path.length(self) -> Int { point.rounded(@pieces.sum(piece => piece.length())) }
