// Areas of a board, and the test of whether two of them keep their distance.
//
// Floating-point code proposes a direction in which the two lie apart, and a small check in whole
// numbers decides. So a slip in the first can refuse shapes that are clear, but can't pass shapes
// that are too close.
import ./enclosure
import ./exact { Direction, Place, Step }
import ./path { Piece }
import ./point { Distance, Point, Vector, allowance }

part shape_lemmas

// Everything within `radius` of the convex polygon that has these corners, in order round it. One
// corner makes a disc, and two make a straight length of copper with round ends.
pub type Shape {
  pub readonly corners: List<Point>,
  pub readonly radius: Distance,
  // The box round the corners, which settles most pairs of shapes at once.
  pub readonly low: Point,
  pub readonly high: Point,
}
  claim every corner in @corners {
    @low.x <= corner.x <= @high.x and @low.y <= corner.y <= @high.y
  }

pub fn Shape.new(take corners: List<Point>, radius: Distance) -> Shape {
  require not corners.is_empty()
  claim result.corners == corners and result.radius == radius

  var low = corners[0], high = corners[0]
  for corner in corners {
    low = Point { x: min(low.x, corner.x), y: min(low.y, corner.y) }
    high = Point { x: max(high.x, corner.x), y: max(high.y, corner.y) }
  }

  Shape { corners, radius, low, high }
}

// Whether a place is in the box round the corners, or on its edge.
pub fn Shape.has_in_box(self, place: Point) -> Bool {
  @low.x <= place.x <= @high.x and @low.y <= place.y <= @high.y
}

const unit = 1_000_000

type Component = Int where -unit <= it <= unit

// A vector in millionths, which is a direction if its length is at most one.
data Heading { x: Component, y: Component }

fn Heading.is_direction(self) -> Bool { @x * @x + @y * @y <= unit * unit }

// How far a point lies in this direction, in millionths of a nanometer.
fn Heading.reach(self, point: Point) -> Int { @x * point.x + @y * point.y }

// A point is in a shape if there's no direction in which it lies beyond the shape.
pub spec fn Shape.covers(self, point: Point) -> Bool {
  every heading: Heading {
    if heading.is_direction() {
      any corner in @corners {
        heading.reach(point) <= heading.reach(corner) + @radius * unit
      }
    }
  }
}

// The copper of a piece of trace with this radius is inside the shape, give or take the allowance.
pub spec fn Shape.encloses(self, piece: Piece, radius: Distance) -> Bool {
  piece.is_within(@radius - radius + allowance, @corners)
}

pub fn Shape.has_inside(self, piece: Piece, radius: Distance) -> Bool {
  claim if result { @encloses(piece, radius) }

  reach = Distance.of(@radius - radius + allowance) else return false
  enclosure.is_within(piece, reach, @corners)
}

// A point lies on a line if there's no direction in which it lies beyond both of the line's ends.
pub spec fn lies_on(point: Point, from: Point, to: Point) -> Bool {
  every heading: Heading {
    heading.reach(point) <= max(heading.reach(from), heading.reach(to))
  }
}

pub spec fn distance_squared(p: Point, q: Point) -> Int {
  (q.x - p.x) * (q.x - p.x) + (q.y - p.y) * (q.y - p.y)
}

// This is what clearance means: no point of one shape is nearer than `gap` to a point of the other.
pub spec fn are_apart(a: Shape, b: Shape, gap: Distance) -> Bool {
  opaque

  every p: Point {
    every q: Point {
      if a.covers(p) and b.covers(q) { distance_squared(p, q) >= gap * gap }
    }
  }
}

// Whether a place is exactly on the line from `from` to `to`, which includes its ends.
pub fn is_between(from: Point, place: Point, to: Point) -> Bool {
  claim result == exact.is_straight(from, place, to)
  claim if result { lies_on(place, from, to) }

  (x, y) = (place.x - from.x, place.y - from.y)
  (next_x, next_y) = (to.x - place.x, to.y - place.y)
  if x * next_y != y * next_x or x * next_x + y * next_y < 0 { return false }
  proof going_straight_on_is_lying_on(from, place, to)
  true
}

// On a slant, this may refuse shapes that are clear by less than a thousandth of a millimeter.
pub fn is_clear(a: Shape, b: Shape, gap: Distance) -> Bool {
  claim if result { are_apart(a, b, gap) and are_apart(b, a, gap) }

  if boxes_heading(a, b, gap) is some(axis) {
    proof separated_shapes_are_apart(axis, a, b, gap)
    return true
  }

  heading = proposed_heading(a, b)
  if not separates(heading, a, b, gap) { return false }

  // A gap between the corners in one direction is a gap between all of the shapes' points.
  proof separated_shapes_are_apart(heading, a, b, gap)
  true
}

// For two rectangles this is exact, even from corner to corner.
pub fn are_boxes_clear(a: Shape, b: Shape, gap: Distance) -> Bool {
  claim if result { are_apart(a, b, gap) and are_apart(b, a, gap) }

  across = max(max(b.low.x - a.high.x, a.low.x - b.high.x) - a.radius - b.radius, 0)
  down = max(max(b.low.y - a.high.y, a.low.y - b.high.y) - a.radius - b.radius, 0)
  if across * across + down * down < gap * gap { return false }
  proof apart_as_their_boxes(a, b, across, down, gap)
  true
}

// Whether the box round a line is `gap` clear of the shape's own. That's so for most of a large
// board's segments, and this saves making a Shape for each.
pub fn Shape.is_far_from(self, from: Point, to: Point, radius: Distance, gap: Distance) -> Bool {
  claim if result { are_apart(self, Shape([from, to], radius), gap) }

  proof apart_along_an_axis(self, Shape([from, to], radius), gap)
  needed = @radius + gap + radius
  min(from.x, to.x) - @high.x >= needed
    or @low.x - max(from.x, to.x) >= needed
    or min(from.y, to.y) - @high.y >= needed
    or @low.y - max(from.y, to.y) >= needed
}

fn separates(heading: Heading, a: Shape, b: Shape, gap: Distance) -> Bool {
  needed = (a.radius + gap + b.radius) * unit
  heading.is_direction()
    and a.corners.all(p => b.corners.all(q => heading.reach(q) - heading.reach(p) >= needed))
}

// A direction in which even the shapes' boxes are far enough apart, if there's one.
fn boxes_heading(a: Shape, b: Shape, gap: Distance) -> Heading? {
  claim if result is some(axis) { separates(axis, a, b, gap) }

  needed = a.radius + gap + b.radius
  if b.low.x - a.high.x >= needed { return Heading { x: unit, y: 0 } }
  if a.low.x - b.high.x >= needed { return Heading { x: -unit, y: 0 } }
  if b.low.y - a.high.y >= needed { return Heading { x: 0, y: unit } }
  if a.low.y - b.high.y >= needed { return Heading { x: 0, y: -unit } }
  none
}

// Two convex shapes lie farthest apart along the shortest line between them.
fn proposed_heading(a: Shape, b: Shape) -> Heading {
  forward = shortest_way(from: a, to: b)
  backward = shortest_way(from: b, to: a)
  way = if forward.length() <= backward.length() { forward } else { -backward }
  scaled = way.unit() * F64(unit)
  Heading { x: scaled.x.to_int_clamped(-unit, unit), y: scaled.y.to_int_clamped(-unit, unit) }
}

// The shortest way from a corner of one shape to an edge of the other.
fn shortest_way(from: Shape, to: Shape) -> Vector {
  var shortest = Vector { x: F64.infinity(), y: 0.0 }
  for corner in from.corners {
    start = corner.vector()
    for i, edge_start in to.corners {
      edge_end = to.corners[(i + 1) % to.corners.size]
      way = start.nearest_on(edge_start.vector(), edge_end.vector()) - start
      if way.dot(way) < shortest.dot(shortest) { shortest = way }
    }
  }

  shortest
}
