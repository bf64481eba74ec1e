// Slides one shape along a line, to find where it's too close to another. This is floating-point
// code, so it only tells the search where to look.
import ./point { Vector }
import ./shape { Shape }

// From one distance along the line to another.
pub data Span { from: F64, to: F64 }

// A corner, the step from it to the next, and a unit vector at right angles to that step.
data Edge { start: Vector, step: Vector, normal: Vector }

// A shape as it's seen from the line, with x along the line and y out from it.
pub type Profile { edges: List<Edge>, radius: F64 }

pub fn Profile.new(shape: Shape, origin: Vector, forward: Vector, out: Vector) -> Profile {
  corners = shape.corners.map(corner => {
    way = corner.vector() - origin
    Vector { x: way.dot(forward), y: way.dot(out) }
  })

  edges = List.filled_by(corners.size, i => {
    step = corners[(i + 1) % corners.size] - corners[i]
    Edge { start: corners[i], step, normal: step.unit().turned_right() }
  })

  Profile { edges, radius: F64(shape.radius) }
}

// How far out its first corner is. That's enough to put nearer shapes roughly first.
pub fn Profile.nearness(self) -> Int { point.rounded(@edges[0].start.y) }

// How far `moving` would have slid while it was within `gap` of `fixed`. Both are convex, so that's
// one unbroken span. It's none if they never come that close.
pub fn too_close(moving: Profile, fixed: Profile, gap: F64) -> Span? {
  reach = moving.radius + gap + fixed.radius

  // At each end of the span, a corner of one shape is just within reach of a corner or an edge of
  // the other.
  var span = Span { from: F64.infinity(), to: -F64.infinity() }
  for mover in moving.edges {
    for fixture in fixed.edges {
      (x, y) = (fixture.start.x - mover.start.x, fixture.start.y - mover.start.y)
      if y.abs() < reach {
        span.take_in(x, give_or_take: (reach * reach - y * y).sqrt())
      }

      span.take_in_sides(x, y, fixture, 1.0, reach)
      span.take_in_sides(x, y, mover, -1.0, reach)
    }
  }

  if span.from < span.to { span } else { none }
}

fn Span.take_in(edit self, x: F64, give_or_take: F64 = 0.0) {
  @from = min(@from, x - give_or_take)
  @to = max(@to, x + give_or_take)
}

// Lays an edge forward or backward from (x, y), and takes in the places on the line that are
// `reach` to either side of it.
fn Span.take_in_sides(edit self, x: F64, y: F64, edge: Edge, direction: F64, reach: F64) {
  if edge.step.y == 0.0 { return }
  for aside in [reach, -reach] {
    share = -(y + edge.normal.y * aside) / edge.step.y
    if 0.0 <= share * direction <= 1.0 { @take_in(x + edge.normal.x * aside + edge.step.x * share) }
  }
}
