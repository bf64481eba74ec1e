import ./point { Point, at }

fn level(corners: [Point], radius: F64) -> Profile {
  shape = Shape(corners.list(), point.mm(radius))
  Profile(shape, Vector { x: 0.0, y: 0.0 }, Vector { x: 1.0, y: 0.0 }, Vector { x: 0.0, y: 1.0 })
}

test "a disc meets another along a chord, and misses one that's just at the gap" {
  disc = level([at(0.0, 0.0)], 1.0)
  expect too_close(disc, level([at(10.0, 3.0)], 2.0), 2e6) == Span { from: 6e6, to: 14e6 }
  expect too_close(disc, level([at(10.0, 5.0)], 2.0), 2e6) is none
}

type Tenths = Int where -40 <= it <= 40
type Corners = List<(Tenths, Tenths)> where 1 <= it.size <= 3

fn shape_of(corners: Corners, shifted_by: F64) -> Shape {
  places = corners.map(((x, y)) => at(F64(x) / 10.0 + shifted_by / 1e6, F64(y) / 10.0))
  Shape(places, point.mm(0.2))
}

test "the clearance test passes just outside a span, and fails just inside it" (
  moving: Corners,
  fixed: Corners,
) {
  obstacle = shape_of(fixed, 0.0)
  found = too_close(level(shape_of(moving, 0.0).corners, 0.2), level(obstacle.corners, 0.2), 0.35e6)
  if found is some(span) {
    for (end, outward) in [(span.from, -1e4), (span.to, 1e4)] {
      expect shape.is_clear(shape_of(moving, end + outward), obstacle, 350_000)
      expect not shape.is_clear(shape_of(moving, end - outward), obstacle, 350_000)
    }
  } else {
    for step in -20..=20 {
      expect shape.is_clear(shape_of(moving, F64(step) * 0.4e6), obstacle, 350_000)
    }
  }
}
