import ./point { Vector, at, mm }
import ./sketches { Degrees }
import ./slow_geometry { distance_to_shape, places_on }
import ./shape { Shape }

type Across = Int where -15 <= it <= 15

// The proof is about `passes_through`, so this holds it to arcs as the other tests draw them.
test "an arc that's found to be within reach is so when it's measured" (
  start: Degrees,
  sweep: Degrees,
  is_clockwise: Bool,
  others: (Across, Across, Across, Across),
) {
  center = at(10.0, 10.0)
  ends = [start, start + sweep].map(degrees => {
    angle = F64(degrees).to_radians()
    (center.vector() + Vector { x: angle.cos(), y: angle.sin() } * 1e6).point()
  })

  arc = Piece.arc(Arc { from: ends[0], to: ends[1], center, is_clockwise })
  spine = [(others.0, others.1), (others.2, others.3)].map(((x, y)) => {
    at(10.0 + F64(x) / 10.0, 10.0 + F64(y) / 10.0)
  })

  for corners in [spine, ends] {
    for tenths in 0..=25 {
      reach = tenths * mm(0.1)
      if not is_within(arc, reach, corners) { continue }
      expect places_on(arc, 24).all(place => distance_to_shape(place, Shape(corners, reach)) <= 1.0)
    }
  }
}

test "a line is within reach to the nanometer" {
  line = Piece.line(at(0.0, 1.0), at(5.0, 2.0))
  corners = [at(0.0, 0.0), at(5.0, 0.0)]
  expect is_within(line, mm(2.0), corners) and not is_within(line, mm(2.0) - 1, corners)
}
