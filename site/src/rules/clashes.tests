import ./point { Vector }
import ./sketches { board_of }

fn obstacles(board: Board, limits: Limits = Limits {}) -> List<Obstacle> {
  find(board, limits).map(clash => {
    :route(_, _, obstacle) = clash else panic("these boards have only one trace with pads")
    obstacle
  })
}

test "traces may run at exactly the clearance, and clash once it's raised" {
  board = board_of([[(5.0, 5.0), (20.0, 5.0)], [(5.0, 5.55), (20.0, 5.55)]])
  expect obstacles(board) == []
  expect obstacles(board, Limits { clearance: 0.31 }) == [:trace(1), :trace(0)]
}

test "a clash names the segment that runs into a part" {
  var board = board_of([[(5.0, 5.0), (10.0, 5.0), (20.0, 15.0)]])
  board.add_disc("a via", :via, (15.0, 10.5), 0.3)
  expect find(board, Limits {}) == [:route(trace: 0, segment: 1, obstacle: :part(4))]
}

test "a trace may touch its own pad, but not another's" {
  var board = board_of([[(5.0, 5.0), (20.0, 5.0)]])
  board.add_block("its own", :pad, (5.0, 5.0), (1.0, 1.0), trace: 0)
  expect obstacles(board) == []
  board.add_block("a spare", :pad, (20.0, 5.0), (1.0, 1.0))
  expect obstacles(board) == [:part(5)]
}

test "the board's edge needs its clearance too" {
  expect obstacles(board_of([[(5.0, 0.4), (20.0, 0.4)]])) == [:part(0)]
}

test "square corners and small jogs are fine, but a spike or a loop is a clash" {
  expect obstacles(board_of([[(5.0, 5.0), (9.0, 5.0), (9.0, 5.1), (12.0, 5.1), (12.0, 9.0)]])) == []
  expect obstacles(board_of([[(5.0, 5.0), (9.0, 5.0), (9.0, 5.0), (12.0, 5.0)]])) == []
  expect obstacles(board_of([[(5.0, 5.0), (15.0, 5.0), (5.0, 7.0)]])) == [:itself, :itself]
  looped = board_of([[(5.0, 5.0), (15.0, 5.0), (15.0, 9.0), (10.0, 9.0), (10.0, 2.0)]])
  expect find(looped, Limits {}) == [:route(0, 0, :itself), :route(0, 3, :itself)]
}

// Places on a route, each with how far along the route it is.
fn places_along(trace: Trace, per_segment: Size) -> List<(Vector, F64)> {
  corners = trace.corners().map(corner => corner.vector())
  var places = List<(Vector, F64)>(), gone = 0.0
  for i in 1..corners.size {
    step = corners[i] - corners[i - 1]
    for part in 0..=per_segment {
      share = F64(part) / F64(per_segment)
      places.push((corners[i - 1] + step * share, gone + step.length() * share))
    }

    gone += step.length()
  }

  places
}

// These are in steps of 0.3 mm, so that the corners are often a pitch or two apart.
type Near = Int where 0 <= it <= 20
type Scribble = List<(Near, Near)> where 2 <= it.size <= 7

// A pitch is a trace's width and the clearance. What's near a bend is left out by design.
test "any route that comes back too close to itself, five pitches on, is a clash" (
  scribble: Scribble,
  limits: Limits,
) {
  board = board_of([scribble.map(((x, y)) => (10.0 + 0.3 * F64(x), 10.0 + 0.3 * F64(y)))])
  pitch = (limits.get(:trace_width) + limits.get(:clearance)) * 1e6
  places = places_along(board.traces[0], 16)
  comes_back = places.any(((first, start)) => {
    places.any(
      ((second, end)) => end - start > 5.0 * pitch and (second - first).length() < pitch - 5.0
    )
  })

  if comes_back { expect obstacles(board, limits).has(:itself) }
}

type GridSteps = Int where 1 <= it <= 4

// Within a pitch, a trace is too close to itself or touches, so the signal can cut across.
test "any route with a shortcut of under a pitch, which saves over half the way, is a clash" (
  scribble: Scribble,
  scale: GridSteps,
  limits: Limits,
) {
  step = 0.1 * F64(scale)
  board = board_of([scribble.map(((x, y)) => (10.0 + step * F64(x), 10.0 + step * F64(y)))])
  pitch = (limits.get(:trace_width) + limits.get(:clearance)) * 1e6
  places = places_along(board.traces[0], 16)
  has_shortcut = places.any(((first, start)) => {
    places.any(((second, end)) => (second - first).length() + 5.0 < min(pitch, (end - start) / 2.0))
  })

  if has_shortcut { expect obstacles(board, limits).has(:itself) }
}

type Slope = Int where -17 <= it <= 17
type Strides = List<(Near, Slope)> where 1 <= it.size <= 7

// Slopes are in tenths, and 1.7 is just under 60 degrees.
test "a route that keeps within 60 degrees of one heading never clashes with itself" (
  strides: Strides,
  limits: Limits,
) {
  var corners: List<(F64, F64)> = [(10.0, 15.0)]
  for (forward, slope) in strides {
    (x, y) = corners[corners.size - 1]
    corners.push((x + 0.05 * F64(forward), y + 0.005 * F64(forward * slope)))
  }

  expect obstacles(board_of([corners]), limits) == []
}

test "a U with cut corners may have its arms at exactly the clearance" {
  board = board_of([[(5.0, 5.0), (9.0, 5.0), (9.2, 5.2), (9.2, 5.4), (9.0, 5.6), (5.0, 5.6)]])
  expect obstacles(board, Limits { clearance: 0.35 }) == []
  expect obstacles(board, Limits { clearance: 0.351 }).has(:itself)
}
