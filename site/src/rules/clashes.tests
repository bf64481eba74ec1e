import ./point { Vector }
import ./sketches { board_of }

fn obstacles(board: Board, limits: Limits = Limits {}) -> List<Obstacle> {
  find(board, limits).map(clash => clash.obstacle)
}

test "traces may run at exactly the clearance, and clash once it's raised" {
  board = board_of([[(5.0, 5.0), (20.0, 5.0)], [(5.0, 5.55), (20.0, 5.55)]])
  expect obstacles(board) == []
  expect obstacles(board, Limits { clearance: 0.31 }) == [:trace(1), :trace(0)]
}

test "a clash names the segment that runs into a part" {
  var board = board_of([[(5.0, 5.0), (10.0, 5.0), (20.0, 15.0)]])
  board.add_disc("a via", :via, (15.0, 10.5), 0.3)
  expect find(board, Limits {}) == [Clash { trace: 0, segment: 1, obstacle: :part(4) }]
}

test "a trace may touch its own pad, but not another's" {
  var board = board_of([[(5.0, 5.0), (20.0, 5.0)]])
  board.add_block("its own", :pad, (5.0, 5.0), (1.0, 1.0), trace: 0)
  expect obstacles(board) == []
  board.add_block("a spare", :pad, (20.0, 5.0), (1.0, 1.0))
  expect obstacles(board) == [:part(5)]
}

test "the board's edge needs its clearance too" {
  expect obstacles(board_of([[(5.0, 0.4), (20.0, 0.4)]])) == [:part(0)]
}

test "square corners and small jogs are fine, but a spike or a loop is a clash" {
  expect obstacles(board_of([[(5.0, 5.0), (9.0, 5.0), (9.0, 5.1), (12.0, 5.1), (12.0, 9.0)]])) == []
  expect obstacles(board_of([[(5.0, 5.0), (9.0, 5.0), (9.0, 5.0), (12.0, 5.0)]])) == []
  expect obstacles(board_of([[(5.0, 5.0), (15.0, 5.0), (5.0, 7.0)]])) == [:itself, :itself]
  looped = board_of([[(5.0, 5.0), (15.0, 5.0), (15.0, 9.0), (10.0, 9.0), (10.0, 2.0)]])
  expect find(looped, Limits {}).map(clash => clash.segment) == [0, 3]
}

// These are in steps of 0.3 mm, so that the corners are often a pitch or two apart.
type Near = Int where 0 <= it <= 20
type Scribble = List<(Near, Near)> where 2 <= it.size <= 7

// A pitch is a trace's width and the clearance. What's near a bend is left out by design.
test "any route that comes back too close to itself, five pitches on, is a clash" (
  scribble: Scribble,
  limits: Limits,
) {
  board = board_of([scribble.map(((x, y)) => (10.0 + 0.3 * F64(x), 10.0 + 0.3 * F64(y)))])
  pitch = (limits.get(:trace_width) + limits.get(:clearance)) * 1e6
  corners = board.traces[0].corners().map(corner => corner.vector())
  var places = List<(Vector, F64)>(), gone = 0.0
  for i in 1..corners.size {
    step = corners[i] - corners[i - 1]
    for sixteenth in 0..=16 {
      share = F64(sixteenth) / 16.0
      places.push((corners[i - 1] + step * share, gone + step.length() * share))
    }

    gone += step.length()
  }

  comes_back = places.any(((first, start)) => {
    places.any(
      ((second, end)) => end - start > 5.0 * pitch and (second - first).length() < pitch - 5.0
    )
  })

  if comes_back { expect obstacles(board, limits).has(:itself) }
}
