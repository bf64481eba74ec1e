import ./board { Bend, Board }
import ./exercises { Exercise }
import ./limits { Limits, Thousandths }
import ./point
import ./search { missing_mm, packed_count }
import ./sketches { Bends, Nudges, Percent, Vias, board_of, nudged, tangle }
import ./tuner

// How far each gap is from its usual place, in hundredths of a millimeter.
type Gaps = List<Shift> where 1 <= it.size <= 4
type Shift = Int where 0 <= it <= 300

test "a trace never has twice the folds that the gaps in a wall would need" (
  gaps: Gaps,
  used: Percent,
) {
  set_time_limit(300s)

  // A full fold adds 2.68 mm. Beside the wall there's only room for ripples of 0.3 mm.
  needed = 2.68 * F64(gaps.size * used) / 100.0
  var board = board_of([[(5.0, 10.0), (35.0, 10.0)], [(5.0, 28.0), (35.0 + needed, 28.0)]])
  board.add_block("the lower wall", :chip, (20.0, 11.5), (36.0, 2.0))
  starts = List.filled_by(gaps.size, i => 8.0 + 6.0 * F64(i) + F64(gaps[i]) / 100.0)
  var left = 2.0
  for right in starts + [38.0] {
    board.add_block("the upper wall", :chip, ((left + right) / 2.0, 8.275), (right - left, 2.0))
    left = right + 1.55
  }

  layout = tuner.tune(board, Limits {}).layout
  expect missing_mm(layout) == [0.0, 0.0]
  expect F64(layout.folds.size) < 2.0 * (needed / 2.68).ceil()
}

fn expect_tidy(board: Board, limits: Limits) {
  var effort = Effort()
  (plain, finished) =
    (search.fold_every_trace(board, limits, edit effort), tuner.tune(board, limits).layout)
  for trace in 0..board.traces.size {
    (before, after) = (plain.folds_of(trace).size, finished.folds_of(trace).size)
    if packed_count(finished, trace) is some(fewer) { expect after == 0 or 2 * fewer > after }
    if still_missing(plain, trace) > negligible {
      expect finished.path(trace).length() >= plain.path(trace).length()
    } else {
      expect still_missing(finished, trace).abs() <= negligible
      expect finished.path(trace) == plain.path(trace) or 2 * after <= before
    }
  }
}

test "on any board, folds are halved if packing can do that, or else stay, and no length is lost" (
  routes: (Bends, Bends, Bends),
  vias: Vias,
  limits: Limits,
) {
  set_time_limit(300s)
  expect_tidy(tangle([routes.0, routes.1, routes.2], vias), limits)
}

type Spacing = Int where 20 <= it <= 60
type Height = Int where 10 <= it <= 35

test "on a given board with its bends moved, folds are halved or else stay, and no length is lost" (
  exercise: Exercise,
  nudges: Nudges,
  spacing: Spacing,
  height: Height,
) {
  set_time_limit(300s)
  var board = exercise.board()
  if exercise == :memory_bus {
    board.traces[0].bends = [(10.5, 13.0), (14.5, 4.4), (16.0, 3.0), (41.0, 3.0), (45.5, 11.0)].map(
      ((x, y)) => Bend(point.at(x, y))
    )
  }

  limits = Limits {
    fold_gap: Thousandths.units(10 * spacing),
    fold_height: Thousandths.units(100 * height),
  }

  expect_tidy(nudged(board, nudges), limits)
}

test "the room that ripples leave goes to a neighbor that was short" {
  // Both need 5.2 mm. There's room for one row of ripples between them, and only T0 has a gap.
  var board = board_of([
    [(5.0, 10.0), (35.0, 10.0)],
    [(5.0, 10.9), (35.0, 10.9)],
    [(5.0, 28.0), (40.2, 28.0)],
  ])
  for x in [7.0, 18.6, 30.2] { board.add_block("over T0", :chip, (x, 8.5), (10.0, 2.0)) }
  board.add_block("under T1", :chip, (20.0, 12.4), (36.0, 2.0))
  var effort = Effort()
  rippled = search.in_file_order(board)
  expect rippled.folds_of(0).size > 10 and missing_mm(rippled)[1] > 1.0
  tidied = tidy(backstop.finish(rippled, edit effort), edit effort)
  expect tidied.folds_of(0).size == 2 and missing_mm(tidied) == [0.0, 0.0, 0.0]
}
