import ./board_file
import ./files
import ./sketches { Bends, Percent, Vias, board_of, tangle }
import ./tuner { tune, tune_within }

test "a board may be slow if its shorter traces have thousands of places for folds" {
  largest = board_file.read(files.crowded()).board
  expect not looks_slow(largest, Limits {})
  straighter = board_file.read(files.crowded(bends: 8)).board
  expect looks_slow(straighter, Limits { clearance: 0.1, fold_gap: 0.1, trace_width: 0.1 })
}

test "a board may be slow if its stretches all lie on top of each other, however few their places" {
  knots = List.filled_by(16, trace => {
    List.filled_by(60, i => (20.0 + 2.6 * F64(i % 2), 15.0 + 0.001 * F64(i * trace)))
  })

  expect looks_slow(board_of(knots), Limits { fold_height: 5 })
  expect not looks_slow(board_of(knots[..2]), Limits { fold_height: 5 })
}

// In hundredths of a millimeter.
type Slack = Int where 0 <= it <= 100
type Zigzags = Size where it <= 64

test "no search that's done at once is a long one, however close its traces are" (
  slack: Slack,
  zigzags: Zigzags,
  limits: Limits,
) {
  set_time_limit(300s)
  clearance = min(limits.get(:clearance), 0.3)
  pitch = min(0.1 + clearance + F64(slack) / 100.0, 0.8)
  file = board_file.read(files.bus(pitch, clearance, limits.get(:fold_height), zigzags: zigzags))
  at_once = tune_within(file.board, file.applied_to(limits), budget: quick) catch _ { return }
  expect tune(file.board, file.applied_to(limits)) == at_once and is_quick(at_once.cost)
}

test "on any board, a search gives up just if it's over its budget, or else has the same answer" (
  routes: (Bends, Bends, Bends),
  vias: Vias,
  limits: Limits,
  percent: Percent,
) {
  set_time_limit(300s)
  board = tangle([routes.0, routes.1, routes.2], vias)
  whole = tune(board, limits)
  expect tune_within(board, limits, budget: whole.cost) == whole

  budget = (whole.cost - 1) * percent / 100
  _ = tune_within(board, limits, budget) catch too_long {
    // It stops within a hundredth of a second.
    expect too_long.spent - budget < 10_000_000
    return
  }

  panic("the search went over its budget")
}

test "a bus of 16 traces with a thousand folds is still done at once" {
  board = board_file.read(files.bus(0.75, 0.3, 1.6)).board
  expect tune_within(board, Limits {}, budget: quick).layout.folds.size > 1000
}

test "a search with a budget isn't started on a board that looks slow" {
  board = board_file.read(files.crowded(bends: 8)).board
  finest = Limits { clearance: 0.1, fold_gap: 0.1, trace_width: 0.1 }
  expect tune_within(board, finest, budget: quick) fails TooLong { spent: 0 }
}
