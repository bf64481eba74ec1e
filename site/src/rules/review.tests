import ./board { Bend, Trace }
import ./board_file
import ./exercises { Exercise }
import ./files { leaving }
import ./limits { Limits }
import ./point { at, mm }
import ./sketches { board_of }
import ./tuner

// Two straight traces, 40 mm and a little less, with no meanders.
fn pair(shorter_by: F64, apart: F64, limits: Limits = Limits {}) -> Review {
  y = 5.0 + apart
  board = board_of([[(5.0, 5.0), (45.0, 5.0)], [(5.0 + shorter_by, y), (45.0, y)]])
  Review(Layout(board, limits))
}

test "a trace is reported from 0.005 mm short, though the board still passes" {
  expect pair(0.004999, 5.0).findings() == [:all_well]
  expect pair(0.005, 5.0).findings() == [:short("T1", mm(0.005))]
  expect pair(0.005, 5.0).verdict() == :together
}

test "a board passes at exactly the tolerance, and not a nanometer beyond" {
  expect pair(0.5, 5.0, Limits { tolerance: 3 }).verdict() == :together
  expect pair(0.500001, 5.0, Limits { tolerance: 3 }).verdict() == :apart
}

test "a clash fails a board whose traces match, and is told once for the pair" {
  expect pair(0.0, 0.549).verdict() == :too_close
  expect pair(0.0, 0.549).findings() == [:too_close("T0 is too close to T1.")]
}

test "a clash doesn't hide a short trace" {
  expect pair(2.0, 0.5).verdict() == :too_close
  expect pair(2.0, 0.5).findings() == [:too_close("T0 is too close to T1."), :short("T1", mm(2.0))]
}

test "a board with no traces has nothing wrong with it" {
  empty = Review(Layout(Board.empty(exercises.extent), Limits {}))
  expect empty.verdict() == :together and empty.findings() == [:all_well]
}

// First steps, with these bends on CMD, which runs from (8.9, 17) to (47.1, 17).
fn with_bends_on_cmd(bends: [(F64, F64)]) -> Review {
  var rerouted = Exercise.first_steps.board()
  rerouted.traces[1].bends = bends.map(((x, y)) => Bend(at(x, y)))
  Review(tuner.tune(rerouted, Limits {}))
}

test "a route that crosses its own pad, and loops round to it, fails the board" {
  looped = with_bends_on_cmd([
    (43.0, 17.0), (44.5, 15.5), (48.0, 15.5), (48.0, 18.5), (45.5, 18.5), (45.5, 17.0),
  ])
  expect looped.verdict() == :too_close
  expect looped.findings() == [:too_close("CMD is too close to U2's CMD pad.")]
}

test "a route that runs back over its own copper fails the board, however short the way back" {
  stuttering = with_bends_on_cmd([(12.0, 17.0), (11.8, 17.0), (13.0, 17.0), (12.8, 17.0)])
  expect stuttering.verdict() == :too_close
  expect stuttering.findings() == [:too_close("CMD doubles back too close to itself.")]
}

fn reviewed(file: Str, limits: Limits = Limits {}) -> Review {
  Review(tuner.tune(board_file.read(file).board, limits))
}

test "a route may leave the middle of a square pad at 45 degrees, at any clearance" {
  limits = Limits { clearance: each(0.3, 0.1, 0.15, 0.2, 1.0) }
  review = reviewed(leaving("6 6 1 1", "6,6 10,10"), limits)
  expect review.findings() == [:all_well] and review.verdict() == :together
  [a, b] = review.timing.readings else panic("there are two traces")
  expect (a.length + 5000) / 10_000 == 2966 and (b.added() + 5000) / 10_000 == 166
}

test "it may go straight out, and then turn away or run along the pad" {
  (pad, places) = each(
    ("6 6 1.5 0.6", "6,6 6.9,6 10.9,10"),
    ("6 6 0.4 0.4", "6,6 6.3,6 10.3,10"),
    ("6 6 1 1", "6,6 6.7,6 6.7,10"),
  )
  expect reviewed(leaving(pad, places)).findings() == [:all_well]
}

test "a route that loops back across its pad, or winds about in it, fails from either end" {
  (pad, places) = each(
    ("6 6 4 0.6", "4.2,6 4.2,4.8 5.2,4.8 5.2,10"),
    ("6 6 4 4", "6,6 6,4.5 4.5,4.5 4.5,7.5 12,7.5 14.5,10"),
  )
  var board = board_file.read(leaving(pad, places)).board
  a = board.traces[0]
  board.traces[0] = each(a, Trace(a.name, a.to, a.bends.reversed(), a.from))
  review = Review(tuner.tune(board, Limits {}))
  expect review.verdict() == :too_close
  expect review.findings() == [:too_close("A is too close to A's pad.")]
}
