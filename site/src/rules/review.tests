import ./board { Bend }
import ./exercises { Exercise }
import ./limits { Limits }
import ./point { at, mm }
import ./sketches { board_of }
import ./tuner

// Two straight traces, 40 mm and a little less, with no meanders.
fn pair(shorter_by: F64, apart: F64, limits: Limits = Limits {}) -> Review {
  y = 5.0 + apart
  board = board_of([[(5.0, 5.0), (45.0, 5.0)], [(5.0 + shorter_by, y), (45.0, y)]])
  Review(Layout(board, limits))
}

test "a trace is reported from 0.005 mm short, though the board still passes" {
  expect pair(0.004999, 5.0).findings() == [:all_well]
  expect pair(0.005, 5.0).findings() == [:short("T1", mm(0.005))]
  expect pair(0.005, 5.0).verdict() == :together
}

test "a board passes at exactly the tolerance, and not a nanometer beyond" {
  expect pair(0.5, 5.0, Limits { tolerance: 3 }).verdict() == :together
  expect pair(0.500001, 5.0, Limits { tolerance: 3 }).verdict() == :apart
}

test "a clash fails a board whose traces match, and is told once for the pair" {
  expect pair(0.0, 0.549).verdict() == :too_close
  expect pair(0.0, 0.549).findings() == [:too_close("T0 is too close to T1.")]
}

test "a clash doesn't hide a short trace" {
  expect pair(2.0, 0.5).verdict() == :too_close
  expect pair(2.0, 0.5).findings() == [:too_close("T0 is too close to T1."), :short("T1", mm(2.0))]
}

test "a board with no traces has nothing wrong with it" {
  empty = Review(Layout(Board.empty(exercises.extent), Limits {}))
  expect empty.verdict() == :together and empty.findings() == [:all_well]
}

// First steps, with these bends on CMD, which runs from (8.9, 17) to (47.1, 17).
fn with_bends_on_cmd(bends: [(F64, F64)]) -> Review {
  var rerouted = Exercise.first_steps.board()
  rerouted.traces[1].bends = bends.map(((x, y)) => Bend(at(x, y)))
  Review(tuner.tune(rerouted, Limits {}))
}

test "a route that crosses its own pad, and loops round to it, fails the board" {
  looped = with_bends_on_cmd([
    (43.0, 17.0), (44.5, 15.5), (48.0, 15.5), (48.0, 18.5), (45.5, 18.5), (45.5, 17.0),
  ])
  expect looped.verdict() == :too_close
  expect looped.findings() == [:too_close("CMD is too close to U2's CMD pad.")]
}

test "a route that runs back over its own copper fails the board, however short the way back" {
  stuttering = with_bends_on_cmd([(12.0, 17.0), (11.8, 17.0), (13.0, 17.0), (12.8, 17.0)])
  expect stuttering.verdict() == :too_close
  expect stuttering.findings() == [:too_close("CMD doubles back too close to itself.")]
}
