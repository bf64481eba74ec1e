import ./limits { Limits }
import ./point { mm }
import ./sketches { board_of }

// Two straight traces, 40 mm and a little less, with no meanders.
fn pair(shorter_by: F64, apart: F64, limits: Limits = Limits {}) -> Review {
  y = 5.0 + apart
  board = board_of([[(5.0, 5.0), (45.0, 5.0)], [(5.0 + shorter_by, y), (45.0, y)]])
  Review(Layout(board, limits))
}

test "a trace is reported from 0.005 mm short, though the board still passes" {
  expect pair(0.004999, 5.0).findings() == [:all_well]
  expect pair(0.005, 5.0).findings() == [:short("T1", mm(0.005))]
  expect pair(0.005, 5.0).verdict() == :together
}

test "a board passes at exactly the tolerance, and not a nanometer beyond" {
  expect pair(0.5, 5.0, Limits { tolerance: 3 }).verdict() == :together
  expect pair(0.500001, 5.0, Limits { tolerance: 3 }).verdict() == :apart
}

test "a clash fails a board whose traces match, and is told once for the pair" {
  expect pair(0.0, 0.549).verdict() == :too_close
  expect pair(0.0, 0.549).findings() == [:too_close("T0 is too close to T1.")]
}

test "a clash doesn't hide a short trace" {
  expect pair(2.0, 0.5).verdict() == :too_close
  expect pair(2.0, 0.5).findings() == [:too_close("T0 is too close to T1."), :short("T1", mm(2.0))]
}

test "a board with no traces has nothing wrong with it" {
  empty = Review(Layout(Board.empty(), Limits {}))
  expect empty.verdict() == :together and empty.findings() == [:all_well]
}
