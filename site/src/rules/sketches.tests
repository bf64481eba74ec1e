// Small boards for tests, written in millimeters.
import ./board { Bend, Board, Trace }
import ./point { at }

pub fn board_of(routes: [List<(F64, F64)>]) -> Board {
  var board = Board.empty()
  for i, route in routes {
    corners = route.map(((x, y)) => at(x, y))
    var bends = List<Bend>()
    for corner in corners[1..corners.size - 1] { bends.push(corner) }
    board.traces.push(Trace("T{i}", corners[0], bends, corners[corners.size - 1]))
  }

  board
}
