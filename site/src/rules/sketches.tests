// Small boards for tests, written in millimeters.
import ./board { Bend, Board, Trace }
import ./exercises { Exercise }
import ./point { Vector, at }

pub fn board_of(routes: [List<(F64, F64)>]) -> Board {
  var board = Board.empty(exercises.extent)
  for i, route in routes {
    corners = route.map(((x, y)) => at(x, y))
    var bends = List<Bend>()
    for corner in corners[1..corners.size - 1] { bends.push(corner) }
    board.traces.push(Trace("T{i}", corners[0], bends, corners[corners.size - 1]))
  }

  board
}

// A route for the other traces to catch up with. It's 40 mm long.
pub const pace_setter: List<(F64, F64)> = [(5.0, 28.0), (45.0, 28.0)]

// A straight trace of 30 mm, between walls that are this far above and below it.
pub fn corridor(above: F64, below: F64) -> Board {
  var board = board_of([[(5.0, 10.0), (35.0, 10.0)], pace_setter])
  board.add_block("the upper wall", :chip, (20.0, 9.0 - above), (36.0, 2.0))
  board.add_block("the lower wall", :chip, (20.0, 11.0 + below), (36.0, 2.0))
  board
}

// First steps, with these bends on CMD, which runs from (8.9, 17) to (47.1, 17).
pub fn with_bends_on_cmd(bends: [(F64, F64)]) -> Board {
  var board = Exercise.first_steps.board()
  board.traces[1].bends = bends.map(((x, y)) => Bend(at(x, y)))
  board
}

pub type Degrees = Int where 0 <= it < 360
pub type Percent = Int where 1 <= it <= 100

type Across = Int where 0 <= it <= 56
type Down = Int where 0 <= it <= 30
pub type Bends = List<(Across, Down)> where it.size <= 4
pub type Vias = List<(Across, Down)> where it.size <= 12

pub fn tangle(routes: [Bends], vias: Vias) -> Board {
  var sketches = List<List<(F64, F64)>>()
  for i, bends in routes {
    y = 12.0 + 2.0 * F64(i)
    sketches.push([(6.0, y)] + bends.map(((x, down)) => (F64(x), F64(down))) + [(50.0, y)])
  }

  var board = board_of(sketches)
  board.add_block("a chip", :chip, (28.0, 9.0), (6.0, 3.0))
  for (x, y) in vias { board.add_disc("a via", :via, (F64(x), F64(y)), 0.4) }
  board
}

// Each names a trace and one of its bends, and moves that by some steps of the grid.
pub type Nudges = List<(u8, u8, Nudge, Nudge)> where it.size <= 5
type Nudge = Int where -15 <= it <= 15

pub fn nudged(take board: Board, nudges: Nudges) -> Board {
  extent = board.extent
  for (trace, bend, across, down) in nudges {
    edit bends = board.traces[Int(trace) % board.traces.size].bends
    if bends.is_empty() { continue }
    edit place = bends[Int(bend) % bends.size]
    place = extent.bend_near(place.vector() + Vector { x: F64(across), y: F64(down) } * 0.1e6)
  }

  board
}
