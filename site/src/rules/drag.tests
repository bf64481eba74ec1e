import ./board_file
import ./files { fine_pitch }
import ./limits { Limits }
import ./point { at, mm }
import ./sketches { board_of }
import ./tuner

fn place(x: F64, y: F64) -> Vector { at(x, y).vector() }

fn sketch() -> Layout {
  routes: List<List<(F64, F64)>> = [
    [(5.0, 5.0), (10.0, 10.0), (30.0, 10.0)],
    [(5.0, 10.6), (30.0, 10.6)],
  ]
  tuner.tune(board_of(routes), Limits {}).layout
}

fn dragged(from: Vector, to: Vector, squares_up: Bool = true) -> List<Bend> {
  layout = sketch()
  grip = grip_at(layout, from, 0.7e6) else panic("there's copper there")
  var drag = Drag(layout.board, grip, from)
  drag.follow(to, 0.2e6, squares_up)
  drag.route.bends
}

test "a bend is taken before a segment, and the nearer of two segments before the other" {
  expect grip_at(sketch(), place(10.5, 10.0), 0.7e6) == Grip { kind: :bend, trace: 0, index: 0 }
  expect grip_at(sketch(), place(25.0, 10.2), 0.7e6) == Grip { kind: :segment, trace: 0, index: 1 }
  expect grip_at(sketch(), place(25.0, 10.4), 0.7e6) == Grip { kind: :segment, trace: 1, index: 0 }
  expect grip_at(sketch(), place(25.0, 11.4), 0.7e6) is none
}

test "a trace can be taken by the top of a fold" {
  expect grip_at(sketch(), sketch().folds[0].crest.center.vector(), 0.1e6)?.trace == 1
}

test "a fold is taken as the drawn segment under it, where bends go straight on" {
  bent: List<(F64, F64)> = [(5.0, 10.0), (8.0, 10.0), (12.0, 10.0), (33.0, 10.0), (35.0, 10.0)]
  layout = tuner.tune(board_of([bent, [(5.0, 28.0), (37.5, 28.0)]]), Limits {}).layout
  expect grip_at(layout, layout.folds[0].crest.center.vector(), 0.1e6)
    == Grip { kind: :segment, trace: 0, index: 2 }
}

test "a bend moves as far as the pointer does, and stays on the board" {
  expect dragged(place(10.3, 10.3), place(13.3, 17.3)) == [at(13.0, 17.0)]
  expect dragged(place(10.0, 10.0), place(-9.0, 99.0)) == [at(0.0, 30.0)]
}

test "pulling a segment makes a bend, but a shaky click doesn't" {
  expect dragged(place(20.0, 10.0), place(20.0, 4.0)) == [at(10.0, 10.0), at(20.0, 4.0)]
  expect dragged(place(20.0, 10.0), place(20.1, 10.1)) == [at(10.0, 10.0)]
}

test "a bend that's nearly square with its neighbors is squared up, unless that's turned off" {
  expect dragged(place(10.0, 10.0), place(5.2, 9.9)) == [at(5.0, 10.0)]
  expect dragged(place(10.0, 10.0), place(5.2, 9.9), squares_up: false) == [at(5.2, 9.9)]
}

const odd_extent = Extent { width: mm(10.075), height: mm(10.0) }

// Where a bend between these two neighbors lands, on a board whose right edge is off the grid.
fn landing(before: Point, after: Point, wanted: Point) -> Point {
  var board = Board.empty(odd_extent)
  board.traces.push(Trace("A", before, [at(0.0, 0.0)], after))
  var drag = Drag(board, Grip { kind: :bend, trace: 0, index: 0 }, place(0.0, 0.0))
  drag.follow(wanted.vector(), slack: -1.0, squares_up: true)
  drag.route.bends[0]
}

test landing {
  // It goes further to line up with both than it would to line up with one.
  at(1.0, 5.01), at(5.2, 9.0), at(5.0, 5.0)     => at(5.2, 5.01)
  at(1.0, 5.01), at(5.201, 9.0), at(5.0, 5.0)   => at(5.0, 5.01)
  // The 0.2 mm is counted from the grid point, across and down.
  at(1.0, 5.2), at(9.0, 0.05), at(5.04, 4.96)   => at(5.0, 5.2)
  at(1.0, 5.201), at(9.0, 0.05), at(5.04, 5.04) => at(5.0, 5.0)
  at(1.05, 1.45), at(9.0, 0.05), at(5.0, 5.0)   => at(4.8, 5.2)
  at(1.05, 1.451), at(9.0, 0.05), at(5.0, 5.0)  => at(5.0, 5.0)
  // Ties go to the left, and then to the top.
  at(5.05, 1.0), at(4.95, 9.0), at(5.0, 5.0)    => at(4.95, 5.0)
  at(1.0, 5.05), at(9.0, 4.95), at(5.0, 5.0)    => at(5.0, 4.95)
  at(1.0, 1.051), at(9.0, 0.05), at(5.0, 5.0)   => at(4.974, 5.025)
  // These diagonals cross at (5.0005, 5.0505), which a file can't hold.
  at(1.0, 1.05), at(9.0, 1.052), at(5.0, 5.0)   => at(5.001, 5.051)
  at(1.0, 1.05), at(9.0, 1.051), at(5.0, 5.0)   => at(4.975, 5.025)
  // It lines up past the last grid point, but not past the edge.
  at(10.06, 1.0), at(1.0, 9.0), at(12.0, 5.0)   => at(10.06, 5.0)
  at(7.15, 2.0), at(1.0, 9.0), at(10.0, 5.0)    => at(10.075, 4.925)
  at(7.17, 2.0), at(1.0, 9.0), at(10.0, 5.0)    => at(10.075, 4.905)
  // One neighbor that's off the grid is enough to let it leave the grid, even for the other's line.
  at(1.0, 1.1), at(9.0, 0.05), at(5.0, 5.0)     => at(4.95, 5.05)
  at(1.0, 1.1), at(9.0, 0.0), at(5.0, 5.0)      => at(4.9, 5.0)
  // From well off the board, it only looks inward if a neighbor is off the grid.
  at(1.0, 0.1), at(9.0, 9.05), at(5.0, -3.0)    => at(5.0, 0.1)
  at(1.0, 0.1), at(9.0, 9.0), at(5.0, -3.0)     => at(5.0, 0.0)
}

// A slow search of every place in a square, from left to right and from top to bottom.
fn best_place(neighbors: [Point], start: Point, low: Point, high: Point, step: Int) -> Point {
  var best = start, best_score = (0, 0)
  for column in low.x / step..=high.x / step {
    for row in low.y / step..=high.y / step {
      (x, y) = (column * step, row * step)
      lines = neighbors.count(it => {
        x == it.x or y == it.y or x + y == it.x + it.y or x - y == it.x - it.y
      })

      if lines == 0 { continue }
      score = (lines, -(x - start.x).pow(2) - (y - start.y).pow(2))
      if score > best_score {
        best = Point { x, y }
        best_score = score
      }
    }
  }

  best
}

// The last grid point on the odd board is 10 mm across and down.
fn grid_point(x: Int, y: Int) -> Point {
  Point { x: x.clamp(0, 100) * 100_000, y: y.clamp(0, 100) * 100_000 }
}

// Grid points are counted from the corner. These are near the edges, or in the middle.
type Region = top_left | middle | bottom_right
type Steps = Int where -5 <= it <= 5
type Microns = Int where 0 <= it <= 99
type Spot = (Steps, Steps)

fn steps_to(region: Region, spot: Spot) -> (Int, Int) {
  (50 * Int(region) + spot.0, 50 * Int(region) + spot.1)
}

fn neighbor_at(region: Region, spot: Spot, off_grid: (Microns, Microns) = (0, 0)) -> Point {
  (x, y) = steps_to(region, spot)
  odd_extent.nudged(grid_point(x, y), off_grid.0 * 1000, off_grid.1 * 1000)
}

test "a drag lands where a slow search says" (
  region: Region,
  spots: (Spot, Spot, Spot),
  off_grid: ((Microns, Microns), (Microns, Microns)),
) {
  set_time_limit(120s)
  neighbors = [neighbor_at(region, spots.0, off_grid.0), neighbor_at(region, spots.1, off_grid.1)]
  if neighbors.all(it => it.x % 100_000 == 0 and it.y % 100_000 == 0) { return }
  (x, y) = steps_to(region, spots.2)
  start = grid_point(x, y)
  low = Point { x: max(start.x - 200_000, 0), y: max(start.y - 200_000, 0) }
  high = Point { x: min(start.x + 200_000, 10_075_000), y: min(start.y + 200_000, 10_000_000) }
  wanted = Point { x: x * 100_000 + 49_000, y: y * 100_000 - 49_000 }
  expect landing(neighbors[0], neighbors[1], wanted)
    == best_place(neighbors, start, low, high, step: 1000)
}

test "between neighbors on the grid, a drag only tries grid points" (
  region: Region,
  spots: (Spot, Spot, Spot),
) {
  neighbors = [neighbor_at(region, spots.0), neighbor_at(region, spots.1)]
  (x, y) = steps_to(region, spots.2)
  (low, high) = (grid_point(x - 2, y - 2), grid_point(x + 2, y + 2))
  wanted = Point { x: x * 100_000 - 49_000, y: y * 100_000 + 49_000 }
  expect landing(neighbors[0], neighbors[1], wanted)
    == best_place(neighbors, grid_point(x, y), low, high, step: 100_000)
}

type Edit = drag(Spot) | pull(Spot) | nudge(Spot) | add
type Edits = List<(u8, Edit)> where it.size <= 20

// The segments soon get short, and then their middles and crossings have many decimals.
test "however its bends are moved and added, a board that's saved opens as it was" (edits: Edits) {
  set_time_limit(120s)
  var board = board_file.read(fine_pitch.replace("20.62,12.27", "15.301,6.903")).board
  for (picked, change) in edits {
    var route = copy board.traces[0]
    index = Int(picked) % route.bends.size
    match change {
      :drag(by) => route = rerouted(board, Grip { kind: :bend, trace: 0, index }, by)
      :pull(by) => route = rerouted(board, Grip { kind: :segment, trace: 0, index }, by)
      :nudge(by) => {
        route.bends[index] = board.extent.nudged(route.bends[index], by.0 * grid, by.1 * grid)
      }
      :add => route.split(index + 1, board.extent)
    }

    board.traces[0] = route
    expect board_file.read(board_file.save(board, "", Limits {})).board == board
  }
}

fn rerouted(board: Board, grip: Grip, by: Spot) -> Trace {
  start = board.traces[0].bends[grip.index].vector()
  var drag = Drag(board, grip, start)
  drag.follow(start + place(0.1 * F64(by.0), 0.1 * F64(by.1)), slack: 0.0, squares_up: true)
  drag.route
}
