// Where "Add a bend" puts its bend.
import ./exercises { Exercise, extent }
import ./review { Review }
import ./sketches { Nudges, nudged }
import ./tuner

// A slow search of all the grid points in the box round a segment.
fn best_grid_point(from: Point, to: Point) -> Point? {
  var found = List<Point>()
  for column in min(from.x, to.x) / grid..=max(from.x, to.x) / grid {
    for row in min(from.y, to.y) / grid..=max(from.y, to.y) / grid {
      place = Point { x: column * grid, y: row * grid }
      (x, y, next_x, next_y) = (place.x - from.x, place.y - from.y, to.x - place.x, to.y - place.y)
      if x * next_y == y * next_x and x * next_x + y * next_y > 0 { found.push(place) }
    }
  }

  found.min_by(
    place => (
      (2 * place.x - from.x - to.x).pow(2) + (2 * place.y - from.y - to.y).pow(2),
      (place.x - from.x).abs() + (place.y - from.y).abs(),
    )
  )
}

// A slow walk along a level, upright or 45 degree segment, a thousandth of a millimeter at a time.
fn best_fine_point(from: Point, to: Point) -> Point? {
  (across, down) = (to.x - from.x, to.y - from.y)
  if not [across, down, across + down, across - down].has(0) { return none }
  var places: List<Point> = [from]
  steps = max(across.abs(), down.abs()) / 1000
  for i in 1..=steps {
    places.push(Point { x: from.x + across * i / steps, y: from.y + down * i / steps })
  }

  places.min_by(
    place => (2 * place.x - from.x - to.x).pow(2) + (2 * place.y - from.y - to.y).pow(2)
  )
}

fn added_bend(from: Point, to: Point) -> Point {
  var trace = Trace("A", from, [], to)
  trace.split(0, extent)
  trace.bends[0]
}

test added_bend {
  at(6.5, 18.35), at(33.5, 18.35)  => at(20.0, 18.35)
  at(15.0, 6.65), at(20.62, 12.27) => at(17.81, 9.46)
  // A grid point comes first, however far it is from the middle.
  at(5.09, 5.0), at(5.19, 5.0)     => at(5.1, 5.0)
  // These are on the grid, with no point of it between them.
  at(5.0, 5.1), at(5.1, 5.0)       => at(5.05, 5.05)
  // The middle has a fourth decimal.
  at(5.05, 5.0), at(5.05, 5.003)   => at(5.05, 5.001)
  at(5.05, 5.003), at(5.05, 5.0)   => at(5.05, 5.002)
  // There's nowhere between the ends.
  at(5.05, 5.05), at(5.049, 5.051) => at(5.05, 5.05)
  at(5.05, 5.05), at(5.05, 5.05)   => at(5.05, 5.05)
  // This is only nearly level.
  at(6.5, 18.33), at(33.5, 18.331) => at(20.0, 18.3)
}

type Start = Int where -2 <= it <= 2
type Slope = Int where -5 <= it <= 5
type Repeats = Int where 1 <= it <= 50

// These are in half steps of the grid, since a saved bend needn't be on it.
test "a new bend is on the segment's grid point that's nearest its middle, if it has one" (
  start: (Start, Start),
  slope: (Slope, Slope),
  repeats: Repeats,
) {
  from = Point {
    x: extent.width / 2 + start.0 * grid / 2,
    y: extent.height / 2 + start.1 * grid / 2,
  }

  to = Point { x: from.x + repeats * slope.0 * grid / 2, y: from.y + repeats * slope.1 * grid / 2 }
  var trace = Trace("A", from, [], to)
  trace.split(0, extent)
  beside_middle = extent.bend_near((from.vector() + to.vector()) / 2.0)
  expect trace.bends
    == [best_grid_point(from, to) else best_fine_point(from, to) else beside_middle]
}

type Microns = Int where 0 <= it <= 400
type Way = Int where -1 <= it <= 1

test "a level, upright or 45 degree segment is never kinked, wherever it lies" (
  start: (Microns, Microns),
  way: (Way, Way),
  length: Microns,
) {
  from = Point { x: mm(5.0) + start.0 * 1000, y: mm(5.0) + start.1 * 1000 }
  to = Point { x: from.x + way.0 * length * 1000, y: from.y + way.1 * length * 1000 }
  expect added_bend(from, to) == (best_grid_point(from, to) else best_fine_point(from, to))
}

// The table and the exports are made from the timing alone.
test "a bend that's added exactly on its segment changes no figure, export or verdict" (
  exercise: Exercise,
  nudges: Nudges,
  picked: (u8, u8),
  off_grid: (Microns, Microns)?,
) {
  set_time_limit(300s)
  var edited = nudged(exercise.board(), nudges)
  if off_grid is some((across, down)) {
    for edit bend in edited.traces[Int(picked.0) % edited.traces.size].bends {
      bend = extent.nudged(bend, across * 1000, down * 1000)
    }
  }

  before = Review(tuner.tune(edited, Limits {}).layout)
  edit trace = edited.traces[Int(picked.0) % edited.traces.size]
  segment = Int(picked.1) % trace.segment_count()
  (from, to) = (trace.corner(segment), trace.corner(segment + 1))
  if best_grid_point(from, to) is none and best_fine_point(from, to) is none { return }
  trace.split(segment, extent)
  after = Review(tuner.tune(edited, Limits {}).layout)
  expect after.timing == before.timing and after.verdict() == before.verdict()
}
