// Where "Add a bend" puts its bend.
import ./exercises { Exercise, extent }
import ./review { Review }
import ./sketches { Nudges, nudged }
import ./tuner

// A slow search of all the grid points in the box round a segment.
fn best_grid_point(from: Point, to: Point) -> Point? {
  var found = List<Point>()
  for column in min(from.x, to.x) / grid..=max(from.x, to.x) / grid {
    for row in min(from.y, to.y) / grid..=max(from.y, to.y) / grid {
      place = Point { x: column * grid, y: row * grid }
      (x, y, next_x, next_y) = (place.x - from.x, place.y - from.y, to.x - place.x, to.y - place.y)
      if x * next_y == y * next_x and x * next_x + y * next_y > 0 { found.push(place) }
    }
  }

  found.min_by(
    place => (
      (2 * place.x - from.x - to.x).pow(2) + (2 * place.y - from.y - to.y).pow(2),
      (place.x - from.x).abs() + (place.y - from.y).abs(),
    )
  )
}

type Start = Int where -2 <= it <= 2
type Slope = Int where -5 <= it <= 5
type Repeats = Int where 1 <= it <= 50

// These are in half steps of the grid, since a saved bend needn't be on it.
test "a new bend is on the segment's grid point that's nearest its middle, if it has one" (
  start: (Start, Start),
  slope: (Slope, Slope),
  repeats: Repeats,
) {
  from = Point {
    x: extent.width / 2 + start.0 * grid / 2,
    y: extent.height / 2 + start.1 * grid / 2,
  }

  to = Point { x: from.x + repeats * slope.0 * grid / 2, y: from.y + repeats * slope.1 * grid / 2 }
  var trace = Trace("A", from, [], to)
  trace.split(0, extent)
  beside_middle = extent.bend_near((from.vector() + to.vector()) / 2.0)
  expect trace.bends == [best_grid_point(from, to) else beside_middle]
}

// The table and the exports are made from the timing alone.
test "and then it changes no figure, export or verdict" (
  exercise: Exercise,
  nudges: Nudges,
  picked: (u8, u8),
) {
  set_time_limit(300s)
  var edited = nudged(exercise.board(), nudges)
  before = Review(tuner.tune(edited, Limits {}))
  edit trace = edited.traces[Int(picked.0) % edited.traces.size]
  segment = Int(picked.1) % trace.segment_count()
  if best_grid_point(trace.corner(segment), trace.corner(segment + 1)) is none { return }
  trace.split(segment, extent)
  after = Review(tuner.tune(edited, Limits {}))
  expect after.timing == before.timing and after.verdict() == before.verdict()
}
