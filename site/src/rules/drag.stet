// Taking hold of a trace, and moving one of its bends.
import ./board { Bend, Board, Extent, Trace, fits_a_file, grid, is_square, lines_up, micron }
import ./layout { Layout }
import ./point { Point, Vector }
import ./shape { distance_squared }

// What's under the pointer. `index` counts the trace's bends, or its segments.
pub type GripKind = bend | segment
pub data Grip { kind: GripKind, trace: Size, index: Size }

// The nearest bend that's within reach, or else the nearest copper.
pub fn grip_at(layout: Layout, place: Vector, reach: F64) -> Grip? {
  var candidates = List<(Grip, F64)>()
  for trace, route in layout.board.traces {
    for index, bend in route.bends {
      candidates.push((Grip { kind: :bend, trace, index }, (bend.vector() - place).length()))
    }

    for index in 0..route.segment_count() {
      distance = distance_to_line(place, route.corner(index), route.corner(index + 1))
      candidates.push((Grip { kind: :segment, trace, index }, distance))
    }
  }

  // A fold counts as part of the drawn segment that's under its middle.
  for fold in layout.folds {
    distance =
      distance_to_line(place, fold.slot.middle.point(), fold.crest.center) - fold.slot.radius
    index = nearest_segment(layout.board.traces[fold.slot.trace], fold.slot.middle)
    candidates.push((Grip { kind: :segment, trace: fold.slot.trace, index }, max(distance, 0.0)))
  }

  candidates.retain(((_, distance)) => distance <= reach)
  (try candidates.min_by(((grip, distance)) => (Int(grip.kind), point.rounded(distance)))).0
}

fn nearest_segment(route: Trace, place: Vector) -> Size {
  segments = List.filled_by(route.segment_count(), index => Size(index))
  nearest = segments.min_by(index => {
    point.rounded(distance_to_line(place, route.corner(index), route.corner(index + 1)))
  })

  nearest else panic("a trace has a segment")
}

fn distance_to_line(place: Vector, from: Point, to: Point) -> F64 {
  (place.nearest_on(from.vector(), to.vector()) - place).length()
}

pub type Drag {
  pub readonly grip: Grip,
  // The trace as it would be if it were let go now.
  pub readonly route: Trace,
  pub readonly has_moved: Bool = false,
  extent: Extent,
  pressed_at: Vector,
  // Where the bend was at the press. It keeps that distance from the pointer, so it doesn't jump.
  origin: Vector,
}

pub fn Drag.new(board: Board, grip: Grip, pressed_at: Vector) -> Drag {
  route = board.traces[grip.trace]
  (from, to) = (route.corner(grip.index).vector(), route.corner(grip.index + 1).vector())
  origin = if grip.kind == :bend { to } else { pressed_at.nearest_on(from, to) }
  Drag { grip, route, extent: board.extent, pressed_at, origin }
}

// A press isn't a drag until it has gone further than `slack`. A segment gets a new bend then.
pub fn Drag.follow(edit self, place: Vector, slack: F64, squares_up: Bool) {
  spec held = old @grip.index
  spec drawn = old @route
  spec is_new = old @grip.kind == :segment and not old @has_moved

  // Nothing moves but the bend that she's holding.
  claim @grip == old @grip and @route.from == drawn.from and @route.to == drawn.to
  claim if not @has_moved { @route.bends == drawn.bends }
  claim if @has_moved {
    @route.bends
      == drawn.bends[..held]
        + [@route.bends[held]]
        + drawn.bends[if is_new { held } else { held + 1 }..]
  }

  // She can't drag it to where a saved file wouldn't open.
  claim if @has_moved {
    @extent.holds(@route.bends[held]) and fits_a_file(@route.bends[held])
  }

  // And it never leaves the grid just to be nearly in line.
  claim if @has_moved and not is_on_grid(@route.bends[held]) {
    squares_up
      and any side in [held, held + 2] { lines_up(@route.bends[held], @route.corner(side)) }
  }

  if not @has_moved {
    if (place - @pressed_at).length() <= slack { return }
    if @grip.kind == :segment { @route.bends.insert(@grip.index, @extent.bend_near(@origin)) }
    @has_moved = true
  }

  wanted = @origin + place - @pressed_at
  (before, after) = (@route.corner(@grip.index), @route.corner(@grip.index + 2))
  @route.bends[@grip.index] = if squares_up {
    squared_up(wanted, before, after, @extent)
  } else {
    @extent.bend_near(wanted)
  }
}

// How many steps of the grid a bend will move to line up with its neighbors.
const pull = 2

// Traces are usually level, upright or at 45 degrees. This picks the nearby place that makes the
// most of the bend's two segments so. Between neighbors that are on the grid, it keeps to the grid.
fn squared_up(wanted: Vector, before: Point, after: Point, extent: Extent) -> Bend {
  claim extent.holds(result) and fits_a_file(result)
  claim is_on_grid(result) or lines_up(result, before) or lines_up(result, after)
  claim if is_on_grid(before) and is_on_grid(after) {
    is_on_grid(result)
  } else {
    is_best_place(result, extent.bend_near(wanted), before, after, extent)
  }

  center = extent.bend_near(wanted)
  nearby = if is_on_grid(before) and is_on_grid(after) {
    grid_points_near(wanted, extent)
  } else {
    places_in_line(before, center, extent) + places_in_line(after, center, extent)
  }

  nearby.min_by(bend => rank(bend, center, before, after)) else center
}

// No place in reach lines up with more neighbors, or with as many and is nearer to the start.
spec fn is_best_place(
  bend: Point,
  start: Point,
  before: Point,
  after: Point,
  extent: Extent,
) -> Bool {
  is_in_reach(bend, start, extent) and every other: Bend {
    gain = lines_through(other, before, after) - lines_through(bend, before, after)
    if is_in_reach(other, start, extent) {
      gain < 0 or (gain == 0 and distance_squared(other, start) >= distance_squared(bend, start))
    }
  }
}

spec fn lines_through(place: Point, before: Point, after: Point) -> Int {
  Int(lines_up(place, before)) + Int(lines_up(place, after))
}

spec fn is_in_reach(place: Point, start: Point, extent: Extent) -> Bool {
  -200_000 <= place.x - start.x <= 200_000
    and -200_000 <= place.y - start.y <= 200_000
    and extent.holds(place)
    and fits_a_file(place)
}

fn is_on_grid(place: Point) -> Bool { place.x % grid == 0 and place.y % grid == 0 }

// The least is the best. Ties go to the left, and then to the top.
fn rank(bend: Point, center: Point, before: Point, after: Point) -> (Int, Int, Int, Int) {
  (across, down) = (bend.x - center.x, bend.y - center.y)
  square_segments = Int(is_square(bend, before)) + Int(is_square(bend, after))
  (-square_segments, across * across + down * down, across, down)
}

fn grid_points_near(wanted: Vector, extent: Extent) -> List<Bend> {
  claim every place in result { extent.holds(place) and is_on_grid(place) }

  var nearby = List<Bend>()
  for across in -pull..=pull {
    for down in -pull..=pull {
      nearby.push(extent.bend_near(wanted + Vector { x: F64(across), y: F64(down) } * F64(grid)))
    }
  }

  nearby
}

// Walks along the neighbor's four lines, a micron at a time, where they pass near the center.
fn places_in_line(neighbor: Point, center: Point, extent: Extent) -> List<Bend> {
  proved require fits_a_file(center)
  claim every place in result {
    is_in_reach(place, center, extent) and lines_up(place, neighbor)
  }

  claim every place: Bend {
    if is_in_reach(place, center, extent) and lines_up(place, neighbor) { result.has(place) }
  }

  var found = List<Bend>()
  for step in -pull * grid / micron..=pull * grid / micron {
    // The upright line is walked from the top, and the other three from the left.
    invariant every place: Bend {
      walked = if place.x == neighbor.x { place.y - center.y } else { place.x - center.x }
      if is_in_reach(place, center, extent)
          and lines_up(place, neighbor)
          and walked < step * micron {
        found.has(place)
      }
    }

    (x, y) = (center.x + step * micron, center.y + step * micron)
    across = x - neighbor.x
    for place in [
      Point { x, y: neighbor.y },
      Point { x: neighbor.x, y },
      Point { x, y: neighbor.y + across },
      Point { x, y: neighbor.y - across },
    ] {
      if is_within_pull(place, center, extent) { found.push(place) }
    }
  }

  found
}

fn is_within_pull(place: Point, center: Point, extent: Extent) -> Bool {
  (place.x - center.x).abs() <= pull * grid
    and (place.y - center.y).abs() <= pull * grid
    and extent.holds(place)
    and place.x % micron == 0
    and place.y % micron == 0
}
