import ./point { Vector }
import ./slow_geometry { distance_to_shape }
import ./shape { Shape }
import ./sketches { board_of }

fn obstacles(board: Board, limits: Limits = Limits {}) -> List<Obstacle> {
  find(board, limits).map(clash => {
    :route(_, _, obstacle) = clash else panic("these boards have only one trace with pads")
    obstacle
  })
}

test "traces may run at exactly the clearance, and clash once it's raised" {
  board = board_of([[(5.0, 5.0), (20.0, 5.0)], [(5.0, 5.55), (20.0, 5.55)]])
  expect obstacles(board) == []
  expect obstacles(board, Limits { clearance: 0.31 }) == [:trace(1), :trace(0)]
}

test "a clash names the segment that runs into a part" {
  var board = board_of([[(5.0, 5.0), (10.0, 5.0), (20.0, 15.0)]])
  board.add_disc("a via", :via, (15.0, 10.5), 0.3)
  expect find(board, Limits {}) == [:route(trace: 0, segment: 1, obstacle: :part(4))]
}

test "a trace may touch its own pad, but not another's" {
  var board = board_of([[(5.0, 5.0), (20.0, 5.0)]])
  board.add_block("its own", :pad, (5.0, 5.0), (1.0, 1.0), trace: 0)
  expect obstacles(board) == []
  board.add_block("a spare", :pad, (20.0, 5.0), (1.0, 1.0))
  expect obstacles(board) == [:part(5)]
}

test "a long pad belongs to the end that's in it, though the other is nearer to its corners" {
  route: List<(F64, F64)> = [(10.0, 10.0), (10.0, 5.0), (20.0, 5.0), (20.0, 8.0)]
  var board = board_of([each(route, route.reversed())])
  board.add_block("the long pad", :pad, (20.0, 10.0), (20.0, 1.0), trace: 0)
  board.add_block("the short pad", :pad, (20.0, 8.0), (1.0, 1.0), trace: 0)
  expect obstacles(board) == []
}

test "the board's edge needs its clearance too" {
  expect obstacles(board_of([[(5.0, 0.4), (20.0, 0.4)]])) == [:part(0)]
}

test "square corners and small jogs are fine, but a spike or a loop is a clash" {
  expect obstacles(board_of([[(5.0, 5.0), (9.0, 5.0), (9.0, 5.1), (12.0, 5.1), (12.0, 9.0)]])) == []
  expect obstacles(board_of([[(5.0, 5.0), (9.0, 5.0), (9.0, 5.0), (12.0, 5.0)]])) == []
  expect obstacles(board_of([[(5.0, 5.0), (15.0, 5.0), (5.0, 7.0)]])) == [:itself, :itself]
  looped = board_of([[(5.0, 5.0), (15.0, 5.0), (15.0, 9.0), (10.0, 9.0), (10.0, 2.0)]])
  expect find(looped, Limits {}) == [:route(0, 0, :itself), :route(0, 3, :itself)]
}

// Places on a route, each with how far along the route it is.
fn places_along(trace: Trace, per_segment: Size) -> List<(Vector, F64)> {
  corners = trace.corners().map(corner => corner.vector())
  var places = List<(Vector, F64)>(), gone = 0.0
  for i in 1..corners.size {
    step = corners[i] - corners[i - 1]
    for part in 0..=per_segment {
      share = F64(part) / F64(per_segment)
      places.push((corners[i - 1] + step * share, gone + step.length() * share))
    }

    gone += step.length()
  }

  places
}

// These are in steps of 0.3 mm, so that the corners are often a pitch or two apart.
type Near = Int where 0 <= it <= 20
type Scribble = List<(Near, Near)> where 2 <= it.size <= 7

// A pitch is a trace's width and the clearance. What's near a bend is left out by design.
test "any route that comes back too close to itself, five pitches on, is a clash" (
  scribble: Scribble,
  limits: Limits,
) {
  board = board_of([scribble.map(((x, y)) => (10.0 + 0.3 * F64(x), 10.0 + 0.3 * F64(y)))])
  pitch = (limits.get(:trace_width) + limits.get(:clearance)) * 1e6
  places = places_along(board.traces[0], 16)
  comes_back = places.any(((first, start)) => {
    places.any(
      ((second, end)) => end - start > 5.0 * pitch and (second - first).length() < pitch - 5.0
    )
  })

  if comes_back { expect obstacles(board, limits).has(:itself) }
}

type GridSteps = Int where 1 <= it <= 4

// Within a pitch, a trace is too close to itself or touches, so the signal can cut across.
test "any route with a shortcut of under a pitch, which saves over half the way, is a clash" (
  scribble: Scribble,
  scale: GridSteps,
  limits: Limits,
) {
  step = 0.1 * F64(scale)
  board = board_of([scribble.map(((x, y)) => (10.0 + step * F64(x), 10.0 + step * F64(y)))])
  pitch = (limits.get(:trace_width) + limits.get(:clearance)) * 1e6
  places = places_along(board.traces[0], 16)
  has_shortcut = places.any(((first, start)) => {
    places.any(((second, end)) => (second - first).length() + 5.0 < min(pitch, (end - start) / 2.0))
  })

  if has_shortcut { expect obstacles(board, limits).has(:itself) }
}

type Slope = Int where -17 <= it <= 17
type Strides = List<(Near, Slope)> where 1 <= it.size <= 7

// Slopes are in tenths, and 1.7 is just under 60 degrees.
test "a route that keeps within 60 degrees of one heading never clashes with itself" (
  strides: Strides,
  limits: Limits,
) {
  var corners: List<(F64, F64)> = [(10.0, 15.0)]
  for (forward, slope) in strides {
    (x, y) = corners[corners.size - 1]
    corners.push((x + 0.05 * F64(forward), y + 0.005 * F64(forward * slope)))
  }

  expect obstacles(board_of([corners]), limits) == []
}

test "a U with cut corners may have its arms at exactly the clearance" {
  board = board_of([[(5.0, 5.0), (9.0, 5.0), (9.2, 5.2), (9.2, 5.4), (9.0, 5.6), (5.0, 5.6)]])
  expect obstacles(board, Limits { clearance: 0.35 }) == []
  expect obstacles(board, Limits { clearance: 0.351 }).has(:itself)
}

// These are in tenths of a millimeter. A pad reaches this far from the trace's end on each side.
type Overhang = Int where 0 <= it <= 20
type Stride = Int where -20 <= it <= 20
type Walk = List<(Stride, Stride)> where 1 <= it.size <= 4
data Pad { left: Overhang, right: Overhang, up: Overhang, down: Overhang }

// Each place is under 0.01 mm from the last, and there's one just past each corner. It gives how
// far the route has run, and how far its center line is from the pad.
fn gaps_along(trace: Trace, pad: Shape) -> List<(F64, F64)> {
  var gaps = List<(F64, F64)>()
  for segment in 0..trace.segment_count() {
    (from, to) = (trace.corner(segment).vector(), trace.corner(segment + 1).vector())
    for share in [0.0, 1e-6] + List.filled_by(300, i => F64(i + 1) / 300.0) {
      gone = trace.length_between(0, segment) + (to - from).length() * share
      gaps.push((gone, max(distance_to_shape(from + (to - from) * share, pad), 0.0)))
    }
  }

  gaps
}

// README.md's rule, with every distance in it made stricter by `slack`.
fn breaks_the_rule(trace: Trace, pad: Shape, limits: Limits, slack: F64) -> Bool {
  (radius, clearance) = (limits.get(:trace_width) * 1e6 / 2.0, limits.get(:clearance) * 1e6)
  allowance = F64(pad.corners.map(it => point.rounded(it.distance_to(trace.from))).max() else 0)
    + radius
    + clearance
  gaps = gaps_along(trace, pad)
  (gaps.size - 1).any_below(i => {
    (gone, gap) = gaps[i + 1]
    (gap < gaps[i].1 - 1e-4 and gap - radius < clearance + slack)
      or (gone >= allowance - slack and gap < radius + slack)
  })
}

test "any route clashes with any pad of its own just if it gets nearer, or stays on it" (
  pad: Pad,
  walks: (Walk, Walk, Walk, Walk, Walk, Walk),
  limits: Limits,
  ends_there: Bool,
) {
  for walk in [walks.0, walks.1, walks.2, walks.3, walks.4, walks.5] {
    var corners: List<(F64, F64)> = [(15.0, 15.0)]
    for (across, down) in walk {
      (x, y) = corners[corners.size - 1]
      corners.push((x + 0.1 * F64(across), y + 0.1 * F64(down)))
    }

    var board = board_of([if ends_there { corners.reversed() } else { corners }])
    middle = (15.0 + 0.05 * F64(pad.right - pad.left), 15.0 + 0.05 * F64(pad.down - pad.up))
    size = (0.1 * F64(max(pad.left + pad.right, 1)), 0.1 * F64(max(pad.up + pad.down, 1)))
    board.add_block("its pad", :pad, middle, size, trace: 0)
    (outward, shape) = (board_of([corners]).traces[0], board.parts[4].shape)

    // A file is refused if both of a trace's ends are on one pad.
    if shape.has_in_box(outward.to) { continue }
    if obstacles(board, limits).has(:part(4)) {
      expect breaks_the_rule(outward, shape, limits, slack: 0.01e6)
    } else {
      expect not breaks_the_rule(outward, shape, limits, slack: -5.0)
    }
  }
}

// The pad is 4 by 1 mm, and its lower right corner is at (12, 10.5).
fn clashes_with_its_pad(corners: List<(F64, F64)>) -> Bool {
  var board = board_of([corners])
  board.add_block("its pad", :pad, (10.0, 10.0), (4.0, 1.0), trace: 0)
  obstacles(board).has(:part(4))
}

test "a route may get nearer to its pad until it's at exactly the clearance, even on a slant" {
  (closer, is_clash) = each((0.0, false), (0.001, true))
  out: List<(F64, F64)> = [(9.0, 10.0), (9.0, 14.0)]
  expect clashes_with_its_pad(out + [(11.0, 14.0), (11.0, 10.925 - closer)]) == is_clash
  expect clashes_with_its_pad(out + [(15.0, 14.0), (12.255 - closer, 10.84)]) == is_clash
  expect clashes_with_its_pad(out + [(10.255, 12.34 - closer), (14.255, 9.34 - closer)]) == is_clash
}

test "a route may run along its pad past the allowance, unless its copper overlaps that" {
  (y, is_clash) = each((10.625, false), (10.624, true))
  expect clashes_with_its_pad([(10.0, 9.5), (10.0, y), (8.0, y), (8.0, 14.0)]) == is_clash
}
