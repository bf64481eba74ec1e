import ./board { Board }
import ./board_file
import ./clashes
import ./files { leaving }
import ./review { Review }
import ./sketches { board_of, with_bends_on_cmd }
import ./slow_geometry { distance_to_shape }
import ./tuner

fn reviewed(file: Str, limits: Limits = Limits {}) -> Review {
  Review(tuner.tune(board_file.read(file).board, limits).layout)
}

test "a route may leave the middle of a square pad at 45 degrees, at any clearance" {
  limits = Limits { clearance: each(0.3, 0.1, 0.15, 0.2, 1.0) }
  review = reviewed(leaving("6 6 1 1", "6,6 10,10"), limits)
  expect review.findings() == [:all_well] and review.verdict() == :together
  [a, b] = review.timing.readings else panic("there are two traces")
  expect (a.length + 5000) / 10_000 == 2966 and (b.added() + 5000) / 10_000 == 166
}

test "a route may go straight out of its pad, and then turn away or run along it" {
  (pad, places) = each(
    ("6 6 1.5 0.6", "6,6 6.9,6 10.9,10"),
    ("6 6 0.4 0.4", "6,6 6.3,6 10.3,10"),
    ("6 6 1 1", "6,6 6.7,6 6.7,10"),
  )
  expect reviewed(leaving(pad, places)).findings() == [:all_well]
}

test "a route that loops back across its pad, or winds about in it, fails from either end" {
  (pad, places) = each(
    ("6 6 4 0.6", "4.2,6 4.2,4.8 5.2,4.8 5.2,10"),
    ("6 6 4 4", "6,6 6,4.5 4.5,4.5 4.5,7.5 12,7.5 14.5,10"),
  )
  var board = board_file.read(leaving(pad, places)).board
  a = board.traces[0]
  board.traces[0] = each(a, Trace(a.name, a.to, a.bends.reversed(), a.from))
  review = Review(tuner.tune(board, Limits {}).layout)
  expect review.verdict() == :too_close
  expect review.findings() == [:too_close("A is too close to A's pad.")]
}

test "a route that crosses its own pad, and loops round to it, fails the board" {
  board = with_bends_on_cmd([
    (43.0, 17.0), (44.5, 15.5), (48.0, 15.5), (48.0, 18.5), (45.5, 18.5), (45.5, 17.0),
  ])
  looped = Review(tuner.tune(board, Limits {}).layout)
  expect looped.verdict() == :too_close
  expect looped.findings() == [:too_close("CMD is too close to U2's CMD pad.")]
}

test "a long pad belongs to the end that's in it, though the other is nearer to its corners" {
  route: List<(F64, F64)> = [(10.0, 10.0), (10.0, 5.0), (20.0, 5.0), (20.0, 8.0)]
  var board = board_of([each(route, route.reversed())])
  board.add_block("the long pad", :pad, (20.0, 10.0), (20.0, 1.0), trace: 0)
  board.add_block("the short pad", :pad, (20.0, 8.0), (1.0, 1.0), trace: 0)
  expect clashes.find(board, Limits {}) == []
}

// The board has one pad, which comes after its four edges.
fn is_pad_hit(board: Board, limits: Limits) -> Bool {
  clashes.find(board, limits).any(clash => clash is :route(_, _, :part(4)))
}

// The pad is 4 by 1 mm, and its lower right corner is at (12, 10.5).
fn clashes_with_its_pad(corners: List<(F64, F64)>) -> Bool {
  var board = board_of([corners])
  board.add_block("its pad", :pad, (10.0, 10.0), (4.0, 1.0), trace: 0)
  is_pad_hit(board, Limits {})
}

test "a route may get nearer to its pad until it's at exactly the clearance, even on a slant" {
  (closer, is_clash) = each((0.0, false), (0.001, true))
  out: List<(F64, F64)> = [(9.0, 10.0), (9.0, 14.0)]
  expect clashes_with_its_pad(out + [(11.0, 14.0), (11.0, 10.925 - closer)]) == is_clash
  expect clashes_with_its_pad(out + [(15.0, 14.0), (12.255 - closer, 10.84)]) == is_clash
  expect clashes_with_its_pad(out + [(10.255, 12.34 - closer), (14.255, 9.34 - closer)]) == is_clash
}

test "a route may run along its pad for any length, unless its copper overlaps that" {
  (y, is_clash) = each((10.625, false), (10.624, true))
  expect clashes_with_its_pad([(10.0, 9.5), (10.0, y), (8.0, y), (8.0, 14.0)]) == is_clash
}

// These are in tenths of a millimeter. A pad reaches this far from the trace's end on each side.
type Overhang = Int where 0 <= it <= 20
type Stride = Int where -20 <= it <= 20
type Walk = List<(Stride, Stride)> where 1 <= it.size <= 4
data Pad { left: Overhang, right: Overhang, up: Overhang, down: Overhang }

// Each place is under 0.01 mm from the last, and there's one just past each corner. It gives how
// far the route has run, and how far its center line is from the pad.
fn gaps_along(trace: Trace, pad: Shape) -> List<(F64, F64)> {
  var gaps = List<(F64, F64)>()
  for segment in 0..trace.segment_count() {
    (from, to) = (trace.corner(segment).vector(), trace.corner(segment + 1).vector())
    for share in [0.0, 1e-6] + List.filled_by(300, i => F64(i + 1) / 300.0) {
      gone = trace.length_between(0, segment) + (to - from).length() * share
      gaps.push((gone, max(distance_to_shape(from + (to - from) * share, pad), 0.0)))
    }
  }

  gaps
}

// README.md's rule, with every distance in it made stricter by `slack`.
fn breaks_the_rule(trace: Trace, pad: Shape, limits: Limits, slack: F64) -> Bool {
  (radius, clearance) = (limits.get(:trace_width) * 1e6 / 2.0, limits.get(:clearance) * 1e6)
  longest_overlap = F64(
    pad.corners.map(it => point.rounded(it.distance_to(trace.from))).max() else 0
  )
    + radius
    + clearance
  gaps = gaps_along(trace, pad)
  (gaps.size - 1).any_below(i => {
    (gone, gap) = gaps[i + 1]
    (gap < gaps[i].1 - 1e-4 and gap - radius < clearance + slack)
      or (gone >= longest_overlap - slack and gap < radius + slack)
  })
}

test "any route clashes with any pad of its own just if it gets nearer, or stays on it" (
  pad: Pad,
  walks: (Walk, Walk, Walk, Walk, Walk, Walk),
  limits: Limits,
  ends_there: Bool,
) {
  for walk in [walks.0, walks.1, walks.2, walks.3, walks.4, walks.5] {
    var corners: List<(F64, F64)> = [(15.0, 15.0)]
    for (across, down) in walk {
      (x, y) = corners[corners.size - 1]
      corners.push((x + 0.1 * F64(across), y + 0.1 * F64(down)))
    }

    var board = board_of([if ends_there { corners.reversed() } else { corners }])
    middle = (15.0 + 0.05 * F64(pad.right - pad.left), 15.0 + 0.05 * F64(pad.down - pad.up))
    size = (0.1 * F64(max(pad.left + pad.right, 1)), 0.1 * F64(max(pad.up + pad.down, 1)))
    board.add_block("its pad", :pad, middle, size, trace: 0)
    (outward, shape) = (board_of([corners]).traces[0], board.parts[4].shape)

    // A file is refused if both of a trace's ends are on one pad.
    if shape.has_in_box(outward.to) { continue }
    if is_pad_hit(board, limits) {
      expect breaks_the_rule(outward, shape, limits, slack: 0.01e6)
    } else {
      expect not breaks_the_rule(outward, shape, limits, slack: -5.0)
    }
  }
}
