// Judges a route at its own pads. It has to touch them, but a pad shorts out any length between two
// touches. Pads are rectangles, so each is its own box.
import ./board { Trace }
import ./limits { Limits }
import ./point { Distance, Point }
import ./shape { Shape, is_clear }

part own_pad_lemmas

// The route is followed from the end that's on this pad.
pub fn clashes_with(pad: Shape, trace: Trace, segment: Int, limits: Limits) -> Bool {
  claim if not result { never_returns(pad, trace, segment, limits) }

  (end, near, far) = if pad.has_in_box(trace.from) {
    (0, segment, segment + 1)
  } else {
    (trace.segment_count(), segment + 1, segment)
  }

  (radius, gap) = (limits.trace_radius_nm(), limits.clearance_nm())
  if gets_nearer(pad, trace.corner(near), trace.corner(far), within: radius + gap) { return true }

  // The copper may overlap the pad for as far as it would take to get clear of its furthest corner.
  longest_overlap = furthest(pad, trace.corner(end)) + F64(radius + gap)
  trim = longest_overlap - trace.length_between(end, near)
  rest = shortened(trace.corner(far), trace.corner(near), trim) else return false
  not is_clear(Shape(rest, radius), pad, 0)
}

// Along a line, the distance from a rectangle can only fall and then rise. This is exact, since a
// route may keep just the same distance, or stop at just the clearance.
fn gets_nearer(pad: Shape, from: Point, to: Point, within: Distance) -> Bool {
  claim if not result { stays_off(pad, from, to, within) }

  (x, y) = (to.x - from.x, to.y - from.y)
  (start, end) = (way_out(pad, from), way_out(pad, to))
  if start.0 * x + start.1 * y >= 0 {
    proof starts_away(pad, from, to, within)
    return false
  }

  if end.0 * x + end.1 * y <= 0 {
    if end.0 * end.0 + end.1 * end.1 < within * within { return true }
    proof stops_short(pad, from, to, within)
    return false
  }

  // It's nearest on its way past. These are how far the pad lies to its right, times its length.
  (top, bottom) = (x * (pad.low.y - from.y), x * (pad.high.y - from.y))
  (left, right) = (y * (pad.low.x - from.x), y * (pad.high.x - from.x))
  (least, most) = (min(top, bottom) - max(left, right), max(top, bottom) - min(left, right))
  aside = i128(max(max(least, -most), 0))
  if aside * aside < i128(within * within) * (x * x + y * y) { return true }
  proof passes_by(pad, from, to, within)
  false
}

// The step to a place from the nearest point of the pad.
fn way_out(pad: Shape, place: Point) -> (Int, Int) {
  (place.x - place.x.clamp(pad.low.x, pad.high.x), place.y - place.y.clamp(pad.low.y, pad.high.y))
}

// How far the furthest part of a pad is from a place.
fn furthest(pad: Shape, place: Point) -> F64 {
  var distance = 0.0
  for corner in pad.corners { distance = max(distance, corner.distance_to(place)) }
  distance + F64(pad.radius)
}

// The ends of a line that stops `trim` short of `to`, or none if that leaves nothing.
fn shortened(from: Point, to: Point, trim: F64) -> List<Point>? {
  if from.distance_to(to) <= trim { return none }
  [from, (to.vector() + (from.vector() - to.vector()).unit() * max(trim, 0.0)).point()]
}

// Going away from the pad's end, a segment gets no nearer to the pad than it starts, unless its
// copper keeps the clearance. So neither the center line nor the copper can leave and come back.
pub spec fn never_returns(pad: Shape, trace: Trace, segment: Int, limits: Limits) -> Bool {
  opaque

  (start, end) = (trace.corner(segment), trace.corner(segment + 1))
  reach = limits.trace_radius_nm() + limits.clearance_nm()
  if pad.has_in_box(trace.from) {
    stays_off(pad, start, end, reach)
  } else {
    stays_off(pad, end, start, reach)
  }
}

spec fn stays_off(pad: Shape, from: Point, to: Point, reach: Int) -> Bool {
  opaque

  every along: Int {
    every parts: Int {
      if 0 <= along <= parts { is_as_far(pad, from, to, reach, along, parts) }
    }
  }
}

spec fn is_as_far(pad: Shape, from: Point, to: Point, reach: Int, along: Int, parts: Int) -> Bool {
  squared_gap(pad, from, to, along, parts) >= squared_gap(pad, from, to, 0, 1) * parts * parts
    or squared_gap(pad, from, to, along, parts) >= reach * reach * parts * parts
}

// From the pad to the place that's `along` parts in `parts` of the way, counted in those parts.
spec fn squared_gap(pad: Shape, from: Point, to: Point, along: Int, parts: Int) -> Int {
  x = beyond(from.x * parts + (to.x - from.x) * along, pad.low.x * parts, pad.high.x * parts)
  y = beyond(from.y * parts + (to.y - from.y) * along, pad.low.y * parts, pad.high.y * parts)
  x * x + y * y
}

spec fn beyond(place: Int, low: Int, high: Int) -> Int {
  if place < low { place - low } else if place > high { place - high } else { 0 }
}
