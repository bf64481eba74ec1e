// Judges a route at its own pads. It has to touch them, but a pad shorts out any length between two
// touches. Pads are rectangles, so each is its own box.
import ./board { Trace }
import ./limits { Limits }
import ./point { Point }
import ./shape { Shape }

// Going away from the pad's end, a segment gets no nearer to the pad than it starts, unless its
// copper keeps the clearance. So neither the center line nor the copper can leave and come back.
pub spec fn never_returns(pad: Shape, trace: Trace, segment: Int, limits: Limits) -> Bool {
  opaque

  (start, end) = (trace.corner(segment), trace.corner(segment + 1))
  reach = limits.trace_radius_nm() + limits.clearance_nm()
  if pad.has_in_box(trace.from) {
    stays_off(pad, start, end, reach)
  } else {
    stays_off(pad, end, start, reach)
  }
}

spec fn stays_off(pad: Shape, from: Point, to: Point, reach: Int) -> Bool {
  opaque

  least = min(squared_gap(pad, from, to, 0, 1), reach * reach)
  every along: Int {
    every parts: Int {
      if 0 <= along <= parts { squared_gap(pad, from, to, along, parts) >= least * parts * parts }
    }
  }
}

// From the pad to the place that's `along` parts in `parts` of the way, counted in those parts.
spec fn squared_gap(pad: Shape, from: Point, to: Point, along: Int, parts: Int) -> Int {
  x = beyond(from.x * parts + (to.x - from.x) * along, pad.low.x * parts, pad.high.x * parts)
  y = beyond(from.y * parts + (to.y - from.y) * along, pad.low.y * parts, pad.high.y * parts)
  x * x + y * y
}

spec fn beyond(place: Int, low: Int, high: Int) -> Int {
  if place < low { place - low } else if place > high { place - high } else { 0 }
}
