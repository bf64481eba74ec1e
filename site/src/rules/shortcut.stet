// Finds where a route is too close to itself. It's bound to be close on each side of a bend, so
// what counts is a shortcut: two places that are under a pitch apart, and under half as far apart
// as they are along the route. That allows any corner of 60 degrees or wider.
import ./board { Trace }
import ./limits { Limits }
import ./point { Vector }
import ./shape { is_clear }

// In nanometers.
const precision = 1.0

// Whether there's one from the earlier segment to the later.
pub fn exists(trace: Trace, earlier: Int, later: Int, limits: Limits) -> Bool {
  (radius, gap) = (limits.trace_radius_nm(), limits.clearance_nm())
  if is_clear(trace.copper(earlier, radius), trace.copper(later, radius), gap) { return false }

  pitch = F64(2 * radius + gap)
  end = trace.corner(earlier + 1).vector()
  backward = (trace.corner(earlier).vector() - end).unit()
  between = trace.length_between(earlier + 1, later)
  (from, to) = (trace.corner(later).vector(), trace.corner(later + 1).vector())
  least = least_of(trace.segment_length(earlier), back => {
    room_to_spare(end + backward * back, back + between, from, to, pitch)
  })

  least < -precision
}

// How much nearer a place could be to the line, which starts `lead` further along the route, before
// there was a shortcut between them.
fn room_to_spare(place: Vector, lead: F64, from: Vector, to: Vector, pitch: F64) -> F64 {
  forward = (to - from).unit()
  level = (place - from).dot(forward)
  aside = (place - from).dot(forward.turned_right()).abs()

  // The space that's needed grows until the route has gone two pitches. So the worst point of the
  // line is the nearest to that, between the one that's level and the one that's 30 degrees on.
  worst = (2.0 * pitch - lead).clamp(level, level + aside / (3.0).sqrt())
  along = worst.clamp(0.0, (to - from).length())
  (from + forward * along - place).length() - min(pitch, (lead + along) / 2.0)
}

// The least value of a convex function, from zero to `most`.
fn least_of(most: F64, value_at: fn(F64) -> F64) -> F64 {
  var low = 0.0, high = most
  while high - low > precision {
    third = (high - low) / 3.0
    if value_at(low + third) < value_at(high - third) { high -= third } else { low += third }
  }

  value_at(low)
}
