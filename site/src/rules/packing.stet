// Finds the places along a stretch where its folds would add the most, wherever its gaps lie.
import ./effort { Effort }
import ./fold { Fold, Slot }
import ./layout { Layout }
import ./limits { Limits }
import ./point { mm }
import ./rooms { Room, least_height, precision }
import ./shape { Shape }
import ./sliding { Profile }

// The places that are tried are at most this far apart, and so are the heights.
pub const fineness = F64(mm(0.05))

// A fold that's exactly at the clearance fits, so a nanometer or two of rounding mustn't count.
const rounding = 2.0

// Places along a stretch, `step` apart. There's one at its middle, and `each_way` on either side.
data Ruler { step: F64, each_way: Size }

// Part of a fold at some height. Where it doesn't fit, no fold can add more than `fallback`.
data Probe { profile: Profile, fallback: Int }

// The rooms on a stretch that can add the most between them, without overlapping.
pub fn pack(layout: Layout, trace: Size, stretch: Size, edit effort: Effort) -> List<Room> {
  middle = rooms.middle_slot(layout, trace, stretch)
  leeway = rooms.usable_length(layout, trace, stretch) / 2.0 - 2.0 * middle.radius
  if leeway < 0.0 { return [] }

  // Half a slot is a whole number of steps, so the evenly spaced slots are among those tried.
  steps_per_slot = 2 * (2.0 * middle.radius / fineness).ceil().to_int_clamped(low: 1)
  step = 4.0 * middle.radius / F64(steps_per_slot)
  ruler = Ruler { step, each_way: (leeway / step).floor().to_int_clamped(low: 0) }

  effort.spend_on_pass(layout)
  obstacles = rooms.obstacles_near(layout, trace, stretch)
  chosen =
    best_places(capacities(ruler, middle, obstacles, layout.limits, edit effort), steps_per_slot)
  rooms.survey_at(
    middle,
    chosen.map(i => F64(i - ruler.each_way) * step),
    obstacles,
    layout.limits,
    edit effort,
  )
}

// How much a fold could add at each place, on the better side. Measuring every place would be too
// slow for a drag, so this slides folds of each height past each obstacle.
fn capacities(
  ruler: Ruler,
  middle: Slot,
  obstacles: [Shape],
  limits: Limits,
  edit effort: Effort,
) -> List<Int> {
  (feet, bodies) = probes(middle, limits)
  effort.spend(:place, ruler.size())
  most = point.rounded(fold.added_length(middle.radius, F64(limits.fold_height_nm())))
  right = middle.forward.turned_right()
  sides = [-right, right].map(out => {
    var side = List.filled(ruler.size(), most)
    profiles = obstacles.map(obstacle => Profile(obstacle, middle.middle, middle.forward, out))

    // The order makes no difference to the answer, but near obstacles save work on those behind.
    for fixed in profiles.sorted_by(profile => profile.nearness()) {
      slide_past(edit side, ruler, feet, fixed, limits, edit effort)
      slide_past(edit side, ruler, bodies, fixed, limits, edit effort)
    }

    side
  })

  List.filled_by(ruler.size(), i => max(sides[0][i], sides[1][i]))
}

// The feet and the bodies of ever higher folds. Once a fold has legs, its foot stops growing.
fn probes(slot: Slot, limits: Limits) -> (List<Probe>, List<Probe>) {
  right = slot.forward.turned_right()
  var feet = List<Probe>(), bodies = List<Probe>(), fallback = 0, lower = 0.0
  highest = F64(limits.fold_height_nm())
  while lower < highest {
    tried = Fold(slot, :right, (lower + fineness).clamp(least_height, highest))
    if lower < 2.0 * slot.radius {
      feet.push(Probe { profile: Profile(tried.foot, slot.middle, slot.forward, right), fallback })
    }

    bodies.push(Probe { profile: Profile(tried.body, slot.middle, slot.forward, right), fallback })
    fallback = point.rounded(tried.added_length())
    lower = tried.height
  }

  (feet, bodies)
}

// Lowers the capacity of each place at which the obstacle stops one of the probes.
fn slide_past(
  edit capacities: [Int],
  ruler: Ruler,
  probes: [Probe],
  obstacle: Profile,
  limits: Limits,
  edit effort: Effort,
) {
  // Most obstacles are on the other side, or behind one that leaves less room.
  (first, last) = ruler.blocked(probes[probes.size - 1], obstacle, limits) else return
  most = capacities[first..last].max() else return

  // A higher probe is stopped wherever a lower one is, so only the rest of its places are new.
  telling = probes[..probes.partition_point(probe => probe.fallback < most)]
  lowest = telling.partition_point(probe => ruler.blocked(probe, obstacle, limits) is none)
  effort.spend(:slide, telling.size - lowest)
  var done: (Size, Size)? = none
  for probe in telling[lowest..] {
    (start, end) = ruler.blocked(probe, obstacle, limits) else continue
    (done_start, done_end) = done else (start, start)
    for i in start..done_start { capacities[i] = min(capacities[i], probe.fallback) }
    for i in done_end..end { capacities[i] = min(capacities[i], probe.fallback) }
    done = (start, end)
  }
}

// The start and the end of the places at which the probe is too close to the obstacle.
fn Ruler.blocked(self, probe: Probe, obstacle: Profile, limits: Limits) -> (Size, Size)? {
  span = try sliding.too_close(probe.profile, obstacle, F64(limits.clearance_nm()) - rounding)
  (@first_past(span.from - precision), @first_past(span.to + precision))
}

fn Ruler.size(self) -> Size { 2 * @each_way + 1 }

// The position of the first place that's past this offset from the middle.
fn Ruler.first_past(self, offset: F64) -> Size {
  (offset / @step + F64(@each_way)).ceil().to_int_clamped(0, @size())
}

// The positions, at least `apart` from each other, whose capacities add up to the most.
fn best_places(capacities: [Int], apart: Size) -> List<Size> {
  // most[i] is the most that the places from i on can add.
  var most = List.filled(capacities.size + apart, 0)
  for i, capacity in reverse capacities { most[i] = max(most[i + 1], capacity + most[i + apart]) }

  var chosen = List<Size>(), i = 0
  while i < capacities.size {
    if capacities[i] > 0 and most[i] == capacities[i] + most[i + apart] {
      chosen.push(i)
      i += apart
    } else {
      i += 1
    }
  }

  chosen
}
