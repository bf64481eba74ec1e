// The search for room is floating-point code, and only tested. So each of its answers goes through
// here, and that's what keeps these rules.
import ./effort { Effort }
import ./fold { Fold, Side }
import ./layout { Layout }
import ./point { mm }
import ./rooms { least_height }
import ./timing

// Rounding changes a fold's length by at most 15 nanometers. The search measures a trace again
// after each meander, and lowers one whose folds have added up to more than this.
pub const most_overshoot = mm(0.003)

// The lowest ripple adds less than this, whatever its radius.
const worth_a_ripple = mm(0.15)

// The two rules that every answer of the tuner keeps.
pub spec fn is_finished(layout: Layout) -> Bool {
  is_within_longest(layout) and leaves_no_plain_room(layout)
}

// No trace is more than 0.003 mm longer than the longest route, which is too little to show.
spec fn is_within_longest(layout: Layout) -> Bool {
  opaque

  every trace in 0..layout.straightened.size {
    layout.path(trace).length() <= layout.board.longest_route() + 3_000
  }
}

// No trace is over 0.15 mm short while a stretch of it has no fold, and would take one in its
// middle.
spec fn leaves_no_plain_room(layout: Layout) -> Bool {
  opaque

  every trace, straight in layout.straightened {
    if layout.path(trace).length() < layout.board.longest_route() - 150_000 {
      every stretch in 0..straight.stretch_count() { not has_plain_room(layout, trace, stretch) }
    }
  }
}

// No trace is shorter than it was, unless it's still within 0.001 mm of the longest route. And if
// every signal was in time, they still are.
pub spec fn loses_nothing(tidied: Layout, untidied: Layout) -> Bool {
  opaque

  tidied.straightened.size == untidied.straightened.size
    and (every trace in 0..untidied.straightened.size {
      tidied.path(trace).length()
        >= min(untidied.path(trace).length(), untidied.board.longest_route() - 1_000)
    })
    and if timing.measure(untidied).are_all_in_time() { timing.measure(tidied).are_all_in_time() }
}

spec fn has_plain_room(layout: Layout, trace: Size, stretch: Size) -> Bool {
  opaque

  (every fold in layout.folds { fold.slot.trace != trace or fold.slot.stretch != stretch })
    and any side: Side {
      middle_ripple(layout, trace, stretch, side) is some(ripple) and layout.would_take(ripple)
    }
}

pub fn finish(take layout: Layout, edit effort: Effort) -> Layout {
  claim if succeeds { result.only_refolds(layout) }
  claim if succeeds { is_finished(result) }

  while overlooked_ripple(layout, edit effort) is some(ripple) { _ = layout.add(ripple) }
  layout
}

// It's none only if the layout keeps both rules.
fn overlooked_ripple(layout: Layout, edit effort: Effort) -> Fold? {
  claim if succeeds and result is none { is_finished(layout) }
  claim if succeeds and result is some(ripple) { layout.would_take(ripple) }

  target = layout.board.longest_route()
  for trace, straight in layout.straightened {
    effort.spend_on_pass(layout)
    missing = target - layout.path(trace).length()
    if missing < -most_overshoot { panic("a trace has overshot the longest") }
    if missing <= worth_a_ripple { continue }
    for stretch in 0..straight.stretch_count() {
      invariant every seen in 0..stretch { not has_plain_room(layout, trace, seen) }

      if ripple_for(layout, trace, stretch, edit effort) is some(ripple) { return ripple }
    }
  }

  none
}

fn ripple_for(layout: Layout, trace: Size, stretch: Size, edit effort: Effort) -> Fold? {
  claim if succeeds and result is some(ripple) { layout.would_take(ripple) }
  claim if succeeds and result is none { not has_plain_room(layout, trace, stretch) }

  if layout.folds.any(fold => fold.slot.trace == trace and fold.slot.stretch == stretch) {
    return none
  }

  for side in [Side.left, :right] {
    ripple = try middle_ripple(layout, trace, stretch, side)
    effort.spend_on_fold(layout, ripple)
    if layout.would_take(ripple) { return ripple }
  }

  none
}

// The lowest fold that counts. It's none if the stretch is too short for a place.
fn middle_ripple(layout: Layout, trace: Size, stretch: Size, side: Side) -> Fold? {
  slot = rooms.middle_slot(layout, trace, stretch)
  if rooms.usable_length(layout, trace, stretch) < 4.0 * slot.radius { return none }
  Fold(slot, side, least_height)
}

// Tidying changes a length by a few nanometers of rounding, which could just tip a verdict.
pub fn choose(take tidied: Layout, take untidied: Layout) -> Layout {
  require tidied.straightened.size == untidied.straightened.size
  claim identical(result, tidied) or identical(result, untidied)
  claim loses_nothing(result, untidied)

  (after, before) = (timing.measure(tidied), timing.measure(untidied))
  if before.are_all_in_time() and not after.are_all_in_time() { return untidied }
  caught_up = untidied.board.longest_route() - 1_000
  for trace, was in before.readings {
    if after.readings[trace].length < min(was.length, caught_up) { return untidied }
  }

  tidied
}
