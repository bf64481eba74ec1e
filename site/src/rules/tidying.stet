// Swaps runs of ripples for a few tall folds. This comes after the search, so that it can't take
// room that another trace has found.
import ./backstop
import ./effort { Effort }
import ./fold { Fold }
import ./layout { Layout }
import ./packing
import ./rooms { Room }
import ./search { add_meander, catch_up, highest_rooms, longest_first, negligible, still_missing }

pub fn tidy(take found: Layout, edit effort: Effort) -> Layout {
  proved require backstop.is_finished(found)
  claim if succeeds { result.only_refolds(found) }
  claim if succeeds { backstop.is_finished(result) }
  claim if succeeds { backstop.loses_nothing(result, found) }

  // This ends, since each round halves one trace's folds, and only a short trace can gain any.
  var tidied = with_one_trace_tidied(found, edit effort) else return found
  while with_one_trace_tidied(tidied, edit effort) is some(tidier) { tidied = tidier }
  backstop.choose(backstop.finish(tidied, edit effort), found)
}

// It's none if no trace's folds can be halved.
fn with_one_trace_tidied(before: Layout, edit effort: Effort) -> Layout? {
  claim if succeeds and result is some(after) { after.only_refolds(before) }

  for trace in 0..before.straightened.size {
    var layout = with_half_the_folds(before, trace, edit effort) else continue
    retry_short_traces(edit layout, edit effort)
    return layout
  }

  none
}

// Swaps a trace's folds for tall ones in its gaps, if half as many would catch it up.
fn with_half_the_folds(before: Layout, trace: Size, edit effort: Effort) -> Layout? {
  claim if succeeds and result is some(after) { after.only_refolds(before) }

  most = before.folds.count(fold => fold.slot.trace == trace) / 2
  needed = F64(before.board.longest_route() - before.board.traces[trace].length())

  // Most traces have tall folds already, and looking for their gaps would slow a drag.
  (radius, highest) = (before.limits.fold_radius_nm(), before.limits.fold_height_nm())
  if most == 0 or F64(most) * fold.added_length(F64(radius), F64(highest)) < needed { return none }

  var layout = before.without_folds_of(trace)
  chosen = highest_rooms(packed_rooms(layout, trace, edit effort), needed)
  if chosen.size > most { return none }
  if add_meander(edit layout, trace, chosen, needed, edit effort) > negligible {
    none
  } else {
    layout
  }
}

// The rooms that packing would fill along a whole trace. Each is filled as it's found, so that no
// two are in each other's way at a turn.
fn packed_rooms(take layout: Layout, trace: Size, edit effort: Effort) -> List<Room> {
  var found = List<Room>()
  for stretch in longest_first(layout.straightened[trace]) {
    for room in packing.pack(layout, trace, stretch, edit effort) {
      highest = Fold(room.slot, room.side, room.height)
      effort.spend_on_fold(layout, highest)
      if layout.add(highest) { found.push(room) }
    }
  }

  found
}

// The ripples that have just gone may have been in the room that a short trace needs.
fn retry_short_traces(edit layout: Layout, edit effort: Effort) {
  claim layout.only_refolds(old layout)

  for trace in 0..layout.straightened.size {
    missing = still_missing(layout, trace)
    if missing <= negligible { continue }
    var retried = layout.without_folds_of(trace)
    catch_up(edit retried, trace, still_missing(retried, trace), edit effort)
    if still_missing(retried, trace) < missing - negligible { layout = retried }
  }
}
