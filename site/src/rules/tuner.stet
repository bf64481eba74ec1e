// Decides where the meanders go. It only proposes folds: the Layout checks each one.
import ./backstop
import ./board { Board }
import ./effort { Effort }
import ./fold { Fold }
import ./layout { Layout }
import ./limits { Limits }
import ./packing
import ./point { mm }
import ./rooms { Room }
import ./stretch { Straightened }

// Light crosses this in a few thousandths of a picosecond, so it isn't worth a fold.
const negligible = F64(mm(0.001))

// Folds length into each trace until it's as long as the longest, or has run out of room.
pub fn tune(board: Board, limits: Limits) -> Layout {
  claim identical(result.board, board) and result.limits == limits
  claim backstop.is_within_longest(result) and backstop.leaves_no_plain_room(result)

  tune_and_count(board, limits).0
}

// The same, and whether the search was a quick one.
pub fn tune_and_count(board: Board, limits: Limits) -> (Layout, Bool) {
  claim identical(result.0.board, board) and result.0.limits == limits
  claim backstop.is_within_longest(result.0) and backstop.leaves_no_plain_room(result.0)

  var work = Effort()
  layout = tune_with(board, limits, edit work) catch _ { panic("this search has no limit") }
  (layout, work.spent <= effort.quick)
}

// The same, or none if that could cost more than `most`.
pub fn tune_quickly(board: Board, limits: Limits, most: Int = effort.quick) -> Layout? {
  claim if result is some(layout) {
    identical(layout.board, board)
      and layout.limits == limits
      and backstop.is_within_longest(layout)
      and backstop.leaves_no_plain_room(layout)
  }

  if may_be_slow(board, limits) { return none }
  var work = Effort(most: most)
  tune_with(board, limits, edit work) catch _ { return none }
}

fn tune_with(board: Board, limits: Limits, edit effort: Effort) -> Layout {
  claim if succeeds { identical(result.board, board) and result.limits == limits }
  claim if succeeds {
    backstop.is_within_longest(result) and backstop.leaves_no_plain_room(result)
  }

  tidy(backstop.finish(search(board, limits, edit effort), edit effort), edit effort)
}

// A guess from the bare routes, which saves starting on the largest searches. Each place for a fold
// is compared with everything else, and each height is slid past what's near its stretch. The
// weights are from timing those.
fn may_be_slow(board: Board, limits: Limits) -> Bool {
  (bare, target) = (Layout(board, limits), board.longest_route())
  things = board.parts.size + bare.straightened.sum(straight => straight.stretch_count())
  heights = point.rounded(F64(limits.fold_height_nm()) / packing.fineness)
  var places = 0, sliding = 0
  for trace, straight in bare.straightened {
    if board.traces[trace].length() == target { continue }
    for stretch in 0..straight.stretch_count() {
      own = rooms.place_count(bare, trace, stretch)
      if own == 0 { continue }
      places += own
      sliding += rooms.obstacles_near(bare, trace, stretch).size * (heights + own)
      if places * (2 * places + things) + sliding > 30_000_000 { return true }
    }
  }

  false
}

fn search(board: Board, limits: Limits, edit effort: Effort) -> Layout {
  claim if succeeds { identical(result.board, board) and result.limits == limits }

  indexes = List.filled_by(board.traces.size, index => Size(index))
  first_try = tune_in_order(
    board,
    limits,
    indexes.sorted_by(index => board.traces[index].length()),
    edit effort,
  )
  missing = missing_lengths(first_try)
  if missing.all(length => F64(length) <= negligible) { return first_try }

  // A neighbor may have taken the only room that a trace had, so those that fell short go first.
  second_try =
    tune_in_order(board, limits, indexes.sorted_by(index => -missing[index]), edit effort)
  if badness(missing_lengths(second_try)) < badness(missing) { second_try } else { first_try }
}

fn missing_lengths(layout: Layout) -> List<Int> {
  target = layout.board.longest_route()
  List.filled_by(layout.board.traces.size, index => target - layout.path(index).length())
}

// This measures the path. Adding up what the folds were meant to add would drift, since rounding
// can change every fold's length in the same way.
fn still_missing(layout: Layout, trace: Size) -> F64 {
  F64(layout.board.longest_route() - layout.path(trace).length())
}

// The worst trace counts most. Lengths are in microns here, so that rounding doesn't decide.
fn badness(missing: [Int]) -> (Int, Int) { ((missing.max() else 0) / 1000, missing.sum() / 1000) }

fn tune_in_order(board: Board, limits: Limits, order: [Size], edit effort: Effort) -> Layout {
  claim if succeeds { identical(result.board, board) and result.limits == limits }

  var layout = Layout(board, limits)
  target = board.longest_route()
  for index in order {
    catch_up(edit layout, index, F64(target - board.traces[index].length()), edit effort)
  }

  layout
}

// Evenly spaced folds stay still during a drag, so they're tried first.
fn catch_up(edit layout: Layout, trace: Size, missing: F64, edit effort: Effort) {
  claim identical(layout.board, old layout.board) and layout.limits == old layout.limits

  if missing <= negligible { return }
  if with_even_meanders(layout, trace, missing, edit effort) is some(even) {
    layout = even
  } else {
    add_packed_folds(edit layout, trace, missing, edit effort)
  }
}

// Adds one meander after another, each in the best run of rooms that's left. It's none if the trace
// would still be short.
fn with_even_meanders(before: Layout, trace: Size, missing: F64, edit effort: Effort) -> Layout? {
  claim if succeeds and result is some(after) {
    identical(after.board, before.board) and after.limits == before.limits
  }

  var free = rooms.survey(before, trace, edit effort)
  if missing - free.sum(room => room.capacity()) > negligible { return none }
  var layout = copy before, needed = missing
  while needed > negligible {
    if free.is_empty() { return none }
    (start, end) = best_run(free, needed)
    needed = add_meander(
      edit layout,
      trace,
      rooms.resurvey(layout, free[start..end], edit effort),
      needed,
      edit effort,
    )
    free.remove_range(start, end)
  }

  layout
}

// Fills one stretch after another, from the longest. If a stretch has more room than is needed,
// its lowest rooms are left empty.
fn add_packed_folds(edit layout: Layout, trace: Size, missing: F64, edit effort: Effort) {
  claim identical(layout.board, old layout.board) and layout.limits == old layout.limits

  var needed = missing
  for stretch in longest_first(layout.straightened[trace]) {
    if needed <= negligible { return }
    chosen = highest_rooms(packing.pack(layout, trace, stretch, edit effort), needed)
    if chosen.is_empty() { continue }
    needed = add_meander(edit layout, trace, chosen, needed, edit effort)
  }
}

fn longest_first(straight: Straightened) -> List<Size> {
  stretchs = List.filled_by(straight.stretch_count(), index => Size(index))
  stretchs.sorted_by(index => -point.rounded(straight.stretch(index).length()))
}

// As few of the rooms as have enough capacity, or else all of them.
fn highest_rooms(free: [Room], needed: F64) -> List<Room> {
  var chosen = List<Room>(), capacity = 0.0
  for room in free.sorted_by(room => -point.rounded(room.height)) {
    if capacity >= needed { break }
    chosen.push(room)
    capacity += room.capacity()
  }

  chosen
}

// Returns what's still missing. On a large board a meander can have hundreds of folds, and their
// rounding could take it past the longest route, so then it's made again a little lower.
fn add_meander(
  edit layout: Layout,
  trace: Size,
  run: [Room],
  needed: F64,
  edit effort: Effort,
) -> F64 {
  claim identical(layout.board, old layout.board) and layout.limits == old layout.limits

  var aim = needed
  loop {
    earlier = layout.folds.size
    for proposed in meander(run, aim) {
      effort.check_fold(layout, proposed)
      _ = layout.add(proposed)
    }

    effort.look_over(layout)
    missing = still_missing(layout, trace)
    if missing >= -F64(backstop.most_overshoot) { return missing }
    layout.keep_first(earlier)
    aim += missing
  }
}

// Of the runs of neighboring rooms, the best leaves the least missing. Then it has the fewest
// folds, then the most room to spare, and then it's the nearest to the middle of its stretch.
fn best_run(free: [Room], needed: F64) -> (Size, Size) {
  runs = List.filled_by(free.size, start => (start, end_of_run(free, start, needed)))
  best = runs.min_by(((start, end)) => {
    capacity = free[start..end].sum(room => room.capacity())
    off_center = point.rounded(free[start].offset + free[end - 1].offset).abs()
    (point.rounded(max(needed - capacity, 0.0)), end - start, -point.rounded(capacity), off_center)
  })

  best else panic("there's a run for every room")
}

// A run goes on until it has enough room, or the next room isn't its neighbor.
fn end_of_run(free: [Room], start: Size, needed: F64) -> Size {
  var end = start + 1, capacity = free[start].capacity()
  while capacity < needed and end < free.size and free[end].follows(free[end - 1]) {
    capacity += free[end].capacity()
    end += 1
  }

  end
}

// A fold for each room. They rise together until they've added enough, and any that meets the top
// of its room stops there.
fn meander(run: [Room], needed: F64) -> List<Fold> {
  var low = 0.0, high = 0.0
  for room in run { high = max(high, room.height) }
  while high - low > 0.01 {
    level = (low + high) / 2.0
    added = run.sum(room => fold.added_length(room.slot.radius, min(room.height, level)))
    if added < needed { low = level } else { high = level }
  }

  run
    .filter(room => room.height > 0.0)
    .map(room => Fold(room.slot, room.side, min(room.height, high)))
}

// Swaps runs of ripples for a few tall folds. This comes after the search, so that it can't take
// room that another trace has found.
fn tidy(take found: Layout, edit effort: Effort) -> Layout {
  proved require backstop.is_within_longest(found) and backstop.leaves_no_plain_room(found)
  claim if succeeds {
    identical(result.board, found.board) and result.limits == found.limits
  }

  claim if succeeds {
    backstop.is_within_longest(result) and backstop.leaves_no_plain_room(result)
  }

  claim if succeeds { backstop.loses_nothing(result, found) }

  // This ends, since each round halves one trace's folds, and only a short trace can gain any.
  var tidied = with_one_trace_tidied(found, edit effort) else return found
  while with_one_trace_tidied(tidied, edit effort) is some(tidier) { tidied = tidier }
  backstop.choose(backstop.finish(tidied, edit effort), found)
}

// It's none if no trace's folds can be halved.
fn with_one_trace_tidied(before: Layout, edit effort: Effort) -> Layout? {
  claim if succeeds and result is some(after) {
    identical(after.board, before.board) and after.limits == before.limits
  }

  for trace in 0..before.straightened.size {
    var layout = with_half_the_folds(before, trace, edit effort) else continue
    retry_short_traces(edit layout, edit effort)
    return layout
  }

  none
}

// Swaps a trace's folds for tall ones in its gaps, if half as many would catch it up.
fn with_half_the_folds(before: Layout, trace: Size, edit effort: Effort) -> Layout? {
  claim if succeeds and result is some(after) {
    identical(after.board, before.board) and after.limits == before.limits
  }

  most = before.folds.count(fold => fold.slot.trace == trace) / 2
  needed = F64(before.board.longest_route() - before.board.traces[trace].length())

  // Most traces have tall folds already, and looking for their gaps would slow a drag.
  (radius, highest) = (before.limits.fold_radius_nm(), before.limits.fold_height_nm())
  if most == 0 or F64(most) * fold.added_length(F64(radius), F64(highest)) < needed { return none }

  var layout = before.without_folds_of(trace)
  chosen = highest_rooms(packed_rooms(layout, trace, edit effort), needed)
  if chosen.size > most { return none }
  if add_meander(edit layout, trace, chosen, needed, edit effort) > negligible {
    none
  } else {
    layout
  }
}

// The rooms that packing would fill along a whole trace. Each is filled as it's found, so that no
// two are in each other's way at a turn.
fn packed_rooms(take layout: Layout, trace: Size, edit effort: Effort) -> List<Room> {
  var found = List<Room>()
  for stretch in longest_first(layout.straightened[trace]) {
    for room in packing.pack(layout, trace, stretch, edit effort) {
      highest = Fold(room.slot, room.side, room.height)
      effort.check_fold(layout, highest)
      if layout.add(highest) { found.push(room) }
    }
  }

  found
}

// The ripples that have just gone may have been in the room that a short trace needs.
fn retry_short_traces(edit layout: Layout, edit effort: Effort) {
  claim identical(layout.board, old layout.board) and layout.limits == old layout.limits

  for trace in 0..layout.straightened.size {
    missing = still_missing(layout, trace)
    if missing <= negligible { continue }
    var retried = layout.without_folds_of(trace)
    catch_up(edit retried, trace, still_missing(retried, trace), edit effort)
    if still_missing(retried, trace) < missing - negligible { layout = retried }
  }
}
