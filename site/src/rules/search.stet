// Finds room for each trace's missing length. It only proposes folds: the Layout checks each one.
import ./backstop
import ./board { Board }
import ./effort { Effort }
import ./fold { Fold }
import ./layout { Layout }
import ./limits { Limits }
import ./packing
import ./point { mm }
import ./rooms { Room }
import ./stretch { Straightened }

// Light crosses this in a few thousandths of a picosecond, so it isn't worth a fold.
pub const negligible = F64(mm(0.001))

// The shortest trace has the first choice of room.
pub fn fold_every_trace(board: Board, limits: Limits, edit effort: Effort) -> Layout {
  claim if succeeds { result.is_for(board, limits) }

  indexes = List.filled_by(board.traces.size, index => Size(index))
  shortest_first = fold_in_order(
    board,
    limits,
    indexes.sorted_by(index => board.traces[index].length()),
    edit effort,
  )
  missing = missing_lengths(shortest_first)
  if missing.all(length => F64(length) <= negligible) { return shortest_first }

  // A neighbor may have taken the only room that a trace had, so those that fell short go first.
  neediest_first =
    fold_in_order(board, limits, indexes.sorted_by(index => -missing[index]), edit effort)
  if badness(missing_lengths(neediest_first)) < badness(missing) {
    neediest_first
  } else {
    shortest_first
  }
}

pub fn missing_lengths(layout: Layout) -> List<Int> {
  target = layout.board.longest_route()
  List.filled_by(layout.board.traces.size, index => target - layout.path(index).length())
}

// This measures the path. Adding up what the folds were meant to add would drift, since rounding
// can change every fold's length in the same way.
pub fn still_missing(layout: Layout, trace: Size) -> F64 {
  F64(layout.board.longest_route() - layout.path(trace).length())
}

// The worst trace counts most. Lengths are in microns here, so that rounding doesn't decide.
fn badness(missing: [Int]) -> (Int, Int) { ((missing.max() else 0) / 1000, missing.sum() / 1000) }

fn fold_in_order(board: Board, limits: Limits, order: [Size], edit effort: Effort) -> Layout {
  claim if succeeds { result.is_for(board, limits) }

  var layout = Layout(board, limits)
  target = board.longest_route()
  for index in order {
    catch_up(edit layout, index, F64(target - board.traces[index].length()), edit effort)
  }

  layout
}

// Evenly spaced folds stay still during a drag, so they're tried first.
pub fn catch_up(edit layout: Layout, trace: Size, missing: F64, edit effort: Effort) {
  claim layout.only_refolds(old layout)

  if missing <= negligible { return }
  if with_even_meanders(layout, trace, missing, edit effort) is some(even) {
    layout = even
  } else {
    add_packed_folds(edit layout, trace, missing, edit effort)
  }
}

// Adds one meander after another, each in the best run of rooms that's left. It's none if the trace
// would still be short.
fn with_even_meanders(before: Layout, trace: Size, missing: F64, edit effort: Effort) -> Layout? {
  claim if succeeds and result is some(after) { after.only_refolds(before) }

  var free = rooms.survey(before, trace, edit effort)
  if missing - free.sum(room => room.capacity()) > negligible { return none }
  var layout = copy before, needed = missing
  while needed > negligible {
    if free.is_empty() { return none }
    (start, end) = best_run(free, needed)
    needed = add_meander(
      edit layout,
      trace,
      rooms.resurvey(layout, free[start..end], edit effort),
      needed,
      edit effort,
    )
    free.remove_range(start, end)
  }

  layout
}

// Fills one stretch after another, from the longest. If a stretch has more room than is needed,
// its lowest rooms are left empty.
fn add_packed_folds(edit layout: Layout, trace: Size, missing: F64, edit effort: Effort) {
  claim layout.only_refolds(old layout)

  var needed = missing
  for stretch in longest_first(layout.straightened[trace]) {
    if needed <= negligible { return }
    chosen = highest_rooms(packing.pack(layout, trace, stretch, edit effort), needed)
    if chosen.is_empty() { continue }
    needed = add_meander(edit layout, trace, chosen, needed, edit effort)
  }
}

pub fn longest_first(straight: Straightened) -> List<Size> {
  stretchs = List.filled_by(straight.stretch_count(), index => Size(index))
  stretchs.sorted_by(index => -point.rounded(straight.stretch(index).length()))
}

// As few of the rooms as have enough capacity, or else all of them.
pub fn highest_rooms(free: [Room], needed: F64) -> List<Room> {
  var chosen = List<Room>(), capacity = 0.0
  for room in free.sorted_by(room => -point.rounded(room.height)) {
    if capacity >= needed { break }
    chosen.push(room)
    capacity += room.capacity()
  }

  chosen
}

// Returns what's still missing. On a large board a meander can have hundreds of folds, and their
// rounding could take it past the longest route, so then it's made again a little lower.
pub fn add_meander(
  edit layout: Layout,
  trace: Size,
  run: [Room],
  needed: F64,
  edit effort: Effort,
) -> F64 {
  claim layout.only_refolds(old layout)

  var aim = needed
  loop {
    earlier = layout.folds.size
    for proposed in meander(run, aim) {
      effort.spend_on_fold(layout, proposed)
      _ = layout.add(proposed)
    }

    effort.spend_on_pass(layout)
    missing = still_missing(layout, trace)
    if missing >= -F64(backstop.most_overshoot) { return missing }
    layout.keep_first(earlier)
    aim += missing
  }
}

// Of the runs of neighboring rooms, the best leaves the least missing. Then it has the fewest
// folds, then the most room to spare, and then it's the nearest to the middle of its stretch.
fn best_run(free: [Room], needed: F64) -> (Size, Size) {
  runs = List.filled_by(free.size, start => (start, end_of_run(free, start, needed)))
  best = runs.min_by(((start, end)) => {
    capacity = free[start..end].sum(room => room.capacity())
    off_center = point.rounded(free[start].offset + free[end - 1].offset).abs()
    (point.rounded(max(needed - capacity, 0.0)), end - start, -point.rounded(capacity), off_center)
  })

  best else panic("there's a run for every room")
}

// A run goes on until it has enough room, or the next room isn't its neighbor.
fn end_of_run(free: [Room], start: Size, needed: F64) -> Size {
  var end = start + 1, capacity = free[start].capacity()
  while capacity < needed and end < free.size and free[end].follows(free[end - 1]) {
    capacity += free[end].capacity()
    end += 1
  }

  end
}

// A fold for each room. They rise together until they've added enough, and any that meets the top
// of its room stops there.
fn meander(run: [Room], needed: F64) -> List<Fold> {
  var low = 0.0, high = 0.0
  for room in run { high = max(high, room.height) }
  while high - low > 0.01 {
    level = (low + high) / 2.0
    added = run.sum(room => fold.added_length(room.slot.radius, min(room.height, level)))
    if added < needed { low = level } else { high = level }
  }

  run
    .filter(room => room.height > 0.0)
    .map(room => Fold(room.slot, room.side, min(room.height, high)))
}
