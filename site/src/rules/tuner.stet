// Decides where the meanders go. It searches for room, has the answer checked, and tidies it.
import ./backstop
import ./board { Board }
import ./effort { Effort }
import ./layout { Layout }
import ./limits { Limits }
import ./packing
import ./point
import ./rooms
import ./search
import ./tidying

// Folds length into each trace until it's as long as the longest, or has run out of room.
pub fn tune(board: Board, limits: Limits) -> Layout {
  claim identical(result.board, board) and result.limits == limits
  claim backstop.is_within_longest(result) and backstop.leaves_no_plain_room(result)

  tune_and_count(board, limits).0
}

// The same, and whether the search was a quick one.
pub fn tune_and_count(board: Board, limits: Limits) -> (Layout, Bool) {
  claim identical(result.0.board, board) and result.0.limits == limits
  claim backstop.is_within_longest(result.0) and backstop.leaves_no_plain_room(result.0)

  var work = Effort()
  layout = tune_with(board, limits, edit work) catch _ { panic("this search has no limit") }
  (layout, work.spent <= effort.quick)
}

// The same, or none if that could cost more than `most`.
pub fn tune_quickly(board: Board, limits: Limits, most: Int = effort.quick) -> Layout? {
  claim if result is some(layout) {
    identical(layout.board, board)
      and layout.limits == limits
      and backstop.is_within_longest(layout)
      and backstop.leaves_no_plain_room(layout)
  }

  if may_be_slow(board, limits) { return none }
  var work = Effort(most: most)
  tune_with(board, limits, edit work) catch _ { return none }
}

fn tune_with(board: Board, limits: Limits, edit effort: Effort) -> Layout {
  claim if succeeds { identical(result.board, board) and result.limits == limits }
  claim if succeeds {
    backstop.is_within_longest(result) and backstop.leaves_no_plain_room(result)
  }

  found = search.fold_every_trace(board, limits, edit effort)
  tidying.tidy(backstop.finish(found, edit effort), edit effort)
}

// A guess from the bare routes, which saves starting on the largest searches. Each place for a fold
// is compared with everything else, and each height is slid past what's near its stretch. The
// weights are from timing those.
fn may_be_slow(board: Board, limits: Limits) -> Bool {
  (bare, target) = (Layout(board, limits), board.longest_route())
  things = board.parts.size + bare.straightened.sum(straight => straight.stretch_count())
  heights = point.rounded(F64(limits.fold_height_nm()) / packing.fineness)
  var places = 0, sliding = 0
  for trace, straight in bare.straightened {
    if board.traces[trace].length() == target { continue }
    for stretch in 0..straight.stretch_count() {
      own = rooms.place_count(bare, trace, stretch)
      if own == 0 { continue }
      places += own
      sliding += rooms.obstacles_near(bare, trace, stretch).size * (heights + own)
      if places * (2 * places + things) + sliding > 30_000_000 { return true }
    }
  }

  false
}
