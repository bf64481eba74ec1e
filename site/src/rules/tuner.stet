// Decides where the meanders go. It searches for room, has the answer checked, and tidies it.
import ./backstop
import ./board { Board }
import ./effort { Cost, Effort }
import ./layout { Layout }
import ./limits { Limits }
import ./search
import ./tidying

pub data Tuned { layout: Layout, cost: Cost }

// Folds length into each trace until it's as long as the longest, or has run out of room.
pub fn tune(board: Board, limits: Limits) -> Tuned {
  claim result.layout.is_for(board, limits) and backstop.is_finished(result.layout)

  tune_within(board, limits, budget: none) catch _ { panic("there's no budget to go over") }
}

// The same, but it fails with TooLong rather than cost more than the budget.
pub fn tune_within(board: Board, limits: Limits, budget: Cost?) -> Tuned {
  claim if succeeds {
    result.layout.is_for(board, limits) and backstop.is_finished(result.layout)
  }

  var effort = Effort(budget)
  effort.give_up_if_hopeless(board, limits)
  found = search.fold_every_trace(board, limits, edit effort)
  layout = tidying.tidy(backstop.finish(found, edit effort), edit effort)
  Tuned { layout, cost: effort.spent }
}
