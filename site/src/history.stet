// The steps that Undo and Redo go through. They belong to this tab, and don't outlast a reload.
import extra/undo
import ./rules/design { Work }

var recorded = undo.History<Work>.new()

// The work as this tab's last step left it, which is where the steps lead back from.
var latest = Work {}

pub live can_undo = @recorded.can_undo()
pub live can_redo = @recorded.can_redo()

pub fn record(before: Work, after: Work) {
  @recorded.record(before)
  @latest = after
}

// Returns the work as it was a step earlier, if there's a step to undo.
pub fn step_back(take work: Work) -> Work? {
  if not @recorded.undo(edit work) { return none }
  @latest = work
  work
}

pub fn step_forward(take work: Work) -> Work? {
  if not @recorded.redo(edit work) { return none }
  @latest = work
  work
}

// If another tab has changed a route or opened a file, undoing would erase that.
pub fn forget_unless_at(work: Work) {
  if work != @latest { @recorded.clear() }
}
