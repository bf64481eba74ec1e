// The boards, routes and limits that are kept in the browser, and every change to them.
import storage
import ./hand
import ./history
import ./rules/board { Board, Trace }
import ./rules/board_file { BoardFile }
import ./rules/design { Choice, Design, Work, from_text }
import ./rules/limits { Limits, Setting }

live saved_design =
  storage.slot("design", Design {}, from_text: from_text, on.outside_change: follow_other_tab())

live saved_limits = storage.slot("limits", Limits {})

live design = @saved_design.value
pub live limits = @saved_limits.value
pub live choices = @design.choices()
pub live choice = @design.choice()
pub live is_own = @choice is :own(_)
pub live original = @design.original()
pub live kept_board = @design.board()
pub live board = shown_board()
pub live extent = @board.extent
pub live is_as_given = @board.traces == @original.board.traces

// The kept board, with the route that she's dragging.
fn shown_board() -> Board {
  var shown = copy @kept_board
  if hand.held?.drag is some(drag) { shown.traces[drag.grip.trace].bends = drag.route.bends }
  shown
}

pub fn choose(choice: Choice) {
  hand.empty()
  @saved_design.change(it => it.choose(choice))
}

// Returns false, and changes nothing, if the number is out of range.
pub fn set_limit(setting: Setting, number: F64) -> Bool {
  @saved_limits.set(@limits.changed(setting, to: number) else return false)
  true
}

pub fn reset_limits() { @saved_limits.set(Limits {}) }

pub fn open(file: BoardFile) {
  hand.empty()
  take_step(it => it.open(file))
  @saved_limits.set(file.applied_to(@limits))
}

pub fn reroute(trace: Trace) {
  if not @kept_board.traces.has(trace) { take_step(it => it.reroute(trace)) }
}

pub fn start_over() {
  hand.empty()
  if not @is_as_given { take_step(it => it.start_over()) }
}

// Makes a change that can be undone.
fn take_step(change: fn(edit Design)) {
  before = @design.work()
  @saved_design.change(change)
  history.record(before, after: @design.work())
}

pub fn undo_step() {
  hand.empty()
  restore(history.step_back(@design.work()) else return)
}

pub fn redo_step() {
  hand.empty()
  restore(history.step_forward(@design.work()) else return)
}

fn restore(work: Work) { @saved_design.change(it => it.restore(work)) }

// What she had in hand may no longer be there.
fn follow_other_tab() {
  hand.empty()
  history.forget_unless_at(@design.work())
}
