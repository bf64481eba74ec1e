// What's on the workbench, and everything that follows from it.
import storage
import extra/undo
import ./rules/board { Trace }
import ./rules/clashes
import ./rules/design { Design }
import ./rules/drag { Drag, Grip }
import ./rules/exercises { Exercise }
import ./rules/limits { Limits, Setting }
import ./rules/point { Vector }
import ./rules/timing
import ./rules/tuner

pub data Selection { trace: Size, bend: Size? = none }

live saved_design = storage.slot("design", Design {}, on.outside_change: follow_other_tab())
live saved_limits = storage.slot("limits", Limits {})

var history = undo.History<Design>.new()
pub var selection: Selection? = none

// A drag only changes the design when it's let go, so one that's interrupted leaves nothing behind.
pub var held: Drag? = none

live design = @saved_design.value
pub live limits = @saved_limits.value
pub live exercise = @design.exercise
pub live board = shown_design().board()
pub live layout = tuner.tune(@board, @limits)
pub live measured = timing.measure(@layout)
pub live found_clashes = clashes.find(@board, @limits)
pub live can_undo = @history.can_undo()
pub live can_redo = @history.can_redo()
pub live is_as_given = @board.traces == @exercise.board().traces

fn shown_design() -> Design {
  var shown = copy @design
  if @held is some(held) { shown.reroute(held.route) }
  shown
}

pub fn choose(exercise: Exercise) {
  let_go_of_everything()
  @saved_design.change(it => it.exercise = exercise)
}

pub fn let_go_of_everything() {
  @held = none
  @selection = none
}

// Returns false, and changes nothing, if the number is out of range.
pub fn set_limit(setting: Setting, number: F64) -> Bool {
  @saved_limits.set(@limits.changed(setting, to: number) else return false)
  true
}

pub fn reset_limits() { @saved_limits.set(Limits {}) }

pub fn take_hold(grip: Grip, place: Vector) {
  @held = Drag(@board.traces[grip.trace], grip, place)
  @selection = Selection {
    trace: grip.trace,
    bend: if grip.kind == :bend { grip.index } else { none },
  }
}

pub fn drag_to(place: Vector, slack: F64, squares_up: Bool) {
  if edit @held is some(held) {
    held.follow(place, slack, squares_up)
    if held.has_moved {
      @selection = Selection { trace: held.grip.trace, bend: held.grip.index }
    }
  }
}

pub fn drop() {
  dropped = @held.take() else return
  if dropped.has_moved { reroute(dropped.route) }
}

fn reroute(trace: Trace) {
  if @design.board().traces.has(trace) { return }
  @history.record(@design)
  @saved_design.change(it => it.reroute(trace))
}

pub fn start_over() {
  let_go_of_everything()
  if @is_as_given { return }
  @history.record(@design)
  @saved_design.change(it => it.start_over())
}

// A step remembers its board, so undoing it opens that board and shows what changed.
pub fn undo_step() {
  let_go_of_everything()
  var restored = copy @design
  if @history.undo(edit restored) { @saved_design.set(restored) }
}

pub fn redo_step() {
  let_go_of_everything()
  var restored = copy @design
  if @history.redo(edit restored) { @saved_design.set(restored) }
}

// Undoing would now erase the other tab's work, and what was held may no longer be there.
fn follow_other_tab() {
  let_go_of_everything()
  @history.clear()
}
