// What's on the workbench, and everything that follows from it.
import storage
import extra/undo
import ./rules/board { Board, Trace }
import ./rules/board_file { BoardFile }
import ./rules/design { Choice, Design, Original, Work, from_text }
import ./rules/drag { Drag, Grip }
import ./rules/limits { Limits, Setting }
import ./rules/point { Point, Vector }

pub data Selection { trace: Size, bend: Size? = none }

live saved_design =
  storage.slot("design", Design {}, from_text: from_text, on.outside_change: follow_other_tab())

live saved_limits = storage.slot("limits", Limits {})

var history = undo.History<Work>.new()

// The work as this tab's last step left it, which is where its history leads back from.
var latest_work = Work {}

pub var selection: Selection? = none

// A drag only changes the design when it's let go, so one that's interrupted leaves nothing behind.
pub var held: Drag? = none

live design = @saved_design.value
pub live limits = @saved_limits.value
pub live choices = @design.choices()
pub live choice = @design.choice()
pub live is_own = @choice is :own(_)
pub live original = @design.original()
pub live kept_board = @design.board()
pub live board = shown_board()
pub live extent = @board.extent
pub live can_undo = @history.can_undo()
pub live can_redo = @history.can_redo()
pub live is_as_given = @board.traces == @original.board.traces

fn shown_board() -> Board {
  var shown = copy @kept_board
  if @held is some(held) { shown.traces[held.grip.trace].bends = held.route.bends }
  shown
}

pub fn choose(choice: Choice) {
  let_go_of_everything()
  @saved_design.change(it => it.choose(choice))
}

pub fn open(file: BoardFile) {
  let_go_of_everything()
  @history.record(@design.work())
  @saved_design.change(it => it.open(file))
  @latest_work = @design.work()
  @saved_limits.set(file.applied_to(@limits))
}

pub fn let_go_of_everything() {
  @held = none
  @selection = none
}

// Returns false, and changes nothing, if the number is out of range.
pub fn set_limit(setting: Setting, number: F64) -> Bool {
  @saved_limits.set(@limits.changed(setting, to: number) else return false)
  true
}

pub fn reset_limits() { @saved_limits.set(Limits {}) }

pub fn take_hold(grip: Grip, place: Vector) {
  @held = Drag(@board, grip, place)
  @selection = Selection {
    trace: grip.trace,
    bend: if grip.kind == :bend { grip.index } else { none },
  }
}

pub fn drag_to(place: Vector, slack: F64, squares_up: Bool) {
  if edit @held is some(held) {
    held.follow(place, slack, squares_up)
    if held.has_moved {
      @selection = Selection { trace: held.grip.trace, bend: held.grip.index }
    }
  }
}

pub fn drop() {
  dropped = @held.take() else return
  if dropped.has_moved { reroute(dropped.route) }
}

pub fn select(selection: Selection) {
  if @held is none { @selection = selection }
}

// The selected trace and bend, unless a drag is busy with them.
fn idle_selection() -> Selection? {
  if @held is none { @selection } else { none }
}

// Where the selected bend is, unless a drag is busy with it.
pub fn idle_bend() -> Point? {
  Selection { trace, bend: some(bend) } = idle_selection() else return none
  @board.traces[trace].bends[bend]
}

pub fn nudge(across: Int, down: Int) {
  Selection { trace, bend: some(bend) } = idle_selection() else return
  var route = copy @board.traces[trace]
  route.bends[bend] = @extent.nudged(route.bends[bend], across, down)
  reroute(route)
}

// The new bend goes after the selected one, or else where there's most room for it.
pub fn add_bend() {
  Selection { trace, bend } = idle_selection() else return
  var route = copy @board.traces[trace]
  segment = if bend is some(before) { before + 1 } else { route.longest_segment() }
  route.split(segment, @extent)
  reroute(route)
  @selection = Selection { trace, bend: segment }
}

pub fn remove_bend() {
  Selection { trace, bend: some(bend) } = idle_selection() else return
  var route = copy @board.traces[trace]
  _ = route.bends.remove(bend)
  reroute(route)
  @selection = Selection { trace }
}

fn reroute(trace: Trace) {
  if @kept_board.traces.has(trace) { return }
  @history.record(@design.work())
  @saved_design.change(it => it.reroute(trace))
  @latest_work = @design.work()
}

pub fn start_over() {
  let_go_of_everything()
  if @is_as_given { return }
  @history.record(@design.work())
  @saved_design.change(it => it.start_over())
  @latest_work = @design.work()
}

pub fn undo_step() {
  let_go_of_everything()
  var work = @design.work()
  if @history.undo(edit work) { restore(work) }
}

pub fn redo_step() {
  let_go_of_everything()
  var work = @design.work()
  if @history.redo(edit work) { restore(work) }
}

fn restore(work: Work) {
  @saved_design.change(it => it.restore(work))
  @latest_work = work
}

// What was held may no longer be there. If the other tab changed a route or opened a file, undoing
// would erase that.
fn follow_other_tab() {
  let_go_of_everything()
  if @design.work() != @latest_work { @history.clear() }
}
