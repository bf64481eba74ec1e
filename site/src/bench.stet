// What's on the workbench, and everything that follows from it.
import storage
import worker
import extra/undo
import ./rules/board { Board, Trace }
import ./rules/board_file { BoardFile }
import ./rules/design { Choice, Design, Original, Work, from_text }
import ./rules/drag { Drag, Grip }
import ./rules/effort
import ./rules/layout { Layout }
import ./rules/limits { Limits, Setting }
import ./rules/point { Point, Vector }
import ./rules/review { Review }
import ./rules/tuner

pub data Selection { trace: Size, bend: Size? = none }

live saved_design =
  storage.slot("design", Design {}, from_text: from_text, on.outside_change: follow_other_tab())

live saved_limits = storage.slot("limits", Limits {})

var history = undo.History<Work>.new()

// The work as this tab's last step left it, which is where its history leads back from.
var latest_work = Work {}

pub var has_meanders = true
pub var selection: Selection? = none

// A drag only changes the design when it's let go, so one that's interrupted leaves nothing behind.
pub var held: Drag? = none

// The latest layout that a worker has found.
var tuned_aside: Layout? = none

// What the page has learned of how long a board's search takes, at these limits.
data Pace { original: Original, limits: Limits, is_quick: Bool }

var pace: Pace? = none

live design = @saved_design.value
pub live limits = @saved_limits.value
pub live choices = @design.choices()
pub live choice = @design.choice()
pub live is_own = @choice is :own(_)
pub live original = @design.original()
pub live kept_board = @design.board()
pub live board = shown_board()
pub live extent = @board.extent
live quick_layout = layout_at_once()
pub live is_slow = @quick_layout is none
pub live is_waiting = @is_slow and not is_tuned_aside()
pub live layout = shown_layout()
pub live reviewed = Review(@layout)
pub live measured = @reviewed.timing
pub live found_clashes = @reviewed.clashes
pub live can_undo = @history.can_undo()
pub live can_redo = @history.can_redo()
pub live is_as_given = @board.traces == @original.board.traces

fn shown_board() -> Board {
  var shown = copy @kept_board
  if @held is some(held) { shown.traces[held.grip.trace].bends = held.route.bends }
  shown
}

fn is_tuned_aside() -> Bool {
  @tuned_aside is some(tuned) and tuned.board == @board and tuned.limits == @limits
}

fn layout_at_once() -> Layout? {
  if not @has_meanders { return Layout(@board, @limits) }
  if not @is_own { return tuner.tune(@board, @limits).layout }
  if is_tuned_aside() { return none }

  // A slow board isn't tried again at each step of a drag, but only once a worker finds it quick.
  if @pace is some(known) and known.original == @original and known.limits == @limits {
    return if known.is_quick { tune_within(effort.quick) } else { none }
  }

  tune_within(effort.first_try)
}

fn tune_within(budget: effort.Cost) -> Layout? {
  (tuner.tune_within(@board, @limits, budget) catch _ { return none }).layout
}

fn shown_layout() -> Layout {
  if @quick_layout is some(quick) { return quick }
  if not @is_waiting and @tuned_aside is some(tuned) { return tuned }
  Layout(@board, @limits)
}

fn set_pace(is_quick: Bool) {
  @pace = Pace { original: @original, limits: @limits, is_quick }
}

task remember_slow_board {
  restart on @is_waiting, @original, @limits

  if @is_waiting { set_pace(is_quick: false) }
}

// A file can ask for minutes of searching, and would again after a reload. So that's left to a
// worker, and the page shows the bare routes until it's done.
task tune_aside {
  run while @is_waiting
  restart on @board, @limits

  // A drag would otherwise start a worker at every step.
  await sleep(150ms)
  (shown, entered) = (@board, @limits)
  loop {
    if await worker.run(() => tuner.tune(shown, entered)) is some(tuned) {
      @tuned_aside = tuned.layout
      set_pace(is_quick: effort.is_quick(tuned.cost))
      return
    }

    // The worker's script couldn't be loaded.
    await sleep(2s)
  }
}

pub fn choose(choice: Choice) {
  let_go_of_everything()
  @saved_design.change(it => it.choose(choice))
}

pub fn open(file: BoardFile) {
  let_go_of_everything()
  @history.record(@design.work())
  @saved_design.change(it => it.open(file))
  @latest_work = @design.work()
  @saved_limits.set(file.applied_to(@limits))
}

pub fn let_go_of_everything() {
  @held = none
  @selection = none
}

// Returns false, and changes nothing, if the number is out of range.
pub fn set_limit(setting: Setting, number: F64) -> Bool {
  @saved_limits.set(@limits.changed(setting, to: number) else return false)
  true
}

pub fn reset_limits() { @saved_limits.set(Limits {}) }

pub fn set_meanders(is_on: Bool) { @has_meanders = is_on }

pub fn take_hold(grip: Grip, place: Vector) {
  @held = Drag(@board, grip, place)
  @selection = Selection {
    trace: grip.trace,
    bend: if grip.kind == :bend { grip.index } else { none },
  }
}

pub fn drag_to(place: Vector, slack: F64, squares_up: Bool) {
  if edit @held is some(held) {
    held.follow(place, slack, squares_up)
    if held.has_moved {
      @selection = Selection { trace: held.grip.trace, bend: held.grip.index }
    }
  }
}

pub fn drop() {
  dropped = @held.take() else return
  if dropped.has_moved { reroute(dropped.route) }
}

pub fn select(selection: Selection) {
  if @held is none { @selection = selection }
}

// The selected trace and bend, unless a drag is busy with them.
fn idle_selection() -> Selection? {
  if @held is none { @selection } else { none }
}

// Where the selected bend is, unless a drag is busy with it.
pub fn idle_bend() -> Point? {
  Selection { trace, bend: some(bend) } = idle_selection() else return none
  @board.traces[trace].bends[bend]
}

pub fn nudge(across: Int, down: Int) {
  Selection { trace, bend: some(bend) } = idle_selection() else return
  var route = copy @board.traces[trace]
  route.bends[bend] = @extent.nudged(route.bends[bend], across, down)
  reroute(route)
}

// The new bend goes after the selected one, or else where there's most room for it.
pub fn add_bend() {
  Selection { trace, bend } = idle_selection() else return
  var route = copy @board.traces[trace]
  segment = if bend is some(before) { before + 1 } else { route.longest_segment() }
  route.split(segment, @extent)
  reroute(route)
  @selection = Selection { trace, bend: segment }
}

pub fn remove_bend() {
  Selection { trace, bend: some(bend) } = idle_selection() else return
  var route = copy @board.traces[trace]
  _ = route.bends.remove(bend)
  reroute(route)
  @selection = Selection { trace }
}

fn reroute(trace: Trace) {
  if @kept_board.traces.has(trace) { return }
  @history.record(@design.work())
  @saved_design.change(it => it.reroute(trace))
  @latest_work = @design.work()
}

pub fn start_over() {
  let_go_of_everything()
  if @is_as_given { return }
  @history.record(@design.work())
  @saved_design.change(it => it.start_over())
  @latest_work = @design.work()
}

pub fn undo_step() {
  let_go_of_everything()
  var work = @design.work()
  if @history.undo(edit work) { restore(work) }
}

pub fn redo_step() {
  let_go_of_everything()
  var work = @design.work()
  if @history.redo(edit work) { restore(work) }
}

fn restore(work: Work) {
  @saved_design.change(it => it.restore(work))
  @latest_work = work
}

// What was held may no longer be there. If the other tab changed a route or opened a file, undoing
// would erase that.
fn follow_other_tab() {
  let_go_of_everything()
  if @design.work() != @latest_work { @history.clear() }
}
