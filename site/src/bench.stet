// What's on the workbench, and everything that follows from it.
import ./rules/clashes
import ./rules/design { Design }
import ./rules/drag { Drag, Grip }
import ./rules/exercises { Exercise }
import ./rules/limits { Limits, Setting }
import ./rules/point { Vector }
import ./rules/timing
import ./rules/tuner

pub data Selection { trace: Size, bend: Size? = none }

var design = Design {}
pub var limits = Limits {}
pub var selection: Selection? = none

// A drag only changes the design when it's let go, so one that's interrupted leaves nothing behind.
pub var held: Drag? = none

pub live exercise = @design.exercise
pub live board = shown_design().board()
pub live layout = tuner.tune(@board, @limits)
pub live measured = timing.measure(@layout)
pub live found_clashes = clashes.find(@board, @limits)

fn shown_design() -> Design {
  var shown = copy @design
  if @held is some(held) { shown.reroute(held.route) }
  shown
}

pub fn choose(exercise: Exercise) {
  let_go_of_everything()
  @design.exercise = exercise
}

pub fn let_go_of_everything() {
  @held = none
  @selection = none
}

// Returns false, and changes nothing, if the number is out of range.
pub fn set_limit(setting: Setting, number: F64) -> Bool {
  @limits = @limits.changed(setting, to: number) else return false
  true
}

pub fn reset_limits() { @limits = Limits {} }

pub fn take_hold(grip: Grip, place: Vector) {
  @held = Drag(@board.traces[grip.trace], grip, place)
  @selection = Selection {
    trace: grip.trace,
    bend: if grip.kind == :bend { grip.index } else { none },
  }
}

pub fn drag_to(place: Vector, slack: F64, squares_up: Bool) {
  if edit @held is some(held) {
    held.follow(place, slack, squares_up)
    if held.has_moved {
      @selection = Selection { trace: held.grip.trace, bend: held.grip.index }
    }
  }
}

pub fn drop() {
  dropped = @held.take() else return
  if dropped.has_moved { @design.reroute(dropped.route) }
}
