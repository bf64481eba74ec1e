// What she has in hand: the trace or the bend that's selected, and any drag that's under way.
import ./rules/board { Board, Trace }
import ./rules/drag { Drag, Grip }
import ./rules/point { Vector }

pub data Selection { trace: Size, bend: Size? = none }
pub data Hold { pointer: Int, drag: Drag }

pub var selection: Selection? = none

// A drag only changes the design when it's let go, so one that's interrupted leaves nothing behind.
pub var held: Hold? = none

pub fn select(selection: Selection) {
  if @held is none { @selection = selection }
}

// The selected trace and bend, unless a drag is busy with them.
pub fn idle_selection() -> Selection? {
  if @held is none { @selection } else { none }
}

pub fn take_hold(board: Board, grip: Grip, place: Vector, pointer: Int) {
  @held = Hold { pointer, drag: Drag(board, grip, place) }
  @selection = Selection {
    trace: grip.trace,
    bend: if grip.kind == :bend { grip.index } else { none },
  }
}

pub fn drag_to(place: Vector, slack: F64, squares_up: Bool) {
  if edit @held is some(held) {
    held.drag.follow(place, slack, squares_up)
    if held.drag.has_moved {
      @selection = Selection { trace: held.drag.grip.trace, bend: held.drag.grip.index }
    }
  }
}

// Ends the drag, and returns its route, unless it was only a click.
pub fn release() -> Trace? {
  released = (try @held.take()).drag
  if released.has_moved { released.route } else { none }
}

// Abandons any drag, and selects nothing.
pub fn empty() {
  @held = none
  @selection = none
}
