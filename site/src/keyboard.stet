// The keys that work on the trace or the bend that has the focus.
import ./bends
import ./hand { Selection }
import ./frame
import ./rules/board

// The pointer gives a bend the focus too, and so does coming back to the window. Neither moves the
// view, so it only follows the focus again after Tab.
var follows_focus = true

task leave_window {
  loop {
    await Window.wait_for(["blur"])
    stop_following_focus()
  }
}

pub fn stop_following_focus() { @follows_focus = false }

pub fn notice_tab(event: KeyEvent) {
  if event.key == "Tab" and hand.held is none { @follows_focus = true }
}

pub fn reach(selection: Selection) {
  hand.select(selection)
  if @follows_focus { show_bend() }
}

fn show_bend() { frame.show(bends.selected() else return) }

table direction(key: Str) -> (Int, Int)? {
  "ArrowLeft"  => (-1, 0)
  "ArrowRight" => (1, 0)
  "ArrowUp"    => (0, -1)
  "ArrowDown"  => (0, 1)
  else         => none
}

pub fn press(event: KeyEvent) {
  if event.ctrl or event.meta or event.alt { return }
  match event.key {
    "Enter" | " " => if not event.repeat { add_bend() }
    "Delete" | "Backspace" => remove_bend()
    else => {
      (across, down) = direction(event.key) else return
      step = if event.shift { 10 * board.grid } else { board.grid }
      bends.nudge(across * step, down * step)
      show_bend()
    }
  }

  event.prevent_default()
  event.stop_propagation()
}

pub fn add_bend() {
  bends.add()
  show_bend()
  focus_selection()
}

pub fn remove_bend() {
  bends.remove()
  focus_selection()
}

pub fn focus_selection() {
  selection = hand.selection else return
  Window.focus(match selection.bend {
    some(bend) => "trace-{selection.trace}-bend-{bend}"
    none => "trace-{selection.trace}"
  })
}
