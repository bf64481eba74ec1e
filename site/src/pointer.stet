// Turns the pointer's events on the board into drags. Lengths here are in screen pixels.
import ./bench
import ./keyboard
import ./rules/drag { Grip }
import ./rules/point { Vector }

const mouse_reach = 11.0
const finger_reach = 20.0
const click_slack = 3.0

// What a press would take hold of.
pub var hovered: Grip? = none

// Only the pointer that began a drag can move or end it.
var holder = 0

fn scale(event: PointerEvent) -> F64 { F64(bench.extent.width) / max(event.width, 1.0) }

fn place_of(event: PointerEvent) -> Vector { Vector { x: event.x, y: event.y } * scale(event) }

fn grip_under(event: PointerEvent) -> Grip? {
  reach = if event.touch { finger_reach } else { mouse_reach }
  drag.grip_at(bench.layout, place_of(event), reach * scale(event))
}

fn is_holding(event: PointerEvent) -> Bool { bench.held is not none and event.id == @holder }

// A press on bare board goes on to the frame round it, which pans and zooms.
pub fn press(event: PointerEvent) {
  keyboard.stop_following_focus()
  if bench.held is not none { return event.stop_propagation() }
  if event.button != 0 { return }
  grip = grip_under(event) else return bench.let_go_of_everything()
  event.stop_propagation()
  @holder = event.id
  @hovered = none
  bench.take_hold(grip, place_of(event))
}

pub fn move(event: PointerEvent) {
  if is_holding(event) {
    bench.drag_to(place_of(event), click_slack * scale(event), squares_up: not event.alt)
  } else if bench.held is none and not event.touch {
    @hovered = grip_under(event)
  }
}

pub fn lift(event: PointerEvent) {
  if not is_holding(event) { return }
  bench.drop()
  keyboard.focus_selection()
}

pub fn double_click(event: PointerEvent) {
  Grip { kind: :bend, trace, index } = grip_under(event) else return
  event.stop_propagation()
  bench.select(bench.Selection { trace, bend: index })
  keyboard.remove_bend()
  @hovered = none
}

pub fn cancel(event: PointerEvent) {
  if is_holding(event) { bench.let_go_of_everything() }
}

pub fn leave() { @hovered = none }
