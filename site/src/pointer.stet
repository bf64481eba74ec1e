// What the mouse and the fingers do on the board. Lengths here are in screen pixels.
import ./bench
import ./fingers
import ./hand
import ./keyboard
import ./rules/drag { Grip }
import ./rules/point { Vector }
import ./tuning

const mouse_reach = 11.0
const finger_reach = 20.0
const click_slack = 3.0

// Only the pointer that began a drag can move or end it.
type Gesture = idle | dragging(pointer: Int) | pinching

// It's worked out and not stored, since Escape, Undo or another tab can end a drag too.
live gesture: Gesture = if fingers.are_pinching {
  :pinching
} else if hand.held is some(held) {
  :dragging(held.pointer)
} else {
  :idle
}

// What a press would take hold of.
pub var hovered: Grip? = none

// A double tap on bare board zooms, which may bring a bend under it. That mustn't remove the bend.
var was_copper_pressed = false

// A press goes on to the frame round the board, which pans and zooms, unless it's stopped here.
pub fn press(event: PointerEvent) {
  keyboard.stop_following_focus()
  @was_copper_pressed = false
  if event.touch { fingers.land(event) }
  match @gesture {
    :idle => if event.button == 0 { take_hold(event) }
    :dragging(_) => event.stop_propagation()
    // A second finger abandons any drag, and the mouse can't begin one meanwhile.
    :pinching => if event.touch { hand.empty() } else { event.stop_propagation() }
  }
}

pub fn move(event: PointerEvent) {
  if event.touch { fingers.move(event) }
  match @gesture {
    :dragging(holder) => if event.id == holder {
      hand.drag_to(place_of(event), click_slack * scale(event), squares_up: not event.alt)
    }
    :idle | :pinching => if not event.touch { @hovered = grip_under(event) }
  }
}

pub fn lift(event: PointerEvent) {
  if @gesture == :dragging(event.id) {
    if hand.release() is some(route) { bench.reroute(route) }
    keyboard.focus_selection()
  }

  if event.touch { fingers.lift(event) }
}

pub fn cancel(event: PointerEvent) {
  if @gesture == :dragging(event.id) { hand.empty() }
  if event.touch { fingers.lift(event) }
}

pub fn leave() { @hovered = none }

pub fn double_click(event: PointerEvent) {
  if not @was_copper_pressed { return }
  Grip { kind: :bend, trace, index } = grip_under(event) else return
  event.stop_propagation()
  hand.select(hand.Selection { trace, bend: index })
  keyboard.remove_bend()
  @hovered = none
}

fn take_hold(event: PointerEvent) {
  grip = grip_under(event) else return hand.empty()
  event.stop_propagation()
  if event.touch { fingers.keep(event) }
  @was_copper_pressed = true
  @hovered = none
  hand.take_hold(bench.board, grip, place_of(event), pointer: event.id)
}

fn grip_under(event: PointerEvent) -> Grip? {
  reach = if event.touch { finger_reach } else { mouse_reach }
  drag.grip_at(tuning.layout, place_of(event), reach * scale(event))
}

fn place_of(event: PointerEvent) -> Vector { Vector { x: event.x, y: event.y } * scale(event) }

fn scale(event: PointerEvent) -> F64 { F64(bench.extent.width) / max(event.width, 1.0) }
