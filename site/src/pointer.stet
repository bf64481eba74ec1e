// Turns the pointer's events on the board into drags and pinches. Lengths here are in screen
// pixels.
import extra/gestures
import ./bench
import ./frame
import ./hand
import ./keyboard
import ./rules/drag { Grip }
import ./rules/point { Vector }
import ./tuning

const mouse_reach = 11.0
const finger_reach = 20.0
const click_slack = 3.0

// What a press would take hold of.
pub var hovered: Grip? = none

// Only the pointer that began a drag can move or end it.
var holder = 0

// Whether the latest press was on copper.
var has_gripped = false

// Every finger that's on the board. They're pinching from when a second lands until all have
// lifted.
var fingers = Set<Int>()
pub var is_pinching = false

// The frame never hears of a finger that begins a drag, so a pinch with that one is followed here.
var kept_fingers = gestures.Pointers.new()

// Each board has a new frame, which may never hear that the old one's fingers have lifted.
task forget_fingers {
  restart on bench.choice

  @fingers = Set()
  @is_pinching = false
  @kept_fingers = gestures.Pointers.new()
}

fn scale(event: PointerEvent) -> F64 { F64(bench.extent.width) / max(event.width, 1.0) }

fn place_of(event: PointerEvent) -> Vector { Vector { x: event.x, y: event.y } * scale(event) }

fn grip_under(event: PointerEvent) -> Grip? {
  reach = if event.touch { finger_reach } else { mouse_reach }
  drag.grip_at(tuning.layout, place_of(event), reach * scale(event))
}

fn is_holding(event: PointerEvent) -> Bool { hand.held is not none and event.id == @holder }

// A press on bare board goes on to the frame round it, which pans and zooms.
pub fn press(event: PointerEvent) {
  keyboard.stop_following_focus()
  @has_gripped = false
  if event.touch {
    @fingers.add(event.id)
    if @fingers.size > 1 { return join_pinch(event) }
  }

  if hand.held is not none or @is_pinching { return event.stop_propagation() }
  if event.button != 0 { return }
  grip = grip_under(event) else return hand.empty()
  event.stop_propagation()
  if event.touch { @kept_fingers.press(frame.relative(event)) }
  @has_gripped = true
  @holder = event.id
  @hovered = none
  hand.take_hold(bench.board, grip, place_of(event))
}

fn join_pinch(event: PointerEvent) {
  @is_pinching = true
  hand.empty()
  if @kept_fingers.count() == 0 { return }
  event.stop_propagation()
  @kept_fingers.press(frame.relative(event))
}

pub fn move(event: PointerEvent) {
  if event.touch and @kept_fingers.move(frame.relative(event)) is some(motion) and @is_pinching {
    frame.follow(motion)
  }

  if is_holding(event) {
    hand.drag_to(place_of(event), click_slack * scale(event), squares_up: not event.alt)
  } else if hand.held is none and not event.touch {
    @hovered = grip_under(event)
  }
}

pub fn lift(event: PointerEvent) {
  if not is_holding(event) { return }
  if hand.release() is some(route) { bench.reroute(route) }
  keyboard.focus_selection()
}

// This hears every finger lift, even one that the frame has taken from the board.
pub fn forget_finger(event: PointerEvent) {
  @kept_fingers.cancel(event)
  _ = @fingers.swap_remove(event.id)
  if @fingers.is_empty() { @is_pinching = false }
}

// A double tap on bare board zooms, which may bring a bend under it.
pub fn double_click(event: PointerEvent) {
  if not @has_gripped { return }
  Grip { kind: :bend, trace, index } = grip_under(event) else return
  event.stop_propagation()
  hand.select(hand.Selection { trace, bend: index })
  keyboard.remove_bend()
  @hovered = none
}

pub fn cancel(event: PointerEvent) {
  if is_holding(event) { hand.empty() }
}

pub fn leave() { @hovered = none }
