// Follows the fingers on the board. They're pinching from when a second lands until all have
// lifted.
import extra/gestures { Pointers }
import ./bench
import ./frame

type Touch =
  | untouched
  // The frame round the board pans and zooms with these by itself.
  | one(finger: Int)
  | pinch(fingers: Set<Int>)
  // A finger that begins a drag is kept from the frame. So a pinch that starts with that one has to
  // be followed here, and all of its fingers are kept.
  | one_kept(Pointers)
  | pinch_kept(Pointers)

var touch = Touch.untouched

pub live are_pinching = @touch is :pinch(_) | :pinch_kept(_)

// Each board has a new frame, which may never hear that the old one's fingers have lifted.
task start_untouched {
  restart on bench.choice

  @touch = :untouched
}

pub fn land(event: PointerEvent) {
  @touch = match @touch {
    :untouched => :one(event.id)
    :one(first) => :pinch(Set.of([first, event.id]))
    :pinch(fingers) => :pinch(Set.of(fingers.keys() + [event.id]))
    :one_kept(kept) | :pinch_kept(kept) => :pinch_kept(keeping(kept, event))
  }
}

// The only finger, which has just landed, begins a drag.
pub fn keep(event: PointerEvent) { @touch = :one_kept(keeping(Pointers.new(), event)) }

fn keeping(take kept: Pointers, event: PointerEvent) -> Pointers {
  event.stop_propagation()
  kept.press(frame.relative(event))
  kept
}

pub fn move(event: PointerEvent) {
  match edit @touch {
    :untouched | :one(_) | :pinch(_) => {}
    // A pinch would go on from where this finger has got to.
    :one_kept(kept) => _ = kept.move(frame.relative(event))
    :pinch_kept(kept) => if kept.move(frame.relative(event)) is some(motion) {
      frame.follow(motion)
    }
  }
}

pub fn lift(event: PointerEvent) {
  was_last = match edit @touch {
    :untouched => false
    :one(finger) => finger == event.id
    :pinch(fingers) => {
      _ = fingers.swap_remove(event.id)
      fingers.is_empty()
    }
    :one_kept(kept) | :pinch_kept(kept) => {
      kept.cancel(event)
      kept.count() == 0
    }
  }

  if was_last { @touch = :untouched }
}
