// Counts the work of a search as it goes, since the bare routes don't tell how much that will be.
import ./fold { Fold, Slot }
import ./layout { Layout }

// A cost is in nanoseconds. These were fitted to the times of 190 boards of many kinds, in Chromium
// on the machine that README.md describes. Those took from 0.7 to 1.8 times as long as they say.
pub table Chore | cost: Int {
  glance        | 20      // Passing over something that's far away.
  measure       | 1000    // Finding how far a stretch is from a fold.
  fold          | 28_000  // Checking a fold's own shape.
  obstacle      | 1400    // Finding which places an obstacle is near.
  height        | 1100    // Trying a fold of one height in one place.
  slant         | 200     // Comparing that fold with an obstacle, on a slanting stretch.
  place         | 250     // Weighing one place for packing.
  slide         | 700     // Sliding a fold of one height past an obstacle.
}

// A search that costs no more than this is over within about a second.
pub const quick = 500_000_000

// A board that's new to the page gets less. It has to be drawn too, and the browser may not yet
// have optimized the search.
pub const first_try = 200_000_000

pub data TooLong {}

pub type Effort { pub readonly spent: Int = 0, most: Int? }

pub fn Effort.new(most: Int? = none) -> Effort { Effort { most } }

// The search ends here if this would take it past its limit.
pub fn Effort.spend(edit self, chore: Chore, times: Size) {
  @spent += chore.cost * times
  if @most is some(most) and @spent > most { fail TooLong {} }
}

// For trying a fold of one height among obstacles. On a slant, their boxes settle nothing.
pub fn Effort.try_height(edit self, slot: Slot, obstacles: Size) {
  @spend(:height, 1)
  if slot.forward.x != 0.0 and slot.forward.y != 0.0 { @spend(:slant, obstacles) }
}

// For going once through everything that's on the board.
pub fn Effort.look_over(edit self, layout: Layout) {
  stretchs = layout.straightened.sum(straight => straight.stretch_count())
  @spend(:glance, layout.board.parts.size + stretchs + layout.folds.size)
}

// For asking a layout whether it would take a fold. A long stretch on a slant has a large box, so
// it may have to be measured even though it's far away.
pub fn Effort.check_fold(edit self, layout: Layout, fold: Fold) {
  (radius, gap) = (layout.limits.trace_radius_nm(), layout.limits.clearance_nm())
  var near = 0
  for straight in layout.straightened {
    for i in 0..straight.stretch_count() {
      if not fold.body.is_far_from(straight.corner(i), straight.corner(i + 1), radius, gap) {
        near += 1
      }
    }
  }

  @spend(:fold, 1)
  @spend(:measure, near)
  for _ in 0..2 { @look_over(layout) }
}
