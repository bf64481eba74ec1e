// Judges whether a search is slow. The bare routes only give a rough guess, so the search's work is
// also counted as it goes.
import ./board { Board }
import ./fold { Fold, Slot }
import ./layout { Layout }
import ./limits { Limits }
import ./packing
import ./point
import ./rooms

// In nanoseconds, in Chromium on the machine that README.md describes.
pub type Cost = Int

// A search that costs no more than this is over within about a second.
pub const quick: Cost = 500_000_000

// A board that's new to the page gets less. It has to be drawn too, and the browser may not yet
// have optimized the search.
pub const first_try: Cost = 200_000_000

pub fn is_quick(cost: Cost) -> Bool { cost <= quick }

// These were fitted to the times of 190 boards of many kinds, which took from 0.7 to 1.8 times as
// long as they say.
pub table Chore | cost: Cost {
  glance        | 20      // Passing over something that's far away.
  measure       | 1000    // Finding how far a stretch is from a fold.
  fold          | 28_000  // Checking a fold's own shape.
  obstacle      | 1400    // Finding which places an obstacle is near.
  height        | 1100    // Trying a fold of one height in one place.
  slant         | 200     // Comparing that fold with an obstacle, on a slanting stretch.
  place         | 250     // Weighing one place for packing.
  slide         | 700     // Sliding a fold of one height past an obstacle.
}

pub data TooLong { spent: Cost }

pub type Effort { pub readonly spent: Cost = 0, budget: Cost? }

pub fn Effort.new(budget: Cost? = none) -> Effort { Effort { budget } }

// The search ends here if this takes it over its budget.
pub fn Effort.spend(edit self, chore: Chore, times: Size) {
  @spent += chore.cost * times
  if @budget is some(budget) and @spent > budget { fail TooLong { spent: @spent } }
}

// For trying a fold of one height among obstacles. On a slant, their boxes settle nothing.
pub fn Effort.spend_on_height(edit self, slot: Slot, obstacles: Size) {
  @spend(:height, 1)
  if slot.forward.x != 0.0 and slot.forward.y != 0.0 { @spend(:slant, obstacles) }
}

// For going once through everything that's on the board.
pub fn Effort.spend_on_pass(edit self, layout: Layout) { @spend(:glance, things_on(layout)) }

// For asking a layout whether it would take a fold. A long stretch on a slant has a large box, so
// it may have to be measured even though it's far away.
pub fn Effort.spend_on_fold(edit self, layout: Layout, fold: Fold) {
  (radius, gap) = (layout.limits.trace_radius_nm(), layout.limits.clearance_nm())
  var near = 0
  for straight in layout.straightened {
    for i in 0..straight.stretch_count() {
      (from, to) = (straight.corner(i), straight.corner(i + 1))
      if not fold.body.is_far_from(from, to, radius, gap) { near += 1 }
    }
  }

  @spend(:fold, 1)
  @spend(:measure, near)

  // The layout goes through the board once for the fold's foot, and again for its body.
  @spend(:glance, 2 * things_on(layout))
}

fn things_on(layout: Layout) -> Size {
  stretches = layout.straightened.sum(straight => straight.stretch_count())
  layout.board.parts.size + stretches + layout.folds.size
}

// This saves spending a whole budget on the largest searches, only to start them again elsewhere.
pub fn Effort.give_up_if_hopeless(self, board: Board, limits: Limits) {
  if @budget is not none and looks_slow(board, limits) { fail TooLong { spent: @spent } }
}

// The guess counts comparisons, and this turns them into a cost.
const comparisons_per_microsecond = 60

// A guess from the bare routes. Each place for a fold is compared with everything else, and each
// height is slid past what's near its stretch. The weights are from timing those.
fn looks_slow(board: Board, limits: Limits) -> Bool {
  (bare, target) = (Layout(board, limits), board.longest_route())
  things = things_on(bare)
  heights = point.rounded(F64(limits.fold_height_nm()) / packing.fineness)
  var places = 0, slides = 0
  for trace, straight in bare.straightened {
    if board.traces[trace].length() == target { continue }
    for stretch in 0..straight.stretch_count() {
      own = rooms.place_count(bare, trace, stretch)
      if own == 0 { continue }
      places += own
      slides += rooms.obstacles_near(bare, trace, stretch).size * (heights + own)
      comparisons = places * (2 * places + things) + slides
      if not is_quick(comparisons * 1000 / comparisons_per_microsecond) { return true }
    }
  }

  false
}
