// The page's two animations: meanders growing, and a signal racing down the traces. They only
// change what's drawn on the board, and never the figures or an export.
import ./bench
import ./rules/fold { Fold }
import ./rules/layout { Layout }
import ./rules/point { in_mm }
import ./tuning

const growing_seconds = 0.9
const race_seconds = 3.0

// It goes from 0 to 1.
var growth = 0.0

// How far the signal has gone along every trace, in millimeters, while it's being shown.
pub var traveled: F64? = none

// Each frame checks every fold again, which a slow board has no time for.
live is_growing = @growth < 1.0 and not tuning.is_left_to_worker

pub live drawn = if @is_growing { partly_grown(tuning.layout, @growth) } else { tuning.layout }

fn partly_grown(grown: Layout, share: F64) -> Layout {
  var layout = Layout(grown.board, grown.limits)
  for fold in grown.folds {
    // A fold that's a few microns high would be too small to see, and to have a shape.
    if fold.height * share > 5000.0 {
      _ = layout.add(Fold(fold.slot, fold.side, fold.height * share))
    }
  }

  layout
}

task grow {
  restart on bench.choice, tuning.has_meanders

  race.stop()
  @traveled = none
  if not Window.matches_media("(prefers-reduced-motion: reduce)") {
    @growth = 0.0
    start = await Window.next_frame()
    while @growth < 1.0 {
      left = 1.0 - min((await Window.next_frame() - start) / 1000.0 / growing_seconds, 1.0)
      @growth = 1.0 - left * left
    }
  }

  @growth = 1.0
}

// Every signal moves at the same speed, so only a trace's length decides when it arrives.
pub action race() {
  restart if running

  @traveled = 0.0
  start = await Window.next_frame()
  var share = 0.0
  while share < 1.0 {
    share = min((await Window.next_frame() - start) / 1000.0 / race_seconds, 1.0)

    // The finish is in slow motion, since that's where the differences show.
    @traveled = in_mm(tuning.measured.longest()) * (1.0 - (1.0 - share).pow(1.6))
  }

  await sleep(1.2s)
  @traveled = none
}
