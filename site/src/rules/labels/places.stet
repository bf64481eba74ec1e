// Searches round an end for the best place for a label by itself.
import ../point { Vector }
import ./boxes { Box, Line, hair }
import ./faults
import ./scene { End, Label, Scene }

// There are enough rows and columns to try for every label to have a place of its own. A column is
// this many of the label's own widths from the pad, and the short steps get it past a slanting
// route.
const rows_each_way = 32
const column_gaps = [0.0, 0.25, 0.5, 1.0, 2.0, 3.0]

pub data Placed { label: Label, penalty: F64 }

// `judge` gives the penalty for what a label runs into, which is never negative.
pub fn best(scene: Scene, index: Size, text: Str, judge: fn(Label) -> F64) -> Placed {
  (end, half) = (scene.ends[index], scene.half_size(text, is_turned: false))
  var found: Label? = none, least = F64.infinity()
  for row in 0..=2 * rows_each_way {
    for column in 0..=2 * column_gaps.size {
      box = beside(end, half, outward(column), outward(row), scene.area)
      for_position = faults.for_position(scene, end, box)
      if for_position >= least { continue }
      line = Line { from: end.place, to: box.nearest_to(end.place) }
      label = Label { end: index, text, box, line }
      penalty = for_position + judge(label)
      if penalty < least { (found, least) = (label, penalty) }
    }
  }

  Placed { label: found else panic("some place was tried"), penalty: least }
}

// Goes 0, -1, 1, -2, 2 and so on, so that the nearest places are tried first.
fn outward(count: Int) -> Int {
  if count % 2 == 0 { count / 2 } else { -(count + 1) / 2 }
}

// The box that's this many columns and rows from the pad, moved into the area if it sticks out.
fn beside(end: End, half: Vector, column: Int, row: Int, area: Box) -> Box {
  step = half * 2.0 * hair
  x = if column == 0 {
    0.0
  } else {
    end.margin.half.x + step.x * (column_gaps[column.abs() - 1] + 0.5)
  }

  y = step.y * F64(row.abs()) + (if column == 0 { end.margin.half.y - half.y } else { 0.0 })
  way = Vector { x: if column < 0 { -x } else { x }, y: if row < 0 { -y } else { y } }
  area.taking_in(Box { middle: end.margin.middle + way, half })
}
