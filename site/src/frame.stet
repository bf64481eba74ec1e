// The frame round the board, and which part of the board it shows.
import page
import extra/gestures { Motion }
import extra/zoomable { Zoom, Zoomable }
import extra/zoomable/zoom { Extent }
import ./bench
import ./rules/exercises
import ./rules/point { Point, Vector, in_mm }

// A selected handle's radius is 0.53 marks, and the rest keeps it out of the frame's rounded
// corners.
const margin = 0.8

// Names are 0.8 marks high, so this many pixels to a mark keeps them readable on a phone.
const least_mark = 12.0

var zoom = Zoom()

// The frame's size, while it shows her own board. A given board has the frame's own shape.
var frame_pixels = Vector { x: 880.0, y: 470.0 }

live sides = Vector { x: in_mm(bench.extent.width), y: in_mm(bench.extent.height) }
live pixels_per_mm = min(@frame_pixels.x / @sides.x, @frame_pixels.y / @sides.y)

// How many millimeters the frame takes in, each way. It's more than the board where that has
// another shape.
pub live window = (if bench.is_own { @frame_pixels / @pixels_per_mm } else { @sides }) / @zoom.scale

// Handles and names are measured in marks, and this is a mark in millimeters. On a given board it's
// one. On hers it looks as large as that, until she has zoomed in as far as their scale.
pub live mark = max(@unzoomed_mark / @zoom.scale, min(@unzoomed_mark, 1.0))

live mark_pixels = max(@frame_pixels.x / in_mm(exercises.extent.width), least_mark)
live unzoomed_mark = if bench.is_own { @mark_pixels / @pixels_per_mm } else { 1.0 }

live most_scale = 6.0 * max(@unzoomed_mark, 1.0)

task show_whole_board {
  restart on bench.choice

  @zoom = Zoom()
}

task measure {
  run while bench.is_own
  restart on bench.choice

  await next_draw()
  await page.watch_rect(".zoomable-frame", rect => {
    if rect is some(box) and box.width > 0.0 and box.height > 0.0 {
      @frame_pixels = Vector { x: box.width, y: box.height }
    }
  })
}

pub view Frame(children: view(), ...div) {
  <div class.own-frame={bench.is_own} style.--shape={@sides.x / @sides.y} ...>
    <Zoomable key={bench.choice} label="Board view" most={@most_scale} zoom={edit @zoom}>
      children()
    </Zoomable>
  </div>
}

fn on_screen() -> page.Rect {
  page.rect(".zoomable-frame") else panic("the frame is always shown")
}

// The same event, measured from the frame's corner. That stays still while the board is zoomed.
pub fn relative(event: PointerEvent) -> PointerEvent {
  box = on_screen()
  PointerEvent { ..event, x: event.client_x - box.x, y: event.client_y - box.y }
}

// Zooms and pans with fingers that the frame hasn't heard of.
pub fn follow(motion: Motion) {
  box = on_screen()
  whole = @sides * min(box.width / @sides.x, box.height / @sides.y)
  @zoom.follow(motion, Extent(box.width, whole.x), Extent(box.height, whole.y), @most_scale)
}

// Pans just far enough to show a bend's whole handle, or as far as the board's edge allows.
pub fn show(bend: Point) {
  @zoom = Zoom(
    scale: @zoom.scale,
    x: middle_showing(in_mm(bend.x), @sides.x, @window.x, @zoom.x),
    y: middle_showing(in_mm(bend.y), @sides.y, @window.y, @zoom.y),
  )
}

// This is for one direction. The frame's middle is a share of the board's size, and so is the
// result.
fn middle_showing(place: F64, size: F64, shown: F64, middle: F64) -> F64 {
  if shown >= size { return 0.5 }
  half_frame = 0.5 * shown / size
  (share, leeway) = (place / size, max(half_frame - margin * @mark / size, 0.0))
  middle.clamp(share - leeway, share + leeway).clamp(half_frame, 1.0 - half_frame)
}
