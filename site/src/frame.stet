// The frame round the board, and which part of the board it shows.
import extra/zoomable { Zoom, Zoomable }
import ./bench
import ./rules/point { Point, mm }

// A selected handle's radius is 0.53 mm, and the rest keeps it out of the frame's rounded corners.
const margin = mm(0.8)

var zoom = Zoom()

task show_whole_board {
  restart on bench.choice

  @zoom = Zoom()
}

pub view Frame(children: view()) {
  <Zoomable key={bench.choice} label="Board view" most={6.0} zoom={edit @zoom}>children()</Zoomable>
}

// Pans just far enough to show a bend's whole handle, or as far as the board's edge allows.
pub fn show(bend: Point) {
  @zoom = Zoom(
    scale: @zoom.scale,
    x: middle_showing(bend.x, bench.extent.width, @zoom.x),
    y: middle_showing(bend.y, bench.extent.height, @zoom.y),
  )
}

// This is for one direction. The frame's middle is a share of the board's size, and so is the
// result.
fn middle_showing(place: Int, size: Int, middle: F64) -> F64 {
  half_frame = 0.5 / @zoom.scale
  (share, leeway) = (F64(place) / F64(size), half_frame - F64(margin) / F64(size))
  middle.clamp(share - leeway, share + leeway).clamp(half_frame, 1.0 - half_frame)
}
