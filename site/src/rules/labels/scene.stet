// What the labels on her own board have to fit round. Its traces' ends may be anywhere, and closer
// together than their names are high. Everything in this folder is in millimeters.
import ../board { Board }
import ../limits { Limits }
import ../marks
import ../point { Point, Vector, in_mm, nanometers_per_mm }
import ./boxes { Box, Line, square }

// A label goes beside its end's pad, or on it if the pad reaches more marks than this from the end.
const widest_pad = 2.0

// The marks that are left clear round an end, which may be on its pad's edge.
const dot = 0.1

// `heading` is the way that the trace leaves, and `margin` is the part of its pad to keep off.
pub data End { name: Text, place: Vector, heading: Vector, pad: Box, margin: Box }

data Route { box: Box, corners: List<Vector> }

pub type Scene {
  // There are two for each trace, its start and then its end.
  pub readonly ends: List<End>,
  // Where labels may go.
  pub readonly area: Box,
  pub readonly mark: F64,
  routes: List<Route>,
  trace_radius: F64,
}

// A name, or a tag that says how short a trace is.
pub data Label {
  // Its position among the ends.
  end: Size,
  text: Text,
  box: Box,
  // From the end to the box. A tag that follows its name needs none.
  line: Line?,
  // Whether it reads upward.
  is_turned: Bool = false,
  // The way from its pad, if it's a name in a stack.
  out: Vector? = none,
}

pub fn Label.trace(self) -> Size { @end / 2 }

// The frame takes in `window`, so labels can go beside a board that's narrower than that.
pub fn Scene.new(board: Board, limits: Limits, window: Vector, mark: F64) -> Scene {
  sides = Vector { x: in_mm(board.extent.width), y: in_mm(board.extent.height) }
  half = Vector { x: max(sides.x, window.x), y: max(sides.y, window.y) } / 2.0
  trace_radius = in_mm(limits.trace_radius_nm())
  var ends = List<End>(), routes = List<Route>()
  for index, trace in board.traces {
    for corners in [trace.corners(), trace.corners().reversed()] {
      ends.push(start_of(corners, board, index, trace_radius, mark))
    }

    corners = trace.corners().map(on_board)
    routes.push(Route { box: boxes.enclosing(corners), corners })
  }

  Scene { ends, area: Box { middle: sides / 2.0, half }, mark, routes, trace_radius }
}

fn on_board(place: Point) -> Vector { place.vector() / F64(nanometers_per_mm) }

fn start_of(corners: [Point], board: Board, trace: Size, radius: F64, mark: F64) -> End {
  place = on_board(corners[0])
  next = corners.first_where(corner => corner != corners[0]) else panic("a trace's ends differ")
  pad = board.pads_of(trace).first_where(it => it.has_in_box(corners[0]))
    else panic("each end is in a pad")
  (low, high, near) = (on_board(pad.low), on_board(pad.high), square(place, widest_pad * mark))
  tip = Vector { x: radius, y: radius }
  End {
    name: board.traces[trace].name,
    place,
    heading: (on_board(next) - place).unit(),
    pad: boxes.enclosing([low, high]),
    margin: boxes.enclosing([near.nearest_to(low), near.nearest_to(high), place - tip, place + tip])
      .grown(dot * mark),
  }
}

// Half the size of a label with this text.
pub fn Scene.half_size(self, text: Str, is_turned: Bool) -> Vector {
  length = marks.letter_width * F64(text.char_count()) + 2.0 * marks.label_padding
  (x, y) = if is_turned { (marks.label_height, length) } else { (length, marks.label_height) }
  Vector { x, y } * (@mark / 2.0)
}

pub fn Scene.has_end_under(self, label: Box) -> Bool {
  @ends.any(end => square(end.place, dot * @mark).overlaps(label))
}

// The end that the line starts from doesn't count.
pub fn Scene.has_end_on(self, line: Line) -> Bool {
  @ends.any(end => end.place != line.from and line.enters(square(end.place, @trace_radius)))
}

pub fn Scene.has_route_under(self, label: Box) -> Bool {
  box = label.grown(@trace_radius)
  @routes.any(route => {
    route.box.overlaps(box) and (route.corners.size - 1).any_below(i => {
      Line { from: route.corners[i], to: route.corners[i + 1] }.enters(box)
    })
  })
}

pub fn Scene.has_handle_over(self, label: Box) -> Bool {
  box = label.grown(marks.handle_radius * @mark)
  @routes.any(route => {
    route.box.overlaps(box)
      and route.corners[1..route.corners.size - 1].any(bend => square(bend, 0.0).overlaps(box))
  })
}
