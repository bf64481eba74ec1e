// Finds room for the names and tags at the ends of her own board's traces. Those may be anywhere,
// and closer together than their names are high. Everything here is in millimeters.
import ./board { Board }
import ./point { Point, Vector, in_mm, nanometers_per_mm }

// These are in marks (see frame.stet).
const row_height = 1.05
const letter_width = 0.52
const padding = 0.2
const handle_radius = 0.34

// A label goes beside its end's pad, or on it if the pad reaches further than this.
const widest_pad = 2.0

// There are enough rows and columns to try for every label to have a place of its own.
const rows_each_way = 32
const columns_each_way = 4

pub data Box { middle: Vector, half: Vector }

pub fn Box.overlaps(self, other: Box) -> Bool {
  (@middle.x - other.middle.x).abs() < @half.x + other.half.x
    and (@middle.y - other.middle.y).abs() < @half.y + other.half.y
}

pub fn Box.nearest_to(self, place: Vector) -> Vector {
  Vector {
    x: place.x.clamp(@middle.x - @half.x, @middle.x + @half.x),
    y: place.y.clamp(@middle.y - @half.y, @middle.y + @half.y),
  }
}

// `heading` is the way that the trace leaves, and `pad` is the part of its pad to keep off.
data End { place: Vector, heading: Vector, pad: Box }

// `end` is the place that it's about.
pub data Label { trace: Size, text: Text, end: Vector, box: Box }

pub type Labels {
  // Two for each trace, at its start and then at its end.
  pub readonly names: List<Label> = [],
  pub readonly tags: List<Label> = [],
  ends: List<End>,
  bends: List<Vector>,
  area: Box,
  pub readonly mark: F64,
  is_crowded: Bool = false,
}

// The frame takes in `window`, so labels can go beside a board that's narrower than that.
// If many long names don't fit a small frame, they're all made a little smaller.
pub fn Labels.new(board: Board, window: Vector, mark: F64) -> Labels {
  for share in [1.0, 0.9, 0.8] {
    labels = at_size(board, window, mark * share)
    if not labels.is_crowded { return labels }
  }

  at_size(board, window, mark * 0.7)
}

fn at_size(board: Board, window: Vector, mark: F64) -> Labels {
  sides = Vector { x: in_mm(board.extent.width), y: in_mm(board.extent.height) }
  half = Vector { x: max(sides.x, window.x), y: max(sides.y, window.y) } / 2.0
  var ends = List<End>()
  for index, trace in board.traces {
    for corners in [trace.corners(), trace.corners().reversed()] {
      ends.push(start_of(corners, board, index, mark))
    }
  }

  bends = board.traces.flat_map(trace => trace.bends.map(bend => on_board(bend)))
  var labels = Labels { ends, bends, area: Box { middle: sides / 2.0, half }, mark }
  for end in 0..2 * board.traces.size {
    name = labels.placed(board.traces[end / 2].name, end)
    if not labels.is_free(name.box) { labels.is_crowded = true }
    labels.names.push(name)
  }

  labels
}

// A tag is left out rather than hide a name, since the table and the findings say the same.
pub fn Labels.add_tag(edit self, trace: Size, text: Str) {
  tag = @placed(text, 2 * trace + 1)
  if @is_free(tag.box) { @tags.push(tag) }
}

// Half the space that's left clear round an end, which may be on its pad's edge.
fn dot(mark: F64) -> Vector { Vector { x: 0.1, y: 0.1 } * mark }

fn on_board(place: Point) -> Vector { place.vector() / F64(nanometers_per_mm) }

fn start_of(corners: [Point], board: Board, trace: Size, mark: F64) -> End {
  place = on_board(corners[0])
  next = corners.first_where(corner => corner != corners[0]) else panic("a trace's ends differ")
  pad = board.pads_of(trace).first_where(it => it.has_in_box(corners[0]))
    else panic("each end is in a pad")
  near = Box { middle: place, half: Vector { x: widest_pad, y: widest_pad } * mark }
  (low, high) = (near.nearest_to(on_board(pad.low)), near.nearest_to(on_board(pad.high)))
  End {
    place,
    heading: (on_board(next) - place).unit(),
    pad: Box { middle: (low + high) / 2.0, half: (high - low) / 2.0 + dot(mark) },
  }
}

// The best of the free places round an end, or just the best if none is free.
fn Labels.placed(self, text: Str, index: Size) -> Label {
  end = @ends[index]
  width = letter_width * F64(text.char_count()) + 2.0 * padding
  half = Vector { x: width, y: row_height } * (@mark / 2.0)
  var best = Box { middle: end.place, half }, least = F64.infinity()
  for row in 0..=2 * rows_each_way {
    for column in 0..=2 * columns_each_way {
      box = @beside(end, half, outward(column), outward(row))
      cost = @cost(end, box)
      if cost >= least { continue }
      whole_cost = cost + @crowding(box)
      if whole_cost < least { (best, least) = (box, whole_cost) }
    }
  }

  Label { trace: index / 2, text, end: end.place, box: best }
}

// Goes 0, -1, 1, -2, 2 and so on, so that the nearest places are tried first.
fn outward(count: Int) -> Int {
  if count % 2 == 0 { count / 2 } else { -(count + 1) / 2 }
}

// The box that's this many columns and rows from the pad, moved into the area if it sticks out.
fn Labels.beside(self, end: End, half: Vector, column: Int, row: Int) -> Box {
  // Neighbors are a hair apart, so that rounding can't make them overlap.
  step = half * 2.01
  across = if column == 0 { 0.0 } else { end.pad.half.x + step.x * (F64(column.abs()) - 0.5) }
  down = step.y * F64(row.abs()) + (if column == 0 { end.pad.half.y - half.y } else { 0.0 })
  middle = end.pad.middle
    + Vector { x: if column < 0 { -across } else { across }, y: if row < 0 { -down } else { down } }
  leeway = Vector { x: max(@area.half.x - half.x, 0.0), y: max(@area.half.y - half.y, 0.0) }
  Box { middle: Box { middle: @area.middle, half: leeway }.nearest_to(middle), half }
}

// In marks. It's best to be near the end and behind it, and worst to lie along its trace.
fn Labels.cost(self, end: End, box: Box) -> F64 {
  way = box.nearest_to(end.place) - end.place
  ahead = (box.middle - end.place).unit().dot(end.heading)
  way.length() / @mark + 2.0 * ahead + (if ahead > 0.98 { 3.0 } else { 0.0 })
}

// What it costs to be under a handle, or far worse, on another label or an end.
fn Labels.crowding(self, box: Box) -> F64 {
  if not @is_free(box) { return 1000.0 }
  handle = Vector { x: handle_radius, y: handle_radius } * @mark
  if @bends.any(bend => Box { middle: bend, half: handle }.overlaps(box)) { 3.0 } else { 0.0 }
}

fn Labels.is_free(self, box: Box) -> Bool {
  not @names.any(other => other.box.overlaps(box))
    and not @tags.any(other => other.box.overlaps(box))
    and not @ends.any(end => Box { middle: end.place, half: dot(@mark) }.overlaps(box))
}
