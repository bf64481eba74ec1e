// Finds room for the names and tags at the ends of her own board's traces. Those may be anywhere,
// and closer together than their names are high. Everything here is in millimeters.
import ./board { Board }
import ./boxes { Box, Line }
import ./limits { Limits }
import ./point { Point, Vector, in_mm, nanometers_per_mm }
import ./stacks { hair }

// These are in marks (see frame.stet).
const row_height = 1.05
const letter_width = 0.52
const padding = 0.2
const handle_radius = 0.34

// A label goes beside its end's pad, or on it if the pad reaches further than this.
const widest_pad = 2.0

// Ends that are this near to each other have their names placed together.
const neighborhood = 8.0

// What each fault costs, in marks of distance from the end. The cheapest gives way first.
const turned = 0.5
const under_a_handle = 3.0
const through_an_end = 10.0
const over_a_route = 20.0
const tangled = 100.0
const out_of_order = 10_000.0
const hidden = 1_000_000.0

// There are enough rows and columns to try for every label to have a place of its own. A column is
// this many of the label's own widths from the pad, and the short steps get it past a slanting
// route.
const rows_each_way = 32
const column_gaps = [0.0, 0.25, 0.5, 1.0, 2.0, 3.0]

const across = Vector { x: 1.0, y: 0.0 }
const down = Vector { x: 0.0, y: 1.0 }

// `heading` is the way that the trace leaves, and `margin` is the part of its pad to keep off.
data End { name: Text, place: Vector, heading: Vector, pad: Box, margin: Box }

data Route { box: Box, corners: List<Vector> }

// What the labels have to fit round. There are two ends for each trace, its start and then its end.
data Scene { ends: List<End>, routes: List<Route>, radius: F64, area: Box, mark: F64 }

pub data Label {
  // Its position among the ends.
  end: Size,
  text: Text,
  box: Box,
  // From the end to the box. A tag that follows its name needs none.
  line: Line?,
  // Whether it reads upward.
  is_turned: Bool = false,
  // The way from its pad, if it's a name in a stack.
  out: Vector? = none,
}

pub fn Label.trace(self) -> Size { @end / 2 }

pub type Labels {
  pub readonly names: List<Label> = [],
  pub readonly tags: List<Label> = [],
  scene: Frozen<Scene>,
  cost: F64 = 0.0,
}

// The frame takes in `window`, so labels can go beside a board that's narrower than that.
// If many long names don't fit a small frame in order, they're all made a little smaller.
pub fn Labels.new(board: Board, limits: Limits, window: Vector, mark: F64) -> Labels {
  var best = at_size(board, limits, window, mark)
  for share in [0.9, 0.8, 0.7] {
    if best.cost < out_of_order { break }
    smaller = at_size(board, limits, window, mark * share)
    if smaller.cost < best.cost - out_of_order / 2.0 { best = smaller }
  }

  best
}

pub fn Labels.mark(self) -> F64 { @scene.mark }

fn at_size(board: Board, limits: Limits, window: Vector, mark: F64) -> Labels {
  sides = Vector { x: in_mm(board.extent.width), y: in_mm(board.extent.height) }
  half = Vector { x: max(sides.x, window.x), y: max(sides.y, window.y) } / 2.0
  radius = in_mm(limits.trace_radius_nm())
  var ends = List<End>(), routes = List<Route>()
  for index, trace in board.traces {
    for corners in [trace.corners(), trace.corners().reversed()] {
      ends.push(start_of(corners, board, index, radius, mark))
    }

    corners = trace.corners().map(on_board)
    routes.push(Route { box: boxes.round(corners), corners })
  }

  scene = Scene { ends, routes, radius, area: Box { middle: sides / 2.0, half }, mark }
  var labels = Labels { scene: Frozen.of(scene) }
  for group in labels.scene.groups() { labels.add_names(group) }
  labels.names.sort_by(name => name.end)
  labels
}

// The space that's left clear round an end, which may be on its pad's edge.
const dot = 0.1

fn on_board(place: Point) -> Vector { place.vector() / F64(nanometers_per_mm) }

fn spot(place: Vector, radius: F64) -> Box {
  Box { middle: place, half: Vector { x: radius, y: radius } }
}

fn start_of(corners: [Point], board: Board, trace: Size, radius: F64, mark: F64) -> End {
  place = on_board(corners[0])
  next = corners.first_where(corner => corner != corners[0]) else panic("a trace's ends differ")
  pad = board.pads_of(trace).first_where(it => it.has_in_box(corners[0]))
    else panic("each end is in a pad")
  (low, high, near) = (on_board(pad.low), on_board(pad.high), spot(place, widest_pad * mark))
  tip = Vector { x: radius, y: radius }
  End {
    name: board.traces[trace].name,
    place,
    heading: (on_board(next) - place).unit(),
    pad: boxes.round([low, high]),
    margin: boxes.round([near.nearest_to(low), near.nearest_to(high), place - tip, place + tip])
      .grown(dot * mark),
  }
}

// Ends that are joined by a chain of neighbors. The largest group has the first choice of room.
fn Scene.groups(self) -> List<List<Size>> {
  var found = List<List<Size>>()
  for index, end in @ends {
    var joined: List<Size> = [index], others = List<List<Size>>()
    for group in take found {
      if group.any(i => (@ends[i].place - end.place).length() < neighborhood * @mark) {
        joined = group + joined
      } else {
        others.push(group)
      }
    }

    found = others + [joined]
  }

  found.sorted_by(group => -group.size)
}

// Splits a group into rows and columns of pads, taking the fullest first, and then the tightest.
fn Scene.lines_of(self, take rest: List<Size>) -> List<List<Size>> {
  var found = List<List<Size>>()
  loop {
    lines = rest.flat_map(i => [down, across].map(along => {
      rest.filter(j => j == i or @ends[i].pad.is_in_line_with(@ends[j].pad, along))
    }))

    line = lines.min_by(it => (-it.size, point.mm(@span_of(it).length()))) else return found
    rest.retain(i => not line.has(i))
    found.push(line)
  }
}

fn Scene.span_of(self, group: [Size]) -> Vector {
  boxes.round(group.map(i => @ends[i].pad.middle)).half
}

// Names go in one stack, unless they're better off in a stack for each row and column, or apart.
fn Labels.add_names(edit self, group: [Size]) {
  if group is [only] { return @add_name(only) }
  span = @scene.span_of(group)
  along = if span.y >= span.x { down } else { across }
  in_order = group.sorted_by(i => point.mm(@scene.ends[i].pad.middle.dot(along)))

  var split = copy self
  lines = @scene.lines_of(in_order)
  if lines.size == 1 {
    for end in in_order { split.add_name(end) }
  } else {
    for line in lines { split.add_names(line) }
  }

  self = @with_stack(in_order, along, to_beat: split.cost) else split
}

fn Labels.add_name(edit self, end: Size) {
  (name, cost) = @placed(@scene.ends[end].name, end, is_name: true)
  @names.push(name)
  @cost += cost
}

// The best stack of these ends' names, if any is cheap enough. In a row, they may be turned.
fn Labels.with_stack(self, group: [Size], along: Vector, to_beat: F64) -> Labels? {
  ends = group.map(i => @scene.ends[i])
  var best: Labels? = none, least = to_beat - 0.01
  for is_turned in [false, true] {
    if is_turned and along == down { break }
    halves = ends.map(end => @scene.half_size(end.name, is_turned))
    for stack in stacks.beside(ends.map(end => end.margin), halves, along, @scene.area) {
      var tried = copy self
      for i, box in stack.boxes {
        tried.cost += @scene.cost(ends[i], box) - stack.lead / @mark()
        if is_turned { tried.cost += turned }
      }

      for i, box in stack.boxes {
        if tried.cost >= least { break }
        line = Line { from: ends[i].place, to: box.middle - stack.out * box.reach(stack.out) }
        name = Label { end: group[i], text: ends[i].name, box, line, is_turned, out: stack.out }
        tried.cost += tried.faults_of_name(name)
        tried.names.push(name)
      }

      if tried.cost < least { (least, best) = (tried.cost, tried) }
    }
  }

  best
}

// A tag is left out rather than muddle the names, since the table and the findings say the same.
pub fn Labels.add_tag(edit self, trace: Size, text: Str) {
  name = @names[2 * trace + 1]

  // In an upright row, a tag would reach across several names.
  if name.out is some(out) and (name.is_turned or out.y == 0.0) {
    tag = Box { ..name.box, half: @scene.half_size(text, name.is_turned) }
    box = Box { ..tag, middle: tag.middle + out * (name.box.reach(out) + tag.reach(out)) * hair }
    following = Label { ..name, text, box, line: none }
    if @scene.area.holds(box) and @crowding(following) == 0.0 { return @tags.push(following) }
  }

  apart = @placed(text, name.end, is_name: false).0
  if @crowding(apart) == 0.0 { @tags.push(apart) }
}

fn Scene.half_size(self, text: Str, is_turned: Bool) -> Vector {
  length = letter_width * F64(text.char_count()) + 2.0 * padding
  (x, y) = if is_turned { (row_height, length) } else { (length, row_height) }
  Vector { x, y } * (@mark / 2.0)
}

// The best place round an end for a label by itself, and what that costs.
fn Labels.placed(self, text: Str, index: Size, is_name: Bool) -> (Label, F64) {
  (end, half) = (@scene.ends[index], @scene.half_size(text, is_turned: false))
  var best: Label? = none, least = F64.infinity()
  for row in 0..=2 * rows_each_way {
    for column in 0..=2 * column_gaps.size {
      box = @scene.beside(end, half, outward(column), outward(row))
      cost = @scene.cost(end, box)
      if cost >= least { continue }
      line = Line { from: end.place, to: box.nearest_to(end.place) }
      label = Label { end: index, text, box, line }
      faults = if is_name {
        @faults_of_name(label)
      } else {
        @crowding(label) + @scene.handle_cost(box)
      }

      if cost + faults < least { (best, least) = (label, cost + faults) }
    }
  }

  (best else panic("some place was tried"), least)
}

// Goes 0, -1, 1, -2, 2 and so on, so that the nearest places are tried first.
fn outward(count: Int) -> Int {
  if count % 2 == 0 { count / 2 } else { -(count + 1) / 2 }
}

// The box that's this many columns and rows from the pad, moved into the area if it sticks out.
fn Scene.beside(self, end: End, half: Vector, column: Int, row: Int) -> Box {
  step = half * 2.0 * hair
  x = if column == 0 {
    0.0
  } else {
    end.margin.half.x + step.x * (column_gaps[column.abs() - 1] + 0.5)
  }

  y = step.y * F64(row.abs()) + (if column == 0 { end.margin.half.y - half.y } else { 0.0 })
  way = Vector { x: if column < 0 { -x } else { x }, y: if row < 0 { -y } else { y } }
  @area.taking_in(Box { middle: end.margin.middle + way, half })
}

// In marks. It's best to be near the end and behind it, and worst to lie along its trace.
fn Scene.cost(self, end: End, box: Box) -> F64 {
  way = box.nearest_to(end.place) - end.place
  ahead = (box.middle - end.place).unit().dot(end.heading)
  way.length() / @mark + 2.0 * ahead + (if ahead > 0.98 { 3.0 } else { 0.0 })
}

fn Labels.faults_of_name(self, name: Label) -> F64 {
  cost = @crowding(name)
  if cost == hidden { return cost }
  cost
    + (if @names.any(other => @scene.are_swapped(name, other)) { out_of_order } else { 0.0 })
    + (if @scene.covers_a_route(name.box) { over_a_route } else { @scene.handle_cost(name.box) })
}

// What it costs to be on another label or an end, or for a line to run into something.
fn Labels.crowding(self, label: Label) -> F64 {
  if @scene.ends.any(end => spot(end.place, dot * @mark()).overlaps(label.box))
      or @has_label(other => other.box.overlaps(label.box)) {
    return hidden
  }

  if @has_label(other => are_tangled(label, other)) { return tangled }
  line = label.line else return 0.0
  passes_an_end =
    @scene.ends.any(end => end.place != line.from and line.enters(spot(end.place, @scene.radius)))
  if passes_an_end { through_an_end } else { 0.0 }
}

fn Labels.has_label(self, is_wanted: fn(Label) -> Bool) -> Bool {
  @names.any(is_wanted) or @tags.any(is_wanted)
}

fn are_tangled(a: Label, b: Label) -> Bool {
  (a.line is some(line) and line.enters(b.box))
    or (b.line is some(line) and line.enters(a.box))
    or (a.line is some(one) and b.line is some(other) and one.crosses(other))
}

// Their pads are in a row or a column, and they aren't in that order.
fn Scene.are_swapped(self, a: Label, b: Label) -> Bool {
  (first, second) = (@ends[a.end].pad, @ends[b.end].pad)
  [across, down].any(along => {
    first.is_in_line_with(second, along)
      and (second.middle - first.middle).dot(along) * (b.box.middle - a.box.middle).dot(along)
        <= 1e-9
  })
}

fn Scene.covers_a_route(self, label: Box) -> Bool {
  box = label.grown(@radius)
  @routes.any(route => {
    route.box.overlaps(box) and (route.corners.size - 1).any_below(i => {
      Line { from: route.corners[i], to: route.corners[i + 1] }.enters(box)
    })
  })
}

fn Scene.handle_cost(self, label: Box) -> F64 {
  box = label.grown(handle_radius * @mark)
  is_under = @routes.any(route => {
    route.box.overlaps(box)
      and route.corners[1..route.corners.size - 1].any(bend => spot(bend, 0.0).overlaps(box))
  })

  if is_under { under_a_handle } else { 0.0 }
}
