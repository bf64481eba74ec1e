// Surveys the free space beside a trace: where a fold could go, and how high it could be there.
import ./effort { Effort }
import ./fold { Fold, Side, Slot }
import ./layout { Layout }
import ./limits { Limits }
import ./point { mm }
import ./shape { Shape, is_clear }
import ./sliding { Profile, Span }

// A fold that's lower than this adds next to nothing, so less room than this counts as none.
pub const least_height = F64(mm(0.15))

// The height of a room is found to within this.
pub const precision = F64(mm(0.002))

// `offset` is how far the slot is past the middle of its stretch.
pub data Room { slot: Slot, offset: F64, side: Side, height: F64 }

// The most that a fold here could add to its trace.
pub fn Room.capacity(self) -> F64 { fold.added_length(@slot.radius, @height) }

// Whether folds in the two rooms would be neighbors in one meander.
pub fn Room.follows(self, other: Room) -> Bool {
  @slot.shares_stretch_with(other.slot)
    and @side == other.side
    and (@offset - other.offset).is_near(4.0 * @slot.radius, 1.0)
}

// Evenly spaced rooms along a trace, in order.
pub fn survey(layout: Layout, trace: Size, edit effort: Effort) -> List<Room> {
  var rooms = List<Room>()
  for stretch in 0..layout.straightened[trace].stretch_count() {
    rooms.append(survey_stretch(layout, trace, stretch, edit effort))
  }

  rooms
}

// As many slots as fit end to end, in the middle of the stretch.
fn survey_stretch(layout: Layout, trace: Size, stretch: Size, edit effort: Effort) -> List<Room> {
  middle = middle_slot(layout, trace, stretch)
  count = place_count(layout, trace, stretch)
  if count == 0 { return [] }
  offsets = List.filled_by(count, i => F64(2 * i + 1 - count) * 2.0 * middle.radius)
  effort.spend_on_pass(layout)
  survey_at(middle, offsets, obstacles_near(layout, trace, stretch), layout.limits, edit effort)
}

// The rooms at these offsets from a stretch's middle. Each is on the side that has more height.
pub fn survey_at(
  middle: Slot,
  offsets: [F64],
  obstacles: [Shape],
  limits: Limits,
  edit effort: Effort,
) -> List<Room> {
  slots = offsets.map(offset => Slot { ..middle, middle: middle.middle + middle.forward * offset })
  effort.spend(:obstacle, obstacles.size)
  spans = obstacles.map(obstacle => span_near(obstacle, middle, limits))
  var lefts = List<F64>(), rights = List<F64>()
  for i, slot in slots {
    near = those_near(offsets[i], obstacles, spans)
    lefts.push(height_at(slot, :left, near, limits, edit effort))
    rights.push(height_at(slot, :right, near, limits, edit effort))
  }

  // A tie goes to the side that's roomier overall, which keeps a meander on one side.
  lean = if lefts.sum() >= rights.sum() { precision } else { -precision }
  var rooms = List<Room>()
  for i, slot in slots {
    side: Side = if lefts[i] + lean > rights[i] { :left } else { :right }
    height = if side == :left { lefts[i] } else { rights[i] }
    if height > 0.0 { rooms.push(Room { slot, offset: offsets[i], side, height }) }
  }

  rooms
}

// The offsets outside which no fold can be near an obstacle. A long stretch passes hundreds of
// those, and only a few matter to each of its places.
fn span_near(obstacle: Shape, middle: Slot, limits: Limits) -> Span {
  reach = limits.fold_height_nm() + 2 * limits.fold_radius_nm() + limits.trace_radius_nm()
  (origin, right) = (middle.middle, middle.forward.turned_right())
  disc = Profile(Shape([origin.point()], reach), origin, middle.forward, right)
  fixed = Profile(obstacle, origin, middle.forward, right)
  sliding.too_close(disc, fixed, F64(limits.clearance_nm()) + precision)
    else Span { from: F64.infinity(), to: -F64.infinity() }
}

fn those_near(offset: F64, obstacles: [Shape], spans: [Span]) -> List<read Shape> {
  var near = List<read Shape>()
  for i, span in spans {
    if span.from <= offset <= span.to { near.push(obstacles[i]) }
  }

  near
}

pub fn middle_slot(layout: Layout, trace: Size, stretch: Size) -> Slot {
  own = layout.straightened[trace].stretch(stretch)
  (from, to) = (own.from.vector(), own.to.vector())
  (radius, trace_radius) = (F64(layout.limits.fold_radius_nm()), layout.limits.trace_radius_nm())
  Slot {
    trace,
    stretch,
    middle: (from + to) / 2.0,
    forward: (to - from).unit(),
    radius,
    trace_radius,
  }
}

// How many slots fit end to end on a stretch.
pub fn place_count(layout: Layout, trace: Size, stretch: Size) -> Size {
  slot_length = 4.0 * F64(layout.limits.fold_radius_nm())
  (usable_length(layout, trace, stretch) / slot_length).floor().to_int_clamped(low: 0)
}

// How much of a stretch is clear of its turns. It's negative for a very short one.
pub fn usable_length(layout: Layout, trace: Size, stretch: Size) -> F64 {
  margin = F64(2 * layout.limits.trace_radius_nm() + layout.limits.clearance_nm()) + precision
  layout.straightened[trace].stretch(stretch).length() - 2.0 * margin
}

// Everything that's within reach of the highest folds that a stretch could have.
pub fn obstacles_near(layout: Layout, trace: Size, stretch: Size) -> List<Shape> {
  (radius, clearance) = (layout.limits.trace_radius_nm(), layout.limits.clearance_nm())
  reach =
    layout.straightened[trace].stretch(stretch).copper(radius + layout.limits.fold_height_nm())
  var near = List<Shape>()
  for part in layout.board.parts {
    if not is_clear(reach, part.shape, clearance) { near.push(part.shape) }
  }

  for index, other in layout.straightened {
    for other_stretch in 0..other.stretch_count() {
      if (index, other_stretch) == (trace, stretch) { continue }
      if other.is_stretch_clear_of(other_stretch, reach, radius, clearance) { continue }
      near.push(other.stretch(other_stretch).copper(radius))
    }
  }

  for fold in layout.folds {
    if (fold.slot.trace, fold.slot.stretch) == (trace, stretch) { continue }
    for outline in [fold.foot, fold.body] {
      if not is_clear(reach, outline, clearance) { near.push(outline) }
    }
  }

  near
}

// The height of the highest fold that fits, or zero.
fn height_at(
  slot: Slot,
  side: Side,
  obstacles: [read Shape],
  limits: Limits,
  edit effort: Effort,
) -> F64 {
  var low = least_height, high = F64(limits.fold_height_nm())
  (lowest, highest) = (Fold(slot, side, low), Fold(slot, side, high))
  var in_the_way = List<read Shape>()
  effort.spend_on_height(slot, obstacles.size)
  for obstacle in obstacles {
    if misses(highest, obstacle, limits) { continue }
    if not misses(lowest, obstacle, limits) { return 0.0 }
    in_the_way.push(obstacle)
  }

  if in_the_way.is_empty() { return high }
  while high - low > precision {
    effort.spend_on_height(slot, in_the_way.size)
    middle = (low + high) / 2.0
    if fits(Fold(slot, side, middle), in_the_way, limits) { low = middle } else { high = middle }
  }

  low
}

fn fits(fold: Fold, obstacles: [read Shape], limits: Limits) -> Bool {
  obstacles.all(obstacle => misses(fold, obstacle, limits))
}

fn misses(fold: Fold, obstacle: Shape, limits: Limits) -> Bool {
  is_clear(fold.body, obstacle, limits.clearance_nm())
    and is_clear(fold.foot, obstacle, limits.clearance_nm())
}

// Measures rooms on one stretch again, since newer folds may have reached into them.
pub fn resurvey(layout: Layout, rooms: [Room], edit effort: Effort) -> List<Room> {
  first = rooms.first() else return []
  obstacles = obstacles_near(layout, first.slot.trace, first.slot.stretch)
  effort.spend_on_pass(layout)
  effort.spend(:obstacle, obstacles.size)
  spans = obstacles.map(obstacle => span_near(obstacle, first.slot, layout.limits))
  rooms.map(room => {
    near = those_near(room.offset - first.offset, obstacles, spans)
    Room { ..room, height: height_at(room.slot, room.side, near, layout.limits, edit effort) }
  })
}
