// A circuit board: parts that stay where they are, and traces whose bends can be moved.
import ./exact { Place }
import ./limits { Limits }
import ./point { Distance, Point, Vector, at, mm }
import ./shape { Shape, are_apart, is_clear, lies_on }

part board_lemmas

pub const shortest_side = mm(10.0)
pub const longest_side = mm(120.0)

pub type SideLength = Int where shortest_side <= it <= longest_side

// How large a board is.
pub data Extent { width: SideLength, height: SideLength }

// A bend that's dragged or added goes on a grid of this size, unless it can line up off it.
pub const grid = mm(0.1)

// A board's file has three decimals, so it couldn't hold a bend that was placed more finely.
pub const micron = mm(0.001)

pub spec fn fits_a_file(place: Point) -> Bool { place.x % 1000 == 0 and place.y % 1000 == 0 }

pub type Bend = Point where 0 <= it.x <= longest_side and 0 <= it.y <= longest_side

// The board's edge counts as on it.
pub fn Extent.holds(self, place: Point) -> Bool {
  0 <= place.x <= @width and 0 <= place.y <= @height
}

// The nearest place on the board's grid.
pub fn Extent.bend_near(self, place: Vector) -> Bend {
  claim @holds(result) and result.x % 100_000 == 0 and result.y % 100_000 == 0

  Point {
    x: (place.x / F64(grid)).round().to_int_clamped(0, @width / grid) * grid,
    y: (place.y / F64(grid)).round().to_int_clamped(0, @height / grid) * grid,
  }
}

// Moves a bend by exactly this much, or as far as the board's edge.
pub fn Extent.nudged(self, bend: Bend, across: Int, down: Int) -> Bend {
  claim @holds(result)
  claim result.x == bend.x + across
    or (if bend.x + across < 0 { result.x == 0 } else { result.x == @width < bend.x + across })
  claim result.y == bend.y + down
    or (if bend.y + down < 0 { result.y == 0 } else { result.y == @height < bend.y + down })

  Point { x: (bend.x + across).clamp(0, @width), y: (bend.y + down).clamp(0, @height) }
}

// The line between two places is exactly level, upright or at 45 degrees.
pub spec fn lines_up(a: Point, b: Point) -> Bool {
  a.y == b.y or a.x == b.x or a.x + a.y == b.x + b.y or a.x - a.y == b.x - b.y
}

pub fn is_square(a: Point, b: Point) -> Bool {
  claim result == lines_up(a, b)

  a.x == b.x or a.y == b.y or (a.x - b.x).abs() == (a.y - b.y).abs()
}

// A trace's route, as it's drawn by hand and before any meanders. Nothing can change its two ends.
pub type Trace {
  pub readonly name: Text,
  pub readonly from: Point,
  pub readonly to: Point,
  pub bends: List<Bend>,
}

pub fn Trace.new(name: Str, from: Point, take bends: List<Bend>, to: Point) -> Trace {
  Trace { name, from, to, bends }
}

// A segment is the straight line from one corner to the next.
pub fn Trace.segment_count(self) -> Int { @bends.size + 1 }

// The corners are the start, the bends and then the end.
pub fn Trace.corner(self, index: Int) -> Point {
  if index <= 0 { @from } else if index <= @bends.size { @bends[index - 1] } else { @to }
}

pub fn Trace.corners(self) -> List<Point> {
  List.filled_by(@bends.size + 2, index => @corner(index))
}

pub fn Trace.segment_length(self, segment: Int) -> F64 {
  @corner(segment).distance_to(@corner(segment + 1))
}

// The way along the trace from one corner to another, in either direction.
pub fn Trace.length_between(self, one: Int, other: Int) -> F64 {
  var length = 0.0
  for segment in min(one, other)..max(one, other) { length += @segment_length(segment) }
  length
}

// In whole nanometers.
pub fn Trace.length(self) -> Int { point.rounded(@length_between(0, @segment_count())) }

// This trace has the other's ends, and each of the other's segments lies on one of its own.
pub spec fn Trace.takes_in(self, drawn: Trace) -> Bool {
  @from == drawn.from
    and @to == drawn.to
    and (every segment in 0..drawn.segment_count() {
      any own in 0..@segment_count() { drawn.runs_along(segment, @corner(own), @corner(own + 1)) }
    })
}

pub spec fn Trace.runs_along(self, segment: Int, from: Point, to: Point) -> Bool {
  lies_on(@corner(segment), from, to) and lies_on(@corner(segment + 1), from, to)
}

pub spec fn Trace.runs_beside(self, place: Place, reach: Distance) -> Bool {
  any segment in 0..@segment_count() {
    place.is_beside(@corner(segment), @corner(segment + 1), reach)
  }
}

// Whatever is on this trace's center line is on the other's, and so is whatever is near it.
pub spec fn Trace.adds_nothing_to(self, drawn: Trace) -> Bool {
  opaque

  every place: Place {
    every reach: Distance {
      if @runs_beside(place, reach) { drawn.runs_beside(place, reach) }
    }
  }
}

// The same copper, without the bends at which it goes exactly straight on.
pub fn Trace.straightened(self) -> Trace {
  claim result.takes_in(self) and result.adds_nothing_to(self)

  var straight = Trace { ..self, bends: [] }
  for index, bend in @bends {
    // Each segment so far lies on a finished stretch, or on the one that has reached this bend.
    invariant every segment in 0..=index {
      @runs_along(segment, straight.corner(straight.bends.size), @corner(index + 1))
        or (any own in 0..straight.bends.size {
          @runs_along(segment, straight.corner(own), straight.corner(own + 1))
        })
    }

    // And those stretches are made of nothing but segments.
    invariant @includes_line(straight.corner(straight.bends.size), @corner(index + 1))
    invariant every own in 0..straight.bends.size {
      @includes_line(straight.corner(own), straight.corner(own + 1))
    }

    last_turn = straight.corner(straight.bends.size)
    proof includes_both_parts(self, last_turn, bend, @corner(index + 2))
    if not shape.is_between(last_turn, bend, @corner(index + 2)) { straight.bends.push(bend) }
  }

  straight
}

// Adds a bend at the segment's grid point that's nearest to its middle, or the earlier of two. If
// it has none, the bend goes at a square segment's middle, and on the grid beside any other's.
pub fn Trace.split(edit self, segment: Size, extent: Extent) {
  spec start = old @corner(segment)
  spec end = old @corner(segment + 1)
  claim @bends == old @bends[..segment] + [@bends[segment]] + old @bends[segment..]
  claim if lines_up(start, end) { exact.is_straight(start, @bends[segment], end) }
  claim if fits_a_file(start) { fits_a_file(@bends[segment]) }

  (from, to) = (@corner(segment), @corner(segment + 1))
  middle = (from.vector() + to.vector()) / 2.0
  on_line = grid_points_between(from, to, extent)
  nearest = on_line.min_by(bend => point.rounded((bend.vector() - middle).length()))
  bend = nearest
    else if is_square(from, to) { square_middle(from, to) } else { extent.bend_near(middle) }

  @bends.insert(segment, bend)
}

// It's a whole number of microns across and down from the start, rounded toward that.
fn square_middle(from: Point, to: Point) -> Bend {
  Point {
    x: from.x + (to.x - from.x) / (2 * micron) * micron,
    y: from.y + (to.y - from.y) / (2 * micron) * micron,
  }
}

// Those that are exactly on a line, in order along it, and without its ends.
fn grid_points_between(from: Point, to: Point, extent: Extent) -> List<Bend> {
  // These steps are shorter than the grid's, so they miss no point. One may be listed twice.
  steps = max((to.x - from.x).abs(), (to.y - from.y).abs()) / grid + 1
  way = (to.vector() - from.vector()) / F64(steps)
  nearby = List.filled_by(steps + 1, i => extent.bend_near(from.vector() + way * F64(i)))
  nearby.filter(bend => bend != from and bend != to and shape.is_between(from, bend, to))
}

pub fn Trace.longest_segment(self) -> Size {
  var longest = 0
  for segment in 1..@segment_count() {
    if @segment_length(segment) > @segment_length(longest) { longest = segment }
  }

  longest
}

pub fn Trace.copper(self, segment: Int, radius: Distance) -> Shape {
  claim result.corners == [@corner(segment), @corner(segment + 1)] and result.radius == radius

  Shape([@corner(segment), @corner(segment + 1)], radius)
}

// The shape keeps the clearance from all of this trace's segments, apart from the one in `except`.
pub spec fn Trace.is_apart_from(self, shape: Shape, limits: Limits, except: Int?) -> Bool {
  every segment in 0..@segment_count() {
    segment == except
      or are_apart(shape, @copper(segment, limits.trace_radius_nm()), limits.clearance_nm())
  }
}

// The same, apart from all the segments that lie on one stretch. `straight` is this trace,
// straightened.
pub spec fn Trace.is_apart_except_along(
  self,
  shape: Shape,
  limits: Limits,
  straight: Trace,
  except: Int?,
) -> Bool {
  every segment in 0..@segment_count() {
    (any own in 0..straight.segment_count() {
      own == except and @runs_along(segment, straight.corner(own), straight.corner(own + 1))
    }) or are_apart(shape, @copper(segment, limits.trace_radius_nm()), limits.clearance_nm())
  }
}

pub fn Trace.is_clear_of(self, shape: Shape, limits: Limits, except: Int?) -> Bool {
  claim if result { @is_apart_from(shape, limits, except) }

  (radius, gap) = (limits.trace_radius_nm(), limits.clearance_nm())
  @segment_count()
    .all_below(segment => segment == except or @is_segment_clear_of(segment, shape, radius, gap))
}

pub fn Trace.is_segment_clear_of(
  self,
  segment: Int,
  shape: Shape,
  radius: Distance,
  gap: Distance,
) -> Bool {
  claim if result { are_apart(shape, @copper(segment, radius), gap) }

  shape.is_far_from(@corner(segment), @corner(segment + 1), radius, gap)
    or is_clear(shape, @copper(segment, radius), gap)
}

pub type PartKind = chip | pad | capacitor | crystal | coil | via | hole | edge

// `trace` is the trace that ends on this part, if it's a pad that has one.
pub data Part { name: Text, kind: PartKind, shape: Shape, trace: Size? = none }

pub data Board { extent: Extent, parts: List<Part>, traces: List<Trace> }

// A board with nothing on it. Its edges are parts too, so that copper keeps clear of them.
pub fn Board.empty(extent: Extent) -> Board {
  (right, bottom) = (point.in_mm(extent.width), point.in_mm(extent.height))
  corners = [at(0.0, 0.0), at(right, 0.0), at(right, bottom), at(0.0, bottom)]
  edges = List.filled_by(4, i => {
    Part {
      name: "the board's edge",
      kind: :edge,
      shape: Shape([corners[i], corners[(i + 1) % 4]], 0),
    }
  })

  Board { extent, parts: edges, traces: [] }
}

pub fn Board.pads_of(self, trace: Size) -> List<Shape> {
  @parts.filter(part => part.trace == trace).map(part => part.shape)
}

// The length that every trace has to reach, in nanometers.
pub fn Board.longest_route(self) -> Int {
  claim every trace in @traces { trace.length() <= result }
  claim @traces.is_empty() or any trace in @traces { trace.length() == result }

  @traces.map(trace => trace.length()).max() else 0
}

// Adds a rectangular part, by its middle and its size in millimeters.
pub fn Board.add_block(
  edit self,
  name: Str,
  kind: PartKind,
  middle: (F64, F64),
  size: (F64, F64),
  trace: Size? = none,
) {
  (left, right) = (middle.0 - size.0 / 2.0, middle.0 + size.0 / 2.0)
  (top, bottom) = (middle.1 - size.1 / 2.0, middle.1 + size.1 / 2.0)
  shape = Shape([at(left, top), at(right, top), at(right, bottom), at(left, bottom)], 0)
  @parts.push(Part { name, kind, shape, trace })
}

// Adds a round part, by its middle and its radius in millimeters.
pub fn Board.add_disc(edit self, name: Str, kind: PartKind, middle: (F64, F64), radius: F64) {
  @parts.push(Part { name, kind, shape: Shape([at(middle.0, middle.1)], mm(radius)) })
}

test "a bend goes on the nearest grid point that's on the board" {
  extent = Extent { width: mm(40.075), height: mm(30.0) }
  expect extent.bend_near(Vector { x: 1.26e6, y: 2.04e6 }) == at(1.3, 2.0)
  expect extent.bend_near(Vector { x: -5e6, y: 1e12 }) == at(0.0, 30.0)
  expect extent.bend_near(Vector { x: 40.075e6, y: 0.0 }) == at(40.0, 0.0)
}

test "a nudge stops at the board's edge, even if that's off the grid" {
  extent = Extent { width: mm(40.075), height: mm(30.001) }
  expect extent.nudged(at(39.95, 6.65), grid, 0) == at(40.05, 6.65)
  expect extent.nudged(at(40.05, 6.65), grid, 0) == at(40.075, 6.65)
  expect extent.nudged(at(0.05, 30.0), 0, grid) == at(0.05, 30.001)
  expect extent.nudged(at(0.05, 30.0), -grid, 0) == at(0.0, 30.0)
}

expect Trace("A", at(0.0, 0.0), [at(3.0, 4.0)], at(3.0, 6.0)).length() == mm(7.0)

test "straightening drops the bends that go straight on or are doubled, and keeps any turn" {
  (from, turn, to) = (at(0.0, 0.0), at(6.0, 3.0), at(6.0, 9.0))
  bent = Trace("A", from, [from, at(2.0, 1.0), at(4.0, 2.0), turn, turn, at(6.0, 5.0), to], to)
  expect bent.straightened() == Trace("A", from, [turn], to)

  // One goes back the way that it came, and the other is off the line by a nanometer.
  for bend in [at(12.0, 18.0), at(2.0, 3.000001)] {
    expect Trace("A", from, [bend], to).straightened().bends == [bend]
  }
}
