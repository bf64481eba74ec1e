// The geometry behind the claims in own_pad.stet. None of it runs.
part of own_pad

proof fn starts_away(pad: Shape, from: Point, to: Point, reach: Int) {
  require is_box(pad), heading_out(pad, from, to) >= 0
  claim stays_off(pad, from, to, reach)

  prove every along: Int {
    every parts: Int {
      if 0 <= along <= parts { is_as_far(pad, from, to, reach, along, parts) }
    }
  } by {
    nearest_at_start(pad, from, to, along, parts)
  }
}

// This is the same line, gone along backward.
proof fn stops_short(pad: Shape, from: Point, to: Point, reach: Int) {
  require is_box(pad), heading_out(pad, to, from) >= 0
  require squared_gap(pad, to, from, 0, 1) >= reach * reach
  claim stays_off(pad, from, to, reach)

  prove every along: Int {
    every parts: Int {
      if 0 <= along <= parts { is_as_far(pad, from, to, reach, along, parts) }
    }
  } by {
    nearest_at_start(pad, to, from, parts - along, parts)
  }
}

spec fn is_box(pad: Shape) -> Bool { pad.low.x <= pad.high.x and pad.low.y <= pad.high.y }

// It's negative if the line starts by getting nearer.
spec fn heading_out(pad: Shape, from: Point, to: Point) -> Int {
  beyond(from.x, pad.low.x, pad.high.x) * (to.x - from.x)
    + beyond(from.y, pad.low.y, pad.high.y) * (to.y - from.y)
}

// A line that starts by going no nearer is nearest at its start.
proof fn nearest_at_start(pad: Shape, from: Point, to: Point, along: Int, parts: Int) {
  spec x = beyond(from.x, pad.low.x, pad.high.x)
  spec y = beyond(from.y, pad.low.y, pad.high.y)

  require is_box(pad), 0 <= along <= parts
  require heading_out(pad, from, to) >= 0

  claim squared_gap(pad, from, to, along, parts) >= (x * x + y * y) * parts * parts

  above_its_tangent(from.x * parts, (to.x - from.x) * along, pad.low.x * parts, pad.high.x * parts)
  above_its_tangent(from.y * parts, (to.y - from.y) * along, pad.low.y * parts, pad.high.y * parts)
  scales(from.x, pad.low.x, pad.high.x, parts)
  scales(from.y, pad.low.y, pad.high.y, parts)
  prove (x * (to.x - from.x) + y * (to.y - from.y)) * along * parts >= 0
}

proof fn above_its_tangent(start: Int, step: Int, low: Int, high: Int) {
  spec before = beyond(start, low, high)
  spec after = beyond(start + step, low, high)

  require low <= high

  claim after * after >= before * before + 2 * before * step
}

proof fn scales(place: Int, low: Int, high: Int, parts: Int) {
  require low <= high, parts >= 0
  claim beyond(place * parts, low * parts, high * parts) == beyond(place, low, high) * parts
}

// How far all of the pad lies to one side of a line, times the line's length.
spec fn aside_of(pad: Shape, from: Point, to: Point) -> Int {
  (x, y) = (to.x - from.x, to.y - from.y)
  (top, bottom) = (x * (pad.low.y - from.y), x * (pad.high.y - from.y))
  (left, right) = (y * (pad.low.x - from.x), y * (pad.high.x - from.x))
  max(max(min(top, bottom) - max(left, right), min(left, right) - max(top, bottom)), 0)
}

spec fn is_to_one_side(pad: Shape, from: Point, to: Point, reach: Int) -> Bool {
  aside = aside_of(pad, from, to)
  from != to and aside * aside >= reach * reach * shape.distance_squared(from, to)
}

proof fn passes_by(pad: Shape, from: Point, to: Point, reach: Int) {
  require is_box(pad), is_to_one_side(pad, from, to, reach)
  claim stays_off(pad, from, to, reach)

  prove every along: Int {
    every parts: Int {
      if 0 <= along <= parts { is_as_far(pad, from, to, reach, along, parts) }
    }
  } by {
    no_nearer_than_the_line(pad, from, to, reach, along, parts)
  }
}

proof fn no_nearer_than_the_line(
  pad: Shape,
  from: Point,
  to: Point,
  reach: Int,
  along: Int,
  parts: Int,
) {
  require is_box(pad), is_to_one_side(pad, from, to, reach), 0 <= along <= parts
  claim squared_gap(pad, from, to, along, parts) >= reach * reach * parts * parts

  spec x = to.x - from.x
  spec y = to.y - from.y
  spec aside = aside_of(pad, from, to)
  spec across = beyond(from.x * parts + x * along, pad.low.x * parts, pad.high.x * parts)
  spec down = beyond(from.y * parts + y * along, pad.low.y * parts, pad.high.y * parts)

  // The pad's nearest point is between its sides, so it's as far to one side as all of the pad is.
  stays_between(x, y * along - down, pad.low.y - from.y, pad.high.y - from.y, parts)
  stays_between(y, x * along - across, pad.low.x - from.x, pad.high.x - from.x, parts)
  prove aside == 0
    or y * across - x * down >= aside * parts
    or x * down - y * across >= aside * parts
  at_least_aside(x, y, across, down, aside * parts, reach * parts)
}

proof fn stays_between(factor: Int, place: Int, low: Int, high: Int, parts: Int) {
  require low * parts <= place <= high * parts, parts >= 0, low <= high
  claim min(factor * low, factor * high) * parts <= factor * place
  claim factor * place <= max(factor * low, factor * high) * parts
}

proof fn at_least_aside(x: Int, y: Int, across: Int, down: Int, aside: Int, reach: Int) {
  spec cross = y * across - x * down

  require aside >= 0, aside == 0 or cross >= aside or -cross >= aside
  require x * x + y * y > 0, aside * aside >= reach * reach * (x * x + y * y)

  claim across * across + down * down >= reach * reach

  prove cross * cross >= aside * aside

  // A step is at least as long as the part of it that's at right angles to the line.
  prove (x * across + y * down) * (x * across + y * down) >= 0
  prove (across * across + down * down) * (x * x + y * y) >= cross * cross
}
