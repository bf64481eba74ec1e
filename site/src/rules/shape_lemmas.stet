// The geometry behind the claims in shape.stet. None of it runs.
part of shape

proof fn separated_shapes_are_apart(heading: Heading, a: Shape, b: Shape, gap: Distance) {
  require separates(heading, a, b, gap)
  claim are_apart(a, b, gap) and are_apart(b, a, gap)

  prove every p: Point {
    every q: Point {
      if a.covers(p) and b.covers(q) {
        distance_squared(p, q) >= gap * gap and distance_squared(q, p) >= gap * gap
      }
    }
  } by {
    separated_points_are_apart(heading, a, b, gap, p, q)
  }
}

proof fn apart_along_an_axis(a: Shape, b: Shape, gap: Distance) {
  claim if separates(Heading { x: unit, y: 0 }, a, b, gap)
      or separates(Heading { x: -unit, y: 0 }, a, b, gap)
      or separates(Heading { x: 0, y: unit }, a, b, gap)
      or separates(Heading { x: 0, y: -unit }, a, b, gap) {
    are_apart(a, b, gap)
  }

  prove every axis: Heading {
    if separates(axis, a, b, gap) { are_apart(a, b, gap) }
  } by {
    separated_shapes_are_apart(axis, a, b, gap)
  }
}

proof fn apart_as_their_boxes(a: Shape, b: Shape, across: Int, down: Int, gap: Distance) {
  require across == max(max(b.low.x - a.high.x, a.low.x - b.high.x) - a.radius - b.radius, 0)
  require down == max(max(b.low.y - a.high.y, a.low.y - b.high.y) - a.radius - b.radius, 0)
  require across * across + down * down >= gap * gap
  claim are_apart(a, b, gap) and are_apart(b, a, gap)

  prove every p: Point {
    every q: Point {
      if a.covers(p) and b.covers(q) {
        distance_squared(p, q) >= gap * gap and distance_squared(q, p) >= gap * gap
      }
    }
  } by {
    covers_only_its_box(a, p)
    covers_only_its_box(b, q)
    has_the_larger_square(q.x - p.x, across)
    has_the_larger_square(q.y - p.y, down)
  }
}

proof fn covers_only_its_box(shape: Shape, p: Point) {
  require shape.covers(p)
  claim shape.low.x - shape.radius <= p.x <= shape.high.x + shape.radius
  claim shape.low.y - shape.radius <= p.y <= shape.high.y + shape.radius

  reaches_a_corner(shape, p, Heading { x: unit, y: 0 })
  reaches_a_corner(shape, p, Heading { x: -unit, y: 0 })
  reaches_a_corner(shape, p, Heading { x: 0, y: unit })
  reaches_a_corner(shape, p, Heading { x: 0, y: -unit })
}

proof fn reaches_a_corner(shape: Shape, p: Point, heading: Heading) {
  require shape.covers(p), heading.is_direction()
  claim any corner in shape.corners {
    heading.reach(p) <= heading.reach(corner) + shape.radius * unit
  }
}

proof fn has_the_larger_square(step: Int, least: Int) {
  require least >= 0, least == 0 or step >= least or -step >= least
  claim step * step >= least * least
}

proof fn separated_points_are_apart(
  heading: Heading,
  a: Shape,
  b: Shape,
  gap: Distance,
  p: Point,
  q: Point,
) {
  require separates(heading, a, b, gap), a.covers(p), b.covers(q)
  claim distance_squared(p, q) >= gap * gap and distance_squared(q, p) >= gap * gap

  back = Heading { x: -heading.x, y: -heading.y }
  prove back.is_direction()
  prove any corner in a.corners { heading.reach(p) <= heading.reach(corner) + a.radius * unit }
  prove any corner in b.corners { back.reach(q) <= back.reach(corner) + b.radius * unit }
  prove heading.reach(q) - heading.reach(p) >= gap * unit
  length_is_at_least_reach(heading.x, heading.y, q.x - p.x, q.y - p.y, gap)
}

// A step that goes `gap` in some direction is at least `gap` long.
proof fn length_is_at_least_reach(x: Int, y: Int, dx: Int, dy: Int, gap: Int) {
  require x * x + y * y <= unit * unit, gap >= 0, x * dx + y * dy >= gap * unit
  claim dx * dx + dy * dy >= gap * gap

  prove (unit * dx - gap * x) * (unit * dx - gap * x) >= 0
  prove (unit * dy - gap * y) * (unit * dy - gap * y) >= 0
}

// So that `covers` can't be too narrow: a line of copper covers every point within its radius of
// any point of its center line, which here is `along` parts in `parts` of the way.
pub proof fn covers_its_copper(
  shape: Shape,
  from: Point,
  to: Point,
  center: Point,
  along: Int,
  parts: Int,
  copper: Point,
) {
  require shape.corners == [from, to], 0 <= along <= parts, parts > 0
  require (center.x - from.x) * parts == (to.x - from.x) * along
  require (center.y - from.y) * parts == (to.y - from.y) * along
  require distance_squared(center, copper) <= shape.radius * shape.radius
  claim shape.covers(copper)

  prove every heading: Heading {
    if heading.is_direction() {
      heading.reach(copper) <= max(heading.reach(from), heading.reach(to)) + shape.radius * unit
    }
  } by {
    reach_is_at_most_length(
      heading.x,
      heading.y,
      copper.x - center.x,
      copper.y - center.y,
      shape.radius,
    )
    reach_is_between(heading, from, to, center, along, parts)
  }
}

proof fn reach_is_between(
  heading: Heading,
  from: Point,
  to: Point,
  center: Point,
  along: Int,
  parts: Int,
) {
  require 0 <= along <= parts, parts > 0
  require (center.x - from.x) * parts == (to.x - from.x) * along
  require (center.y - from.y) * parts == (to.y - from.y) * along
  claim heading.reach(center) <= max(heading.reach(from), heading.reach(to))

  spec whole = heading.reach(to) - heading.reach(from)
  spec part = heading.reach(center) - heading.reach(from)
  share_is_at_most_whole(part, whole, along, parts)
}

proof fn share_is_at_most_whole(share: Int, whole: Int, along: Int, parts: Int) {
  require 0 <= along <= parts, parts > 0, share * parts == whole * along
  claim share <= max(whole, 0)
}

proof fn reach_is_at_most_length(x: Int, y: Int, dx: Int, dy: Int, length: Int) {
  require x * x + y * y <= unit * unit, length >= 0, dx * dx + dy * dy <= length * length
  claim x * dx + y * dy <= length * unit

  prove (unit * dx - length * x) * (unit * dx - length * x) >= 0
  prove (unit * dy - length * y) * (unit * dy - length * y) >= 0
}

proof fn going_straight_on_is_lying_on(from: Point, place: Point, to: Point) {
  require (place.x - from.x) * (to.y - place.y) == (place.y - from.y) * (to.x - place.x)
  require (place.x - from.x) * (to.x - place.x) + (place.y - from.y) * (to.y - place.y) >= 0
  claim lies_on(place, from, to)

  prove every heading: Heading {
    heading.reach(place) <= max(heading.reach(from), heading.reach(to))
  } by {
    parallel_steps_agree(
      heading.x,
      heading.y,
      place.x - from.x,
      place.y - from.y,
      to.x - place.x,
      to.y - place.y,
    )
  }
}

// If two steps go the same way, the second doesn't go back in a direction that the first went on
// in.
proof fn parallel_steps_agree(x: Int, y: Int, dx: Int, dy: Int, next_dx: Int, next_dy: Int) {
  require dx * next_dy == dy * next_dx, dx * next_dx + dy * next_dy >= 0
  claim x * dx + y * dy <= 0 or x * next_dx + y * next_dy >= 0
}

// What keeps its distance from a line of copper keeps it from any piece of that line.
pub proof fn apart_from_piece(other: Shape, whole: Shape, piece: Shape, gap: Distance) {
  require whole.corners.size == 2, piece.radius == whole.radius, are_apart(other, whole, gap)
  require every corner in piece.corners { lies_on(corner, whole.corners[0], whole.corners[1]) }
  claim are_apart(other, piece, gap)

  prove every q: Point {
    if piece.covers(q) { whole.covers(q) }
  }
}

// A shape that encloses a piece covers all of its copper, but for the allowance round the edge.
pub proof fn covers_enclosed_copper(shape: Shape, piece: Piece, radius: Distance, copper: Point) {
  require shape.encloses(piece, radius), piece.has_copper_at(copper, radius - allowance)
  claim shape.covers(copper)

  prove every center: Place {
    if piece.passes_through(center)
        and center.seen_from(copper).is_at_most((radius - allowance) * center.parts) {
      shape.covers(copper)
    }
  } by {
    covers_around(shape, center, copper, radius - allowance)
  }
}

pub proof fn covers_around(shape: Shape, center: Place, copper: Point, radius: Int) {
  require center.is_within(shape.radius - radius, shape.corners)
  require center.seen_from(copper).is_at_most(radius * center.parts)
  claim shape.covers(copper)

  prove every heading: Heading {
    if heading.is_direction() {
      any corner in shape.corners {
        heading.reach(copper) <= heading.reach(corner) + shape.radius * unit
      }
    }
  } by {
    spec direction = Direction { step: Step { x: heading.x, y: heading.y }, length: unit }

    prove every corner in shape.corners {
      if center.is_at_most_beyond(corner, direction, shape.radius - radius) {
        heading.reach(copper) <= heading.reach(corner) + shape.radius * unit
      }
    } by {
      exact.dot_is_at_most(direction.step, unit, center.seen_from(copper), radius * center.parts)
    }
  }
}
