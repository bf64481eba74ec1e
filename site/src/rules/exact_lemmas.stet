// The facts about lines that other proofs use.
part of exact

// Whatever is beside a line is beside one of the two parts that a straight bend cuts it into.
pub proof fn beside_a_part(place: Place, from: Point, bend: Point, to: Point, reach: Distance) {
  require is_straight(from, bend, to), place.is_beside(from, to, reach)
  claim place.is_beside(from, bend, reach) or place.is_beside(bend, to, reach)

  spec (line, first, second) = (step(from, to), step(from, bend), step(bend, to))
  spec (way, rest) = (place.seen_from(from), place.seen_from(bend))
  prove line.squared() == line.dot(first) + line.dot(second)
  prove line.dot(rest) == line.dot(way) - line.dot(first) * place.parts
  prove line.cross(rest) == line.cross(way)
  prove flanks(way, line, place.parts, reach * place.parts)
  if line.dot(first) > 0 and line.dot(rest) <= 0 or line.dot(second) == 0 {
    flanks_a_part(way, line, first, place.parts, reach * place.parts)
  } else {
    flanks_a_part(rest, line, second, place.parts, reach * place.parts)
  }
}

proof fn flanks_a_part(way: Step, line: Step, part: Step, parts: Int, reach: Int) {
  require line.squared() > 0, line.cross(part) == 0, line.dot(part) > 0
  require 0 <= line.dot(way) <= line.dot(part) * parts
  require line.cross(way) * line.cross(way) <= reach * reach * line.squared()
  claim flanks(way, part, parts, reach)

  scaled_flanks(
    line.squared(),
    line.dot(part),
    part.squared(),
    line.dot(way),
    part.dot(way),
    line.cross(way),
    part.cross(way),
    parts,
    reach,
  )
}

proof fn scaled_flanks(
  whole: Int,
  share: Int,
  part: Int,
  along: Int,
  part_along: Int,
  aside: Int,
  part_aside: Int,
  parts: Int,
  reach: Int,
) {
  require whole > 0, share > 0, whole * part == share * share
  require whole * part_along == share * along, whole * part_aside == share * aside
  require 0 <= along <= share * parts, aside * aside <= reach * reach * whole
  claim part > 0 and 0 <= part_along <= part * parts
  claim part_aside * part_aside <= reach * reach * part

  mul_monotonic(aside * aside, reach * reach * whole, share * share)
  cancel(part_aside * part_aside, reach * reach * part, whole * whole)
}

pub proof fn cancel(a: Int, b: Int, factor: Int) {
  require factor > 0, factor * a <= factor * b
  claim a <= b
}

// Two steps' products can be worked out from how each lies against a third.
pub proof fn measured_along(line: Step, a: Step, b: Step) {
  claim line.squared() * a.dot(b) == line.dot(a) * line.dot(b) + line.cross(a) * line.cross(b)
  claim line.squared() * a.cross(b) == line.dot(a) * line.cross(b) - line.cross(a) * line.dot(b)
}

// Cauchy and Schwarz's inequality.
pub proof fn dot_is_at_most(a: Step, a_length: Int, b: Step, b_length: Int) {
  require a.is_at_most(a_length), b.is_at_most(b_length)
  claim -a_length * b_length <= a.dot(b) <= a_length * b_length

  measured_along(a, b, b)
  root_is_at_most(a.dot(b), a_length * b_length)
}

pub proof fn root_is_at_most(a: Int, most: Int) {
  require most >= 0, a * a <= most * most
  claim -most <= a <= most
}

// What's beside a line lies no further than that beyond both its ends, in any direction.
pub proof fn beside_is_between(
  place: Place,
  from: Point,
  to: Point,
  reach: Distance,
  direction: Direction,
) {
  require place.is_beside(from, to, reach)
  claim place.is_at_most_beyond(from, direction, reach)
    or place.is_at_most_beyond(to, direction, reach)

  spec (line, way, look) = (step(from, to), place.seen_from(from), direction.step)
  spec (whole, most) = (line.squared(), direction.length * reach * place.parts)
  prove flanks(way, line, place.parts, reach * place.parts)
  measured_along(line, look, way)
  sideways_is_at_most(line, look, direction.length, way, reach * place.parts)
  cancel(look.dot(way), max(line.dot(look), 0) * place.parts + most, whole)
  prove look.dot(place.seen_from(to)) == look.dot(way) - line.dot(look) * place.parts
}

proof fn sideways_is_at_most(line: Step, look: Step, length: Int, way: Step, reach: Int) {
  require look.is_at_most(length), reach >= 0
  require line.cross(way) * line.cross(way) <= reach * reach * line.squared()
  claim line.cross(look) * line.cross(way) <= line.squared() * length * reach

  spec (whole, a, b) = (line.squared(), line.cross(look), line.cross(way))
  measured_along(line, look, look)
  product_grows(a * a, b * b, length * length * whole, reach * reach * whole)
  root_is_at_most(a * b, whole * length * reach)
}

// What's near a polygon whose corners are beside a line is near that line.
pub proof fn within_both_reaches(
  place: Place,
  reach: Int,
  corners: [Point],
  aside: Distance,
  from: Point,
  to: Point,
) {
  require place.is_within(reach, corners)
  require every corner in corners { place_of(corner).is_beside(from, to, aside) }
  claim place.is_within(reach + aside, [from, to])

  prove every direction: Direction {
    place.is_at_most_beyond(from, direction, reach + aside)
      or place.is_at_most_beyond(to, direction, reach + aside)
  } by {
    prove every corner in corners {
      if place.is_at_most_beyond(corner, direction, reach) {
        place.is_at_most_beyond(from, direction, reach + aside)
          or place.is_at_most_beyond(to, direction, reach + aside)
      }
    } by {
      beside_is_between(place_of(corner), from, to, aside, direction)
      beyond_in_two_steps(place, direction, corner, reach, from, aside)
      beyond_in_two_steps(place, direction, corner, reach, to, aside)
    }
  }
}

proof fn beyond_in_two_steps(
  place: Place,
  direction: Direction,
  corner: Point,
  reach: Int,
  end: Point,
  aside: Int,
) {
  claim if place.is_at_most_beyond(corner, direction, reach)
      and place_of(corner).is_at_most_beyond(end, direction, aside) {
    place.is_at_most_beyond(end, direction, reach + aside)
  }
}

pub proof fn beside_is_within(place: Place, from: Point, to: Point, reach: Distance) {
  require place.is_beside(from, to, reach)
  claim place.is_within(reach, [from, to])

  prove every direction: Direction {
    place.is_at_most_beyond(from, direction, reach) or place.is_at_most_beyond(to, direction, reach)
  } by {
    beside_is_between(place, from, to, reach, direction)
  }
}

// If both ends of one line are beside another, then so is every place between them.
pub proof fn stays_beside(
  place: Place,
  start: Point,
  end: Point,
  from: Point,
  to: Point,
  reach: Distance,
) {
  require place.is_beside(start, end, 0)
  require place_of(start).is_beside(from, to, reach), place_of(end).is_beside(from, to, reach)
  claim place.is_beside(from, to, reach)

  spec (line, way) = (step(from, to), place.seen_from(from))
  spec (first, last) = (step(from, start), step(from, end))
  prove flanks(first, line, 1, reach) and flanks(last, line, 1, reach)
  is_no_further_than_an_end(place, start, end, from, line)
  is_no_further_than_an_end(place, start, end, from, Step { x: -line.x, y: -line.y })
  is_no_further_than_an_end(place, start, end, from, Step { x: -line.y, y: line.x })
  is_no_further_than_an_end(place, start, end, from, Step { x: line.y, y: -line.x })
  stays_in_range(line.dot(way), line.dot(first), line.dot(last), place.parts, line.squared())
  square_stays_under(
    line.cross(way),
    line.cross(first),
    line.cross(last),
    place.parts,
    reach * reach * line.squared(),
  )
}

proof fn is_no_further_than_an_end(
  place: Place,
  start: Point,
  end: Point,
  origin: Point,
  look: Step,
) {
  spec way = place.seen_from(origin)

  require place.is_beside(start, end, 0)

  claim look.dot(way) <= look.dot(step(origin, start)) * place.parts
    or look.dot(way) <= look.dot(step(origin, end)) * place.parts

  beside_is_between(place, start, end, 0, Direction { step: look, length: look.squared() })
}

proof fn stays_in_range(middle: Int, a: Int, b: Int, parts: Int, most: Int) {
  require parts > 0, min(a * parts, b * parts) <= middle <= max(a * parts, b * parts)
  require 0 <= a <= most, 0 <= b <= most
  claim 0 <= middle <= most * parts
}

proof fn square_stays_under(middle: Int, a: Int, b: Int, parts: Int, most: Int) {
  require parts > 0, min(a * parts, b * parts) <= middle <= max(a * parts, b * parts)
  require a * a <= most, b * b <= most
  claim middle * middle <= most * parts * parts

  spec furthest = max((a * parts).abs(), (b * parts).abs())
  product_grows(middle.abs(), middle.abs(), furthest, furthest)
}
