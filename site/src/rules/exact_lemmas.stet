// The facts about lines that other proofs use.
part of exact

// Whatever is beside a line is beside one of the two parts that a straight bend cuts it into.
pub proof fn beside_a_part(place: Place, from: Point, bend: Point, to: Point, reach: Distance) {
  require is_straight(from, bend, to), place.is_beside(from, to, reach)
  claim place.is_beside(from, bend, reach) or place.is_beside(bend, to, reach)

  spec (line, first, second) = (step(from, to), step(from, bend), step(bend, to))
  spec (way, rest) = (place.seen_from(from), place.seen_from(bend))
  prove line.squared() == line.dot(first) + line.dot(second)
  prove line.dot(first) == first.squared() + first.dot(second)
  prove line.dot(second) == second.squared() + first.dot(second)
  prove line.dot(first) >= 0 and line.dot(second) >= 0
  prove line.cross(first) == 0 and line.cross(second) == 0
  prove line.dot(rest) == line.dot(way) - line.dot(first) * place.parts
  prove line.cross(rest) == line.cross(way)
  prove flanks(way, line, place.parts, reach * place.parts)
  if line.dot(first) > 0 and line.dot(rest) <= 0 or line.dot(second) == 0 {
    flanks_a_part(way, line, first, place.parts, reach * place.parts)
  } else {
    flanks_a_part(rest, line, second, place.parts, reach * place.parts)
  }
}

proof fn flanks_a_part(way: Step, line: Step, part: Step, parts: Int, reach: Int) {
  require line.squared() > 0, line.cross(part) == 0, line.dot(part) > 0
  require 0 <= line.dot(way) <= line.dot(part) * parts
  require line.cross(way) * line.cross(way) <= reach * reach * line.squared()
  claim flanks(way, part, parts, reach)

  measured_along(line, part, way)
  measured_along(line, part, part)
  scaled_flanks(
    line.squared(),
    line.dot(part),
    part.squared(),
    line.dot(way),
    part.dot(way),
    line.cross(way),
    part.cross(way),
    parts,
    reach,
  )
}

proof fn scaled_flanks(
  whole: Int,
  share: Int,
  part: Int,
  along: Int,
  part_along: Int,
  aside: Int,
  part_aside: Int,
  parts: Int,
  reach: Int,
) {
  require whole > 0, share > 0, whole * part == share * share
  require whole * part_along == share * along, whole * part_aside == share * aside
  require 0 <= along <= share * parts, aside * aside <= reach * reach * whole
  claim part > 0 and 0 <= part_along <= part * parts
  claim part_aside * part_aside <= reach * reach * part

  prove whole * whole * (part_aside * part_aside) == share * share * (aside * aside)
  prove whole * whole * (reach * reach * part) == share * share * (reach * reach * whole)

  mul_monotonic(aside * aside, reach * reach * whole, share * share)
  cancel(part_aside * part_aside, reach * reach * part, whole * whole)
}

pub proof fn cancel(a: Int, b: Int, factor: Int) {
  require factor > 0, factor * a <= factor * b
  claim a <= b
}

// Two steps' products can be worked out from how each lies against a third.
pub proof fn measured_along(line: Step, a: Step, b: Step) {
  claim line.squared() * a.dot(b) == line.dot(a) * line.dot(b) + line.cross(a) * line.cross(b)
  claim line.squared() * a.cross(b) == line.dot(a) * line.cross(b) - line.cross(a) * line.dot(b)
}

// Cauchy and Schwarz's inequality.
pub proof fn dot_is_at_most(a: Step, a_length: Int, b: Step, b_length: Int) {
  require a.is_at_most(a_length), b.is_at_most(b_length)
  claim -a_length * b_length <= a.dot(b) <= a_length * b_length

  measured_along(a, b, b)
  product_grows(a.squared(), b.squared(), a_length * a_length, b_length * b_length)
  root_is_at_most(a.dot(b), a_length * b_length)
}

pub proof fn root_is_at_most(a: Int, most: Int) {
  require most >= 0, a * a <= most * most
  claim -most <= a <= most
}

// What's beside a line lies no further than that beyond both its ends, in any direction.
pub proof fn beside_is_between(
  place: Place,
  from: Point,
  to: Point,
  reach: Distance,
  direction: Direction,
) {
  require place.is_beside(from, to, reach)
  claim place.is_at_most_beyond(from, direction, reach)
    or place.is_at_most_beyond(to, direction, reach)

  spec (line, way, look) = (step(from, to), place.seen_from(from), direction.step)
  spec (whole, most) = (line.squared(), direction.length * reach * place.parts)
  prove flanks(way, line, place.parts, reach * place.parts)
  measured_along(line, look, way)
  sideways_is_at_most(line, look, direction.length, way, reach * place.parts)
  share_is_at_most(line.dot(look), line.dot(way), whole * place.parts)
  cancel(look.dot(way), max(line.dot(look), 0) * place.parts + most, whole)
  prove look.dot(place.seen_from(to)) == look.dot(way) - line.dot(look) * place.parts
}

proof fn sideways_is_at_most(line: Step, look: Step, length: Int, way: Step, reach: Int) {
  require look.is_at_most(length), reach >= 0
  require line.cross(way) * line.cross(way) <= reach * reach * line.squared()
  claim line.cross(look) * line.cross(way) <= line.squared() * length * reach

  spec (whole, a, b) = (line.squared(), line.cross(look), line.cross(way))
  measured_along(line, look, look)
  mul_monotonic(look.squared(), length * length, whole)
  product_grows(a * a, b * b, length * length * whole, reach * reach * whole)
  root_is_at_most(a * b, whole * length * reach)
}

proof fn share_is_at_most(amount: Int, share: Int, whole: Int) {
  require 0 <= share <= whole
  claim amount * share <= max(amount, 0) * whole
}

// What's near a polygon whose corners are beside a line is near that line.
pub proof fn within_both_reaches(
  place: Place,
  reach: Int,
  corners: [Point],
  aside: Distance,
  from: Point,
  to: Point,
) {
  require place.is_within(reach, corners)
  require every corner in corners { place_of(corner).is_beside(from, to, aside) }
  claim place.is_within(reach + aside, [from, to])

  prove every direction: Direction {
    place.is_at_most_beyond(from, direction, reach + aside)
      or place.is_at_most_beyond(to, direction, reach + aside)
  } by {
    prove any corner in corners { place.is_at_most_beyond(corner, direction, reach) }
    prove every corner in corners {
      if place.is_at_most_beyond(corner, direction, reach) {
        place.is_at_most_beyond(from, direction, reach + aside)
          or place.is_at_most_beyond(to, direction, reach + aside)
      }
    } by {
      beside_is_between(place_of(corner), from, to, aside, direction)
      beyond_in_two_steps(place, direction, corner, reach, from, aside)
      beyond_in_two_steps(place, direction, corner, reach, to, aside)
    }
  }
}

proof fn beyond_in_two_steps(
  place: Place,
  direction: Direction,
  corner: Point,
  reach: Int,
  end: Point,
  aside: Int,
) {
  claim if place.is_at_most_beyond(corner, direction, reach)
      and place_of(corner).is_at_most_beyond(end, direction, aside) {
    place.is_at_most_beyond(end, direction, reach + aside)
  }

  spec (look, gap) = (direction.step, step(end, corner))
  if look.dot(gap) <= direction.length * aside {
    mul_monotonic(look.dot(gap), direction.length * aside, place.parts)
    prove look.dot(place.seen_from(end))
      == look.dot(place.seen_from(corner)) + look.dot(gap) * place.parts
  }
}
