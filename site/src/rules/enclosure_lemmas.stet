// Why the checks in enclosure.stet are enough. None of it runs.
part of enclosure

spec fn is_in_ring(way: Step, inner: Int, outer: Int) -> Bool {
  0 <= inner <= outer and inner * inner <= way.squared() and way.is_at_most(outer)
}

spec fn is_ring(arc: Arc, inner: Int, outer: Int) -> Bool {
  is_in_ring(step(arc.center, arc.from), inner, outer)
    and is_in_ring(step(arc.center, arc.to), inner, outer)
}

spec fn is_in_wedge(way: Step, start: Step, end: Step) -> Bool {
  start.cross(end) > 0 and start.cross(way) >= 0 and way.cross(end) >= 0
}

spec fn faces(out: Step, start: Step, end: Step, least: Int) -> Bool {
  start.cross(end) > 0 and out.goes_along(start, least) and out.goes_along(end, least)
}

proof fn line_is_within(
  from: Point,
  to: Point,
  reach: Distance,
  corners: [Point],
  first: Point,
  last: Point,
) {
  require corners.has(first), step(first, from).is_at_most(reach)
  require corners.has(last), step(last, to).is_at_most(reach)
  claim Piece.line(from, to).is_within(reach, corners)

  prove every place: Place {
    every direction: Direction {
      if place.is_beside(from, to, 0) {
        place.is_at_most_beyond(first, direction, reach)
          or place.is_at_most_beyond(last, direction, reach)
      }
    }
  } by {
    exact.beside_is_between(place, from, to, 0, direction)
    reaches_add_up(place, direction, from, 0, first, reach)
    reaches_add_up(place, direction, to, 0, last, reach)
  }
}

proof fn reaches_add_up(
  place: Place,
  direction: Direction,
  end: Point,
  slack: Int,
  corner: Point,
  reach: Int,
) {
  require step(corner, end).is_at_most(reach - slack)
  claim if place.is_at_most_beyond(end, direction, slack) {
    place.is_at_most_beyond(corner, direction, reach)
  }

  spec (look, gap) = (direction.step, step(corner, end))
  exact.dot_is_at_most(look, direction.length, gap, reach - slack)
  mul_monotonic(look.dot(gap), direction.length * (reach - slack), place.parts)
}

proof fn stays_in_ring(arc: Arc, inner: Int, outer: Int, place: Place) {
  require is_ring(arc, inner, outer), arc.passes_through(place)
  claim is_in_ring(place.seen_from(arc.center), inner * place.parts, outer * place.parts)

  spec (start, end) = (step(arc.center, arc.from).squared(), step(arc.center, arc.to).squared())
  mul_monotonic(inner * inner, min(start, end), place.parts * place.parts)
  mul_monotonic(max(start, end), outer * outer, place.parts * place.parts)
  mul_monotonic(inner, outer, place.parts)
}

proof fn circle_is_within(
  arc: Arc,
  inner: Int,
  outer: Int,
  reach: Distance,
  corners: [Point],
  corner: Point,
) {
  require is_ring(arc, inner, outer),
    corners.has(corner),
    step(corner, arc.center).is_at_most(reach - outer)
  claim Piece.arc(arc).is_within(reach, corners)

  prove every place: Place {
    every direction: Direction {
      if arc.passes_through(place) { place.is_at_most_beyond(corner, direction, reach) }
    }
  } by {
    stays_in_ring(arc, inner, outer, place)
    exact.dot_is_at_most(
      direction.step,
      direction.length,
      place.seen_from(arc.center),
      outer * place.parts,
    )
    reaches_add_up(place, direction, arc.center, outer, corner, reach)
  }
}

proof fn arc_is_within(
  arc: Arc,
  inner: Int,
  outer: Int,
  reach: Distance,
  corners: [Point],
  first: Point,
  last: Point,
  middle: Step,
  early: Point,
  late: Point,
) {
  spec (start, end) = (step(arc.center, arc.ends().0), step(arc.center, arc.ends().1))

  require is_ring(arc, inner, outer),
    start.cross(end) > 0,
    outer > 0,
    outer * (outer - inner) <= unevenness * inner
  require corners.has(first), step(first, arc.ends().0).is_at_most(reach - unevenness)
  require corners.has(last), step(last, arc.ends().1).is_at_most(reach - unevenness)
  require corners.has(early), faces(step(arc.center, early), start, middle, max(outer - reach, 0))
  require corners.has(late), faces(step(arc.center, late), middle, end, max(outer - reach, 0))

  claim Piece.arc(arc).is_within(reach, corners)

  prove every place: Place {
    every direction: Direction {
      if arc.passes_through(place) {
        place.is_at_most_beyond(first, direction, reach)
          or place.is_at_most_beyond(last, direction, reach)
          or place.is_at_most_beyond(early, direction, reach)
          or place.is_at_most_beyond(late, direction, reach)
      }
    }
  } by {
    stays_in_ring(arc, inner, outer, place)
    if not is_in_wedge(direction.step, start, end) {
      behind_its_ends(place, arc.center, arc.ends().0, arc.ends().1, inner, outer, direction)
      reaches_add_up(place, direction, arc.ends().0, unevenness, first, reach)
      reaches_add_up(place, direction, arc.ends().1, unevenness, last, reach)
    } else if direction.step.cross(middle) >= 0 {
      behind_a_corner(place, arc.center, early, start, middle, outer, reach, direction)
    } else {
      behind_a_corner(place, arc.center, late, middle, end, outer, reach, direction)
    }
  }
}

// What holds of two directions holds of those between them.
proof fn blend(way: Step, start: Step, end: Step, other: Step) {
  claim start.cross(end) * way.dot(other)
    == way.cross(end) * start.dot(other) + start.cross(way) * end.dot(other)
}

// The radius is split in two. The corner is out as far as one share, and the reach is the other.
proof fn behind_a_corner(
  place: Place,
  center: Point,
  corner: Point,
  start: Step,
  end: Step,
  outer: Int,
  reach: Int,
  direction: Direction,
) {
  require outer > 0, reach >= 0, place.seen_from(center).is_at_most(outer * place.parts)
  require faces(step(center, corner), start, end, max(outer - reach, 0)),
    is_in_wedge(direction.step, start, end)
  claim place.is_at_most_beyond(corner, direction, reach)

  spec (look, way, out) = (direction.step, place.seen_from(center), step(center, corner))
  spec least = max(outer - reach, 0)
  spec radius = (least + reach) * place.parts
  share_is_behind(out, start, least, way, radius)
  share_is_behind(out, end, least, way, radius)
  spec lead = Step { x: radius * out.x - least * way.x, y: radius * out.y - least * way.y }
  between_stays_ahead(look, start, end, lead)

  // So in this direction, the corner is at least as far out as the first share of the radius.
  prove least * look.dot(way) <= radius * look.dot(out)
  exact.dot_is_at_most(look, direction.length, way, radius)
  exact.cancel(
    look.dot(way),
    (look.dot(out) + direction.length * reach) * place.parts,
    least + reach,
  )
}

proof fn between_stays_ahead(look: Step, start: Step, end: Step, lead: Step) {
  require is_in_wedge(look, start, end), start.dot(lead) >= 0, end.dot(lead) >= 0
  claim look.dot(lead) >= 0

  blend(look, start, end, lead)
}

proof fn share_is_behind(out: Step, line: Step, least: Int, way: Step, radius: Int) {
  require out.goes_along(line, least), way.is_at_most(radius)
  claim least * line.dot(way) <= radius * line.dot(out)

  exact.dot_is_at_most(Step { x: least * line.x, y: least * line.y }, out.dot(line), way, radius)
}

proof fn behind_its_ends(
  place: Place,
  center: Point,
  from: Point,
  to: Point,
  inner: Int,
  outer: Int,
  direction: Direction,
) {
  spec (start, end, way) = (step(center, from), step(center, to), place.seen_from(center))

  require is_in_ring(start, inner, outer), is_in_ring(end, inner, outer)
  require is_in_ring(way, inner * place.parts, outer * place.parts)
  require outer > 0, outer * (outer - inner) <= unevenness * inner
  require is_in_wedge(way, start, end), not is_in_wedge(direction.step, start, end)

  claim place.is_at_most_beyond(from, direction, unevenness)
    or place.is_at_most_beyond(to, direction, unevenness)

  spec look = direction.step
  prove look.dot(place.seen_from(from)) == look.dot(way) - look.dot(start) * place.parts
  prove look.dot(place.seen_from(to)) == look.dot(way) - look.dot(end) * place.parts
  outside_the_wedge(look, start, end)
  if look.dot(end) > 0 and end.cross(look) >= 0 {
    behind_the_nearer_end(direction, end, way, place.parts, inner, outer)
  } else if look.dot(start) > 0 and start.cross(look) <= 0 {
    behind_the_nearer_end(direction, start, way, place.parts, inner, outer)
  } else {
    behind_the_chord(direction, start, end, way, place.parts, inner, outer)
  }
}

proof fn outside_the_wedge(look: Step, start: Step, end: Step) {
  require start.cross(end) > 0, not is_in_wedge(look, start, end)
  claim (look.dot(end) > 0 and end.cross(look) >= 0)
    or (look.dot(start) > 0 and start.cross(look) <= 0)
    or (look.dot(start) <= 0 and look.dot(end) <= 0)

  exact.measured_along(look, start, end)
  mul_nonnegative(look.squared(), start.cross(end))
}

// The arc curves away from a direction that's just past its end.
proof fn behind_the_nearer_end(
  direction: Direction,
  end: Step,
  way: Step,
  parts: Int,
  inner: Int,
  outer: Int,
) {
  spec look = direction.step

  require parts > 0, inner > 0, is_in_ring(end, inner, outer), way.is_at_most(outer * parts)
  require outer * (outer - inner) <= unevenness * inner
  require look.dot(end) > 0, end.cross(look) * end.cross(way) <= 0

  claim look.dot(way) <= (look.dot(end) + direction.length * unevenness) * parts

  spec (whole, along) = (end.squared(), look.dot(end))
  exact.measured_along(end, look, way)
  exact.dot_is_at_most(Step { x: inner * end.x, y: inner * end.y }, whole, way, outer * parts)
  mul_monotonic(inner * end.dot(way), whole * outer * parts, along)
  exact.cancel(inner * look.dot(way), along * outer * parts, whole)
  exact.dot_is_at_most(look, direction.length, end, outer)
  mul_monotonic(along, direction.length * outer, (outer - inner) * parts)
}

// It stays on the far side of the line between its ends, from a direction that faces neither.
proof fn behind_the_chord(
  direction: Direction,
  start: Step,
  end: Step,
  way: Step,
  parts: Int,
  inner: Int,
  outer: Int,
) {
  spec look = direction.step

  require parts > 0, inner > 0, is_in_ring(start, inner, outer), is_in_ring(end, inner, outer)
  require is_in_ring(way, inner * parts, outer * parts), is_in_wedge(way, start, end)
  require outer * (outer - inner) <= unevenness * inner, look.dot(start) <= 0, look.dot(end) <= 0

  claim look.dot(way)
    <= (max(look.dot(start), look.dot(end)) + direction.length * unevenness) * parts

  spec (whole, a, b) = (start.cross(end), way.cross(end), start.cross(way))
  spec most = max(look.dot(start), look.dot(end))
  weights_are_enough(start, end, way, inner * parts, outer)
  blend(way, start, end, look)
  exact.dot_is_at_most(look, direction.length, start, outer)
  nearly_as_far_back(look.dot(way), most, whole, a + b, direction.length, parts, inner, outer)
}

proof fn weights_are_enough(start: Step, end: Step, way: Step, least: Int, outer: Int) {
  require is_in_wedge(way, start, end), start.is_at_most(outer), end.is_at_most(outer)
  require least * least <= way.squared()
  claim start.cross(end) * least <= (way.cross(end) + start.cross(way)) * outer

  spec (whole, a, b) = (start.cross(end), way.cross(end), start.cross(way))
  prove whole * whole * way.squared()
    == a * a * start.squared() + 2 * a * b * start.dot(end) + b * b * end.squared()
  exact.dot_is_at_most(start, outer, end, outer)
  exact.root_is_at_most(whole * least, (a + b) * outer)
}

proof fn nearly_as_far_back(
  along: Int,
  most: Int,
  whole: Int,
  weight: Int,
  length: Int,
  parts: Int,
  inner: Int,
  outer: Int,
) {
  require whole > 0,
    parts > 0,
    length >= 0,
    0 < inner <= outer,
    outer * (outer - inner) <= unevenness * inner
  require -length * outer <= most <= 0,
    whole * along <= weight * most,
    whole * inner * parts <= weight * outer
  claim along <= (most + length * unevenness) * parts

  mul_monotonic(whole * inner * parts, weight * outer, -most)
  mul_monotonic(-most, length * outer, (outer - inner) * parts)
}
