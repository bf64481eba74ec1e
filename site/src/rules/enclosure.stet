// Checks, in whole numbers, that all of a line or an arc stays near a polygon. It knows nothing of
// how a fold is built, so a slip there gets the fold refused.
import ./exact { Direction, Place, Step, step }
import ./offset { Offset }
import ./path { Arc, Piece }
import ./point { Distance, Point }

part enclosure_lemmas

// An arc's two ends may differ by about this many nanometers in their distance from its center.
const unevenness = 5

// This may refuse a piece that's within reach, unless each of its ends is near a corner.
pub fn is_within(piece: Piece, reach: Distance, corners: [Point]) -> Bool {
  claim if result { piece.is_within(reach, corners) }

  match piece {
    :line(from, to) => is_line_within(from, to, reach, corners)
    :arc(arc) => is_arc_within(arc, reach, corners)
  }
}

fn is_line_within(from: Point, to: Point, reach: Distance, corners: [Point]) -> Bool {
  claim if result { Piece.line(from, to).is_within(reach, corners) }

  first = corner_near(from, reach, corners) else return false
  last = corner_near(to, reach, corners) else return false
  proof line_is_within(from, to, reach, corners, first, last)
  true
}

fn is_arc_within(arc: Arc, reach: Distance, corners: [Point]) -> Bool {
  claim if result { Piece.arc(arc).is_within(reach, corners) }

  (from, to) = arc.ends()
  (start, end) = (Offset(arc.center, from), Offset(arc.center, to))
  inner = min(start.squared(), end.squared()).isqrt()
  outer = max(start.squared(), end.squared()).isqrt() + 1
  prove is_ring(arc, inner, outer)

  // The crest of a fold with legs is within reach of one corner, as is the rest of its circle.
  if corner_near(arc.center, reach - outer, corners) is some(corner) {
    proof circle_is_within(arc, inner, outer, reach, corners, corner)
    return true
  }

  // In the directions that an arc doesn't face, it goes no further than its ends.
  if start.cross(end) <= 0 or outer * (outer - inner) > unevenness * inner { return false }
  first = corner_near(from, reach - unevenness, corners) else return false
  last = corner_near(to, reach - unevenness, corners) else return false

  // In those that it faces, each half needs a corner that's far enough out to cover it.
  middle = Offset(from, to).turned_left()
  least = max(outer - reach, 0)
  early = corner_facing(arc.center, start, middle, least, corners) else return false
  late = corner_facing(arc.center, middle, end, least, corners) else return false
  proof arc_is_within(arc, inner, outer, reach, corners, first, last, middle.step(), early, late)
  true
}

fn corner_near(place: Point, reach: Int, corners: [Point]) -> Point? {
  claim if result is some(corner) {
    corners.has(corner) and step(corner, place).is_at_most(reach)
  }

  corners.first_where(corner => Offset(corner, place).is_at_most(reach))
}

// A corner that's at least so far out from the center, in all the directions from `start` to `end`.
fn corner_facing(
  center: Point,
  start: Offset,
  end: Offset,
  least: Size,
  corners: [Point],
) -> Point? {
  claim if result is some(corner) {
    corners.has(corner) and faces(step(center, corner), start.step(), end.step(), least)
  }

  if start.cross(end) <= 0 { return none }
  corners.first_where(corner => {
    out = Offset(center, corner)
    out.goes_along(start, least) and out.goes_along(end, least)
  })
}
