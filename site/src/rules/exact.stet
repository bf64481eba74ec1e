// Exact geometry, for claims about where copper is. A center line passes between the Points, so
// this has places at any fraction of a nanometer. None of it runs.
import ./point { Distance, Point }

part exact_lemmas

pub spec data Step { x: Int, y: Int }

pub spec fn step(from: Point, to: Point) -> Step { Step { x: to.x - from.x, y: to.y - from.y } }

pub spec fn Step.dot(self, other: Step) -> Int { @x * other.x + @y * other.y }

// It's positive if `other` is less than a half turn clockwise from this.
pub spec fn Step.cross(self, other: Step) -> Int { @x * other.y - @y * other.x }

pub spec fn Step.squared(self) -> Int { @dot(self) }

pub spec fn Step.is_at_most(self, length: Int) -> Bool {
  length >= 0 and @squared() <= length * length
}

// This goes at least `least` in the direction of `line`, however long that is.
pub spec fn Step.goes_along(self, line: Step, least: Int) -> Bool {
  @dot(line) >= 0 and @dot(line) * @dot(line) >= least * least * line.squared()
}

// It's x / parts nanometers across, and y / parts down.
pub spec data Place { x: Int, y: Int, parts: Int } where parts > 0

pub spec fn place_of(point: Point) -> Place { Place { x: point.x, y: point.y, parts: 1 } }

// The step from a point to this place, counted in the place's parts.
pub spec fn Place.seen_from(self, origin: Point) -> Step {
  Step { x: @x - origin.x * @parts, y: @y - origin.y * @parts }
}

// The place is level with some part of the line, and at most `reach` to one side of it. With a
// reach of zero, it's on the line.
pub spec fn Place.is_beside(self, from: Point, to: Point, reach: Distance) -> Bool {
  opaque

  flanks(@seen_from(from), step(from, to), @parts, reach * @parts)
}

pub spec fn flanks(way: Step, line: Step, parts: Int, reach: Int) -> Bool {
  line.squared() > 0
    and 0 <= line.dot(way) <= line.squared() * parts
    and line.cross(way) * line.cross(way) <= reach * reach * line.squared()
}

// A point at which a line goes exactly straight on.
pub spec fn is_straight(from: Point, bend: Point, to: Point) -> Bool {
  step(from, bend).cross(step(bend, to)) == 0 and step(from, bend).dot(step(bend, to)) >= 0
}

// A way to look, with a length that's at least that of its step.
pub spec data Direction { step: Step, length: Int } where step.is_at_most(length)

// The place is at most `reach` from the convex polygon that has these corners, since there's no
// direction in which it lies further than that beyond them all.
pub spec fn Place.is_within(self, reach: Int, corners: [Point]) -> Bool {
  opaque

  every direction: Direction {
    any corner in corners { @is_at_most_beyond(corner, direction, reach) }
  }
}

pub spec fn Place.is_at_most_beyond(self, corner: Point, direction: Direction, reach: Int) -> Bool {
  direction.step.dot(@seen_from(corner)) <= direction.length * reach * @parts
}
