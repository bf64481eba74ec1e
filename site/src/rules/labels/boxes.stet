// Upright rectangles and straight lines, for laying out labels.
import ../point { Vector }

pub data Box { middle: Vector, half: Vector }
pub data Line { from: Vector, to: Vector }

pub const across = Vector { x: 1.0, y: 0.0 }
pub const down = Vector { x: 0.0, y: 1.0 }

// Neighbors are a hair apart, so that rounding can't make them overlap.
pub const hair = 1.005

pub fn square(middle: Vector, reach: F64) -> Box {
  Box { middle, half: Vector { x: reach, y: reach } }
}

// The smallest box that holds all of these places.
pub fn enclosing(places: [Vector]) -> Box {
  var low = places[0], high = places[0]
  for place in places {
    low = Vector { x: min(low.x, place.x), y: min(low.y, place.y) }
    high = Vector { x: max(high.x, place.x), y: max(high.y, place.y) }
  }

  Box { middle: (low + high) / 2.0, half: (high - low) / 2.0 }
}

pub fn Box.grown(self, by: F64) -> Box { Box { ..self, half: @half + Vector { x: by, y: by } } }

// How far it reaches from its middle, in a direction.
pub fn Box.reach(self, way: Vector) -> F64 { @half.x * way.x.abs() + @half.y * way.y.abs() }

pub fn Box.overlaps(self, other: Box) -> Bool {
  (@middle.x - other.middle.x).abs() < @half.x + other.half.x
    and (@middle.y - other.middle.y).abs() < @half.y + other.half.y
}

pub fn Box.holds(self, other: Box) -> Bool {
  (@middle.x - other.middle.x).abs() + other.half.x <= @half.x
    and (@middle.y - other.middle.y).abs() + other.half.y <= @half.y
}

pub fn Box.nearest_to(self, place: Vector) -> Vector {
  Vector {
    x: place.x.clamp(@middle.x - @half.x, @middle.x + @half.x),
    y: place.y.clamp(@middle.y - @half.y, @middle.y + @half.y),
  }
}

// The other box, moved in if it sticks out.
pub fn Box.taking_in(self, other: Box) -> Box {
  leeway = Vector { x: max(@half.x - other.half.x, 0.0), y: max(@half.y - other.half.y, 0.0) }
  Box { ..other, middle: Box { ..self, half: leeway }.nearest_to(other.middle) }
}

// The two are one after the other in a row or a column, whichever this direction gives.
pub fn Box.is_in_line_with(self, other: Box, along: Vector) -> Bool {
  (way, aside) = (other.middle - @middle, along.turned_right())
  (forward, off) = (way.dot(along).abs(), way.dot(aside).abs())
  off < @reach(aside) + other.reach(aside)
    and forward > min(off, @reach(along) + other.reach(along))
}

pub fn Line.enters(self, box: Box) -> Bool {
  (middle, half) = ((@from + @to) / 2.0, (@to - @from) / 2.0)
  aside = half.turned_right()
  box.overlaps(Box { middle, half: Vector { x: half.x.abs(), y: half.y.abs() } })
    and (box.middle - middle).dot(aside).abs() <= box.reach(aside)
}

// Lines that only meet at an end don't.
pub fn Line.crosses(self, other: Line) -> Bool { @separates(other) and other.separates(self) }

fn Line.separates(self, other: Line) -> Bool {
  aside = (@to - @from).turned_right()
  (other.from - @from).dot(aside) * (other.to - @from).dot(aside) < 0.0
}
