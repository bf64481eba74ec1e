// Places on a board. They're whole nanometers from its top left corner, with y pointing down, so
// that comparing them involves no rounding.

import json { Json }

pub const nanometers_per_mm = 1_000_000

// A meter each way is far more than any board needs, and keeps every product within a browser's
// fast integers.
const farthest = 1_000_000_000

pub type Coordinate = Int where -farthest <= it <= farthest
pub type Distance = Int where 0 <= it <= farthest

// Rounding to Points moves a line or an arc by a few nanometers. The checks allow this many.
pub const allowance = 10
expect allowance <= mm(0.00001)  // README.md promises this, and the claims would follow any change.

pub data Point { x: Coordinate, y: Coordinate }
Point is Json

// A place or a direction, for working things out before they're rounded to a Point.
pub data Vector { x: F64, y: F64 }
pub Vector is vector

pub fn mm(millimeters: F64) -> Int { rounded(millimeters * F64(nanometers_per_mm)) }

pub fn in_mm(nanometers: Int) -> F64 { F64(nanometers) / F64(nanometers_per_mm) }

// The point that's this many millimeters across and down.
pub fn at(x: F64, y: F64) -> Point { Point { x: mm(x), y: mm(y) } }

// This isn't limited as a Coordinate is, since a trace that zigzags can be of any length.
pub fn rounded(nanometers: F64) -> Int {
  nanometers.round().to_int() else panic("a length is always finite")
}

pub fn Point.vector(self) -> Vector { Vector { x: F64(@x), y: F64(@y) } }

pub fn Point.distance_to(self, other: Point) -> F64 { (other.vector() - @vector()).length() }

pub fn Vector.point(self) -> Point { Point { x: rounded(@x), y: rounded(@y) } }

pub fn Vector.dot(self, other: Vector) -> F64 { @x * other.x + @y * other.y }

pub fn Vector.length(self) -> F64 { @dot(self).sqrt() }

// The same direction with a length of one. A vector of zero has no direction, and stays zero.
pub fn Vector.unit(self) -> Vector {
  length = @length()
  if length == 0.0 { self } else { self / length }
}

// A quarter turn clockwise, as the board is seen.
pub fn Vector.turned_right(self) -> Vector { Vector { x: -@y, y: @x } }

// The nearest place to this one on the line from `from` to `to`.
pub fn Vector.nearest_on(self, from: Vector, to: Vector) -> Vector {
  line = to - from
  length_squared = line.dot(line)
  if length_squared == 0.0 { return from }
  from + line * ((self - from).dot(line) / length_squared).clamp(0.0, 1.0)
}
