// Steps between Points, for checks that have to be exact.
import ./exact { Step }
import ./point { Point }

// Two Coordinates are never further apart, and so a product of two Offsets fits in an Int.
type Difference = Int where -2_000_000_000 <= it <= 2_000_000_000

pub data Offset { x: Difference, y: Difference }

pub fn Offset.new(from: Point, to: Point) -> Offset {
  Offset { x: to.x - from.x, y: to.y - from.y }
}

pub spec fn Offset.step(self) -> Step { Step { x: @x, y: @y } }

pub fn Offset.dot(self, other: Offset) -> Int { @x * other.x + @y * other.y }

pub fn Offset.cross(self, other: Offset) -> Int { @x * other.y - @y * other.x }

pub fn Offset.squared(self) -> Int { @dot(self) }

// A quarter turn counterclockwise, as the board is seen.
pub fn Offset.turned_left(self) -> Offset { Offset { x: @y, y: -@x } }

pub fn Offset.is_at_most(self, length: Int) -> Bool {
  claim result == @step().is_at_most(length)

  length >= 0 and @squared() <= i128(length) * length
}

// Whether this goes at least so far in the direction of `line`.
pub fn Offset.goes_along(self, line: Offset, least: Size) -> Bool {
  claim result == @step().goes_along(line.step(), least)

  along = i128(@dot(line))
  along >= 0 and along * along >= i128(least) * least * line.squared()
}
