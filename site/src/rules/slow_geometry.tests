// A slow, plain way to see where a path's copper is, which shares no code with the clearance test.
import ./path { Piece }
import ./point { Vector }
import ./shape { Shape }

// The place that's this share of the way along a piece.
pub fn place_on(piece: Piece, share: F64) -> Vector {
  match piece {
    :line(from, to) => from.vector() + (to.vector() - from.vector()) * share
    :arc(arc) => {
      spoke = arc.from.vector() - arc.center.vector()
      turn = arc.sweep() * (if arc.is_clockwise { share } else { -share })
      angle = spoke.y.atan2(spoke.x) + turn
      arc.center.vector() + Vector { x: angle.cos(), y: angle.sin() } * arc.radius()
    }
  }
}

pub fn places_on(piece: Piece, steps: Size) -> List<Vector> {
  List.filled_by(steps + 1, i => place_on(piece, F64(i) / F64(steps)))
}

pub fn distance_to_line(place: Vector, from: Vector, to: Vector) -> F64 {
  line = to - from
  if (place - from).dot(line) <= 0.0 { return (place - from).length() }
  if (place - to).dot(line) >= 0.0 { return (place - to).length() }
  cross(line, place - from).abs() / line.length()
}

// How far a place is outside a shape. It's negative inside.
pub fn distance_to_shape(place: Vector, shape: Shape) -> F64 {
  var nearest = F64.infinity(), lefts = 0, rights = 0
  for i, corner in shape.corners {
    (from, to) = (corner.vector(), shape.corners[(i + 1) % shape.corners.size].vector())
    nearest = min(nearest, distance_to_line(place, from, to))
    if cross(to - from, place - from) > 0.0 { rights += 1 }
    if cross(to - from, place - from) < 0.0 { lefts += 1 }
  }

  is_inside = shape.corners.size > 2 and max(lefts, rights) == shape.corners.size
  (if is_inside { -nearest } else { nearest }) - F64(shape.radius)
}

fn cross(a: Vector, b: Vector) -> F64 { a.x * b.y - a.y * b.x }
