import ./point { at }

test "a path's length counts its lines, and its arcs the way that they turn" {
  var path = Path(at(0.0, 0.0))
  path.add_arc(Arc {
    from: at(3.0, 4.0),
    to: at(5.0, 6.0),
    center: at(3.0, 6.0),
    is_clockwise: true,
  })

  // That's 5 mm of line, and a quarter of a circle of radius 2 mm.
  expect path.length() == 8_141_593
  path.add_arc(Arc {
    from: at(5.0, 6.0),
    to: at(7.0, 6.0),
    center: at(6.0, 6.0),
    is_clockwise: false,
  })

  expect path.length() == 11_283_185
}

test "a path has no lines of zero length" {
  var path = Path(at(1.0, 1.0))
  path.line_to(at(1.0, 1.0))
  expect path.pieces.is_empty()
}

// Claims about copper would say nothing if these two missed the places that they're meant for.
test "an arc passes through the places on its own side of its circle" {
  (east, south, center) = (at(5.0, 0.0), at(0.0, 5.0), at(0.0, 0.0))
  short = Piece.arc(Arc { from: east, to: south, center, is_clockwise: true })
  long = Piece.arc(Arc { from: east, to: south, center, is_clockwise: false })

  // The first two are on the circle, between whole nanometers, and the last is just off it.
  claim every y in [60_000_000, -60_000_000, 60_000_001] {
    place = Place { x: 25_000_000, y, parts: 13 }
    short.passes_through(place) == (y == 60_000_000) and long.passes_through(place) == (y < 0)
  }
}

test "a line passes through the places between its ends" {
  line = Piece.line(at(0.0, 0.0), at(1.0, 2.0))
  claim line.passes_through(Place { x: 1, y: 2, parts: 3 })
  claim not line.passes_through(Place { x: -1, y: -2, parts: 3 })
  claim not line.passes_through(Place { x: 1, y: 3, parts: 3 })
}
