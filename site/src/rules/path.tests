import ./point { at }

test "a path's length counts its lines, and its arcs the way that they turn" {
  var path = Path(at(0.0, 0.0))
  path.add_arc(Arc {
    from: at(3.0, 4.0),
    to: at(5.0, 6.0),
    center: at(3.0, 6.0),
    is_clockwise: true,
  })

  // That's 5 mm of line, and a quarter of a circle of radius 2 mm.
  expect path.length() == 8_141_593
  path.add_arc(Arc {
    from: at(5.0, 6.0),
    to: at(7.0, 6.0),
    center: at(6.0, 6.0),
    is_clockwise: false,
  })

  expect path.length() == 11_283_185
}

test "a path has no lines of zero length" {
  var path = Path(at(1.0, 1.0))
  path.line_to(at(1.0, 1.0))
  expect path.pieces.is_empty()
}
