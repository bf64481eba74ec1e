import ./point { at, mm }

fn line(x1: F64, y1: F64, x2: F64, y2: F64) -> Shape { Shape([at(x1, y1), at(x2, y2)], mm(0.1)) }

test "side by side, traces are clear at exactly their gap, and not at a nanometer more" {
  (upper, lower) = (line(0.0, 1.0, 9.0, 1.0), line(2.0, 1.5, 7.0, 1.5))
  expect is_clear(upper, lower, mm(0.3)) and is_clear(lower, upper, mm(0.3))
  expect not is_clear(upper, lower, mm(0.3) + 1)
}

test "a gap is measured straight across, even on a slant" {
  // The via's center is 2.4 mm from the line, by a 3-4-5 triangle.
  via = Shape([at(0.0, 3.0)], mm(0.3))
  expect is_clear(line(0.0, 0.0, 8.0, 6.0), via, mm(1.9999))
  expect not is_clear(line(0.0, 0.0, 8.0, 6.0), via, mm(2.0001))
}

test "traces that cross aren't clear, though their ends are far apart" {
  expect not is_clear(line(0.0, 0.0, 9.0, 9.0), line(0.0, 9.0, 9.0, 0.0), mm(0.1))
}

test "a trace that's wholly under a part isn't clear of it" {
  part = Shape([at(0.0, 0.0), at(9.0, 0.0), at(9.0, 9.0), at(0.0, 9.0)], 0)
  expect not is_clear(line(4.0, 4.0, 5.0, 5.0), part, mm(0.1))
}

test "a via is clear of a trace just when its distance says so" (x: u8, y: u8, end: (u8, u8)) {
  (center, to) = (at(F64(x) / 5.0, F64(y) / 5.0), at(F64(end.0) / 5.0, F64(end.1) / 5.0))
  from = at(3.0, 2.0)
  distance = (center.vector().nearest_on(from.vector(), to.vector()) - center.vector()).length()
  (trace, via) = (Shape([from, to], 0), Shape([center], 0))
  expect not is_clear(trace, via, point.rounded(distance) + 1)
  if distance > 100.0 { expect is_clear(trace, via, point.rounded(distance) - 100) }
}
