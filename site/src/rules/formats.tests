import ./exercises { Exercise, extent }
import ./fold { Fold, Slot }
import ./layout { Layout }
import ./limits { Limits }
import ./path { Arc }
import ./point { Vector, at, mm }
import ./slow_geometry
import ./sketches { Bends, board_of, tangle }
import ./tuner

// A trace that runs to the right, with one fold up the board that has no legs.
fn one_fold() -> Timing {
  var layout = Layout(board_of([[(5.0, 10.0), (15.0, 10.0)]]), Limits {})
  (middle, forward) = (at(10.0, 10.0).vector(), Vector { x: 1.0, y: 0.0 })
  slot = Slot { trace: 0, stretch: 0, middle, forward, radius: 0.5e6, trace_radius: mm(0.125) }
  if not layout.add(Fold(slot, :left, 1e6)) { panic("there's room for it") }
  timing.measure(layout)
}

test "CSV has a row for each line and arc" {
  expect write(one_fold(), extent, :spreadsheet).lines() == [
    "trace,kind,start_x,start_y,end_x,end_y,length,width,center_x,center_y,radius,turn",
    "T0,line,5,10,9,10,4,0.25,,,,",
    "T0,arc,9,10,9.5,9.5,0.785398,0.25,9,9.5,0.5,counterclockwise",
    "T0,arc,9.5,9.5,10.5,9.5,1.570796,0.25,10,9.5,0.5,clockwise",
    "T0,arc,10.5,9.5,11,10,0.785398,0.25,11,9.5,0.5,counterclockwise",
    "T0,line,11,10,15,10,4,0.25,,,,",
  ]
}

test "SVG is at full size, with a path for each trace" {
  text = write(one_fold(), extent, :drawing)
  expect text.contains(`width="56mm" height="30mm" viewBox="0 0 56 30"`)
    and text.contains(`stroke-width="0.25"`)
  data = "M5 10 L9 10 A0.5 0.5 0 0 0 9.5 9.5 A0.5 0.5 0 0 1 10.5 9.5 A0.5 0.5 0 0 0 11 10 L15 10"
  expect text.ends_with("<path id=\"T0\" d=\"{data}\"/>\n</svg>\n")
}

test "Gerber has y pointing up, and each arc's center from its start" {
  expect write(one_fold(), extent, :gerber).lines()[3..] == [
    "%ADD10C,0.25*%", "D10*", "G75*", "%TO.N,T0*%", "X5000000Y20000000D02*",
    "G01*", "X9000000Y20000000D01*",
    "G03*", "X9500000Y20500000I0J500000D01*",
    "G02*", "X10500000Y20500000I500000J0D01*",
    "G03*", "X11000000Y20000000I500000J0D01*",
    "G01*", "X15000000Y20000000D01*",
    "%TD*%", "M02*",
  ]
}

test "the SVG and the Gerber file go by the board's own size" {
  small = Extent { width: mm(20.5), height: mm(12.0) }
  expect write(one_fold(), small, :drawing)
    .contains(`width="20.5mm" height="12mm" viewBox="0 0 20.5 12"`)
  expect write(one_fold(), small, :gerber).contains("\nX5000000Y2000000D02*\n")
}

test "each trace's rows join up, and add up to its reported length" (exercise: Exercise) {
  measured = timing.measure(tuner.tune(exercise.board(), Limits {}).layout)
  rows = write(measured, extent, :spreadsheet).lines().map(line => line.split(',').list())
  for reading in measured.readings {
    own = rows.filter(row => row[0] == reading.name)
    for i in 1..own.size { expect own[i][2..4] == own[i - 1][4..6] }
    total = own.sum(row => row[6].to_float() else panic("a length is a number"))
    expect total.is_near(point.in_mm(reading.length), 0.0001)
    expect own.count(row => row[1] == "arc") == 3 * reading.folds
  }
}

// The proofs stop at the paths, so these read each file as another program would.
fn nanometers(millimeters: Str) -> Int { mm(millimeters.to_float() else panic("it's a number")) }

fn read_point(x: Str, y: Str) -> Point { Point { x: nanometers(x), y: nanometers(y) } }

fn read_spreadsheet(text: Str, name: Str) -> List<Piece> {
  rows = text.lines().map(line => line.split(',').list()).filter(row => row[0] == name)
  rows.map(row => {
    (from, to) = (read_point(row[2], row[3]), read_point(row[4], row[5]))
    if row[1] == "line" { return Piece.line(from, to) }
    center = read_point(row[8], row[9])
    Piece.arc(Arc { from, to, center, is_clockwise: row[11] == "clockwise" })
  })
}

fn read_gerber(text: Str, name: Str) -> List<Piece> {
  var pieces = List<Piece>(), net = "", mode = "", pen = at(0.0, 0.0)
  for line in text.lines() {
    if line.strip_prefix("%TO.N,") is some(rest) { net = rest.replace("*%", "") }
    if line.starts_with("G") { mode = line }
    if not line.starts_with("X") or net != name { continue }
    spaced = line[1..line.size - 4].replace("Y", " ").replace("I", " ").replace("J", " ")
    numbers = spaced.words().list().map(word => word.to_int() else panic("it's a number"))
    to = Point { x: numbers[0], y: mm(30.0) - numbers[1] }
    if numbers.size == 4 {
      center = Point { x: pen.x + numbers[2], y: pen.y - numbers[3] }
      pieces.push(:arc(Arc { from: pen, to, center, is_clockwise: mode == "G02*" }))
    } else if line.ends_with("D01*") and mode == "G01*" {
      pieces.push(:line(from: pen, to))
    }

    pen = to
  }

  pieces
}

// SVG gives an arc's radius and not its center. That's found as the SVG standard says, for the
// smaller of two arcs.
fn read_drawing(text: Str, name: Str) -> List<Piece> {
  line = text.lines().first_where(it => it.contains("id=\"{name}\"")) else panic("it has a path")
  data = line.split('"').list()[3]
  var pieces = List<Piece>(), pen = at(0.0, 0.0)
  for command in data.replace(" L", ";L").replace(" A", ";A").split(';') {
    words = command[1..].words().list()
    to = read_point(words[words.size - 2], words[words.size - 1])
    if command.starts_with("L") { pieces.push(:line(from: pen, to)) }
    if command.starts_with("A") {
      (half, is_clockwise) = ((to.vector() - pen.vector()) / 2.0, words[4] == "1")
      radius = F64(nanometers(words[0]))
      depth = max(radius * radius - half.dot(half), 0.0).sqrt()
      inward = half.unit().turned_right() * (if is_clockwise { depth } else { -depth })
      center = (pen.vector() + half + inward).point()
      pieces.push(:arc(Arc { from: pen, to, center, is_clockwise }))
    }

    pen = to
  }

  pieces
}

// Each piece is drawn whole or in halves, with its own ends, and its middle and length to 20 nm.
fn is_drawing_of(pieces: [Piece], strokes: [Piece]) -> Bool {
  var next = 0
  for piece in pieces {
    is_whole = strokes[next].end() == piece.end()
    own = strokes[next..next + (if is_whole { 1 } else { 2 })]
    if own[0].start() != piece.start() or own[own.size - 1].end() != piece.end() { return false }
    middle = slow_geometry.place_on(own[0], if is_whole { 0.5 } else { 1.0 })
    if (middle - slow_geometry.place_on(piece, 0.5)).length() > 20.0 { return false }
    if not own.sum(stroke => stroke.length()).is_near(piece.length(), 20.0) { return false }
    next += own.size
  }

  next == strokes.size
}

test "a trace with many folds on a slant is as long in the SVG as it's reported to be" {
  slanted = board_of([[(5.0, 3.0), (25.0, 23.0)], [(1.0, 1.0), (1.0, 29.0), (55.0, 29.0)]])
  measured = timing.measure(tuner.tune(slanted, Limits { fold_gap: 0.38 }).layout)
  drawn = read_drawing(write(measured, extent, :drawing), "T0").sum(piece => piece.length())
  expect drawn.is_near(F64(measured.readings[0].length), 1000.0)
}

test "on any board, each file reads back as the paths that were measured" (
  routes: (Bends, Bends),
  limits: Limits,
) {
  set_time_limit(300s)
  measured = timing.measure(tuner.tune(tangle([routes.0, routes.1], []), limits).layout)
  (rows, strokes) = (write(measured, extent, :spreadsheet), write(measured, extent, :gerber))
  picture = write(measured, extent, :drawing)
  width = "{limits.get(:trace_width)}"
  expect rows.lines()[1..].all(row => row.split(',').list()[7] == width)
  expect strokes.contains("%ADD10C,{width}*%") and picture.contains("stroke-width=\"{width}\"")
  for reading in measured.readings {
    expect read_spreadsheet(rows, reading.name) == reading.path.pieces
    expect read_gerber(strokes, reading.name) == reading.path.pieces
    expect is_drawing_of(reading.path.pieces, read_drawing(picture, reading.name))
  }
}
