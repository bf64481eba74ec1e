import ./exercises { Exercise }
import ./fold { Fold, Slot }
import ./layout { Layout }
import ./limits { Limits }
import ./point { Vector, at, mm }
import ./sketches { board_of }
import ./tuner

// A trace that runs to the right, with one fold up the board that has no legs.
fn one_fold() -> Timing {
  var layout = Layout(board_of([[(5.0, 10.0), (15.0, 10.0)]]), Limits {})
  (middle, forward) = (at(10.0, 10.0).vector(), Vector { x: 1.0, y: 0.0 })
  slot = Slot { trace: 0, segment: 0, middle, forward, radius: 0.5e6, trace_radius: mm(0.125) }
  if not layout.add(Fold(slot, :left, 1e6)) { panic("there's room for it") }
  timing.measure(layout)
}

test "CSV has a row for each line and arc" {
  expect write(one_fold(), :spreadsheet).lines() == [
    "trace,kind,start_x,start_y,end_x,end_y,length,width,center_x,center_y,radius,turn",
    "T0,line,5,10,9,10,4,0.25,,,,",
    "T0,arc,9,10,9.5,9.5,0.785398,0.25,9,9.5,0.5,counterclockwise",
    "T0,arc,9.5,9.5,10.5,9.5,1.570796,0.25,10,9.5,0.5,clockwise",
    "T0,arc,10.5,9.5,11,10,0.785398,0.25,11,9.5,0.5,counterclockwise",
    "T0,line,11,10,15,10,4,0.25,,,,",
  ]
}

test "SVG is at full size, with a path for each trace" {
  text = write(one_fold(), :drawing)
  expect text.contains(`width="56mm" height="30mm" viewBox="0 0 56 30"`)
    and text.contains(`stroke-width="0.25"`)
  data = "M5 10 L9 10 A0.5 0.5 0 0 0 9.5 9.5 A0.5 0.5 0 0 1 10.5 9.5 A0.5 0.5 0 0 0 11 10 L15 10"
  expect text.ends_with("<path id=\"T0\" d=\"{data}\"/>\n</svg>\n")
}

test "Gerber has y pointing up, and each arc's center from its start" {
  expect write(one_fold(), :gerber).lines()[3..] == [
    "%ADD10C,0.25*%", "D10*", "G75*", "%TO.N,T0*%", "X5000000Y20000000D02*",
    "G01*", "X9000000Y20000000D01*",
    "G03*", "X9500000Y20500000I0J500000D01*",
    "G02*", "X10500000Y20500000I500000J0D01*",
    "G03*", "X11000000Y20000000I500000J0D01*",
    "G01*", "X15000000Y20000000D01*",
    "%TD*%", "M02*",
  ]
}

test "each trace's rows join up, and add up to its reported length" (exercise: Exercise) {
  measured = timing.measure(tuner.tune(exercise.board(), Limits {}))
  rows = write(measured, :spreadsheet).lines().map(line => line.split(',').list())
  for reading in measured.readings {
    own = rows.filter(row => row[0] == reading.name)
    for i in 1..own.size { expect own[i][2..4] == own[i - 1][4..6] }
    total = own.sum(row => row[6].to_float() else panic("a length is a number"))
    expect total.is_near(point.in_mm(reading.length), 0.0001)
    expect own.count(row => row[1] == "arc") == 3 * reading.folds
  }
}
