import ../board_file
import ../files
import ../point { in_mm }
import ./boxes { Box, across }
import ./tags { Wanted }

// Asks for a tag on each trace from this one on.
fn tags_from(first: Size, names: Names, text: Str) -> List<Label> {
  tags.place(names, List.filled_by(names.labels.size / 2 - first, i => Wanted {
    trace: first + i,
    text,
  }))
}

fn is_within(box: Box, low: Vector, high: Vector) -> Bool {
  (from, to) = (box.middle - box.half - low, high - box.middle - box.half)
  min(min(from.x, from.y), min(to.x, to.y)) > -1e-9
}

test "where there's room, a name goes just behind its pad" {
  board = board_file.read(files.sample).board
  names = Names(board, Limits {}, Vector { x: 40.0, y: 22.0 }, 1.0).labels
  expect names.map(name => name.text) == ["SCL", "SCL", "SDA", "SDA"]
  edges = names.map(name => line_of(name).1)
  expect edges.map(edge => (edge.x.round_to(1), edge.y))
    == [(4.9, 7.0), (35.1, 7.0), (4.9, 13.0), (35.1, 13.0)]
}

type Side = Int where 10 <= it <= 120
type Share = Int where 0 <= it <= 100
type Pitch = Int where -20 <= it <= 20

// A row of pads starts some share of the way across and down, and goes on in tenths of a
// millimeter.
data Row { x: Share, y: Share, across: Pitch, down: Pitch }

// The frame is a small phone's, which is 340 pixels wide and from 240 to 500 high.
test "the longest names for 16 traces all fit a phone's frame, and no name or tag hides another" (
  sides: (Side, Side),
  rows: (Row, Row),
) {
  set_time_limit(300s)
  (width, height) = (F64(sides.0), F64(sides.1))
  var text = "board {width} {height}\n"
  for i in 0..16 {
    ends = [rows.0, rows.1].map(row => {
      x = (F64(sides.0 * row.x / 10 + i * row.across) / 10.0).clamp(0.1, width - 0.1)
      y = (F64(sides.1 * row.y / 10 + i * row.down) / 10.0).clamp(0.1, height - 0.1)
      (x.round_to(1), y.round_to(1))
    })

    if ends[0] == ends[1] { return }
    text.add(files.trace_on_pads("ABCDEFGHIJ{10 + i}", ends, pad: (0.1, 0.1)))
  }

  board = board_file.read(text).board catch refusal {
    expect refusal.reason.ends_with("two pads touch.")
    return
  }

  frame = Vector { x: 340.0, y: (340.0 * height / width).clamp(240.0, 500.0) }
  pixels_per_mm = min(frame.x / width, frame.y / height)
  (window, middle) = (frame / pixels_per_mm, Vector { x: width, y: height } / 2.0)
  names = Names(board, Limits {}, window, 12.0 / pixels_per_mm)
  all = names.labels + tags_from(1, names, "−10.00 mm")
  for i, label in all {
    expect is_within(label.box, middle - window / 2.0, middle + window / 2.0)
    expect not all[..i].any(other => other.box.overlaps(label.box))
  }
}

// A tag that has no line gets one of no length, inside itself.
fn line_of(label: Label) -> (Vector, Vector) {
  line = label.line else return (label.box.middle, label.box.middle)
  (line.from, line.to)
}

fn touches(line: (Vector, Vector), box: Box) -> Bool {
  Int(401).any_below(i => {
    way = line.0 + (line.1 - line.0) * (F64(i) / 400.0) - box.middle
    way.x.abs() < box.half.x and way.y.abs() < box.half.y
  })
}

// Each has the other's ends on opposite sides of it.
fn do_cross(a: (Vector, Vector), b: (Vector, Vector)) -> Bool {
  [(a, b), (b, a)].all(((one, other)) => {
    aside = (one.1 - one.0).turned_right()
    (other.0 - one.0).dot(aside) * (other.1 - one.0).dot(aside) < 0.0
  })
}

// A straight bus. It starts `beside` mm from the board's side, and its ends are `behind` mm from
// the others. The pitch is in twentieths of a millimeter. Each trace has a name of some length, and
// a rank that gives its place in the bus.
data Bus {
  traces: BusTraces,
  pitch: BusPitch,
  beside: Margin,
  behind: Margin,
  is_downward: Bool,
  is_mirrored: Bool,
}

type BusTraces = List<(Letters, u8)> where 2 <= it.size <= 16
type Letters = Int where 0 <= it <= 10
type BusPitch = Int where 6 <= it <= 51
type Margin = Int where 1 <= it <= 20

fn board_for(bus: Bus) -> Board {
  var text = "board 60 60\n"
  ranked = List.filled_by(bus.traces.size, i => i).sorted_by(i => bus.traces[i].1)
  for place, i in ranked {
    from_side = F64(bus.beside * 20 + place * bus.pitch) / 20.0
    aside = if bus.is_mirrored { 60.0 - from_side } else { from_side }
    along = (F64(bus.behind), F64(60 - bus.behind))
    name = "{Char(u8(65 + i))}{"x".repeat(bus.traces[i].0 + 1)}"
    text = files.straight_trace(name, along, aside, 0.2, bus.is_downward) + text
  }

  board_file.read(text).board
}

// A phone's frame has names of 12 pixels, and a laptop's has names of 16.
fn names_for(board: Board, is_phone: Bool) -> Names {
  (frame, mark) = if is_phone { (340.0, 12.0) } else { (544.0, 15.8) }
  window = Vector { x: if is_phone { 60.0 } else { 97.5 }, y: 60.0 }
  Names(board, Limits {}, window, mark * 60.0 / frame)
}

test "the names at each end of any bus are in its order, even with no room behind it" (
  bus: Bus,
  is_phone: Bool,
) {
  set_time_limit(300s)
  along = if bus.is_downward { across } else { down }
  names = names_for(board_for(bus), is_phone).labels
  for i, a in names {
    for j, b in names {
      if i != j { expect not a.box.overlaps(b.box) }
      if i % 2 == j % 2 and line_of(a).0.dot(along) < line_of(b).0.dot(along) {
        expect a.box.middle.dot(along) < b.box.middle.dot(along)
      }
    }
  }
}

// The longest name is 11.7 mm long here.
test "with room behind a bus, no name is on a route, and no line crosses one or runs behind a label" (
  bus: Bus,
) {
  set_time_limit(300s)
  board = board_for(Bus { ..bus, behind: 13 + bus.behind / 3 })
  names = names_for(board, is_phone: false)
  expect_clear(names.labels, tags_from(0, names, "−10.00 mm"), board)
}

test "at eleven pads 0.65 mm apart, no name is on a route, and no line is tangled" {
  board = board_file.read(files.narrow_bus(each(false, true))).board
  height = in_mm(board.extent.height)
  window = Vector { x: height * 884.0 / 544.0, y: height }
  names = Names(board, Limits {}, window, 15.8 * height / 544.0)
  expect names.labels.all(name => name.is_turned == (height == 50.0))
  tagged = tags_from(0, names, "−1.00 mm")
  expect_clear(names.labels, tagged, board)

  // Only the wide board has room for the tags to follow their names.
  expect tagged.count(tag => tag.line is none) == (if height == 40.0 { 11 } else { 0 })
}

// The board's traces are straight.
fn expect_clear(names: [Label], tagged: [Label], board: Board) {
  for name in names {
    expect not board.traces.any(
      trace => touches((trace.from.vector() / 1e6, trace.to.vector() / 1e6), name.box)
    )
  }

  all = names + tagged
  for i, a in all {
    for j, b in all {
      if i != j {
        expect not touches(line_of(a), b.box) and not do_cross(line_of(a), line_of(b))
      }
    }
  }
}
