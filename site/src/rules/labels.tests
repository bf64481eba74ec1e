import ./board_file
import ./files

fn is_within(box: Box, low: Vector, high: Vector) -> Bool {
  (from, to) = (box.middle - box.half - low, high - box.middle - box.half)
  min(min(from.x, from.y), min(to.x, to.y)) > -1e-9
}

test "where there's room, a name goes just behind its pad" {
  board = board_file.read(files.sample).board
  names = Labels(board, Vector { x: 40.0, y: 22.0 }, 1.0).names
  expect names.map(name => name.text) == ["SCL", "SCL", "SDA", "SDA"]
  edges = names.map(name => name.box.nearest_to(name.end))
  expect edges.map(edge => (edge.x.round_to(1), edge.y))
    == [(4.9, 7.0), (35.1, 7.0), (4.9, 13.0), (35.1, 13.0)]
}

type Side = Int where 10 <= it <= 120
type Share = Int where 0 <= it <= 100
type Pitch = Int where -20 <= it <= 20

// A row of pads starts some share of the way across and down, and goes on in tenths of a
// millimeter.
data Row { x: Share, y: Share, across: Pitch, down: Pitch }

// The frame is a small phone's, which is 340 pixels wide and from 240 to 500 high.
test "the longest names for 16 traces all fit a phone's frame, and no name or tag hides another" (
  sides: (Side, Side),
  rows: (Row, Row),
) {
  set_time_limit(300s)
  (width, height) = (F64(sides.0), F64(sides.1))
  var text = "board {width} {height}\n"
  for i in 0..16 {
    ends = [rows.0, rows.1].map(row => {
      x = (F64(sides.0 * row.x / 10 + i * row.across) / 10.0).clamp(0.1, width - 0.1)
      y = (F64(sides.1 * row.y / 10 + i * row.down) / 10.0).clamp(0.1, height - 0.1)
      "{x.to_fixed(1)},{y.to_fixed(1)}"
    })

    if ends[0] == ends[1] { return }
    name = "ABCDEFGHIJ{10 + i}"
    text.add("trace {name} {ends.join(" ")}\n")
    for end in ends { text.add("pad {name} {end.replace(",", " ")} 0.1 0.1\n") }
  }

  board = board_file.read(text).board catch refusal {
    expect refusal.reason.ends_with("two pads touch.")
    return
  }

  frame = Vector { x: 340.0, y: (340.0 * height / width).clamp(240.0, 500.0) }
  pixels_per_mm = min(frame.x / width, frame.y / height)
  (window, middle) = (frame / pixels_per_mm, Vector { x: width, y: height } / 2.0)
  var labels = Labels(board, window, 12.0 / pixels_per_mm)
  for trace in 1..16 { labels.add_tag(trace, "−10.00 mm") }
  all = labels.names + labels.tags
  for i, label in all {
    expect is_within(label.box, middle - window / 2.0, middle + window / 2.0)
    expect not all[..i].any(other => other.box.overlaps(label.box))
  }
}
