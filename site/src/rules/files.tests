// Board files for tests.

pub const sample = """
  board 40 22
  chip U1 3 10 4 10
  chip U2 37 10 4 10
  capacitor C1 20 7 6 3
  via 20 17 0.8
  pad SCL 6 7 2 0.8
  pad SCL 34 7 2 0.8
  pad SDA 6 13 2 0.8
  pad SDA 34 13 2 0.8
  trace SCL 6.5,7 11,7 14,3 26,3 29,7 33.5,7
  trace SDA 6.5,13 33.5,13

  """

pub const tall = """
  board 12 120
  task Match the two long lines.
  trace DQ0 3.175,5 3.175,115
  trace DQ1 8.255,10 8.255,62.525 8.255,115
  pad DQ0 3.175 5 0.8 1.8
  pad DQ0 3.175 115 0.8 1.8
  pad DQ1 8.255 10 0.8 1.8
  pad DQ1 8.255 115 0.8 1.8

  """

// Its pads are off the grid, as real ones are.
pub const fine_pitch = """
  board 40 22
  pad A 6 6.65 2 0.4
  pad A 34 12.27 2 0.4
  pad B 6 18.35 2 0.4
  pad B 34 18.35 2 0.4
  trace A 6.5,6.65 15,6.65 20.62,12.27 33.5,12.27
  trace B 6.5,18.35 33.5,18.35

  """

// A starts on this pad, and goes by these places to (34, 10). B is straight.
pub fn leaving(pad: Str, places: Str) -> Text {
  """
    board 40 22
    pad A {pad}
    pad A 34 10 1 1
    pad B 6 18 1 1
    pad B 34 18 1 1
    trace A {places} 34,10
    trace B 6,18 34,18
    """
}

// Two straight traces. A's first pad reaches down to 7, and B's reaches up to 1 mm above B.
pub fn side_by_side(b: F64) -> Text {
  """
    board 40 22
    pad A 6 6 2 2
    pad B 6 {b} 2 2
    pad A 34 6 1 1
    pad B 34 {b} 1 1
    trace A 6,6 34,6
    trace B 6,{b} 34,{b}
    """
}

// The sample, with another line in place of one. Line 12 is added.
pub fn sample_with(number: Size, line: Str) -> Text {
  var lines = sample.split('\n').list()
  lines[number - 1] = line
  lines.join("\n")
}

// The lines for a trace with these corners, and for a pad of this size round each of its ends.
pub fn trace_on_pads(name: Str, corners: [(F64, F64)], pad: (F64, F64)) -> Text {
  places = corners.map(((x, y)) => "{x.round_to(3)},{y.round_to(3)}")
  var text = "trace {name} {places.join(" ")}\n"
  for (x, y) in [corners[0], corners[corners.size - 1]] {
    text.add("pad {name} {x.round_to(3)} {y.round_to(3)} {pad.0} {pad.1}\n")
  }

  text
}

// The same for a straight trace that runs across, or else downward, from one distance to another.
pub fn straight_trace(
  name: Str,
  along: (F64, F64),
  aside: F64,
  pad_width: F64,
  is_downward: Bool,
) -> Text {
  if is_downward {
    trace_on_pads(name, [(aside, along.0), (aside, along.1)], pad: (pad_width, 1.2))
  } else {
    trace_on_pads(name, [(along.0, aside), (along.1, aside)], pad: (1.2, pad_width))
  }
}

// A board of 120 by 120 mm. Its traces go across in waves, each higher than the last, and the parts
// that aren't their pads are vias between them.
pub fn crowded(traces: Size = 16, bends: Size = 100, parts: Size = 300) -> Text {
  var text = "board 120 120\n"
  for i in 0..traces {
    y = 5.0 + 6.5 * F64(i)
    wave = List.filled_by(bends, bend => {
      x = 4.0 + 4.4 * F64(bend / 4) + [0.0, 0.4, 0.8, 1.2][bend % 4]
      (x, if bend % 4 is 1 | 2 { y - 0.1 - 0.02 * F64(i) } else { y })
    })

    text.add(trace_on_pads("D{i}", [(2.0, y)] + wave + [(118.0, y)], pad: (1.8, 0.8)))
  }

  for i in 0..parts - 2 * traces {
    text.add("via {6 + 6 * (i % 18)} {6.5 + 6.5 * F64(i / 18)} 0.8\n")
  }

  text
}

// Sixteen traces that are this far apart. D0 goes 50 mm out of its way, and the others may zigzag.
pub fn bus(pitch: F64, clearance: F64, highest_fold: F64, zigzags: Size = 0) -> Text {
  var text = "board 120 40\nlimit trace-width 0.1\nlimit highest-fold {highest_fold}\n"
  text.add("limit clearance {clearance}\nlimit fold-spacing {clearance}\n")
  for i in 0..16 {
    y = (27.0 + pitch * F64(i)).round_to(3)
    bends: List<(F64, F64)> = if i == 0 {
      [(3.0, 2.0), (117.0, 2.0)]
    } else {
      List.filled_by(zigzags, k => (6.0 + 1.75 * F64(k), y + 0.5 * F64(k % 2)))
    }

    text.add(trace_on_pads("D{i}", [(3.0, y)] + bends + [(117.0, y)], pad: (0.2, 0.2)))
  }

  text
}

// Eleven straight traces at a pitch of 0.65 mm, which run across, or else downward. They keep the
// clearance, but are too close together for their names.
pub fn narrow_bus(is_downward: Bool) -> Text {
  var text = if is_downward { "board 40 50\n" } else { "board 50 40\n" }
  text.add("limit clearance 0.127\nlimit trace-width 0.127\n")
  for n in 0..=10 {
    text.add(straight_trace("DQ{n}", (10.0, 40.0), 6.0 + 0.65 * F64(n), 0.35, is_downward))
  }

  text
}

// Two traces with long names, which end in the corners of a board of this size. The first has a
// bend on the top edge, one on the right edge, and one in the middle.
pub fn strip(width: Int, height: Int) -> Text {
  (first, second) = ("ABCDEFGHIJK+", "ABCDEFGHIJK-")
  """
    board {width} {height}
    task {"W".repeat(120)}
    trace {first} 0,0 {width / 2},0 {width},{height / 2} {width / 2},{height / 2} {width},0
    trace {second} 0,{height} {width},{height}
    pad {first} 0.5 0.5 1 1
    pad {first} {width - 1}.5 0.5 1 1
    pad {second} 0.5 {height - 1}.5 1 1
    pad {second} {width - 1}.5 {height - 1}.5 1 1
    """
}
