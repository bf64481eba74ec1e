import ./exercises { Exercise }
import ./files { crowded, sample, sample_with, tall, trace_on_pads }
import ./formats { Format }
import ./review { Review }
import ./slow_geometry { places_on }
import ./sketches { Nudges, nudged }
import ./tuner

// What she'd be told, or "opens".
fn outcome(text: Str) -> Text {
  _ = read(text) catch refusal { return refusal.sentence() }
  "opens"
}

test "the sample is read as its lines say" {
  file = read(sample)
  expect file.board.extent == Extent { width: 40_000_000, height: 22_000_000 }
  expect file.task == "" and file.limits == []
  expect file.board.traces[1] == Trace("SDA", at(6.5, 13.0), [], at(33.5, 13.0))
  expect file.board.traces[0].bends == [at(11.0, 7.0), at(14.0, 3.0), at(26.0, 3.0), at(29.0, 7.0)]
  parts = file.board.parts
  expect parts[2].shape.corners == [at(40.0, 22.0), at(0.0, 22.0)]
  expect parts[4..].map(part => part.name)
    == ["U1", "U2", "C1", "a via", "SCL's pad", "SCL's pad", "SDA's pad", "SDA's pad"]
  expect (parts[6].kind, parts[6].shape.low, parts[6].shape.high)
    == (:capacitor, at(17.0, 5.5), at(23.0, 8.5))
  expect parts[7].shape == Shape([at(20.0, 17.0)], 400_000)
  expect parts[7..].map(part => part.trace) == [none, some(0), some(0), some(1), some(1)]
}

test "lines come in any order, and places off the grid are kept" {
  file = read(tall.lines().reversed().join("\n"))
  expect file.task == "Match the two long lines."
  expect file.board.traces.map(trace => trace.name) == ["DQ1", "DQ0"]
  expect file.board.traces[0].bends == [Point { x: 8_255_000, y: 62_525_000 }]
}

test "comments, blank lines, extra spaces and Windows line ends make no difference" {
  expect read("# A bus\r\n\r\n" + tall.replace("\n", " \r\n").replace("pad ", " pad \t "))
    == read(tall)
  expect outcome("# A bus\r\n\r\n" + sample_with(5, "via")).starts_with("Line 7: ")
}

test "what's just within each rule opens" {
  for (number, line) in [
    (11, "trace SDA 6.5,13 33,13"),
    (11, "trace SDA 35,13.4 0,0 40,22 40,22 5,12.6"),
    (5, "via 39.6 21.6 0.8"),
    (5, "hole 0.05 .05 0.1"),
    (5, "coil a_Z+-9012345 20 11 40 22"),
    (5, "crystal U1 3 10 4 10"),
    (1, "board 120 120.000"),
    (12, "task {"é".repeat(120)}"),
  ] {
    expect outcome(sample_with(number, line)) == "opens"
  }

  expect outcome(crowded()) == "opens"
}

test "a line that's wrong is named, with what's wrong" {
  not_a_name = "isn't a name. That's a letter, and up to 11 more of A–Z, a–z, 0–9, _, + and -."
  faults: List<(Size, Text, Text)> = [
    (5, "via 20 17", "It should read “via X Y DIAMETER”."),
    (5, "via 20 17 0.8 # ground", "It should read “via X Y DIAMETER”."),
    (5, "via 39.8 17 0.8", "This via isn't all within the board."),
    (5, "hole 20 0.4 0.801", "This hole isn't all within the board."),
    (5, "chip U3 20 21 1 2.001", "This chip isn't all within the board."),
    (5, "via 20.0001 17 0.8", "“20.0001” has more than three decimals."),
    (5, "via 20.0000 17 0.8", "“20.0000” has more than three decimals."),
    (5, "via 2e1 17 0.8", "“2e1” isn't a number that a board can have."),
    (5, "via {"9".repeat(30)} 17 1", "“{"9".repeat(24)}…” isn't a number that a board can have."),
    (5, "via -1 17 0.8", "-1 mm isn't within the board."),
    (5, "via 20 17 5000", "5000 mm isn't within the board."),
    (5, "via 20 17 0.099", "No size is under 0.1 mm."),
    (5, "coil L1 20 17 1 0", "No size is under 0.1 mm."),
    (5, "resistor R1 20 17 2 1", "“resistor” isn't a kind of item."),
    (5, "edge E 20 17 2 1", "“edge” isn't a kind of item."),
    (5, "chip 1U 20 17 2 1", "“1U” {not_a_name}"),
    (5, "chip U<1 20 17 2 1", "“U<1” {not_a_name}"),
    (5, "chip U234567890123 20 17 2 1", "“U234567890123” {not_a_name}"),
    (1, "board 40", "It should read “board WIDTH HEIGHT”."),
    (1, "board 9.999 22", "Each side of a board is 10 to 120 mm."),
    (1, "board 40 120.001", "Each side of a board is 10 to 120 mm."),
    (12, "board 40 22", "The board's size is given twice."),
    (12, "task", "It should read “task TEXT”."),
    (12, "task {"a".repeat(121)}", "A task has 120 characters at most."),
    (12, "pad SDA 20 20 1", "It should read “pad TRACE X Y WIDTH HEIGHT”."),
    (12, "pad sda 20 20 1 1", "There's no trace called sda."),
    (12, "pad SDA 20 20 1 1", "SDA already has two pads."),
    (9, "pad SDA 21 13.8 28 0.8", "SDA's two pads touch."),
    (11, "trace SDA 6.5,13", "It should read “trace NAME X,Y X,Y …”."),
    (11, "trace SDA 6.5 13 33.5 13", "“6.5” should be a place, as X,Y with no space."),
    (11, "trace SDA 6.5,13 32.999,13", "SDA must have one end in each of its pads."),
    (11, "trace SDA 6.5,13 6,13", "SDA must have one end in each of its pads."),
    (11, "trace SDA 6.5,13 20,22.001 33.5,13", "SDA isn't all within the board."),
    (12, "trace SDA 6.5,13 33.5,13", "There's already a trace called SDA."),
    (12, "trace INT 6.5,13 33.5,13", "INT needs two pads, and has 0."),
    (12, "limit clearance 0.05", "clearance must be from 0.1 to 1 mm."),
    (12, "limit delay", "It should read “limit NAME NUMBER”."),
  ]
  for (number, line, reason) in faults {
    expect outcome(sample_with(number, line)) == "Line {number}: {reason}"
  }

  expect outcome(sample + "task A\ntask B") == "Line 13: The task is given twice."
  expect outcome(sample + "limit delay 6\nlimit delay 6") == "Line 13: delay is given twice."
  expect outcome(sample + "limit gap 1").starts_with("Line 12: “gap” isn't one of the limits")
  expect outcome(sample_with(9, "")) == "Line 11: SDA needs two pads, and has 1."
}

test "what's missing is told without a line" {
  expect outcome(each(sample_with(1, ""), ""))
    == "The board's size is missing. Give it as “board WIDTH HEIGHT”."
  expect outcome(crowded(traces: 1)) == "A board needs 2 traces at least."
}

test "a 17th trace, a 101st bend or a 301st part is refused" {
  expect outcome(crowded(traces: 17)) == "Line 50: A board has 16 traces at most."
  expect outcome(crowded(bends: 101))
    == "Line 2: D0 has over 100 bends, which is more than a file can hold."
  expect outcome(crowded(parts: 301)) == "Line 318: A board has 300 parts at most, counting pads."
}

test "each limit is read under its own name" {
  text = "limit delay 7\nlimit tolerance 5\nlimit trace-width 0.2\nlimit highest-fold 3\n"
  expect read(sample + text + "limit fold-spacing 0.5\nlimit clearance 0.4").limits == [
    (:delay, 7.0), (:tolerance, 5.0), (:trace_width, 0.2), (:fold_height, 3.0), (:fold_gap, 0.5),
    (:clearance, 0.4),
  ]
}

test "whatever is put in the sample, it opens or is refused" (start: u8, cut: u8, put: Text) {
  from = Int(start) % sample.size
  to = min(from + Int(cut) % 8, sample.size)
  expect not outcome(sample[..from] + put + sample[to..]).is_empty()
}

test "a file sets the limits that it gives, and leaves the others" {
  expect read(sample + "limit clearance 0.4").applied_to(Limits { tolerance: 5 })
    == Limits { clearance: 0.4, tolerance: 5 }
}

test "a limit is read exactly, at every value that it can have" (setting: Setting) {
  set_time_limit(120s)
  for thousandths in mm(setting.least) / 1000..=mm(setting.most) / 1000 {
    number = read_number("{Thousandths.units(thousandths)}")
    expect Limits {}.changed(setting, to: number)?.get(setting) == F64(thousandths) / 1000.0
  }
}

test "a saved file has the board, its task, all six limits and the routes" {
  file = read(tall + "hole 6 60 1.001")
  expect save(file.board, file.task, Limits { clearance: 0.127 }).lines() == [
    "board 12 120",
    "task Match the two long lines.",
    "limit clearance 0.127",
    "limit fold-spacing 0.35",
    "limit highest-fold 1.6",
    "limit trace-width 0.25",
    "limit tolerance 2",
    "limit delay 6",
    "pad DQ0 3.175 5 0.8 1.8",
    "pad DQ0 3.175 115 0.8 1.8",
    "pad DQ1 8.255 10 0.8 1.8",
    "pad DQ1 8.255 115 0.8 1.8",
    "hole 6 60 1.001",
    "trace DQ0 3.175,5 3.175,115",
    "trace DQ1 8.255,10 8.255,62.525 8.255,115",
  ]
}

test "a trace is saved with 100 bends, and not with 101" {
  var board = read(crowded()).board
  expect read(save(board, "", Limits {})).board == board
  board.traces[3].split(0, board.extent)
  expect save(board, "", Limits {}) fails Refusal {
    reason: "D3 has over 100 bends, which is more than a file can hold.",
    ..,
  }
}

test "a given board that's saved and opened has the same figures, verdict and exports" (
  exercise: Exercise,
  nudges: Nudges,
  limits: Limits,
) {
  set_time_limit(300s)
  edited = nudged(exercise.board(), nudges)
  text = save(edited, exercise.brief, limits)
  file = read(text)
  expect file.applied_to(Limits {}) == limits and save(file.board, file.task, limits) == text
  (before, after) =
    (Review(tuner.tune(edited, limits).layout), Review(tuner.tune(file.board, limits).layout))
  expect after.timing == before.timing and after.clashes == before.clashes
  for format in Format.all {
    expect formats.write(after.timing, file.board.extent, format)
      == formats.write(before.timing, edited.extent, format)
  }
}

// In thousandths of a millimeter.
type Inside = Int where 10_000 <= it <= 110_000
type Across = Int where 100 <= it <= 20_000
type Places = List<(Inside, Inside)> where it.size <= 6

test "any board of her own is just the same once it's saved and opened" (
  blocks: List<(Inside, Inside, Across, Across)>,
  bends: Places,
  task: Text,
) {
  var text = sample_with(1, "board 120 120")
  for (x, y, width, height) in blocks[..min(blocks.size, 100)] {
    place = "{Thousandths.units(x)} {Thousandths.units(y)} {Thousandths.units(width)}"
    text.add("coil L {place} {Thousandths.units(height)}\nvia {place}\n")
  }

  places = bends.map(((x, y)) => (F64(x) / 1000.0, F64(y) / 1000.0))
  text.add(trace_on_pads("N+", [(1.0, 1.0)] + places + [(9.0, 1.0)], pad: (1.0, 1.0)))
  file = read(text + "task #{task.replace("\n", " ").first_bytes(119)}")
  again = read(save(file.board, file.task, Limits {}))
  expect again.board == file.board and again.task == file.task
}

type SideMicrons = Int where 10_000 <= it <= 120_000
type Permille = Int where 0 <= it <= 1000
type Spot = (Permille, Permille)
type Spots = List<Spot> where it.size <= 4

// Parts and ends are anywhere, even on top of each other, and bends may be on the edge.
test "any file that opens gets meanders that stay within its own edges, and a verdict" (
  sides: (SideMicrons, SideMicrons),
  routes: ((Spot, Spots, Spot), (Spot, Spots, Spot), (Spot, Spots, Spot)),
  vias: Spots,
  limits: Limits,
) {
  set_time_limit(300s)
  var text = "board {Thousandths.units(sides.0)} {Thousandths.units(sides.1)}\n"
  for i, route in [routes.0, routes.1, routes.2] {
    ends = [route.0, route.2].map(spot => place_at(spot, sides, inset: 500))
    bends = route.1.map(spot => place_at(spot, sides, inset: 0))
    text.add(trace_on_pads("T{i}", [ends[0]] + bends + [ends[1]], pad: (0.1, 1.0)))
  }

  for spot in vias {
    (x, y) = place_at(spot, sides, inset: 500)
    text.add("via {x} {y} 1\n")
  }

  file = read(text) catch refusal {
    expect refusal.reason.ends_with("two pads touch.")
    return
  }

  layout = tuner.tune(file.board, limits).layout
  expect not Review(layout).findings().is_empty()
  least = F64(limits.clearance_nm() + limits.trace_radius_nm() - 5)
  for fold in layout.folds {
    for place in fold.path().pieces.flat_map(piece => places_on(piece, 4)) {
      expect least <= place.x <= F64(sides.0 * 1000) - least
      expect least <= place.y <= F64(sides.1 * 1000) - least
    }
  }
}

// A place that's these shares of the way across and down, and `inset` microns from every edge.
fn place_at(spot: Spot, sides: (SideMicrons, SideMicrons), inset: Int) -> (F64, F64) {
  x = inset + (sides.0 - 2 * inset) * spot.0 / 1000
  y = inset + (sides.1 - 2 * inset) * spot.1 / 1000
  (F64(x) / 1000.0, F64(y) / 1000.0)
}
