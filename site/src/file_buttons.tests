import test_tabs { BrowserTab, css, open_tab, wait }
import ./rules/files { sample, sample_with, side_by_side, tall }
import ./steps {
  exports, findings, open_board, open_file, open_own, open_saved, route, row, table_lines, verdict,
}

with test_tabs

test "a board is saved with its task, her routes and her limits" {
  tab = open_board("First steps")
  tab.press_in("DAT bend 2, at 18, 25", "shift+down")
  steps.enter(tab, "Clearance", "0.25")
  lines = steps.save(tab).lines().map(line => Text(line))
  expect tab.downloads().map(file => file.name) == ["first_steps.txt"]
  expect lines[..3] == [
    "board 56 30",
    "task Pull CLK longer, and watch the other two fold to keep up.",
    "limit clearance 0.25",
  ]
  expect lines.has("pad CMD 8.4 17 1.8 0.8") and lines.has("hole 2.5 2.5 2.8")
  expect lines[lines.size - 2..]
    == ["trace CMD 8.9,17 47.1,17", "trace DAT 8.9,20 13,20 18,26 38,25 43,20 47.1,20"]
}

test "a trace with over 100 bends isn't saved, and she's told" {
  tab = open_saved("first_steps", "CMD", List.filled_by(101, i => (10.0 + 0.3 * F64(i), 17.0)))
  tab.click("Save this board")
  expect tab.downloads().is_empty()
  expect tab.has_text(css(".toast"), "The board wasn't saved. CMD has over 100 bends")
}

const given: List<Text> = ["First steps", "Memory bus", "Tight squeeze"]
const scl = "M6.5 7 L11 7 L14 3 L26 3 L29 7 L33.5 7"

fn boards(tab: BrowserTab) -> List<Text> { tab.texts(css("[aria-label=Boards] button")) }

fn shown_board(tab: BrowserTab) -> Text { tab.texts(css("[aria-pressed=true]")).join("") }

fn limits_of(tab: BrowserTab) -> List<Text> {
  ["Clearance", "Fold spacing", "Highest fold", "Trace width", "Tolerance", "Signal delay"].map(
    label => tab.value(label)
  )
}

fn expect_sample(tab: BrowserTab) {
  expect boards(tab) == given + ["My board"] and shown_board(tab) == "My board"
  expect table_lines(tab) == [
    "SCL, 31.00 mm, 0.00 mm, 0, 31.00 mm, 0.0 ps, Longest",
    "SDA, 27.00 mm, 4.00 mm, 2, 31.00 mm, 0.0 ps, Matched",
  ]
  expect verdict(tab) == "The signals arrive together"
  expect tab.texts(css(".verdict dd")) == ["0.0 ps", "24.0 ps"]
  files = exports(tab)
  expect files[1].contains(`width="40mm" height="22mm" viewBox="0 0 40 22"`)
  expect files[2].contains("%TO.N,SCL*%\nX6500000Y15000000D02*")
}

test "the sample opens as My board, and is the same after a reload" {
  tab = open_own(sample)
  expect_sample(tab)
  expect tab.downloads().map(file => file.name) == ["my_board.csv", "my_board.svg", "my_board.gbr"]
  tab.reload()
  expect_sample(tab)
}

test "a Windows file opens, with its byte order mark" {
  expect_sample(open_own("\u{feff}" + sample.replace("\n", "\r\n")))
}

test "a board that has no room, or breaks the clearance, opens and fails as usual" {
  boxed_in = sample + "chip U3 20 11.5 25 2\nchip U4 20 14.5 25 2\n"
  tab = open_own(boxed_in)
  expect row(tab, 2)[3..6] == ["0", "27.00 mm", "24.0 ps"]
  expect findings(tab) == ["SDA has no room for its last 4.00 mm."]
  steps.enter(tab, "Tolerance", "3")
  open_file(tab, boxed_in + "limit clearance 0.4")
  expect limits_of(tab) == ["0.4", "0.35", "1.6", "0.25", "3", "6"]
  expect findings(tab)[..2] == ["SDA is too close to U3.", "SDA is too close to U4."]
}

test "a finding names a pad after its trace" {
  tab = open_own(sample_with(10, "trace SCL 6.5,7 6.5,12.5 12,12 33.5,7"))
  expect findings(tab).has("SCL is too close to SDA's pad.")
}

test "pads that overlap open and save, but they're marked, the board fails and Export warns" {
  tab = open_own(side_by_side(7.9))
  expect verdict(tab) == "The routes break the clearance"
  expect findings(tab) == ["A's pad is too close to B's pad."]
  expect [row(tab, 1)[4], row(tab, 2)[4]] == ["28.00 mm", "28.00 mm"]
  expect tab.count(css(".hit")) == 2 and tab.attribute(css(".clash"), "d") == ""
  for y in ["6", "7.9"] {
    expect tab.count(css(".hit[transform='translate(6 {y})']")) == 1
  }

  expect steps.save(tab).contains("\npad B 6 7.9 2 2\n")
  tab.click("Export")
  expect tab.is_visible("Some of the routes break the clearance, and are exported as they are.")
}

test "pads that are 0.2 mm apart fail until she enters that clearance" {
  tab = open_own(side_by_side(8.2))
  expect findings(tab) == ["A's pad is too close to B's pad."]
  steps.enter(tab, "Clearance", "0.2")
  expect verdict(tab) == "The signals arrive together" and tab.count(css(".hit")) == 0
}

test "a bend stops at her board's own edge, and starting over returns to the file's routes" {
  tab = open_own(sample)
  expect tab.is_disabled("Start this board over")
  steps.drag(tab, (14.0, 3.0), (47.0, 3.0))
  expect tab.is_focused("SCL bend 2, at 40, 3")
  tab.press("shift+right")
  expect tab.is_focused("SCL bend 2, at 40, 3")
  expect findings(tab).has("SCL is too close to the board's edge.")
  tab.click("Start this board over")
  expect_sample(tab)
}

test "her board and Memory bus keep their own routes, though both have a DQ0" {
  tab = open_board("Memory bus")
  tab.press_in("DQ0 bend 4, at 13.5, 2", "down")
  moved = route(tab, 1)
  open_file(tab, tall)
  expect tab.texts(css(".brief")) == ["Match the two long lines."]
  expect row(tab, 1)[4..] == ["110.00 mm", "0.0 ps", "Longest"]
  expect row(tab, 2)[2] == "5.00 mm" and row(tab, 2)[6] == "Matched"
  expect exports(tab)[0].lines()[1].starts_with("DQ0,line,3.175,5,")
  tab.press_in("Trace DQ0", "enter")
  tab.click("Start this board over")
  tab.click("Memory bus")
  expect route(tab, 1) == moved and moved.contains("L13.5 2.1 ")
}

test "a bend stays off the grid, even when it's nudged" {
  tab = open_own(tall)
  tab.press_in("DQ1 bend 1, at 8.255, 62.525", "enter")
  tab.press("right")
  expect route(tab, 2) == "M8.255 10 L8.255 62.525 L8.355 88.762 L8.255 115"
  tab.press_in("DQ1 bend 1, at 8.255, 62.525", "down")
  expect tab.is_focused("DQ1 bend 1, at 8.255, 62.625")
}

fn expect_round_trip(tab: BrowserTab) {
  steps.enter(tab, "Clearance", "0.25")
  (lines, heading, files) = (table_lines(tab), verdict(tab), exports(tab))
  text = steps.save(tab)
  tab.click("Use the defaults")
  open_file(tab, text)
  expect shown_board(tab) == "My board" and tab.value("Clearance") == "0.25"
  expect table_lines(tab) == lines and verdict(tab) == heading and exports(tab) == files
  expect steps.save(tab) == text
}

test "a given board that's saved opens as it was" {
  set_time_limit(120s)
  tab = open_board(given[each(0..3)])
  tab.press_in(css("#trace-0-bend-1"), "shift+left")
  expect_round_trip(tab)
}

test "her own board that's saved opens as it was, with its bend off the grid" {
  tab = open_own(tall)
  expect_round_trip(tab)
  expect route(tab, 2) == "M8.255 10 L8.255 62.525 L8.255 115"
}

test "Undo brings back the board that a file replaced, with her routes but not her limits" {
  tab = open_board("First steps")
  open_file(tab, sample)
  tab.press_in("SCL bend 2, at 14, 3", "shift+up")
  open_file(tab, tall + "limit tolerance 5")
  tab.click("Tight squeeze")
  tab.click("Undo")
  expect shown_board(tab) == "My board" and route(tab, 1) == scl.replace("L14 3", "L14 2")
  expect tab.value("Tolerance") == "5"
  tab.click("Redo")
  expect route(tab, 1) == "M3.175 5 L3.175 115"
  for _ in 0..3 { tab.click("Undo") }
  expect boards(tab) == given and shown_board(tab) == "Tight squeeze" and tab.is_disabled("Undo")
  tab.click("Redo")
  expect shown_board(tab) == "My board" and route(tab, 1) == scl
}

test "Undo leaves her board for the given one that it changes" {
  tab = open_own(sample)
  tab.click("First steps")
  tab.press_in("Trace CMD", "enter")
  tab.click("My board")
  tab.click("Undo")
  expect shown_board(tab) == "First steps" and route(tab, 2) == "M8.9 17 L47.1 17"
}

test "opening the same file again is a step of its own" {
  tab = open_own(sample)
  open_file(tab, sample)
  tab.click("First steps")
  tab.click("Undo")
  expect shown_board(tab) == "My board" and route(tab, 1) == scl
}

test "a refused file changes neither the boards, the limits nor Undo" {
  tab = open_own(tall)
  tab.press_in("Trace DQ0", "enter")
  tab.click("Undo")
  (saved, lines) = (tab.stored(:local, "design"), table_lines(tab))
  refused: List<(List<u8>, Text)> = [
    (sample_with(5, "via 20 17").into_bytes(), "Line 5: "),
    (sample_with(5, "via 39.8 17 0.8").into_bytes(), "Line 5: "),
    (sample_with(5, "via 20.0001 17 0.8").into_bytes(), "Line 5: "),
    (sample_with(5, "resistor R1 20 17 2 1").into_bytes(), "Line 5: "),
    (concat([sample_with(11, "trace SDA 6.5,13 32.999,13"), "limit tolerance 5"]), "Line 11: "),
    (sample_with(12, "limit clearance 0.05").into_bytes(), "Line 12: "),
    (concat([sample["board 40 22\n".size..]]), "The board's size is missing."),
    ([], "The board's size is missing."),
    ([0x89, 'P', 'N', 'G', 13, 10, 26, 10], "It isn't plain text in UTF-8."),
  ]
  for (contents, reason) in refused {
    open_file(tab, contents)
    expect tab.has_text(css(".toast"), "That file wasn't opened. {reason}")
    expect tab.stored(:local, "design") == saved and table_lines(tab) == lines
    expect limits_of(tab) == ["0.3", "0.35", "1.6", "0.25", "2", "6"]
    expect not tab.is_disabled("Redo")
    tab.click(css(".toast button"))
  }

  tab.click("Undo")
  expect boards(tab) == given and tab.is_disabled("Undo")
}

test "a file that another tab opens is shown here too, and ends a drag and the history" {
  tab = open_board("Memory bus")
  tab.press_in("Trace DQ0", "enter")
  steps.pull(tab, (16.5, 27.5), (17.0, 26.0))
  _ = open_own(sample)
  tab.pointer_up()
  expect shown_board(tab) == "My board" and route(tab, 1) == scl and tab.is_disabled("Undo")
}

test "a kept board that can't be read, or has a bend past its edge, is all that's ignored" {
  tab = open_board("First steps")
  tab.press_in("Trace CMD", "enter")
  open_file(tab, sample)
  tab.press_in("SCL bend 2, at 14, 3", "up")
  saved = tab.stored(:local, "design") else panic("it was kept")
  tab.store(
    :local,
    "design",
    each(saved.replace("via", "hat"), saved.replace(":2900000}", ":22000001}")),
  )
  tab.reload()
  expect boards(tab) == given and route(tab, 2) == "M8.9 17 L28 17 L47.1 17"
}
