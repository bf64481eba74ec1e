import test_tabs { BrowserTab, css }
import ./rules/files { sample, sample_with, tall }
import ./steps {
  boards, chosen_board, expect_sample, exports, findings, given_boards, open_board, open_file,
  open_own, open_saved, route, row, table_lines, verdict,
}

with test_tabs

test "a board is saved with its task, her routes and her limits" {
  tab = open_board("First steps")
  tab.press_in("DAT bend 2, at 18, 25", "shift+down")
  steps.enter(tab, "Clearance", "0.25")
  lines = steps.save(tab).lines().map(line => Text(line))
  expect tab.downloads().map(file => file.name) == ["first_steps.txt"]
  expect lines[..3] == [
    "board 56 30",
    "task Pull CLK longer, and watch the other two fold to keep up.",
    "limit clearance 0.25",
  ]
  expect lines.has("pad CMD 8.4 17 1.8 0.8") and lines.has("hole 2.5 2.5 2.8")
  expect lines[lines.size - 2..]
    == ["trace CMD 8.9,17 47.1,17", "trace DAT 8.9,20 13,20 18,26 38,25 43,20 47.1,20"]
}

test "a trace with over 100 bends isn't saved, and she's told" {
  tab = open_saved("first_steps", "CMD", List.filled_by(101, i => (10.0 + 0.3 * F64(i), 17.0)))
  tab.click("Save this board")
  expect tab.downloads().is_empty()
  expect tab.has_text(css(".toast"), "The board wasn't saved. CMD has over 100 bends")
}

fn limits_of(tab: BrowserTab) -> List<Text> {
  ["Clearance", "Fold spacing", "Highest fold", "Trace width", "Tolerance", "Signal delay"].map(
    label => tab.value(label)
  )
}

test "the sample opens as My board, and is the same after a reload" {
  tab = open_own(sample)
  expect_sample(tab)
  expect tab.downloads().map(file => file.name) == ["my_board.csv", "my_board.svg", "my_board.gbr"]
  tab.reload()
  expect_sample(tab)
}

test "a Windows file opens, with its byte order mark" {
  expect_sample(open_own("\u{feff}" + sample.replace("\n", "\r\n")))
}

test "a board that has no room, or breaks the clearance, opens and fails as usual" {
  boxed_in = sample + "chip U3 20 11.5 25 2\nchip U4 20 14.5 25 2\n"
  tab = open_own(boxed_in)
  expect row(tab, 2)[3..6] == ["0", "27.00 mm", "24.0 ps"]
  expect findings(tab) == ["SDA has no room for its last 4.00 mm."]
  steps.enter(tab, "Tolerance", "3")
  open_file(tab, boxed_in + "limit clearance 0.4")
  expect limits_of(tab) == ["0.4", "0.35", "1.6", "0.25", "3", "6"]
  expect findings(tab)[..2] == ["SDA is too close to U3.", "SDA is too close to U4."]
}

fn expect_round_trip(tab: BrowserTab) {
  steps.enter(tab, "Clearance", "0.25")
  (lines, heading, files) = (table_lines(tab), verdict(tab), exports(tab))
  text = steps.save(tab)
  tab.click("Use the defaults")
  open_file(tab, text)
  expect chosen_board(tab) == "My board" and tab.value("Clearance") == "0.25"
  expect table_lines(tab) == lines and verdict(tab) == heading and exports(tab) == files
  expect steps.save(tab) == text
}

test "a given board that's saved opens as it was" {
  set_time_limit(120s)
  tab = open_board(given_boards[each(0..3)])
  tab.press_in(css("#trace-0-bend-1"), "shift+left")
  expect_round_trip(tab)
}

test "her own board that's saved opens as it was, with its bend off the grid" {
  tab = open_own(tall)
  expect_round_trip(tab)
  expect route(tab, 2) == "M8.255 10 L8.255 62.525 L8.255 115"
}

test "a refused file changes neither the boards, the limits nor Undo" {
  tab = open_own(tall)
  tab.press_in("Trace DQ0", "enter")
  tab.click("Undo")
  (saved, lines) = (tab.stored(:local, "design"), table_lines(tab))
  refused: List<(List<u8>, Text)> = [
    (sample_with(5, "via 20 17").into_bytes(), "Line 5: "),
    (sample_with(5, "via 39.8 17 0.8").into_bytes(), "Line 5: "),
    (sample_with(5, "via 20.0001 17 0.8").into_bytes(), "Line 5: "),
    (sample_with(5, "resistor R1 20 17 2 1").into_bytes(), "Line 5: "),
    (concat([sample_with(11, "trace SDA 6.5,13 32.999,13"), "limit tolerance 5"]), "Line 11: "),
    (sample_with(12, "limit clearance 0.05").into_bytes(), "Line 12: "),
    (concat([sample["board 40 22\n".size..]]), "The board's size is missing."),
    ([], "The board's size is missing."),
    ([0x89, 'P', 'N', 'G', 13, 10, 26, 10], "It isn't plain text in UTF-8."),
  ]
  for (contents, reason) in refused {
    open_file(tab, contents)
    expect tab.has_text(css(".toast"), "That file wasn't opened. {reason}")
    expect tab.stored(:local, "design") == saved and table_lines(tab) == lines
    expect limits_of(tab) == ["0.3", "0.35", "1.6", "0.25", "2", "6"]
    expect not tab.is_disabled("Redo")
    tab.click(css(".toast button"))
  }

  tab.click("Undo")
  expect boards(tab) == given_boards and tab.is_disabled("Undo")
}
