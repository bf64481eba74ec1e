import test_tabs { css }
import ./steps { open_board, open_saved }

with test_tabs

test "a board is saved with its task, her routes and her limits" {
  tab = open_board("First steps")
  tab.press_in("DAT bend 2, at 18, 25", "shift+down")
  steps.enter(tab, "Clearance", "0.25")
  lines = steps.save(tab).lines().map(line => Text(line))
  expect tab.downloads().map(file => file.name) == ["first_steps.txt"]
  expect lines[..3] == [
    "board 56 30",
    "task Pull CLK longer, and watch the other two fold to keep up.",
    "limit clearance 0.25",
  ]
  expect lines.has("pad CMD 8.4 17 1.8 0.8") and lines.has("hole 2.5 2.5 2.8")
  expect lines[lines.size - 2..]
    == ["trace CMD 8.9,17 47.1,17", "trace DAT 8.9,20 13,20 18,26 38,25 43,20 47.1,20"]
}

test "a trace with over 100 bends isn't saved, and she's told" {
  tab = open_saved("first_steps", "CMD", List.filled_by(101, i => (10.0 + 0.3 * F64(i), 17.0)))
  tab.click("Save this board")
  expect tab.downloads().is_empty()
  expect tab.has_text(css(".toast"), "The board wasn't saved. CMD has over 100 bends")
}
