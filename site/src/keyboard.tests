import test_tabs
import ./rules/files { fine_pitch, tall }
import ./steps { cmd_straight, exports, open_board, open_own, open_saved, route, table_lines }

with test_tabs

test "a bend can be added, moved and removed with the keys alone" {
  tab = open_board("First steps")
  tab.focus("Trace CMD")
  tab.press("enter")
  expect tab.is_focused("CMD bend 1, at 28, 17")
  for key in ["shift+down", "left", "left", "up", "shift+right"] { tab.press(key) }
  expect route(tab, 2) == "M8.9 17 L28.8 17.9 L47.1 17"
  tab.press("delete")
  expect route(tab, 2) == cmd_straight and tab.is_focused("Trace CMD")
  tab.press("delete")
  tab.press("down")
  expect route(tab, 2) == cmd_straight
}

test "Space adds a bend and Backspace removes it, and an arrow with Ctrl or Alt doesn't move it" {
  tab = open_board("First steps")
  tab.focus("Trace CMD")
  tab.press("space")
  expect tab.is_focused("CMD bend 1, at 28, 17")
  for key in ["ctrl+right", "alt+up"] {
    tab.press(key)
    expect route(tab, 2) == "M8.9 17 L28 17 L47.1 17"
  }

  tab.press("backspace")
  expect route(tab, 2) == cmd_straight
}

test "the buttons add a bend after the selected one, and remove it" {
  tab = open_board("First steps")
  expect tab.is_disabled("Add a bend") and tab.is_disabled("Remove the bend")
  steps.drag(tab, (13.0, 20.0), (13.0, 20.0))
  tab.click("Add a bend")
  expect route(tab, 3) == "M8.9 20 L13 20 L15.5 22.5 L18 25 L38 25 L43 20 L47.1 20"
  tab.click("Remove the bend")
  expect route(tab, 3) == "M8.9 20 L13 20 L18 25 L38 25 L43 20 L47.1 20"
}

test "the keys move a bend that has just been pulled out, but not while it's held" {
  tab = open_board("First steps")
  steps.drag(tab, (14.0, 17.0), (14.0, 18.5))
  tab.press("right")
  steps.pull(tab, (14.1, 18.5), (15.1, 18.5))
  tab.press("delete")
  tab.pointer_up()
  expect route(tab, 2) == "M8.9 17 L15.1 18.5 L47.1 17"
}

test "a nudge can be undone, and the keys still work on that bend" {
  tab = open_board("First steps")
  tab.focus("DAT bend 2, at 18, 25")
  tab.press("shift+down")
  tab.press("ctrl+z")
  tab.press("up")
  expect tab.is_focused("DAT bend 2, at 18, 24.9")
}

test "arrows move a bend that's off the grid by exact steps, as far as the board's edge" {
  tab = open_own(fine_pitch)
  tab.press_in("A bend 1, at 15, 6.65", "right")
  expect tab.is_focused("A bend 1, at 15.1, 6.65")
  tab.press("shift+left")
  expect tab.is_focused("A bend 1, at 14.1, 6.65")
  tab.press("up")
  expect tab.is_focused("A bend 1, at 14.1, 6.55")
  for _ in 0..7 { tab.press("shift+up") }
  expect route(tab, 1) == "M6.5 6.65 L14.1 0 L20.62 12.27 L33.5 12.27"
}

test "a bend stays off the grid, even when it's nudged" {
  tab = open_own(tall)
  tab.press_in("DQ1 bend 1, at 8.255, 62.525", "enter")
  tab.press("right")
  expect route(tab, 2) == "M8.255 10 L8.255 62.525 L8.355 88.762 L8.255 115"
  tab.press_in("DQ1 bend 1, at 8.255, 62.525", "down")
  expect tab.is_focused("DQ1 bend 1, at 8.255, 62.625")
}

test "a bend that's added to a diagonal is on it, and changes no figure or export" {
  tab = open_board("First steps")
  (lines, files) = (table_lines(tab), exports(tab))
  tab.focus("CLK bend 3, at 16, 7")
  tab.click("Add a bend")
  expect route(tab, 1).contains("L16 7 L17.7 5.3 L19.5 3.5 ")
  expect table_lines(tab) == lines and files.size == 3 and exports(tab) == files
}

test "a bend that Enter adds to a rising diagonal is on it, and changes no figure or export" {
  tab = open_board("Memory bus")
  (lines, files) = (table_lines(tab), exports(tab))
  tab.press_in("DQ3 bend 3, at 42.7, 20.3", "enter")
  expect route(tab, 4).contains("L42.7 20.3 L44.3 18.7 L46 17 ")
  tab.press_in("DQ5 bend 3, at 39.5, 27.5", "enter")
  expect route(tab, 6).contains("L39.5 27.5 L42.7 24.3 L46 21 ")
  expect table_lines(tab) == lines and exports(tab) == files
}

test "a bend that's added to a level or diagonal segment off the grid is on it, and changes nothing" {
  tab = open_own(fine_pitch)
  (lines, files) = (table_lines(tab), exports(tab))
  tab.focus("Trace B")
  tab.click("Add a bend")
  expect route(tab, 2) == "M6.5 18.35 L20 18.35 L33.5 18.35"
  tab.press_in("A bend 1, at 15, 6.65", "enter")
  expect route(tab, 1) == "M6.5 6.65 L15 6.65 L17.81 9.46 L20.62 12.27 L33.5 12.27"
  expect table_lines(tab) == lines and exports(tab) == files
}

test "on a segment at an odd angle with no grid point, a new bend goes on the grid beside its middle" {
  tab = open_saved("first_steps", "CMD", [(28.0, 18.0)])
  tab.press_in("CMD bend 1, at 28, 18", "enter")
  expect route(tab, 2) == "M8.9 17 L28 18 L37.6 17.5 L47.1 17"
}
