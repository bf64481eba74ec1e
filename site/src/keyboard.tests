import test_tabs { css }
import ./steps { open_board, route }

with test_tabs

test "a bend can be added, moved and removed with the keys alone" {
  tab = open_board("First steps")
  tab.focus("Trace CMD")
  tab.press("enter")
  expect tab.is_focused("CMD bend 1, at 28, 17")
  for key in ["shift+down", "left", "left", "up", "shift+right"] { tab.press(key) }
  expect route(tab, 2) == "M8.9 17 L28.8 17.9 L47.1 17"
  tab.press("delete")
  expect route(tab, 2) == "M8.9 17 L47.1 17" and tab.is_focused("Trace CMD")
  tab.press("delete")
  tab.press("down")
  expect route(tab, 2) == "M8.9 17 L47.1 17"
}

test "the buttons add a bend after the selected one, and remove it" {
  tab = open_board("First steps")
  expect tab.is_disabled("Add a bend") and tab.is_disabled("Remove the bend")
  steps.drag(tab, (13.0, 20.0), (13.0, 20.0))
  tab.click("Add a bend")
  expect route(tab, 3) == "M8.9 20 L13 20 L15.5 22.5 L18 25 L38 25 L43 20 L47.1 20"
  tab.click("Remove the bend")
  expect route(tab, 3) == "M8.9 20 L13 20 L18 25 L38 25 L43 20 L47.1 20"
}

test "the keys move a bend that has just been pulled out, but not while it's held" {
  tab = open_board("First steps")
  steps.drag(tab, (14.0, 17.0), (14.0, 18.5))
  tab.press("right")
  steps.pull(tab, (14.1, 18.5), (15.1, 18.5))
  tab.press("delete")
  tab.pointer_up()
  expect route(tab, 2) == "M8.9 17 L15.1 18.5 L47.1 17"
}

test "a nudge can be undone, and the keys still work on that bend" {
  tab = open_board("First steps")
  tab.focus("DAT bend 2, at 18, 25")
  tab.press("shift+down")
  tab.press("ctrl+z")
  tab.press("up")
  expect tab.is_focused("DAT bend 2, at 18, 24.9")
}

test "a double click removes a bend" {
  tab = open_board("First steps")
  steps.point_at(tab, 13.0, 20.0)
  tab.double_click(css(".board"))
  expect route(tab, 3) == "M8.9 20 L18 25 L38 25 L43 20 L47.1 20"
}
