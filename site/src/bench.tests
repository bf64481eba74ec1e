import test_tabs { css, open_tab, wait }
import ./rules/files { sample, tall }
import ./steps {
  boards, chosen_board, cmd_bent, cmd_straight, expect_sample, exports, findings, given_boards,
  open_board, open_file, open_own, pull, route, row, scl_as_given,
}

with test_tabs

test "the board, its routes and the limits are still there after a reload" {
  tab = open_board("First steps")
  steps.drag(tab, (14.0, 17.0), (14.0, 18.5))
  steps.enter(tab, "Clearance", "0.127")
  tab.reload()
  expect route(tab, 2) == cmd_bent and tab.value("Clearance") == "0.127"
}

test "when another tab opens a smaller board, a drag and the history are dropped" {
  tab = open_board("Memory bus")
  steps.drag(tab, (15.0, 15.0), (18.0, 15.0))
  pull(tab, (16.5, 27.5), (17.0, 26.0))
  tab.store(:local, "design", `{"exercise":"first_steps"}`)
  steps.point_at(tab, 18.0, 26.0)
  tab.pointer_up()
  expect route(tab, 2) == cmd_straight and tab.is_disabled("Undo")
}

test "a file that another tab opens is shown here too, and ends a drag and the history" {
  tab = open_board("Memory bus")
  tab.press_in("Trace DQ0", "enter")
  pull(tab, (16.5, 27.5), (17.0, 26.0))
  _ = open_own(sample)
  tab.pointer_up()
  expect chosen_board(tab) == "My board"
    and route(tab, 1) == scl_as_given
    and tab.is_disabled("Undo")
}

test "saved work that's off the board or out of range is ignored" {
  tab = open_tab("/")
  tab.store(:local, "design", `{"exercise":"first_steps","routes":{"CMD":[{"x":-5,"y":0}]}}`)
  tab.store(:local, "limits", `{"clearance":0}`)
  tab.reload()
  expect row(tab, 1)[0] == "DQ0" and tab.value("Clearance") == "0.3"
}

test "a saved bend is ignored past a given board's edge, though a larger board could hold it" {
  tab = steps.open_saved("first_steps", "CMD", [(56.1, 17.0)])
  expect row(tab, 1)[0] == "DQ0"
}

test "a trace that has been zigzagged to over a meter is still measured" {
  tab = open_board("First steps")
  bends = List.filled_by(30, i => "\{\"x\":{if i % 2 == 0 { 2 } else { 54 }}000000,\"y\":17000000}")
  tab.store(
    :local,
    "design",
    "\{\"exercise\":\"first_steps\",\"routes\":\{\"CMD\":[{bends.join(",")}]}}",
  )

  // That's 29 crossings of 52 mm, and 6.9 mm at each end.
  expect row(tab, 2)[..2] == ["CMD", "1521.80 mm"]
  tab.click("Send a signal")
  wait(3.5s)
  expect tab.count(css("[data-trace=CMD] .arrived")) == 1 and tab.count(css(".scope .now")) == 1
}

test "the board can still be edited when the browser's storage is full" {
  tab = open_board("First steps")
  tab.set_storage_full(true)
  tab.focus("Trace CMD")
  tab.press("enter")
  tab.press("down")
  expect route(tab, 2) == "M8.9 17 L28 17.1 L47.1 17"
}

test "a bend stops at her board's own edge, and starting over returns to the file's routes" {
  tab = open_own(sample)
  expect tab.is_disabled("Start this board over")
  steps.drag(tab, (14.0, 3.0), (47.0, 3.0))
  expect tab.is_focused("SCL bend 2, at 40, 3")
  tab.press("shift+right")
  expect tab.is_focused("SCL bend 2, at 40, 3")
  expect findings(tab).has("SCL is too close to the board's edge.")
  tab.click("Start this board over")
  expect_sample(tab)
}

test "her board and Memory bus keep their own routes, though both have a DQ0" {
  tab = open_board("Memory bus")
  tab.press_in("DQ0 bend 4, at 13.5, 2", "down")
  moved = route(tab, 1)
  open_file(tab, tall)
  expect tab.texts(css(".brief")) == ["Match the two long lines."]
  expect row(tab, 1)[4..] == ["110.00 mm", "0.0 ps", "Longest"]
  expect row(tab, 2)[2] == "5.00 mm" and row(tab, 2)[6] == "Matched"
  expect exports(tab)[0].lines()[1].starts_with("DQ0,line,3.175,5,")
  tab.press_in("Trace DQ0", "enter")
  tab.click("Start this board over")
  tab.click("Memory bus")
  expect route(tab, 1) == moved and moved.contains("L13.5 2.1 ")
}

test "a kept board that can't be read, or has a bend past its edge, is all that's ignored" {
  tab = open_board("First steps")
  tab.press_in("Trace CMD", "enter")
  open_file(tab, sample)
  tab.press_in("SCL bend 2, at 14, 3", "up")
  saved = tab.stored(:local, "design") else panic("it was kept")
  tab.store(
    :local,
    "design",
    each(saved.replace("via", "hat"), saved.replace(":2900000}", ":22000001}")),
  )
  tab.reload()
  expect boards(tab) == given_boards and route(tab, 2) == "M8.9 17 L28 17 L47.1 17"
}
