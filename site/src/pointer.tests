import test_tabs { css, wait }
import ./rules/files { fine_pitch }
import ./steps {
  cmd_bent, cmd_straight, copper, exports, findings, open_board, open_own, pull, route, row,
  table_lines, verdict,
}

with test_tabs

test "the other traces grow while the longest is still being dragged" {
  tab = open_board("First steps")
  pull(tab, (16.0, 7.0), (13.0, 7.0))

  // Segments of 4 and 4.950 mm have become 5 and 7.382.
  expect row(tab, 1)[1] == "55.02 mm"
  expect row(tab, 2) == ["CMD", "38.20 mm", "16.82 mm", "7", "55.02 mm", "0.0 ps", "Matched"]
  tab.pointer_up()
  steps.point_at(tab, 11.0, 5.0)
  expect row(tab, 1)[1] == "55.02 mm"
}

test "pulling a trace makes a bend, and clicking it or pulling the bare board doesn't" {
  tab = open_board("First steps")
  steps.drag(tab, (14.0, 17.0), (14.0, 17.0))
  steps.drag(tab, (48.0, 6.0), (44.0, 17.0))
  expect route(tab, 2) == cmd_straight
  steps.drag(tab, (14.0, 17.0), (14.0, 18.5))
  expect route(tab, 2) == cmd_bent
}

test "a bend that goes straight on changes no fold, and can still be dragged or removed" {
  tab = open_board("First steps")
  folded = copper(tab, "CMD")
  tab.focus("Trace CMD")
  tab.press("enter")
  expect route(tab, 2) == "M8.9 17 L28 17 L47.1 17" and copper(tab, "CMD") == folded
  steps.drag(tab, (28.0, 17.0), (28.0, 18.0))
  expect route(tab, 2) == "M8.9 17 L28 18 L47.1 17" and copper(tab, "CMD").contains("L28 18 ")
  tab.click("Undo")
  tab.focus("CMD bend 1, at 28, 17")
  tab.press("delete")
  expect route(tab, 2) == cmd_straight and copper(tab, "CMD") == folded
}

test "pulling at a trace's end leaves the end on its pad" {
  tab = open_board("First steps")
  steps.drag(tab, (47.1, 17.0), (44.0, 18.5))
  expect copper(tab, "CMD").starts_with("M8.9 17 ")
    and copper(tab, "CMD").ends_with("L44 18.5 L47.1 17")
}

test "a trace that's dragged across a part is flagged until it's dragged off" {
  tab = open_board("First steps")
  steps.drag(tab, (28.0, 25.0), (28.0, 21.0))
  expect verdict(tab) == "The routes break the clearance"
  expect findings(tab) == ["DAT is too close to C1."]
  expect tab.texts(css(".part.hit")) == ["C1"]
  expect tab.attribute(css(".clash"), "d") == "M18 25 L28 21 M28 21 L38 25"
  steps.drag(tab, (28.0, 21.0), (28.0, 26.0))
  expect verdict(tab) == "The signals arrive together" and tab.count(css(".part.hit")) == 0
}

test "DQ0 can be dragged under 50 mm with every trace matched, as the brief says" {
  tab = open_board("Memory bus")
  expect tab.is_visible("Shorten DQ0 to under 50 mm, and keep every trace matched.")
  steps.drag(tab, (11.5, 4.0), (14.6, 4.3))
  steps.drag(tab, (13.5, 2.0), (24.3, 3.1))
  steps.drag(tab, (42.5, 2.0), (40.5, 3.1))
  steps.drag(tab, (44.5, 4.0), (42.5, 6.5))
  expect row(tab, 1)[4..] == ["48.28 mm", "0.0 ps", "Longest"]
  expect findings(tab) == ["Every trace is as long as the longest, and keeps the clearance."]
}

test "when folds are too wide for the capacitors' gaps, moving DQ3 away lets DQ4 catch up" {
  tab = open_board("Memory bus")
  steps.enter(tab, "Fold spacing", "0.52")
  expect tab.texts(css(".tag")) == ["−3.69 mm"]
  steps.drag(tab, (11.8, 20.3), (11.8, 19.0))
  expect verdict(tab) == "The signals arrive together" and tab.count(css(".tag")) == 0
}

test "Escape abandons a drag, even if the pointer goes on moving" {
  tab = open_board("First steps")
  pull(tab, (14.0, 17.0), (14.0, 18.5))
  tab.press("escape")
  steps.point_at(tab, 15.0, 19.0)
  tab.pointer_up()
  expect route(tab, 2) == cmd_straight
}

test "a canceled touch undoes a drag" {
  tab = open_board("First steps")
  board = css(".board")
  tab.finger_down(board, 14.0, 17.0)
  tab.finger_move(board, 14.0, 18.5)
  expect route(tab, 2) == cmd_bent
  tab.cancel_touch()
  expect route(tab, 2) == cmd_straight
}

test "a double click removes a bend" {
  tab = open_board("First steps")
  steps.point_at(tab, 13.0, 20.0)
  tab.double_click(css(".board"))
  expect route(tab, 3) == "M8.9 20 L18 25 L38 25 L43 20 L47.1 20"
}

// A double tap that zooms out can leave a bend under the finger, and the browser then reports a
// double click on that. A test's taps never do, so this fires one, which lands at the corner.
test "a double click doesn't remove a bend that wasn't pressed" {
  tab = steps.open_saved("first_steps", "CMD", [(0.0, 0.0)])
  tab.finger_down(css(".board"), 48.0, 6.0)
  tab.finger_up()
  tab.fire_event(css("#trace-1-bend-0"), "dblclick")
  expect route(tab, 2) == "M8.9 17 L0 0 L47.1 17"
}

test "zoomed in, a bend still follows the pointer, and only the bare board pans" {
  tab = open_board("First steps")
  whole = tab.bounding_box(css(".board"))
  tab.click("Zoom in")
  wait(1s)
  zoomed = tab.bounding_box(css(".board"))
  expect zoomed.width.is_near(2.0 * whole.width, 1.0)
  steps.drag(tab, (18.0, 17.0), (20.0, 18.5))
  expect route(tab, 2) == "M8.9 17 L20 18.5 L47.1 17" and tab.bounding_box(css(".board")) == zoomed
  steps.drag(tab, (21.0, 11.0), (23.0, 11.0))
  expect tab.bounding_box(css(".board")).x > zoomed.x
}

test "a bend settles on a level line, unless Alt is held" {
  tab = open_board("First steps")
  steps.drag(tab, (18.0, 25.0), (20.0, 25.2))
  expect route(tab, 3).contains("L20 25 ")
  tab.key_down("alt")
  steps.drag(tab, (20.0, 25.0), (22.0, 25.2))
  expect route(tab, 3).contains("L22 25.2 ")
}

// A's route on the fine-pitch board, with its first bend here.
fn route_through(bend: Str) -> Text { "M6.5 6.65 L{bend} L20.62 12.27 L33.5 12.27" }

test "a bend lines up with a pad that's off the grid, and is still there after a reload" {
  tab = open_own(fine_pitch)
  steps.drag(tab, (15.0, 6.65), (12.0, 6.7))
  expect route(tab, 1) == route_through("12 6.65")
  tab.reload()
  expect route(tab, 1) == route_through("12 6.65")
  steps.drag(tab, (12.0, 6.65), (15.1, 6.8))
  expect route(tab, 1) == route_through("15 6.65")
  expect row(tab, 1)[4..] == ["29.33 mm", "0.0 ps", "Longest"]
  expect row(tab, 2)[2] == "2.33 mm" and row(tab, 2)[6] == "Matched"
  tab.click("Undo")
  expect route(tab, 1) == route_through("12 6.65")
}

test "a bend lines up with either neighbor from 0.2 mm away, and no further" {
  tab = open_own(fine_pitch)
  (to, landed) =
    each(((12.0, 6.5), "12 6.65"), ((12.0, 6.9), "12 6.9"), ((18.0, 9.6), "17.975 9.625"))
  steps.drag(tab, (15.0, 6.65), to)
  expect route(tab, 1) == route_through(landed)
}

test "with Alt, a bend goes on the grid, though its neighbors are off it" {
  tab = open_own(fine_pitch)
  tab.key_down("alt")
  steps.drag(tab, (15.0, 6.65), (12.0, 6.7))
  expect route(tab, 1) == route_through("12 6.7")
}

test "a bend that's dragged back into line leaves the table and the exports as they were" {
  tab = open_own(fine_pitch)
  (lines, files) = (table_lines(tab), exports(tab))
  steps.drag(tab, (12.0, 18.35), (12.0, 16.0))
  expect route(tab, 2) == "M6.5 18.35 L12 16 L33.5 18.35"
  steps.drag(tab, (12.0, 16.0), (25.0, 18.4))
  expect route(tab, 2) == "M6.5 18.35 L25 18.35 L33.5 18.35"
  expect table_lines(tab) == lines and exports(tab) == files
}

test "a new bend lines up as it's pulled out" {
  tab = open_own(fine_pitch)
  steps.drag(tab, (12.0, 18.35), (9.0, 15.8))
  expect route(tab, 2) == "M6.5 18.35 L9.025 15.825 L33.5 18.35"
}

test "between neighbors on the grid, a bend stays on the grid" {
  tab = open_board("First steps")
  steps.drag(tab, (19.5, 3.5), (21.0, 3.6))
  expect tab.is_focused("CLK bend 4, at 21, 3.5")
}
