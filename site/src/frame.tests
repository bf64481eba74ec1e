import test_tabs { BoundingBox, BrowserTab, css, open_tab, wait }
import ./rules/files { strip, tall }
import ./steps { open_board }

with test_tabs

fn zoomed_in() -> BrowserTab {
  tab = open_board("First steps")
  tab.click("Zoom in")
  wait(1s)
  tab
}

fn frame_of(tab: BrowserTab) -> BoundingBox { tab.bounding_box(css(".zoomable-frame")) }

// Where the whole board is drawn, which says how it's zoomed and panned. It's measured from the
// frame's corner, since a test's pointer scrolls the page.
fn view_of(tab: BrowserTab) -> BoundingBox {
  (drawn, frame) = (tab.bounding_box(css(".board")), frame_of(tab))
  BoundingBox { ..drawn, x: (drawn.x - frame.x).round_to(2), y: (drawn.y - frame.y).round_to(2) }
}

// In millimeters. It's none if the focus isn't on a bend.
fn focused_bend(tab: BrowserTab) -> (F64, F64)? {
  if tab.count(css(".bend:focus")) == 0 { return none }
  (x, y) =
    (try tab.attribute(css(".bend:focus"), "cx"), try tab.attribute(css(".bend:focus"), "cy"))
  (try x.to_float(), try y.to_float())
}

// Whether all of the board that's within `reach` millimeters of a place is in the frame. Layout
// rounds the board's edge by a fraction of a pixel.
fn shows(tab: BrowserTab, drawn: BoundingBox, place: (F64, F64), reach: F64) -> Bool {
  (frame, pixels) = (frame_of(tab), drawn.width / 56.0)
  drawn.x + max((place.0 - reach) * pixels, 1.0) >= 0.0
    and drawn.y + max((place.1 - reach) * pixels, 1.0) >= 0.0
    and drawn.x + min((place.0 + reach) * pixels, drawn.width - 1.0) <= frame.width
    and drawn.y + min((place.1 + reach) * pixels, drawn.height - 1.0) <= frame.height
}

// A selected handle's radius is 0.53 mm, with its stroke.
fn shows_bend(tab: BrowserTab) -> Bool {
  shows(tab, view_of(tab), focused_bend(tab) else return false, 0.53)
}

test "the view follows a bend that's reached by Tab, and then nudged" {
  tab = zoomed_in()
  zoomed = view_of(tab)
  tab.focus("Trace CLK")
  for _ in 0..4 { tab.press("tab") }
  expect tab.is_focused("CLK bend 4, at 19.5, 3.5") and shows_bend(tab)
  for _ in 0..30 {
    tab.press("shift+right")
    expect shows_bend(tab) and view_of(tab).width.is_near(zoomed.width, 0.01)
  }

  expect tab.is_focused("CLK bend 4, at 49.5, 3.5")
}

test "a drag doesn't move the view, and the view stays where it's panned to" {
  tab = zoomed_in()
  zoomed = view_of(tab)
  steps.drag(tab, (16.0, 11.0), (17.0, 12.0))
  expect tab.is_focused("CLK bend 2, at 17, 12") and view_of(tab) == zoomed
  steps.pull(tab, (30.0, 14.5), (20.0, 14.5))
  wait(1s)
  tab.pointer_up()
  wait(1s)
  expect view_of(tab).x.is_near(zoomed.x - zoomed.width * 10.0 / 56.0, 1.0)
  expect not tab.bounding_box("CLK bend 2, at 17, 12").overlaps(frame_of(tab))
}

test "each board opens with all of it in view" {
  tab = zoomed_in()
  tab.click("Memory bus")
  expect view_of(tab).width.is_near(frame_of(tab).width, 0.01)
}

test "Tab shows every bend in turn, at any zoom, and so does Shift and Tab" {
  set_time_limit(300s)
  tab = open_board("Tight squeeze")
  for _ in 0..each(1, 3) { tab.click("Zoom in") }
  tab.focus("Trace TX0")
  var reached = 0
  for key in List.filled(19, "tab") + List.filled(19, "shift+tab") {
    tab.press(key)
    if focused_bend(tab) is none { continue }
    expect shows_bend(tab)
    reached += 1
  }

  expect reached == 31
}

type Way = left | right | up | down
type Move = next | previous | nudge(Way) | enter | add_by_button | zoom_in | scroll(Way) | drag(Way)
type Moves = List<Move> where it.size <= 6

table offset(way: Way) -> (F64, F64) {
  :left  => (-1.0, 0.0)
  :right => (1.0, 0.0)
  :up    => (0.0, -1.0)
  :down  => (0.0, 1.0)
}

test "after any moves, the view has followed the keys, and nothing else" (moves: Moves) {
  set_time_limit(300s)
  tab = open_tab("/")
  tab.set_frame_rate(5)
  tab.click("Meanders")
  tab.click("Zoom in")
  tab.focus("Trace DQ1")
  for move in [Move.next] + moves {
    before = view_of(tab)
    match move {
      :next => tab.press("tab")
      :previous => tab.press("shift+tab")
      :nudge(way) => tab.press("shift+{way.name}")
      :enter => tab.press("enter")
      :add_by_button => tab.click("Add a bend")
      :zoom_in => {
        tab.press("+")
        continue
      }
      :scroll(way) => {
        tab.scroll_by(css(".zoomable-frame"), 300.0 * offset(way).0, 150.0 * offset(way).1)
        continue
      }
      :drag(way) => {
        (x, y) = focused_bend(tab) else continue
        if not shows(tab, before, (x, y), 0.1) { continue }

        // This is 18 pixels, which may leave the frame but not the window.
        far = 18.0 * 56.0 / before.width
        steps.drag(tab, (x, y), (x + far * offset(way).0, y + far * offset(way).1))
        expect view_of(tab) == before
        continue
      }
    }

    expect view_of(tab).width.is_near(before.width, 0.01)
    bend = focused_bend(tab) else continue
    expect shows_bend(tab)
    if shows(tab, before, bend, 1.0) { expect view_of(tab) == before }
  }
}

test "she can pan away from a selected bend, and leave the window and come back" {
  tab = zoomed_in()
  tab.focus("CLK bend 4, at 19.5, 3.5")
  tab.scroll_by(css(".zoomable-frame"), 0.0, 300.0)
  wait(1s)
  panned = view_of(tab)
  expect focused_bend(tab) == (19.5, 3.5) and not shows_bend(tab)
  tab.hide()
  tab.show()
  tab.fire_event(css(".bend.selected"), "focus")
  expect view_of(tab) == panned
}

test "a bend in a corner of the board is shown as far as the edges allow" {
  tab = steps.open_saved("first_steps", "CMD", [(0.0, 0.0), (56.0, 30.0)])
  tab.resize(390, 800)
  tab.click("Zoom in")
  tab.focus("Trace CMD")
  tab.press("tab")
  expect view_of(tab).x.is_near(0.0, 1.0) and view_of(tab).y.is_near(0.0, 1.0)
  tab.press("tab")
  (drawn, frame) = (view_of(tab), frame_of(tab))
  expect drawn.x.is_near(-frame.width, 1.0) and drawn.y.is_near(-frame.height, 1.0)
}

test "pressing a bend at the frame's edge doesn't move the view, nor does a key during its drag" {
  tab = zoomed_in()
  zoomed = view_of(tab)
  tab.focus("Trace CLK")
  steps.pull(tab, (16.0, 11.0), (14.2, 11.0))
  for key in ["left", "enter", "tab", "tab", "tab"] { tab.press(key) }
  tab.pointer_up()
  expect tab.is_focused("CLK bend 2, at 14.2, 11") and view_of(tab) == zoomed
  tab.press_in("Trace CMD", "tab")
  steps.drag(tab, (14.2, 11.0), (14.2, 11.0))
  expect tab.is_focused("CLK bend 2, at 14.2, 11") and view_of(tab) == zoomed
}

fn is_inside(inner: BoundingBox, outer: BoundingBox) -> Bool {
  inner.x >= outer.x - 0.5
    and inner.y >= outer.y - 0.5
    and inner.x + inner.width <= outer.x + outer.width + 0.5
    and inner.y + inner.height <= outer.y + outer.height + 0.5
}

test "her whole board fits the frame and the window, with handles of the usual size" {
  set_time_limit(300s)
  (width, height) = each((10, 10), (120, 120), (10, 120), (120, 10))
  tab = open_board("First steps")
  for (across, down) in [(1280, 800), (360, 740)] {
    tab.resize(across, down)
    tab.click("First steps")
    usual = tab.bounding_box(css("#trace-0-bend-2")).width
    tab.click("Zoom in")
    steps.open_file(tab, strip(width, height))
    (drawn, frame) = (tab.bounding_box(css(".surface")), frame_of(tab))
    expect is_inside(drawn, frame) and frame.height < 0.7 * F64(down)
    expect drawn.width.is_near(frame.width, 1.0) or drawn.height.is_near(frame.height, 1.0)
    expect (drawn.width / drawn.height * F64(height) / F64(width)).is_near(1.0, 0.01)
    expect 0.95 * usual <= tab.bounding_box(css("#trace-0-bend-2")).width <= 14.0
    expect not tab.overflows_horizontally(css("html"))
  }
}

test "a finger can take a bend from beside a narrow board" {
  tab = steps.open_own(tall)
  tab.resize(360, 740)
  wait(1s)
  tab.finger_down(css(".board"), 12.5, 62.5)
  tab.finger_move(css(".board"), 10.5, 70.0)
  tab.finger_up()
  expect steps.route(tab, 2) == "M8.255 10 L6.3 70 L8.255 115"
}

test "the view follows the keys on a board of any shape, at any zoom" {
  set_time_limit(300s)
  (width, height) = each((10, 10), (120, 120), (10, 120), (120, 10))
  tab = steps.open_own(strip(width, height))
  while not tab.is_disabled("Zoom in") {
    tab.click("Zoom in")
    wait(1s)
    tab.focus(css("#trace-0"))
    for _ in 0..3 {
      tab.press("tab")
      expect tab.bounding_box(css(".bend:focus")).overlaps(frame_of(tab))
    }

    for key in ["shift+left", "shift+up"] {
      tab.press(key)
      expect is_inside(tab.bounding_box(css(".bend:focus")), frame_of(tab))
    }

    for _ in 0..2 { tab.click("Undo") }
  }

  // That's as close as a given board lets her get.
  expect view_of(tab).width / F64(width) > 0.99 * 6.0 * frame_of(tab).width / 56.0
}
