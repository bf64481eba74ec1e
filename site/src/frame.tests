import test_tabs { BoundingBox, BrowserTab, css, wait }
import ./steps { open_board }

with test_tabs

fn zoomed_in() -> BrowserTab {
  tab = open_board("First steps")
  tab.click("Zoom in")
  wait(1s)
  tab
}

// Where the whole board is drawn, which says how it's zoomed and panned.
fn view_of(tab: BrowserTab) -> BoundingBox { tab.bounding_box(css(".board")) }

// In millimeters. It's none if the focus isn't on a bend.
fn focused_bend(tab: BrowserTab) -> (F64, F64)? {
  if tab.count(css(".bend:focus")) == 0 { return none }
  (x, y) =
    (try tab.attribute(css(".bend:focus"), "cx"), try tab.attribute(css(".bend:focus"), "cy"))
  (try x.to_float(), try y.to_float())
}

// Whether all of the board that's within `reach` millimeters of a place is in the frame. Layout
// rounds the board's edge by a fraction of a pixel.
fn shows(tab: BrowserTab, drawn: BoundingBox, place: (F64, F64), reach: F64) -> Bool {
  (frame, pixels) = (tab.bounding_box(css(".zoomable-frame")), drawn.width / 56.0)
  drawn.x + max((place.0 - reach) * pixels, 1.0) >= frame.x
    and drawn.y + max((place.1 - reach) * pixels, 1.0) >= frame.y
    and drawn.x + min((place.0 + reach) * pixels, drawn.width - 1.0) <= frame.x + frame.width
    and drawn.y + min((place.1 + reach) * pixels, drawn.height - 1.0) <= frame.y + frame.height
}

// A selected handle's radius is 0.53 mm, with its outline.
fn shows_bend(tab: BrowserTab) -> Bool {
  shows(tab, view_of(tab), focused_bend(tab) else return false, 0.53)
}

test "the view follows a bend that's reached by Tab, and then nudged" {
  tab = zoomed_in()
  zoomed = view_of(tab)
  tab.focus("Trace CLK")
  for _ in 0..4 { tab.press("tab") }
  expect tab.is_focused("CLK bend 4, at 19.5, 3.5") and shows_bend(tab)
  for _ in 0..30 {
    tab.press("shift+right")
    expect shows_bend(tab) and view_of(tab).width.is_near(zoomed.width, 0.01)
  }

  expect tab.is_focused("CLK bend 4, at 49.5, 3.5")
}

test "a drag doesn't move the view, and the view stays where it's panned to" {
  tab = zoomed_in()
  zoomed = view_of(tab)
  steps.drag(tab, (16.0, 11.0), (17.0, 12.0))
  expect tab.is_focused("CLK bend 2, at 17, 12") and view_of(tab) == zoomed
  steps.pull(tab, (30.0, 14.5), (20.0, 14.5))
  wait(1s)
  tab.pointer_up()
  wait(1s)
  expect view_of(tab).x.is_near(zoomed.x - zoomed.width * 10.0 / 56.0, 1.0)
  expect not tab.bounding_box("CLK bend 2, at 17, 12")
    .overlaps(tab.bounding_box(css(".zoomable-frame")))
}

test "each board opens with all of it in view" {
  tab = zoomed_in()
  tab.click("Memory bus")
  expect view_of(tab).width.is_near(tab.bounding_box(css(".zoomable-frame")).width, 0.01)
}
