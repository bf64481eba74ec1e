import test_tabs { BrowserTab, css, open_blank_tab, wait }
import ./steps { route }

with test_tabs

// Memory bus, on a phone.
fn open_phone() -> BrowserTab {
  tab = open_blank_tab()
  tab.add_touch_screen()
  tab.resize(390, 800)
  tab.set_frame_rate(10)
  tab.visit("/")
  wait(1.2s)
  tab
}

fn routes(tab: BrowserTab) -> List<Text> {
  List.filled_by(tab.count(css(".route")), i => route(tab, i + 1))
}

fn scale_of(tab: BrowserTab) -> F64 {
  tab.bounding_box(css(".surface")).width / tab.bounding_box(css(".zoomable-frame")).width
}

test "two fingers on copper zoom in, even if the first has pulled it, and change no route" {
  (tab, board) = (open_phone(), css(".board"))
  before = routes(tab)
  tab.finger_down(board, 22.0, 15.0)
  if each(false, true) {
    tab.finger_move(board, 22.0, 17.0)
    expect route(tab, 3).contains("L22 17 ")
  }

  tab.finger_down(board, 34.0, 15.0, finger: 2)
  expect routes(tab) == before
  tab.finger_move(board, 16.0, 17.0)
  tab.finger_move(board, 40.0, 13.0, finger: 2)
  for finger in [1, 2] { tab.finger_up(finger: finger) }
  wait(1s)
  expect scale_of(tab) > 1.8 and routes(tab) == before and tab.is_disabled("Undo")
}

// In pixels from the frame's corner. That stays still while the board moves.
fn slide(tab: BrowserTab, finger: Int, to: (F64, F64)) {
  tab.finger_move(css(".zoomable-frame"), to.0, to.1, finger: finger)
}

// Each finger lands on a bend, a segment or bare board. A millimeter starts as 6.6 pixels.
test "two fingers zoom and pan wherever they land, and nothing is dragged until both have lifted" {
  set_time_limit(300s)
  first = each((18.0, 25.0), (14.0, 17.0), (6.0, 25.0))
  second = each((36.5, 3.5), (40.0, 17.0), (48.0, 6.0))
  (has_pulled, lifted) = each((false, 1), (true, 2))
  (tab, board, pixels) = (open_phone(), css(".board"), 370.0 / 56.0)
  tab.click("First steps")
  before = routes(tab)
  var one = (first.0 * pixels, first.1 * pixels), other = (second.0 * pixels, second.1 * pixels)
  tab.finger_down(board, first.0, first.1)
  if has_pulled {
    one.1 -= 15.0
    slide(tab, 1, one)
  }

  tab.finger_down(board, second.0, second.1, finger: 2)
  (across, down) = ((other.0 - one.0) / 8.0, (other.1 - one.1) / 8.0)
  slide(tab, 1, (one.0 - across, one.1 - down))
  slide(tab, 2, (other.0 + across, other.1 + down))
  expect scale_of(tab).is_near(1.25, 0.02)

  zoomed = tab.bounding_box(board)
  slide(tab, 1, (one.0 - across - 10.0, one.1 - down))
  slide(tab, 2, (other.0 + across - 10.0, other.1 + down))
  expect tab.bounding_box(board).x.is_near(zoomed.x - 10.0, 1.0)

  // One lifts, and comes down again on a trace. Then the other lifts.
  tab.finger_up(finger: lifted)
  tab.finger_down(board, 28.0, 17.0, finger: lifted)
  tab.finger_up(finger: 3 - lifted)
  slide(tab, lifted, (200.0, 60.0))
  expect routes(tab) == before
  tab.finger_up(finger: lifted)
  wait(1s)
  expect routes(tab) == before and tab.is_disabled("Undo")
  expect_one_finger_drags(tab)
}

fn expect_one_finger_drags(tab: BrowserTab) {
  tab.finger_down(css(".board"), 28.0, 17.0)
  tab.finger_move(css(".board"), 28.0, 18.5)
  tab.finger_up()
  expect route(tab, 2) == "M8.9 17 L28 18.5 L47.1 17"
}

test "a third finger drags nothing, even once the other two have lifted" {
  (tab, board) = (open_phone(), css(".board"))
  tab.click("First steps")
  before = routes(tab)
  tab.finger_down(board, 18.0, 25.0)
  tab.finger_move(board, 18.0, 27.0)
  expect route(tab, 3).contains("L18 27 ")
  tab.finger_down(board, 48.0, 6.0, finger: 2)
  tab.finger_down(board, 14.0, 17.0, finger: 3)
  for finger in [1, 2] { tab.finger_up(finger: finger) }
  tab.finger_move(board, 14.0, 19.0, finger: 3)
  tab.finger_up(finger: 3)
  expect routes(tab) == before and tab.is_disabled("Undo")
  expect_one_finger_drags(tab)
}

test "a pinch that the browser cancels changes no route, and one finger can then drag" {
  (tab, board) = (open_phone(), css(".board"))
  tab.click("First steps")
  before = routes(tab)
  tab.finger_down(board, 18.0, 25.0)
  tab.finger_down(board, 40.0, 17.0, finger: 2)
  tab.cancel_touch()
  expect routes(tab) == before and tab.is_disabled("Undo")
  expect_one_finger_drags(tab)
}

test "one finger neither moves nor ends the mouse's drag, and a second abandons it" {
  (tab, board) = (open_phone(), css(".board"))
  tab.click("First steps")
  before = routes(tab)
  steps.pull(tab, (14.0, 17.0), (14.0, 18.5))
  tab.finger_down(board, 38.0, 25.0)
  tab.finger_move(board, 38.0, 28.0)
  tab.finger_up()
  expect routes(tab) == [before[0], steps.cmd_bent, before[2]] and tab.is_disabled("Undo")
  tab.finger_down(board, 38.0, 25.0)
  tab.finger_down(board, 48.0, 6.0, finger: 2)
  tab.pointer_up()
  expect routes(tab) == before and tab.is_disabled("Undo")
}
