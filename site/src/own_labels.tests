import test_tabs { css, wait }
import ./rules/files { sample, strip }
import ./steps { open_own }

with test_tabs

test "on a board of any shape, each name and tag is in the frame, by its end and large enough" {
  set_time_limit(300s)
  (width, height) = each((10, 10), (120, 120), (10, 120), (120, 10))
  tab = open_own(strip(width, height))
  tab.click("Meanders")
  expect tab.texts(css(".pin")) == ["ABCDEFGHIJK+", "ABCDEFGHIJK+", "ABCDEFGHIJK-", "ABCDEFGHIJK-"]
  for (across, down) in [(1280, 800), (360, 740)] {
    tab.resize(across, down)
    wait(1s)
    (frame, board) = (tab.bounding_box(css(".zoomable-frame")), tab.bounding_box(css(".surface")))
    texts = List.filled_by(5, i => tab.bounding_box(css(".labels > g:nth-of-type({i + 1}) text")))
    for i, text in texts {
      expect text.x >= frame.x and text.x + text.width <= frame.x + frame.width
      expect text.y >= frame.y and text.y + text.height <= frame.y + frame.height
      expect 10.0 <= text.height <= 16.0 and not texts[..i].any(other => other.overlaps(text))

      // The ends are the board's four corners, and the tag is for the last.
      x = board.x + board.width * [0.0, 1.0, 0.0, 1.0, 1.0][i]
      y = board.y + board.height * [0.0, 0.0, 1.0, 1.0, 1.0][i]
      expect text.x - 50.0 < x < text.x + text.width + 50.0 and text.y.is_near(y, 60.0)
    }
  }
}

test "a short trace has a tag with its missing length" {
  tab = open_own(sample)
  expect tab.count(css(".tag")) == 0
  tab.click("Meanders")
  expect tab.texts(css(".tag")) == ["−4.00 mm"] and tab.count(css(".in-time")) == 0
  steps.enter(tab, "Tolerance", "30")
  expect tab.count(css(".tag.in-time")) == 1
}
