import test_tabs { BoundingBox, BrowserTab, css, wait }
import ./rules/files { narrow_bus, sample, strip }
import ./steps { open_own }

with test_tabs

test "on a board of any shape, each name and tag is in the frame, by its end and large enough" {
  set_time_limit(300s)
  (width, height) = each((10, 10), (120, 120), (10, 120), (120, 10))
  tab = open_own(strip(width, height))
  tab.click("Meanders")
  expect tab.texts(css(".pin")) == ["ABCDEFGHIJK+", "ABCDEFGHIJK+", "ABCDEFGHIJK-", "ABCDEFGHIJK-"]
  for (across, down) in [(1280, 800), (360, 740)] {
    tab.resize(across, down)
    wait(1s)
    (frame, board) = (tab.bounding_box(css(".zoomable-frame")), tab.bounding_box(css(".surface")))
    texts = List.filled_by(5, i => tab.bounding_box(css(".labels > g:nth-of-type({i + 1}) text")))
    for i, text in texts {
      expect text.x >= frame.x and text.x + text.width <= frame.x + frame.width
      expect text.y >= frame.y and text.y + text.height <= frame.y + frame.height
      expect 10.0 <= text.height <= 16.0 and not texts[..i].any(other => other.overlaps(text))

      // The ends are the board's four corners, and the tag is for the last.
      x = board.x + board.width * [0.0, 1.0, 0.0, 1.0, 1.0][i]
      y = board.y + board.height * [0.0, 0.0, 1.0, 1.0, 1.0][i]
      expect text.x - 50.0 < x < text.x + text.width + 50.0 and text.y.is_near(y, 60.0)
    }
  }
}

test "a short trace has a tag with its missing length" {
  tab = open_own(sample)
  expect tab.count(css(".tag")) == 0
  tab.click("Meanders")
  expect tab.texts(css(".tag")) == ["−4.00 mm"] and tab.count(css(".in-time")) == 0
  steps.enter(tab, "Tolerance", "30")
  expect tab.count(css(".tag.in-time")) == 1
}

// There are two for each trace, at its start and then at its end.
fn name_boxes(tab: BrowserTab) -> List<BoundingBox> {
  List.filled_by(tab.count(css(".labels .name")), i => {
    tab.bounding_box(css(".labels > g:nth-of-type({i + 1}) rect"))
  })
}

test "the names at close pads read in order, and none is on another or on a route" {
  is_downward = each(false, true)
  tab = open_own(narrow_bus(is_downward))
  tab.resize(1280, 800)
  wait(1s)
  expect tab.texts(css(".pin")) == List.filled_by(22, i => "DQ{i / 2}")
  boxes = name_boxes(tab)

  // A straight path's box has no thickness, so this gives it a pixel on each side.
  routes = List.filled_by(11, n => {
    BoundingBox { x, y, width, height } = tab.bounding_box(css("[data-trace=DQ{n}] .copper"))
    BoundingBox { x: x - 1.0, y: y - 1.0, width: width + 2.0, height: height + 2.0 }
  })

  for i, box in boxes {
    expect not (boxes[..i] + routes).any(other => other.overlaps(box))
    if i < 2 { continue }
    before = boxes[i - 2]
    expect if is_downward {
      before.x + before.width <= box.x
    } else {
      before.y + before.height <= box.y
    }
  }
}

test "a name stays still while a route is dragged under it, and moves aside once that's let go" {
  tab = open_own(sample)
  plate = css(".labels > g:nth-of-type(3) rect")
  (x, y) = (tab.attribute(plate, "x"), tab.attribute(plate, "y"))
  steps.pull(tab, (12.0, 13.0), (6.0, 11.5))
  expect (tab.attribute(plate, "x"), tab.attribute(plate, "y")) == (x, y)
  tab.pointer_up()
  expect steps.route(tab, 2) == "M6.5 13 L6 11.5 L33.5 13"
  expect not tab.bounding_box(plate).overlaps(tab.bounding_box(css("#trace-1")))
}
