// What the page tests do and read, in the trainee's terms.
import json
import test_tabs { BrowserTab, css, open_tab, role, wait }
import ./rules/point { at }

pub const given_boards: List<Text> = ["First steps", "Memory bus", "Tight squeeze"]

// CMD's route on First steps, as it's given and once it's pulled from (14, 17) to (14, 18.5).
pub const cmd_straight = "M8.9 17 L47.1 17"
pub const cmd_bent = "M8.9 17 L14 18.5 L47.1 17"

// SCL's route in files.sample.
pub const scl_as_given = "M6.5 7 L11 7 L14 3 L26 3 L29 7 L33.5 7"

// This waits for the meanders to finish growing.
pub fn open_board(title: Str) -> BrowserTab {
  tab = open_tab("/")
  tab.set_frame_rate(10)
  tab.click(title)
  wait(1.2s)
  tab
}

// Opens saved work, in which one trace has these bends.
pub fn open_saved(exercise: Str, trace: Str, bends: [(F64, F64)]) -> BrowserTab {
  tab = open_tab("/")
  tab.set_frame_rate(10)
  saved = json.encode(bends.map(((x, y)) => at(x, y)))
  tab.store(:local, "design", "\{\"exercise\":\"{exercise}\",\"routes\":\{\"{trace}\":{saved}}}")
  tab.reload()
  wait(1.2s)
  tab
}

pub fn enter(tab: BrowserTab, label: Str, text: Str) {
  tab.type(label, text)
  tab.press("enter")
}

// The cells of the table's row, counting from 1.
pub fn row(tab: BrowserTab, number: Int) -> List<Text> {
  tab.texts(css("tbody tr:nth-of-type({number}) td"))
}

pub fn table_lines(tab: BrowserTab) -> List<Text> {
  List.filled_by(tab.count(css("tbody tr")), i => row(tab, i + 1).join(", "))
}

pub fn verdict(tab: BrowserTab) -> Text { tab.texts(css(".verdict h2")).join("") }

pub fn findings(tab: BrowserTab) -> List<Text> { tab.texts(css(".findings li")) }

// Downloads the CSV, the SVG and the Gerber file.
pub fn exports(tab: BrowserTab) -> List<Text> {
  earlier = tab.downloads().size
  tab.click("Export")
  for format in ["CSV", "SVG", "Gerber"] {
    tab.click(role(:tab, format))
    tab.click("Download")
  }

  tab.click("Close")
  tab.downloads()[earlier..].map(file => file.text())
}

pub fn choose_file(tab: BrowserTab, contents: [u8]) {
  tab.add_file("board.txt", "text/plain", contents)
  tab.type(css("input[type=file]"), "board.txt")
}

// This waits for the meanders to finish growing.
pub fn open_file(tab: BrowserTab, contents: [u8]) {
  choose_file(tab, contents)
  wait(1.2s)
}

// A new tab, in which she has opened this file.
pub fn open_own(text: Str) -> BrowserTab {
  tab = open_tab("/")
  tab.set_frame_rate(10)
  open_file(tab, text)
  tab
}

// The text of the file that "Save this board" downloads.
pub fn save(tab: BrowserTab) -> Text {
  tab.click("Save this board")
  (tab.downloads().last() else panic("a file was saved")).text()
}

// The path data of a trace's copper.
pub fn copper(tab: BrowserTab, name: Str) -> Text {
  tab.attribute(css("[data-trace={name}] .copper"), "d") else panic("a trace has a path")
}

// Moves the pointer to a place on the board, in millimeters.
pub fn point_at(tab: BrowserTab, x: F64, y: F64) { tab.point_at(css(".board"), x, y) }

// The pointer is still down afterward.
pub fn pull(tab: BrowserTab, from: (F64, F64), to: (F64, F64)) {
  point_at(tab, from.0, from.1)
  tab.pointer_down()
  point_at(tab, to.0, to.1)
}

pub fn drag(tab: BrowserTab, from: (F64, F64), to: (F64, F64)) {
  pull(tab, from, to)
  tab.pointer_up()
}

// A trace's corners as they're drawn by hand, in millimeters. Traces count from 1.
pub fn route(tab: BrowserTab, number: Int) -> Text {
  tab.attribute(css(".editing > :nth-child({number}) .route"), "d")
    else panic("a trace has a route")
}

pub fn boards(tab: BrowserTab) -> List<Text> { tab.texts(css("[aria-label=Boards] button")) }

pub fn chosen_board(tab: BrowserTab) -> Text { tab.texts(css("[aria-pressed=true]")).join("") }

// The page shows files.sample as it opens, with the default limits.
pub fn expect_sample(tab: BrowserTab) {
  expect boards(tab) == given_boards + ["My board"] and chosen_board(tab) == "My board"
  expect table_lines(tab) == [
    "SCL, 31.00 mm, 0.00 mm, 0, 31.00 mm, 0.0 ps, Longest",
    "SDA, 27.00 mm, 4.00 mm, 2, 31.00 mm, 0.0 ps, Matched",
  ]
  expect verdict(tab) == "The signals arrive together"
  expect tab.texts(css(".verdict dd")) == ["0.0 ps", "24.0 ps"]
  files = exports(tab)
  expect files[1].contains(`width="40mm" height="22mm" viewBox="0 0 40 22"`)
  expect files[2].contains("%TO.N,SCL*%\nX6500000Y15000000D02*")
}
