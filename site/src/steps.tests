// What the page tests do and read, in the trainee's terms.
import test_tabs { BrowserTab, css, open_tab }

pub fn open_board(title: Str) -> BrowserTab {
  tab = open_tab("/")
  tab.click(title)
  tab
}

pub fn enter(tab: BrowserTab, label: Str, text: Str) {
  tab.type(label, text)
  tab.press("enter")
}

// The cells of the table's row, counting from 1.
pub fn row(tab: BrowserTab, number: Int) -> List<Text> {
  tab.texts(css("tbody tr:nth-of-type({number}) td"))
}

pub fn verdict(tab: BrowserTab) -> Text { tab.texts(css(".verdict h2")).join("") }

pub fn findings(tab: BrowserTab) -> List<Text> { tab.texts(css(".findings li")) }

// The path data of a trace's copper.
pub fn copper(tab: BrowserTab, name: Str) -> Text {
  tab.attribute(css("[data-trace={name}] .copper"), "d") else panic("a trace has a path")
}
