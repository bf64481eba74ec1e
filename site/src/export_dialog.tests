import test_tabs { css, role }
import ./steps { copper, open_board }

with test_tabs

test "the download is the chosen format, and has the copper that's drawn" {
  tab = open_board("First steps")
  tab.focus("DAT bend 2, at 18, 25")
  tab.press("shift+down")
  tab.click("Export")
  expect tab.count(css(".alert")) == 0
  for format in ["CSV", "SVG", "Gerber"] {
    tab.click(role(:tab, format))
    tab.click("Download")
  }

  files = tab.downloads()
  expect files.map(file => file.name) == ["first_steps.csv", "first_steps.svg", "first_steps.gbr"]
  expect files[0].text().contains("\nCLK,line,8.9,14,13,14,4.1,0.25,,,,\n")
  expect files[2].text().contains("\nX18000000Y4000000D01*\n")
  tab.click("Close")
  for name in ["CLK", "CMD", "DAT"] {
    expect files[1].text().contains("id=\"{name}\" d=\"{copper(tab, name)}\"")
  }
}

test "an unfinished board is exported with a warning" {
  tab = open_board("Tight squeeze")
  tab.click("Export")
  expect tab.texts(css(".alert")) == ["Still short: TX1."]
  tab.press("escape")
  steps.enter(tab, "Clearance", "0.6")
  tab.click("Export")
  expect tab.is_visible("Some of the routes break the clearance, and are exported as they are.")
}
