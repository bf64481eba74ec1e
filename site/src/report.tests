import test_tabs { css, open_tab }
import ./steps { row }

with test_tabs

test "the table gives each trace's lengths" {
  tab = open_tab("/")
  tab.click("First steps")

  // CLK has 33.2 mm of straight and 13 mm of diagonal, which is 18.385 mm long. DAT has 28.2
  // and 10.
  expect row(tab, 1) == ["CLK", "51.58 mm", "0.00 mm", "0", "51.58 mm", "0.0 ps", "Longest"]
  expect row(tab, 2) == ["CMD", "38.20 mm", "13.38 mm", "5", "51.58 mm", "0.0 ps", "Matched"]
  expect row(tab, 3) == ["DAT", "42.34 mm", "9.24 mm", "4", "51.58 mm", "0.0 ps", "Matched"]
  expect tab.texts(css(".verdict h2")) == ["The signals arrive together"]
  expect tab.texts(css(".verdict dd")) == ["0.0 ps", "80.3 ps"]
}

test "a trace without room is reported with its missing length" {
  tab = open_tab("/")

  // DQ4 is routed 39.03 mm and DQ0 54.69 mm. Each missing millimeter is 6 ps.
  expect row(tab, 5)
    == ["DQ4", "39.03 mm", "11.01 mm", "29", "50.04 mm", "27.9 ps", "4.65 mm short"]
  expect tab.texts(css(".verdict h2")) == ["The signals arrive apart"]
  expect tab.texts(css(".verdict dd")) == ["27.9 ps", "93.9 ps"]
  expect tab.texts(css(".findings li")) == ["DQ4 has no room for its last 4.65 mm."]
}
