import test_tabs { css, open_tab }
import ./rules/files { sample_with, side_by_side }
import ./steps { findings, open_own, open_saved, row, table_lines, verdict }

with test_tabs

test "the table gives each trace's lengths" {
  tab = open_tab("/")
  tab.click("First steps")

  // CLK has 33.2 mm of straight and 13 mm of diagonal, which is 18.385 mm long. DAT has 28.2
  // and 10.
  expect row(tab, 1) == ["CLK", "51.58 mm", "0.00 mm", "0", "51.58 mm", "0.0 ps", "Longest"]
  expect row(tab, 2) == ["CMD", "38.20 mm", "13.38 mm", "5", "51.58 mm", "0.0 ps", "Matched"]
  expect row(tab, 3) == ["DAT", "42.34 mm", "9.24 mm", "4", "51.58 mm", "0.0 ps", "Matched"]
  expect tab.texts(css(".verdict h2")) == ["The signals arrive together"]
  expect tab.texts(css(".verdict dd")) == ["0.0 ps", "80.3 ps"]
}

test "the memory bus opens with every trace matched" {
  tab = open_tab("/")
  expect row(tab, 5) == ["DQ4", "39.03 mm", "15.66 mm", "7", "54.69 mm", "0.0 ps", "Matched"]
  for number in 2..=6 {
    expect row(tab, number)[4..] == ["54.69 mm", "0.0 ps", "Matched"]
  }

  expect tab.texts(css(".verdict h2")) == ["The signals arrive together"]
  expect tab.texts(css(".verdict dd")) == ["0.0 ps", "93.9 ps"]
}

test "a trace without room is reported with its missing length" {
  tab = open_tab("/")
  tab.click("Tight squeeze")

  // TX1 is routed 38.20 mm and TX3 52.34 mm. Each missing millimeter is 6 ps.
  expect row(tab, 2) == ["TX1", "38.20 mm", "3.56 mm", "2", "41.76 mm", "63.5 ps", "10.58 mm short"]
  expect tab.texts(css(".verdict h2")) == ["The signals arrive apart"]
  expect tab.texts(css(".verdict dd")) == ["63.5 ps", "84.9 ps"]
  expect tab.texts(css(".findings li")) == ["TX1 has no room for its last 10.58 mm."]
}

test "the two harder boards open with these folds" {
  tab = open_tab("/")
  expect table_lines(tab) == [
    "DQ0, 54.69 mm, 0.00 mm, 0, 54.69 mm, 0.0 ps, Longest",
    "DQ1, 40.69 mm, 14.00 mm, 6, 54.69 mm, 0.0 ps, Matched",
    "DQ2, 39.03 mm, 15.66 mm, 6, 54.69 mm, 0.0 ps, Matched",
    "DQ3, 40.11 mm, 14.58 mm, 6, 54.69 mm, 0.0 ps, Matched",
    "DQ4, 39.03 mm, 15.66 mm, 7, 54.69 mm, 0.0 ps, Matched",
    "DQ5, 42.76 mm, 11.93 mm, 5, 54.69 mm, 0.0 ps, Matched",
  ]
  tab.click("Tight squeeze")
  expect table_lines(tab) == [
    "TX0, 39.36 mm, 12.98 mm, 6, 52.34 mm, 0.0 ps, Matched",
    "TX1, 38.20 mm, 3.56 mm, 2, 41.76 mm, 63.5 ps, 10.58 mm short",
    "TX2, 39.36 mm, 12.98 mm, 6, 52.34 mm, 0.0 ps, Matched",
    "TX3, 52.34 mm, 0.00 mm, 0, 52.34 mm, 0.0 ps, Longest",
  ]
}

test "with DQ0 just under 50 mm, DQ4 has a few tall folds" {
  tab = open_saved("memory_bus", "DQ0", [
    (10.5, 13.0), (11.5, 12.0), (11.5, 6.5), (15.0, 3.0), (39.5, 3.0), (41.5, 4.0), (44.5, 10.0),
    (45.5, 11.0),
  ])
  for number in 2..=6 {
    expect row(tab, number)[4..] == ["49.92 mm", "0.0 ps", "Matched"]
  }

  expect row(tab, 5)[..4] == ["DQ4", "39.03 mm", "10.89 mm", "5"]
}

test "with DQ0 shorter still, DQ4 has fewer" {
  tab = open_saved("memory_bus", "DQ0", [
    (10.5, 13.0), (14.5, 4.4), (16.0, 3.0), (39.5, 3.0), (41.0, 4.0), (45.5, 11.0),
  ])
  for number in 2..=6 {
    expect row(tab, number)[4..] == ["48.36 mm", "0.0 ps", "Matched"]
  }

  expect row(tab, 5)[..4] == ["DQ4", "39.03 mm", "9.33 mm", "4"]
}

test "the table can be sorted by the routed length, and each row keeps its own result" {
  tab = open_tab("/")
  tab.click("Tight squeeze")
  tab.click("Routed")
  sorted = List.filled_by(4, i => row(tab, i + 1))
  expect sorted.map(cells => cells[0]) == ["TX1", "TX0", "TX2", "TX3"]
  expect sorted.map(cells => cells[6]) == ["10.58 mm short", "Matched", "Matched", "Longest"]
}

test "a finding names a pad after its trace" {
  tab = open_own(sample_with(10, "trace SCL 6.5,7 6.5,12.5 12,12 33.5,7"))
  expect findings(tab).has("SCL is too close to SDA's pad.")
}

test "pads that overlap open and save, but they're marked, the board fails and Export warns" {
  tab = open_own(side_by_side(7.9))
  expect verdict(tab) == "The routes break the clearance"
  expect findings(tab) == ["A's pad is too close to B's pad."]
  expect [row(tab, 1)[4], row(tab, 2)[4]] == ["28.00 mm", "28.00 mm"]
  expect tab.count(css(".hit")) == 2 and tab.attribute(css(".clash"), "d") == ""
  for y in ["6", "7.9"] {
    expect tab.count(css(".hit[transform='translate(6 {y})']")) == 1
  }

  expect steps.save(tab).contains("\npad B 6 7.9 2 2\n")
  tab.click("Export")
  expect tab.is_visible("Some of the routes break the clearance, and are exported as they are.")
}

test "pads that are 0.2 mm apart fail until she enters that clearance" {
  tab = open_own(side_by_side(8.2))
  expect findings(tab) == ["A's pad is too close to B's pad."]
  steps.enter(tab, "Clearance", "0.2")
  expect verdict(tab) == "The signals arrive together" and tab.count(css(".hit")) == 0
}
