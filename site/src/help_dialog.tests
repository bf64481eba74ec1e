import test_tabs { css }
import ./steps

with test_tabs

test "the help gives the format, with an example that opens and passes" {
  tab = steps.open_own(example)
  expect steps.verdict(tab) == "The signals arrive together" and tab.value("Clearance") == "0.25"
  tab.click("How it works")
  expect tab.has_text(css(".help"), "trace SDA 6.5,13 33.5,13")
  expect tab.has_text(css(".help"), "fold-spacing, from 0.1 to 2 mm")
}

test "the example gives the figures that README.md walks through" {
  tab = steps.open_own(example)
  expect steps.table_lines(tab) == [
    "SCL, 31.00 mm, 0.00 mm, 0, 31.00 mm, 0.0 ps, Longest",
    "SDA, 27.00 mm, 4.00 mm, 2, 31.00 mm, 0.0 ps, Matched",
  ]
  tab.click("Meanders")
  expect steps.row(tab, 2)[5..] == ["24.0 ps", "4.00 mm short"]
  tab.click("Meanders")
  steps.enter(tab, "Highest fold", "0.2")
  expect steps.findings(tab) == ["SDA has no room for its last 1.59 mm."]
  steps.enter(tab, "Highest fold", "0.8")
  expect steps.row(tab, 2)[3] == "4" and steps.row(tab, 2)[6] == "Matched"
}
