import test_tabs { css }
import ./steps

with test_tabs

test "the help gives the format, with an example that opens and passes" {
  tab = steps.open_own(example)
  expect steps.verdict(tab) == "The signals arrive together" and tab.value("Clearance") == "0.25"
  tab.click("How it works")
  expect tab.has_text(css(".help"), "trace SDA 6.5,13 33.5,13")
  expect tab.has_text(css(".help"), "fold-spacing, from 0.1 to 2 mm")
}
