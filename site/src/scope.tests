import test_tabs { BrowserTab, css }
import ./rules/files
import ./steps { open_board }

with test_tabs

fn drawn(tab: BrowserTab, signal: Str, kind: Str) -> Text? {
  tab.attribute(css("[data-signal={signal}] .{kind}"), "d")
}

test "each signal steps up at its time, with and without meanders" {
  tab = open_board("Tight squeeze")
  expect tab.texts(css(".scope .time")) == ["last", "−30 ps", "−60 ps", "−90 ps", "−120 ps"]

  // A picosecond is two units here. TX1 is 63.51 ps early, and would be 84.85. TX0 would be 77.89.
  expect drawn(tab, "TX1", "wave.early") == "M36 19 H157 V5 H312"
  expect drawn(tab, "TX1", "ghost") == "M36 19 H114.3 V5 H312"
  expect drawn(tab, "TX0", "wave") == "M36 19 H284 V5 H312"
  expect drawn(tab, "TX0", "ghost") == "M36 19 H128.2 V5 H312"
  expect tab.count(css(".wave.early")) == 1
}

test "the band is as wide as the tolerance, and a signal in it isn't marked" {
  tab = open_board("Memory bus")
  steps.enter(tab, "Fold spacing", "0.52")
  expect tab.count(css(".wave.early")) == 1
  steps.enter(tab, "Tolerance", "30")
  expect tab.attribute(css(".tolerance"), "x") == "224"
    and tab.attribute(css(".tolerance"), "width") == "60"
  expect tab.count(css(".wave.early")) == 0
}

test "a long name has room before the waves, and the times have room between them" {
  tab = steps.open_own(files.strip(120, 120))
  expect drawn(tab, "'ABCDEFGHIJK+'", "wave") == "M92 19 H284 V5 H312"
  expect tab.texts(css(".scope .time")) == ["last", "−600 ps", "−1200 ps"]
}
