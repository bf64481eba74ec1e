import test_tabs { BrowserTab, css }
import ./steps { open_board }

with test_tabs

fn drawn(tab: BrowserTab, signal: Str, kind: Str) -> Text? {
  tab.attribute(css("[data-signal={signal}] .{kind}"), "d")
}

test "each signal steps up at its time, with and without meanders" {
  tab = open_board("Memory bus")
  expect tab.texts(css(".scope .time")) == ["last", "−30 ps", "−60 ps", "−90 ps", "−120 ps"]

  // A picosecond is two units here. DQ4 is 27.87 ps early, and would be 93.94.
  expect drawn(tab, "DQ4", "wave.early") == "M36 19 H228.3 V5 H312"
  expect drawn(tab, "DQ4", "ghost") == "M36 19 H96.1 V5 H312"
  expect drawn(tab, "DQ1", "wave") == "M36 19 H284 V5 H312"
  expect drawn(tab, "DQ1", "ghost") == "M36 19 H116 V5 H312"
  expect tab.count(css(".wave.early")) == 1
}

test "the band is as wide as the tolerance, and a signal in it isn't marked" {
  tab = open_board("Memory bus")
  steps.enter(tab, "Tolerance", "30")
  expect tab.attribute(css(".tolerance"), "x") == "224"
    and tab.attribute(css(".tolerance"), "width") == "60"
  expect tab.count(css(".wave.early")) == 0
}
