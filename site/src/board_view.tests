import test_tabs { BrowserTab, css, wait }
import ./rules/files
import ./steps { copper, open_board }

with test_tabs

fn attributes(tab: BrowserTab, target: Str, names: [Str]) -> List<Text> {
  names.map(name => tab.attribute(target, name) else "missing")
}

test "a part is drawn where it is, at its size" {
  tab = open_board("First steps")
  expect tab.attribute(css(".part-capacitor"), "transform") == "translate(28 21)"
  expect attributes(tab, css(".part-capacitor .tin"), ["x", "y", "width", "height"])
    == ["-1.6", "-0.8", "3.2", "1.6"]
}

test "a handle is drawn on its bend, and a tag beside its trace's end" {
  tab = open_board("Memory bus")
  expect attributes(tab, "DQ5 bend 2, at 16.5, 27.5", ["cx", "cy"]) == ["16.5", "27.5"]
  tab.click("Tight squeeze")
  expect tab.attribute(css(".tag"), "transform") == "translate(47.1 14)"
}

test "the dark margins are as wide as the clearance" {
  tab = open_board("First steps")
  steps.enter(tab, "Clearance", "0.5")
  expect attributes(tab, css(".clearances > :last-child"), ["d", "stroke-width"])
    == [copper(tab, "DAT"), "1.25"]
  expect tab.attribute(css(".clearances > [d='M19.5 14.5 Z']"), "stroke-width") == "1.8"
}

test "the bright copper is a trace's own folds" {
  tab = open_board("First steps")
  expect tab.attribute(css("[data-trace=CLK] .meanders"), "d") == ""
  bright = attributes(tab, css("[data-trace=CMD] .meanders"), ["d"])[0]
  expect copper(tab, "CMD") == "M8.9 17 L{bright[1..]} L47.1 17"
}

test "at the end of a race, the signal has gone the longest trace's length" {
  tab = open_board("First steps")
  tab.click("Send a signal")
  wait(3.5s)
  expect attributes(tab, css("[data-trace=CMD] .lit"), ["stroke-dasharray"])[0]
    .starts_with("51.584")
  expect attributes(tab, css("[data-trace=CMD] .front"), ["stroke-dashoffset"])[0]
    .starts_with("-51.584")
  expect tab.attribute(css(".scope .now"), "x1") == "284"
}

test "a small part's details stay inside it, and a pad is drawn over a chip" {
  small = "capacitor C2 20 20 0.6 0.3\ncrystal Y1 24 20 0.3 0.6\nchip U3 6 7 3 3"
  tab = steps.open_own(files.sample_with(4, small))
  expect attributes(tab, css(".part-capacitor .body"), ["width", "height"]) == ["0.4", "0.3"]
  expect attributes(tab, css(".part-crystal .tin"), ["width", "height"]) == ["0.24", "0.54"]
  expect tab.count(css(".part-pad ~ .part-chip")) == 0 and tab.count(css(".part-chip")) == 3
}
