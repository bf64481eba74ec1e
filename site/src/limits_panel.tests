import test_tabs { css }
import ./steps { copper, findings, open_board, row, verdict }

with test_tabs

test "lower folds mean more of them" {
  tab = open_board("First steps")

  // A fold of 0.8 mm adds 1.085 mm, so CMD's 13.38 mm takes 13 of them.
  steps.enter(tab, "Highest fold", "0.8")
  expect row(tab, 2)[2..4] == ["13.38 mm", "13"]
  tab.click("Use the defaults")
  expect row(tab, 2)[3] == "5" and tab.value("Highest fold") == "1.6"
}

test "the gap and the width set the folds' radius, unless the clearance is wider than the gap" {
  tab = open_board("First steps")
  note = "Folds are spaced by the clearance, since that is wider."
  steps.enter(tab, "Trace width", "0.127")
  tab.type("Fold spacing slider", "0.6")
  expect copper(tab, "CMD").contains("A0.3635 0.3635") and not tab.is_visible(note)
  expect tab.attribute(css(".traces"), "stroke-width") == "0.127"
  steps.enter(tab, "Clearance", "0.8")
  expect copper(tab, "CMD").contains("A0.46351 0.46351") and tab.is_visible(note)
}

test "a trace that's short but within the tolerance is still reported" {
  tab = open_board("Memory bus")
  steps.enter(tab, "Fold spacing", "0.52")
  steps.enter(tab, "Tolerance", "23")
  expect verdict(tab) == "The signals arrive together"
  expect row(tab, 5)[6] == "3.69 mm short, but in time"
  expect findings(tab) == ["DQ4 has no room for its last 3.69 mm."]
  steps.enter(tab, "Signal delay", "7")
  expect verdict(tab) == "The signals arrive apart" and row(tab, 5)[5] == "25.9 ps"
}

test "raising the clearance shows which routes no longer keep it" {
  tab = open_board("Tight squeeze")
  steps.enter(tab, "Clearance", "0.38")
  expect verdict(tab) == "The routes break the clearance"
  expect findings(tab)[..4] == [
    "TX0 is too close to TX1.",
    "TX0 is too close to U3.",
    "TX1 is too close to TX2.",
    "TX2 is too close to U4.",
  ]
}

test "a number that's out of range is refused, with the range" {
  tab = open_board("First steps")
  before = copper(tab, "CMD")
  steps.enter(tab, "Clearance", "-2")
  expect tab.is_visible("Clearance must be from 0.1 to 1 mm.") and tab.value("Clearance") == "0.3"
  steps.enter(tab, "Clearance", "wide")
  steps.enter(tab, "Highest fold", "")
  expect copper(tab, "CMD") == before and tab.is_disabled("Use the defaults")
}

test "a clearance of 6 mil, which is 0.1524 mm, isn't rounded down" {
  tab = open_board("First steps")
  steps.enter(tab, "Clearance", "0.1524")
  expect tab.value("Clearance") == "0.153"
}

test "DQ4 is matched at fold spacings of 0.47 and 0.5, but no room is found between those" {
  tab = open_board("Memory bus")
  steps.enter(tab, "Fold spacing", "0.47")
  expect row(tab, 5)[3] == "20" and row(tab, 5)[6] == "Matched"
  for (spacing, missing) in [("0.48", "2.87"), ("0.49", "2.94")] {
    steps.enter(tab, "Fold spacing", spacing)
    expect verdict(tab) == "The signals arrive apart"
    expect findings(tab) == ["DQ4 has no room for its last {missing} mm."]
  }

  steps.enter(tab, "Fold spacing", "0.5")
  expect row(tab, 5)[3] == "8" and row(tab, 5)[6] == "Matched"
}
