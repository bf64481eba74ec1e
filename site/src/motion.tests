import test_tabs { BrowserTab, css, open_tab, wait }
import ./help_dialog
import ./steps { cmd_straight, copper, findings, open_board, row }

with test_tabs

test "meanders grow when the page opens, while the figures are already final" {
  tab = open_tab("/")
  wait(300ms)
  growing = copper(tab, "DQ2")
  expect growing.contains("A") and row(tab, 3)[6] == "Matched"
  wait(1s)
  expect copper(tab, "DQ2") != growing
  expect copper(tab, "DQ2") == copper(open_board("Memory bus"), "DQ2")
}

test "with motion reduced, meanders are fully grown at once" {
  tab = open_board("Memory bus")
  grown = copper(tab, "DQ2")
  tab.set_reduced_motion(true)
  tab.reload()
  expect copper(tab, "DQ2") == grown
}

test "with meanders off, the traces are drawn and measured as they're routed" {
  tab = open_board("First steps")
  tab.click("Meanders")
  expect copper(tab, "CMD") == cmd_straight
  expect row(tab, 2) == ["CMD", "38.20 mm", "0.00 mm", "0", "38.20 mm", "80.3 ps", "13.38 mm short"]
  expect findings(tab)[0] == "CMD is 13.38 mm short, with meanders off."
}

fn arrivals(tab: BrowserTab) -> List<Text> {
  ["CLK", "CMD", "DAT"]
    .filter(name => tab.count(css("[data-trace={name}] .arrived")) == 1)
    .map(name => Text(name))
}

// The signals that have arrived, each time that changes during a race.
fn watch_race(tab: BrowserTab) -> List<List<Text>> {
  var seen: List<List<Text>> = [[]]
  tab.click("Send a signal")
  for _ in 0..50 {
    wait(100ms)
    if seen.last() != arrivals(tab) { seen.push(arrivals(tab)) }
  }

  seen[1..]
}

test "signals arrive together with meanders, and shortest first without" {
  tab = open_board("First steps")
  expect watch_race(tab) == [["CLK", "CMD", "DAT"], []]
  tab.click("Meanders")
  expect watch_race(tab) == [["CMD"], ["CMD", "DAT"], ["CLK", "CMD", "DAT"], []]
}

fn arrival_dot(tab: BrowserTab, name: Str) -> (Text?, Text?) {
  tab.click("Send a signal")
  wait(3.5s)
  dot = css("[data-trace={name}] .arrived")
  (tab.attribute(dot, "cx"), tab.attribute(dot, "cy"))
}

test "an arrival is marked in the middle of a given board's pad, and on the trace's end on hers" {
  tab = open_board("First steps")
  expect arrival_dot(tab, "CMD") == ("47.6", "17")
  steps.open_file(tab, help_dialog.example)
  expect arrival_dot(tab, "SDA") == ("33.5", "13")
}

test "opening another board ends a race" {
  tab = open_board("First steps")
  tab.click("Send a signal")
  wait(1s)
  expect tab.count(css(".lit")) == 3
  tab.click("Memory bus")
  wait(100ms)
  expect tab.count(css(".lit")) == 0
}
