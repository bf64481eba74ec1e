import test_tabs { BrowserTab, css, open_tab, wait }
import ./help_dialog
import ./rules/files { bus, crowded }
import ./steps { open_board, pull, route, row, verdict }

with test_tabs

test "the largest board opens with its meanders, which follow a drag" {
  set_time_limit(300s)
  tab = steps.open_own(crowded())
  expect tab.count(css(".bend")) == 1600 and tab.count(css(".part:not(.part-edge)")) == 300
  expect verdict(tab) == "The signals arrive together"
  pull(tab, (57.6, 102.1), (57.6, 100.0))
  expect row(tab, 1)[6] == "Matched" and row(tab, 16)[6] == "Longest"
  tab.pointer_up()
  expect route(tab, 16).contains("L57.6 100 ")
}

const waiting = "Finding room for the meanders…"

// A new tab, in which she has just opened this file, and the worker hasn't yet answered.
fn just_opened(file: Str) -> BrowserTab {
  tab = open_tab("/")
  tab.set_frame_rate(5)
  steps.choose_file(tab, file)
  wait(50ms)
  tab
}

// The smallest folds have so many places on this board that it's left to a worker.
const slow_board =
  crowded(bends: 8) + "limit clearance 0.1\nlimit fold-spacing 0.1\nlimit trace-width 0.1"

test "a slow board is shown at once, and isn't judged or exported until its meanders are ready" {
  set_time_limit(300s)
  tab = just_opened(slow_board)
  expect verdict(tab) == waiting and row(tab, 1)[3] == "0" and row(tab, 1)[6] == "Waiting"
  expect steps.findings(tab)[0] == "D0 is 0.61 mm short, until its meanders are ready."
  expect tab.count(css(".tag")) == 0
  tab.click("Export")
  expect tab.is_visible("The meanders aren't ready yet.") and tab.is_disabled("Download")
  wait(1s)
  tab.click("Download")
  expect tab.downloads()[0].text().contains("\nD0,arc,")
  tab.click("Close")
  expect verdict(tab) == "The signals arrive together" and row(tab, 1)[6] == "Matched"
}

test "a worker's meanders are never shown on other routes, limits or boards" {
  set_time_limit(300s)
  tab = just_opened(slow_board)
  wait(1s)
  tab.press_in("D15 bend 2, at 4.4, 102.1", "shift+up")
  expect verdict(tab) == waiting and row(tab, 1)[3] == "0"
  wait(1s)
  expect row(tab, 1)[4] == row(tab, 16)[1] and row(tab, 1)[6] == "Matched"
  steps.enter(tab, "Highest fold", "0.5")
  expect verdict(tab) == waiting
  tab.click("Meanders")
  expect steps.findings(tab).has("D0 is 2.18 mm short, with meanders off.")
  tab.click("Meanders")
  tab.click("First steps")
  wait(1.2s)
  expect tab.count(css(".trace")) == 3 and verdict(tab) == "The signals arrive together"
}

test "a close-packed bus is left to the worker, which gives the same answers" {
  set_time_limit(300s)
  (file, missing) = each(
    (bus(0.45, 0.15, 1.6), "6.13 mm short"),
    (bus(0.4, 0.1, 5.0, zigzags: 62), "6.08 mm short"),
  )
  tab = just_opened(file)
  expect verdict(tab) == waiting
  wait(1s)
  expect row(tab, 1)[4] == "164.00 mm"
  expect List.filled_by(15, i => row(tab, i + 2)[6])
    == ["Matched"] + List<Text>.filled(13, missing) + ["Matched"]
}

test "a close-packed bus is left to the worker after an arrow, a drag, a new limit and a reload" {
  set_time_limit(300s)
  tab = steps.open_own(bus(0.45, 0.15, 1.6))
  tab.press_in("D0 bend 1, at 3, 2", "down")
  expect verdict(tab) == waiting
  pull(tab, (3.0, 2.1), (5.0, 3.0))
  expect verdict(tab) == waiting and route(tab, 1) == "M3 27 L5 3 L117 2 L117 27"
  tab.pointer_up()
  steps.enter(tab, "Tolerance", "3")
  expect verdict(tab) == waiting
  tab.reload()
  expect verdict(tab) == waiting
}

test "once a slow board has been rerouted to be quick, its meanders follow a drag again" {
  set_time_limit(300s)
  tab = steps.open_own(bus(0.45, 0.15, 1.6))
  steps.drag(tab, (3.0, 2.0), (3.0, 26.0))
  steps.drag(tab, (117.0, 2.0), (117.0, 26.0))
  wait(1s)
  pull(tab, (3.0, 26.0), (3.0, 25.0))
  expect verdict(tab) == "The signals arrive together" and row(tab, 9)[2] == "3.00 mm"
}

test "a board that's too long for a first try follows a drag, once the worker has found it quick" {
  set_time_limit(300s)
  tab = just_opened(bus(0.8, 0.3, 1.6))
  expect verdict(tab) == waiting
  wait(1s)
  pull(tab, (3.0, 2.0), (3.0, 1.0))
  expect row(tab, 2)[4..] == ["165.00 mm", "0.0 ps", "Matched"]
}

test "a board is saved while it waits, and Undo brings back the worker's last answer at once" {
  set_time_limit(300s)
  tab = steps.open_own(bus(0.45, 0.15, 1.6))
  tab.press_in("D0 bend 1, at 3, 2", "down")
  expect verdict(tab) == waiting
  expect steps.save(tab).contains("\ntrace D0 3,27 3,2.1 117,2 117,27\n")
  expect verdict(tab) == waiting
  tab.click("Undo")
  expect verdict(tab) == "The signals arrive apart"
  expect row(tab, 3)[0] == "D2" and row(tab, 3)[3] == "226" and row(tab, 3)[6] == "6.13 mm short"
}

test "the Meanders switch stays off when a file is opened, and is on again after a reload" {
  tab = open_board("Memory bus")
  tab.click("Meanders")
  steps.open_file(tab, help_dialog.example)
  expect not tab.is_checked("Meanders")
  expect steps.findings(tab) == ["SDA is 4.00 mm short, with meanders off."]
  expect steps.exports(tab)[0].lines()[1..].map(line => Text(line.split(',').list()[1]))
    == List<Text>.filled(6, "line")
  tab.reload()
  expect tab.is_checked("Meanders")
  expect row(tab, 2) == ["SDA", "27.00 mm", "4.00 mm", "2", "31.00 mm", "0.0 ps", "Matched"]
}
