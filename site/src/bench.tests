import test_tabs { BrowserTab, css, open_tab, wait }
import ./help_dialog
import ./rules/exercises { Exercise }
import ./rules/files { bus, crowded }
import ./steps { open_board, pull, route, row, verdict }

with test_tabs

const straight = "M8.9 17 L47.1 17"
const bent = "M8.9 17 L14 18.5 L47.1 17"

test "a drag is one step to undo and redo, and a click is none" {
  tab = open_board("First steps")
  steps.drag(tab, (16.0, 7.0), (16.0, 7.0))
  expect tab.is_disabled("Undo")
  pull(tab, (14.0, 17.0), (15.0, 19.0))
  steps.point_at(tab, 14.0, 18.5)
  tab.pointer_up()
  tab.click("Undo")
  expect route(tab, 2) == straight and tab.is_disabled("Undo")
  tab.press("ctrl+shift+z")
  expect route(tab, 2) == bent and tab.is_disabled("Redo")
}

test "undoing in the middle of a drag abandons the drag too" {
  tab = open_board("First steps")
  steps.drag(tab, (14.0, 17.0), (14.0, 18.5))
  pull(tab, (14.0, 18.5), (15.0, 19.0))
  tab.press("ctrl+z")
  steps.point_at(tab, 16.0, 19.0)
  tab.pointer_up()
  expect route(tab, 2) == straight
}

test "starting over leaves the other boards alone, and can be undone from one of them" {
  tab = open_board("Memory bus")
  expect tab.is_disabled("Start this board over")
  steps.drag(tab, (15.0, 15.0), (18.0, 15.0))
  tab.click("First steps")
  steps.drag(tab, (14.0, 17.0), (14.0, 18.5))
  tab.click("Start this board over")
  expect route(tab, 2) == straight
  tab.click("Memory bus")
  expect route(tab, 3) == "M8.9 17 L13 17 L18 15 L47.1 15"
  tab.click("Undo")
  expect route(tab, 2) == bent
}

test "redoing a step shows it, though it was undone from another board" {
  tab = open_board("First steps")
  tab.press_in("Trace CMD", "enter")
  tab.click("Memory bus")
  tab.click("Undo")
  tab.click("Redo")
  expect route(tab, 2) == "M8.9 17 L28 17 L47.1 17"
}

type Move =
  | open(Exercise)
  | open_elsewhere(Exercise)
  | add_bend_elsewhere
  | add_bend
  | start_over
  | undo
  | redo

type Moves = List<Move> where it.size <= 10

// The first trace's route is different on each board, so it also says which board is open.
test "after any moves, Undo and Redo show the step that they take back or repeat" (moves: Moves) {
  set_time_limit(300s)
  tab = open_tab("/")
  other = open_tab("/")
  tab.click("Meanders")
  other.click("Meanders")
  var done = List<(Text, Text)>(), undone = List<(Text, Text)>()
  for move in [Move.add_bend] + moves + [Move.undo, :redo] {
    before = route(tab, 1)
    match move {
      :open(exercise) => tab.click(exercise.title)
      :open_elsewhere(exercise) => other.click(exercise.title)
      :add_bend_elsewhere => {
        other.press_in(css("#trace-0"), "enter")
        done.clear()
        undone.clear()
      }
      :add_bend | :start_over => {
        if move == :add_bend {
          tab.press_in(css("#trace-0"), "enter")
        } else if tab.is_disabled("Start this board over") {
          continue
        } else {
          tab.click("Start this board over")
        }

        done.push((before, route(tab, 1)))
        undone.clear()
      }
      :undo => {
        step = done.pop() else continue
        tab.click("Undo")
        expect route(tab, 1) == step.0
        undone.push(step)
      }
      :redo => {
        step = undone.pop() else continue
        tab.click("Redo")
        expect route(tab, 1) == step.1
        done.push(step)
      }
    }

    expect tab.is_disabled("Undo") == done.is_empty()
      and tab.is_disabled("Redo") == undone.is_empty()
  }
}

test "the board, its routes and the limits are still there after a reload" {
  tab = open_board("First steps")
  steps.drag(tab, (14.0, 17.0), (14.0, 18.5))
  steps.enter(tab, "Clearance", "0.127")
  tab.reload()
  expect route(tab, 2) == bent and tab.value("Clearance") == "0.127"
}

test "when another tab opens a smaller board, a drag and the history are dropped" {
  tab = open_board("Memory bus")
  steps.drag(tab, (15.0, 15.0), (18.0, 15.0))
  pull(tab, (16.5, 27.5), (17.0, 26.0))
  tab.store(:local, "design", `{"exercise":"first_steps"}`)
  steps.point_at(tab, 18.0, 26.0)
  tab.pointer_up()
  expect route(tab, 2) == straight and tab.is_disabled("Undo")
}

test "starting over can still be undone after another tab has only looked at a board" {
  tab = open_board("First steps")
  tab.press_in("Trace CMD", "enter")
  tab.click("Start this board over")
  _ = open_board("Memory bus")
  expect not tab.is_disabled("Undo")
  tab.click("Undo")
  expect route(tab, 2) == "M8.9 17 L28 17 L47.1 17"
}

test "saved work that's off the board or out of range is ignored" {
  tab = open_tab("/")
  tab.store(:local, "design", `{"exercise":"first_steps","routes":{"CMD":[{"x":-5,"y":0}]}}`)
  tab.store(:local, "limits", `{"clearance":0}`)
  tab.reload()
  expect steps.row(tab, 1)[0] == "DQ0" and tab.value("Clearance") == "0.3"
}

test "a saved bend is ignored past a given board's edge, though a larger board could hold it" {
  tab = steps.open_saved("first_steps", "CMD", [(56.1, 17.0)])
  expect steps.row(tab, 1)[0] == "DQ0"
}

test "a trace that has been zigzagged to over a meter is still measured" {
  tab = open_board("First steps")
  bends = List.filled_by(30, i => "\{\"x\":{if i % 2 == 0 { 2 } else { 54 }}000000,\"y\":17000000}")
  tab.store(
    :local,
    "design",
    "\{\"exercise\":\"first_steps\",\"routes\":\{\"CMD\":[{bends.join(",")}]}}",
  )

  // That's 29 crossings of 52 mm, and 6.9 mm at each end.
  expect steps.row(tab, 2)[..2] == ["CMD", "1521.80 mm"]
  tab.click("Send a signal")
  wait(3.5s)
  expect tab.count(css("[data-trace=CMD] .arrived")) == 1 and tab.count(css(".scope .now")) == 1
}

test "the board can still be edited when the browser's storage is full" {
  tab = open_board("First steps")
  tab.set_storage_full(true)
  tab.focus("Trace CMD")
  tab.press("enter")
  tab.press("down")
  expect route(tab, 2) == "M8.9 17 L28 17.1 L47.1 17"
}

test "the largest board opens with its meanders, which follow a drag" {
  set_time_limit(300s)
  tab = steps.open_own(crowded())
  expect tab.count(css(".bend")) == 1600 and tab.count(css(".part:not(.part-edge)")) == 300
  expect verdict(tab) == "The signals arrive together"
  pull(tab, (57.6, 102.1), (57.6, 100.0))
  expect row(tab, 1)[6] == "Matched" and row(tab, 16)[6] == "Longest"
  tab.pointer_up()
  expect route(tab, 16).contains("L57.6 100 ")
}

const waiting = "Finding room for the meanders…"

// The smallest folds have so many places on this board that it's left to a worker.
fn open_slow_board() -> BrowserTab {
  tab = open_tab("/")
  tab.set_frame_rate(5)
  finest = ["clearance", "fold-spacing", "trace-width"].map(name => "limit {name} 0.1\n")
  steps.choose_file(tab, crowded(bends: 8) + finest.join(""))
  wait(50ms)
  tab
}

test "a slow board is shown at once, and isn't judged or exported until its meanders are ready" {
  set_time_limit(300s)
  tab = open_slow_board()
  expect verdict(tab) == waiting and row(tab, 1)[3] == "0" and row(tab, 1)[6] == "Waiting"
  expect steps.findings(tab)[0] == "D0 is 0.61 mm short, until its meanders are ready."
  expect tab.count(css(".tag")) == 0
  tab.click("Export")
  expect tab.is_visible("The meanders aren't ready yet.") and tab.is_disabled("Download")
  wait(1s)
  tab.click("Download")
  expect tab.downloads()[0].text().contains("\nD0,arc,")
  tab.click("Close")
  expect verdict(tab) == "The signals arrive together" and row(tab, 1)[6] == "Matched"
}

test "a worker's meanders are never shown on other routes, limits or boards" {
  set_time_limit(300s)
  tab = open_slow_board()
  wait(1s)
  tab.press_in("D15 bend 2, at 4.4, 102.1", "shift+up")
  expect verdict(tab) == waiting and row(tab, 1)[3] == "0"
  wait(1s)
  expect row(tab, 1)[4] == row(tab, 16)[1] and row(tab, 1)[6] == "Matched"
  steps.enter(tab, "Highest fold", "0.5")
  expect verdict(tab) == waiting
  tab.click("Meanders")
  expect steps.findings(tab).has("D0 is 2.18 mm short, with meanders off.")
  tab.click("Meanders")
  tab.click("First steps")
  wait(1.2s)
  expect tab.count(css(".trace")) == 3 and verdict(tab) == "The signals arrive together"
}

test "a close-packed bus is left to the worker, which gives the same answers" {
  set_time_limit(300s)
  (file, missing) = each(
    (bus(0.45, 0.15, 1.6), "6.13 mm short"),
    (bus(0.4, 0.1, 5.0, zigzags: 62), "6.08 mm short"),
  )
  tab = open_tab("/")
  tab.set_frame_rate(5)
  steps.choose_file(tab, file)
  wait(50ms)
  expect verdict(tab) == waiting
  wait(1s)
  expect row(tab, 1)[4] == "164.00 mm"
  expect List.filled_by(15, i => row(tab, i + 2)[6])
    == ["Matched"] + List<Text>.filled(13, missing) + ["Matched"]
}

test "a close-packed bus is left to the worker after an arrow, a drag, a new limit and a reload" {
  set_time_limit(300s)
  tab = steps.open_own(bus(0.45, 0.15, 1.6))
  tab.press_in("D0 bend 1, at 3, 2", "down")
  expect verdict(tab) == waiting
  pull(tab, (3.0, 2.1), (5.0, 3.0))
  expect verdict(tab) == waiting and route(tab, 1) == "M3 27 L5 3 L117 2 L117 27"
  tab.pointer_up()
  steps.enter(tab, "Tolerance", "3")
  expect verdict(tab) == waiting
  tab.reload()
  expect verdict(tab) == waiting
}

test "once a slow board has been rerouted to be quick, its meanders follow a drag again" {
  set_time_limit(300s)
  tab = steps.open_own(bus(0.45, 0.15, 1.6))
  steps.drag(tab, (3.0, 2.0), (3.0, 26.0))
  steps.drag(tab, (117.0, 2.0), (117.0, 26.0))
  wait(1s)
  pull(tab, (3.0, 26.0), (3.0, 25.0))
  expect verdict(tab) == "The signals arrive together" and row(tab, 9)[2] == "3.00 mm"
}

test "a board that's too long for a first try follows a drag, once the worker has found it quick" {
  set_time_limit(300s)
  tab = open_tab("/")
  tab.set_frame_rate(5)
  steps.choose_file(tab, bus(0.8, 0.3, 1.6))
  wait(50ms)
  expect verdict(tab) == waiting
  wait(1s)
  pull(tab, (3.0, 2.0), (3.0, 1.0))
  expect row(tab, 2)[4..] == ["165.00 mm", "0.0 ps", "Matched"]
}

test "a board is saved while it waits, and Undo brings back the worker's last answer at once" {
  set_time_limit(300s)
  tab = steps.open_own(bus(0.45, 0.15, 1.6))
  tab.press_in("D0 bend 1, at 3, 2", "down")
  expect verdict(tab) == waiting
  expect steps.save(tab).contains("\ntrace D0 3,27 3,2.1 117,2 117,27\n")
  expect verdict(tab) == waiting
  tab.click("Undo")
  expect verdict(tab) == "The signals arrive apart"
  expect row(tab, 3)[0] == "D2" and row(tab, 3)[3] == "226" and row(tab, 3)[6] == "6.13 mm short"
}

test "the Meanders switch stays off when a file is opened, and is on again after a reload" {
  tab = open_board("Memory bus")
  tab.click("Meanders")
  steps.open_file(tab, help_dialog.example)
  expect not tab.is_checked("Meanders")
  expect steps.findings(tab) == ["SDA is 4.00 mm short, with meanders off."]
  expect steps.exports(tab)[0].lines()[1..].map(line => Text(line.split(',').list()[1]))
    == List<Text>.filled(6, "line")
  tab.reload()
  expect tab.is_checked("Meanders")
  expect row(tab, 2) == ["SDA", "27.00 mm", "4.00 mm", "2", "31.00 mm", "0.0 ps", "Matched"]
}
