import test_tabs { css, open_tab, wait }
import ./rules/exercises { Exercise }
import ./steps { open_board, pull, route }

with test_tabs

const straight = "M8.9 17 L47.1 17"
const bent = "M8.9 17 L14 18.5 L47.1 17"

test "a drag is one step to undo and redo, and a click is none" {
  tab = open_board("First steps")
  steps.drag(tab, (16.0, 7.0), (16.0, 7.0))
  expect tab.is_disabled("Undo")
  pull(tab, (14.0, 17.0), (15.0, 19.0))
  steps.point_at(tab, 14.0, 18.5)
  tab.pointer_up()
  tab.click("Undo")
  expect route(tab, 2) == straight and tab.is_disabled("Undo")
  tab.press("ctrl+shift+z")
  expect route(tab, 2) == bent and tab.is_disabled("Redo")
}

test "undoing in the middle of a drag abandons the drag too" {
  tab = open_board("First steps")
  steps.drag(tab, (14.0, 17.0), (14.0, 18.5))
  pull(tab, (14.0, 18.5), (15.0, 19.0))
  tab.press("ctrl+z")
  steps.point_at(tab, 16.0, 19.0)
  tab.pointer_up()
  expect route(tab, 2) == straight
}

test "starting over leaves the other boards alone, and can be undone from one of them" {
  tab = open_board("Memory bus")
  expect tab.is_disabled("Start this board over")
  steps.drag(tab, (15.0, 15.0), (18.0, 15.0))
  tab.click("First steps")
  steps.drag(tab, (14.0, 17.0), (14.0, 18.5))
  tab.click("Start this board over")
  expect route(tab, 2) == straight
  tab.click("Memory bus")
  expect route(tab, 3) == "M8.9 17 L13 17 L18 15 L47.1 15"
  tab.click("Undo")
  expect route(tab, 2) == bent
}

test "redoing a step shows it, though it was undone from another board" {
  tab = open_board("First steps")
  tab.press_in("Trace CMD", "enter")
  tab.click("Memory bus")
  tab.click("Undo")
  tab.click("Redo")
  expect route(tab, 2) == "M8.9 17 L28 17 L47.1 17"
}

type Move =
  | open(Exercise)
  | open_elsewhere(Exercise)
  | add_bend_elsewhere
  | add_bend
  | start_over
  | undo
  | redo

type Moves = List<Move> where it.size <= 10

// The first trace's route is different on each board, so it also says which board is open.
test "after any moves, Undo and Redo show the step that they take back or repeat" (moves: Moves) {
  set_time_limit(300s)
  tab = open_tab("/")
  other = open_tab("/")
  tab.click("Meanders")
  other.click("Meanders")
  var done = List<(Text, Text)>(), undone = List<(Text, Text)>()
  for move in [Move.add_bend] + moves + [Move.undo, :redo] {
    before = route(tab, 1)
    match move {
      :open(exercise) => tab.click(exercise.title)
      :open_elsewhere(exercise) => other.click(exercise.title)
      :add_bend_elsewhere => {
        other.press_in(css("#trace-0"), "enter")
        done.clear()
        undone.clear()
      }
      :add_bend | :start_over => {
        if move == :add_bend {
          tab.press_in(css("#trace-0"), "enter")
        } else if tab.is_disabled("Start this board over") {
          continue
        } else {
          tab.click("Start this board over")
        }

        done.push((before, route(tab, 1)))
        undone.clear()
      }
      :undo => {
        step = done.pop() else continue
        tab.click("Undo")
        expect route(tab, 1) == step.0
        undone.push(step)
      }
      :redo => {
        step = undone.pop() else continue
        tab.click("Redo")
        expect route(tab, 1) == step.1
        done.push(step)
      }
    }

    expect tab.is_disabled("Undo") == done.is_empty()
      and tab.is_disabled("Redo") == undone.is_empty()
  }
}

test "the board, its routes and the limits are still there after a reload" {
  tab = open_board("First steps")
  steps.drag(tab, (14.0, 17.0), (14.0, 18.5))
  steps.enter(tab, "Clearance", "0.127")
  tab.reload()
  expect route(tab, 2) == bent and tab.value("Clearance") == "0.127"
}

test "when another tab opens a smaller board, a drag and the history are dropped" {
  tab = open_board("Memory bus")
  steps.drag(tab, (15.0, 15.0), (18.0, 15.0))
  pull(tab, (16.5, 27.5), (17.0, 26.0))
  tab.store(:local, "design", `{"exercise":"first_steps"}`)
  steps.point_at(tab, 18.0, 26.0)
  tab.pointer_up()
  expect route(tab, 2) == straight and tab.is_disabled("Undo")
}

test "starting over can still be undone after another tab has only looked at a board" {
  tab = open_board("First steps")
  tab.press_in("Trace CMD", "enter")
  tab.click("Start this board over")
  _ = open_board("Memory bus")
  expect not tab.is_disabled("Undo")
  tab.click("Undo")
  expect route(tab, 2) == "M8.9 17 L28 17 L47.1 17"
}

test "saved work that's off the board or out of range is ignored" {
  tab = open_tab("/")
  tab.store(:local, "design", `{"exercise":"first_steps","routes":{"CMD":[{"x":-5,"y":0}]}}`)
  tab.store(:local, "limits", `{"clearance":0}`)
  tab.reload()
  expect steps.row(tab, 1)[0] == "DQ0" and tab.value("Clearance") == "0.3"
}

test "a saved bend is ignored past a given board's edge, though a larger board could hold it" {
  tab = steps.open_saved("first_steps", "CMD", [(56.1, 17.0)])
  expect steps.row(tab, 1)[0] == "DQ0"
}

test "a trace that has been zigzagged to over a meter is still measured" {
  tab = open_board("First steps")
  bends = List.filled_by(30, i => "\{\"x\":{if i % 2 == 0 { 2 } else { 54 }}000000,\"y\":17000000}")
  tab.store(
    :local,
    "design",
    "\{\"exercise\":\"first_steps\",\"routes\":\{\"CMD\":[{bends.join(",")}]}}",
  )

  // That's 29 crossings of 52 mm, and 6.9 mm at each end.
  expect steps.row(tab, 2)[..2] == ["CMD", "1521.80 mm"]
  tab.click("Send a signal")
  wait(3.5s)
  expect tab.count(css("[data-trace=CMD] .arrived")) == 1 and tab.count(css(".scope .now")) == 1
}

test "the board can still be edited when the browser's storage is full" {
  tab = open_board("First steps")
  tab.set_storage_full(true)
  tab.focus("Trace CMD")
  tab.press("enter")
  tab.press("down")
  expect route(tab, 2) == "M8.9 17 L28 17.1 L47.1 17"
}
