import test_tabs { css, open_tab }
import ./rules/exercises { Exercise }
import ./rules/files { sample, tall }
import ./steps {
  boards, chosen_board, cmd_bent, cmd_straight, given_boards, open_board, open_file, open_own, pull,
  route, scl_as_given,
}

with test_tabs

test "a drag is one step to undo and redo, and a click is none" {
  tab = open_board("First steps")
  steps.drag(tab, (16.0, 7.0), (16.0, 7.0))
  expect tab.is_disabled("Undo")
  pull(tab, (14.0, 17.0), (15.0, 19.0))
  steps.point_at(tab, 14.0, 18.5)
  tab.pointer_up()
  tab.click("Undo")
  expect route(tab, 2) == cmd_straight and tab.is_disabled("Undo")
  tab.press("ctrl+shift+z")
  expect route(tab, 2) == cmd_bent and tab.is_disabled("Redo")
}

test "undoing in the middle of a drag abandons the drag too" {
  tab = open_board("First steps")
  steps.drag(tab, (14.0, 17.0), (14.0, 18.5))
  pull(tab, (14.0, 18.5), (15.0, 19.0))
  tab.press("ctrl+z")
  steps.point_at(tab, 16.0, 19.0)
  tab.pointer_up()
  expect route(tab, 2) == cmd_straight
}

test "starting over leaves the other boards alone, and can be undone from one of them" {
  tab = open_board("Memory bus")
  expect tab.is_disabled("Start this board over")
  steps.drag(tab, (15.0, 15.0), (18.0, 15.0))
  tab.click("First steps")
  steps.drag(tab, (14.0, 17.0), (14.0, 18.5))
  tab.click("Start this board over")
  expect route(tab, 2) == cmd_straight
  tab.click("Memory bus")
  expect route(tab, 3) == "M8.9 17 L13 17 L18 15 L47.1 15"
  tab.click("Undo")
  expect route(tab, 2) == cmd_bent
}

test "redoing a step shows it, though it was undone from another board" {
  tab = open_board("First steps")
  tab.press_in("Trace CMD", "enter")
  tab.click("Memory bus")
  tab.click("Undo")
  tab.click("Redo")
  expect route(tab, 2) == "M8.9 17 L28 17 L47.1 17"
}

type Move =
  | open(Exercise)
  | open_elsewhere(Exercise)
  | add_bend_elsewhere
  | add_bend
  | start_over
  | undo
  | redo

type Moves = List<Move> where it.size <= 10

// The first trace's route is different on each board, so it also says which board is open.
test "after any moves, Undo and Redo show the step that they take back or repeat" (moves: Moves) {
  set_time_limit(300s)
  tab = open_tab("/")
  other = open_tab("/")
  tab.click("Meanders")
  other.click("Meanders")
  var done = List<(Text, Text)>(), undone = List<(Text, Text)>()
  for move in [Move.add_bend] + moves + [Move.undo, :redo] {
    before = route(tab, 1)
    match move {
      :open(exercise) => tab.click(exercise.title)
      :open_elsewhere(exercise) => other.click(exercise.title)
      :add_bend_elsewhere => {
        other.press_in(css("#trace-0"), "enter")
        done.clear()
        undone.clear()
      }
      :add_bend | :start_over => {
        if move == :add_bend {
          tab.press_in(css("#trace-0"), "enter")
        } else if tab.is_disabled("Start this board over") {
          continue
        } else {
          tab.click("Start this board over")
        }

        done.push((before, route(tab, 1)))
        undone.clear()
      }
      :undo => {
        step = done.pop() else continue
        tab.click("Undo")
        expect route(tab, 1) == step.0
        undone.push(step)
      }
      :redo => {
        step = undone.pop() else continue
        tab.click("Redo")
        expect route(tab, 1) == step.1
        done.push(step)
      }
    }

    expect tab.is_disabled("Undo") == done.is_empty()
      and tab.is_disabled("Redo") == undone.is_empty()
  }
}

test "starting over can still be undone after another tab has only looked at a board" {
  tab = open_board("First steps")
  tab.press_in("Trace CMD", "enter")
  tab.click("Start this board over")
  _ = open_board("Memory bus")
  expect not tab.is_disabled("Undo")
  tab.click("Undo")
  expect route(tab, 2) == "M8.9 17 L28 17 L47.1 17"
}

test "Undo brings back the board that a file replaced, with her routes but not her limits" {
  tab = open_board("First steps")
  open_file(tab, sample)
  tab.press_in("SCL bend 2, at 14, 3", "shift+up")
  open_file(tab, tall + "limit tolerance 5")
  tab.click("Tight squeeze")
  tab.click("Undo")
  expect chosen_board(tab) == "My board" and route(tab, 1) == scl_as_given.replace("L14 3", "L14 2")
  expect tab.value("Tolerance") == "5"
  tab.click("Redo")
  expect route(tab, 1) == "M3.175 5 L3.175 115"
  for _ in 0..3 { tab.click("Undo") }
  expect boards(tab) == given_boards
    and chosen_board(tab) == "Tight squeeze"
    and tab.is_disabled("Undo")
  tab.click("Redo")
  expect chosen_board(tab) == "My board" and route(tab, 1) == scl_as_given
}

test "Undo leaves her board for the given one that it changes" {
  tab = open_own(sample)
  tab.click("First steps")
  tab.press_in("Trace CMD", "enter")
  tab.click("My board")
  tab.click("Undo")
  expect chosen_board(tab) == "First steps" and route(tab, 2) == cmd_straight
}

test "opening the same file again is a step of its own" {
  tab = open_own(sample)
  open_file(tab, sample)
  tab.click("First steps")
  tab.click("Undo")
  expect chosen_board(tab) == "My board" and route(tab, 1) == scl_as_given
}
