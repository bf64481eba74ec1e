import ./limits { Limits }
import ./point { at }
import ./sketches { board_of, pace_setter }

fn finished(layout: Layout) -> Layout {
  var effort = Effort()
  finish(layout, edit effort)
}

fn finished_without_a_search(route: List<(F64, F64)>) -> List<Fold> {
  finished(Layout(board_of([route, pace_setter]), Limits {})).folds
}

test "if the search found nothing, each stretch that's long enough gets a ripple in its middle" {
  // The last stretch is 2.3 mm long, which is just too short for a place.
  ripples = finished_without_a_search([(5.0, 5.0), (15.0, 5.0), (15.0, 7.4), (17.3, 7.4)])
  expect ripples.map(ripple => ripple.slot.middle.point()) == [at(10.0, 5.0), at(15.0, 6.2)]
  expect ripples.all(ripple => ripple.height == 0.15e6)
}

test "an overlooked ripple goes on whichever side has room" {
  expect finished_without_a_search([(5.0, 0.5), (15.0, 0.5)]).map(it => it.side) == [:right]
  expect finished_without_a_search([(15.0, 0.5), (5.0, 0.5)]).map(it => it.side) == [:left]
}

test "a trace only gets an overlooked ripple if it's over 0.15 mm short" {
  expect finished_without_a_search([(5.0, 5.0), (44.85, 5.0)]).is_empty()
  expect finished_without_a_search([(5.0, 5.0), (44.849999, 5.0)]).size == 1
}

test "a ripple never takes a trace past the longest" (limits: Limits) {
  layout = finished(Layout(board_of([[(5.0, 5.0), (44.849999, 5.0)], pace_setter]), limits))
  expect layout.folds.size == 1 and layout.path(0).length() < mm(40.0)
}

test "a tidied layout is refused if a trace has lost length" {
  bare = Layout(board_of([[(5.0, 5.0), (35.0, 5.0)], pace_setter]), Limits {})
  rippled = finished(bare)
  expect choose(tidied: bare, untidied: rippled) == rippled
  expect choose(tidied: rippled, untidied: bare) == rippled
}
