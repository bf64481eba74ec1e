import ./point { in_mm }
import ./sketches { board_of, corridor, pace_setter }
import ./tuner

pub fn missing_mm(layout: Layout) -> List<F64> {
  missing_lengths(layout).map(length => in_mm(length).round_to(3))
}

// What the search finds if the traces just take turns.
pub fn in_file_order(board: Board) -> Layout {
  var effort = Effort()
  fold_in_order(board, Limits {}, List.filled_by(board.traces.size, i => Size(i)), edit effort)
}

// How many folds packing would match a trace with, among the other traces' finished folds.
pub fn packed_count(layout: Layout, trace: Size) -> Size? {
  var rest = Layout(layout.board, layout.limits), effort = Effort()
  for fold in layout.folds {
    if fold.slot.trace != trace { _ = rest.add(fold) }
  }

  add_packed_folds(edit rest, trace, still_missing(rest, trace), edit effort)
  if still_missing(rest, trace) > negligible { return none }
  rest.folds_of(trace).size
}

test "a trace leaves its neighbor the only room that the neighbor has" {
  // T0 is shorter, so it goes first. It has room further on, where T1 doesn't.
  var board = board_of([[(2.0, 10.0), (30.0, 10.0)], [(10.0, 12.2), (42.0, 12.2)], pace_setter])
  board.add_block("over T0", :chip, (16.0, 8.5), (30.0, 2.0))
  board.add_block("under T1", :chip, (26.0, 13.7), (34.0, 2.0))
  board.add_block("over T1", :chip, (32.0, 11.1), (26.0, 1.2))
  board.add_block("under T0", :chip, (5.0, 11.5), (8.0, 1.0))
  expect missing_mm(in_file_order(board))[1] > 0.0
  expect missing_mm(tuner.tune(board, Limits {}).layout) == [0.0, 0.0, 0.0]
}

test "a meander that comes out too long is lowered" {
  var layout = Layout(corridor(5.0, 5.0), Limits {}), effort = Effort()
  run = rooms.survey(layout, 0, edit effort)
  missing = add_meander(edit layout, 0, run[..4], 10.004e6, edit effort)
  expect missing.abs() <= negligible and missing_mm(layout) == [0.0, 0.0]
  expect layout.folds.size == 4
}
