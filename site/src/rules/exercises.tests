import ./clashes
import ./limits { Limits }
import ./timing
import ./tuner

fn late_traces(board: Board) -> List<Text> {
  measured = timing.measure(tuner.tune(board, Limits {}))
  measured.readings.filter(reading => not measured.is_in_time(reading)).map(reading => reading.name)
}

test "no board starts with a clash" (exercise: Exercise) {
  expect clashes.find(exercise.board(), Limits {}) == []
}

test "each board starts as its brief says" {
  expect late_traces(first_steps()) == []
  expect late_traces(memory_bus()) == ["DQ4"]
  expect late_traces(tight_squeeze()) == ["TX1"]
}

test "the tight squeeze can be solved as its brief says" {
  var board = tight_squeeze()
  route(edit board, 0, [
    (10.4, 12.0), (12.4, 10.0), (19.9, 10.0), (19.9, 13.4), (36.1, 13.4), (36.1, 10.0),
    (43.6, 10.0), (45.6, 12.0),
  ])
  expect late_traces(board) == [] and clashes.find(board, Limits {}) == []
}

test "shortening DQ0 lets DQ4 catch up" {
  var board = memory_bus()
  route(edit board, 0, [(10.5, 13.0), (14.6, 4.3), (24.3, 3.1), (40.5, 3.1), (45.5, 11.0)])
  expect late_traces(board) == [] and clashes.find(board, Limits {}) == []
}
