import ./clashes
import ./limits { Limits }
import ./sketches { with_bends_on_cmd }
import ./timing
import ./tuner

fn late_traces(board: Board) -> List<Text> {
  measured = timing.measure(tuner.tune(board, Limits {}).layout)
  measured.readings.filter(reading => not measured.is_in_time(reading)).map(reading => reading.name)
}

test "no board starts with a clash" (exercise: Exercise) {
  expect clashes.find(exercise.board(), Limits {}) == []
}

test "each board starts as its brief says" {
  expect late_traces(first_steps()) == []
  expect late_traces(memory_bus()) == [] and memory_bus().traces[0].length() > point.mm(50.0)
  expect late_traces(tight_squeeze()) == ["TX1"]
}

test "the tight squeeze can be solved as its brief says" {
  var board = tight_squeeze()
  route(edit board, 0, [
    (10.4, 12.0), (12.4, 10.0), (19.9, 10.0), (19.9, 13.4), (36.1, 13.4), (36.1, 10.0),
    (43.6, 10.0), (45.6, 12.0),
  ])
  expect late_traces(board) == [] and clashes.find(board, Limits {}) == []
}

test "the memory bus can be solved as its brief says" {
  var board = memory_bus()
  route(edit board, 0, [(10.5, 13.0), (14.6, 4.3), (24.3, 3.1), (40.5, 3.1), (45.5, 11.0)])
  expect board.longest_route() < point.mm(50.0)
  expect timing.measure(tuner.tune(board, Limits {}).layout).readings.all(it => it.has_caught_up())
  expect late_traces(board) == [] and clashes.find(board, Limits {}) == []
}

// Bends along CMD that leave it as straight as it was.
fn along_cmd(first_x: Int, every_mm: Size) -> List<(F64, F64)> {
  List.filled_by((45 - first_x) / every_mm + 1, i => (F64(first_x + i * every_mm), 17.0))
}

test "a bend every 2 mm leaves a straight CMD with the same folds" {
  bent =
    timing.measure(tuner.tune(with_bends_on_cmd(along_cmd(11, 2)), Limits {}).layout).readings[1]
  expect bent.has_caught_up() and bent.added() / 10_000 == 1338 and bent.length / 10_000 == 5158
  expect bent.path == tuner.tune(first_steps(), Limits {}).layout.path(1)
}

test "CMD catches up with folds that are wider than the space between its bends" {
  measured =
    timing.measure(tuner.tune(with_bends_on_cmd(along_cmd(12, 3)), Limits { fold_gap: 1 }).layout)
  expect measured.readings[1].has_caught_up()
}

test "every trace on the memory bus catches up" {
  measured = timing.measure(tuner.tune(memory_bus(), Limits {}).layout)
  expect measured.readings.all(reading => reading.has_caught_up())
  expect measured.longest() / 1000 == 54_685 and measured.skew() < 0.05
}

test "DQ4 catches up at each fold spacing that lets a fold between the capacitors" {
  for hundredths in 30..=38 {
    limits = Limits {}.changed(:fold_gap, to: F64(hundredths) / 100.0) else panic("it's in range")
    expect timing.measure(tuner.tune(memory_bus(), limits).layout).readings[4].has_caught_up()
  }
}

test "a straight bend on DQ4 changes none of the memory bus's readings" {
  var bent = memory_bus()
  bent.traces[4].bends.insert(0, at(30.0, 21.0))
  measured = timing.measure(tuner.tune(bent, Limits {}).layout)
  expect measured.readings[4].has_caught_up()
  expect measured == timing.measure(tuner.tune(memory_bus(), Limits {}).layout)
}

test "in the tight squeeze, TX1 really has too little room" {
  measured = timing.measure(tuner.tune(tight_squeeze(), Limits {}).layout)
  expect measured.readings.map(reading => reading.has_caught_up()) == [true, false, true, true]
  expect measured.readings[1].missing < point.mm(11.585)
}
