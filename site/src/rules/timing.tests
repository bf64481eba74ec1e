import ./board { Board }
import ./sketches { board_of }
import ./tuner

fn three_traces() -> Board {
  board_of([[(5.0, 5.0), (35.0, 5.0)], [(5.0, 15.0), (45.0, 15.0)], [(5.0, 25.0), (44.5, 25.0)]])
}

test "without meanders, each trace is missing its difference from the longest" {
  timing = measure(Layout(three_traces(), Limits {}))
  expect timing.readings.map(reading => reading.missing) == [mm(10.0), 0, mm(0.5)]
  expect timing.readings.map(reading => reading.has_caught_up()) == [false, true, false]
  expect timing.skew() == 60.0 and timing.pace_setter() == 1
}

test "a signal that's early by exactly the tolerance is in time" {
  at_limit = measure(Layout(three_traces(), Limits { tolerance: 3 }))
  expect at_limit.readings.map(reading => at_limit.is_in_time(reading)) == [false, true, true]
  slower = measure(Layout(three_traces(), Limits { tolerance: 3, delay: 6.01 }))
  expect not slower.is_in_time(slower.readings[2])
}

test "with meanders, a reading tells what was added from what was drawn" {
  timing = measure(tuner.tune(three_traces(), Limits {}).layout)
  expect timing.readings.map(reading => reading.folds) == [4, 0, 1]
  expect timing.readings.map(reading => in_mm(reading.added()).round_to(3)) == [10.0, 0.0, 0.5]
  expect timing.skew() < 0.001 and timing.routed_skew() == 60.0 and timing.pace_setter() == 1
}
