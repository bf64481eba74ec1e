import random
import ./fold { Side, Slot }
import ./point { Vector, at, mm }
import ./rooms
import ./sketches { board_of }

// A fold on a stretch that runs to the right. It's 1.2 mm long, and its left is up the board.
fn fold_at(trace: Size, x: F64, y: F64, side: Side, height: F64, stretch: Size = 0) -> Fold {
  middle = at(x, y).vector()
  forward = Vector { x: 1.0, y: 0.0 }
  slot = Slot { trace, stretch, middle, forward, radius: 0.3e6, trace_radius: mm(0.125) }
  Fold(slot, side, F64(mm(height)))
}

fn two_traces(limits: Limits = Limits {}) -> Layout {
  Layout(board_of([[(5.0, 5.0), (20.0, 5.0)], [(5.0, 8.0), (20.0, 8.0)]]), limits)
}

test "a fold may reach right up to the clearance of another trace, and no further" {
  var layout = two_traces(Limits { fold_height: 3 })
  expect not layout.add(fold_at(0, 10.0, 5.0, :right, 2.451))
  expect layout.add(fold_at(0, 10.0, 5.0, :right, 2.45))
}

test "folds of two traces can't take the same room" {
  var layout = two_traces()
  expect layout.add(fold_at(0, 10.0, 5.0, :right, 1.5))
  expect not layout.add(fold_at(1, 10.0, 8.0, :left, 1.0))
  expect layout.add(fold_at(1, 10.0, 8.0, :left, 0.9))
}

test "a slot holds one fold, and the next may start where that ends" {
  var layout = two_traces()
  expect layout.add(fold_at(0, 10.0, 5.0, :left, 1.0))
  expect not layout.add(fold_at(0, 10.0, 5.0, :right, 1.0))
  expect layout.add(fold_at(0, 11.2, 5.0, :left, 1.0))
}

test "a fold keeps clear of its own trace's pad and other stretchs" {
  var board = board_of([[(5.0, 5.0), (20.0, 5.0), (20.0, 7.0), (5.0, 7.0)]])
  board.add_block("its pad", :pad, (5.0, 5.0), (1.0, 1.0), trace: 0)
  var layout = Layout(board, Limits {})
  expect not layout.add(fold_at(0, 6.3, 5.0, :left, 1.0))
  expect not layout.add(fold_at(0, 10.0, 5.0, :right, 1.5))
  expect layout.add(fold_at(0, 10.0, 5.0, :right, 1.4))
}

test "a path takes in its bends and folds in order, however they were added" {
  var layout =
    Layout(board_of([[(5.0, 5.0), (10.0, 5.0), (13.0, 9.0), (20.0, 9.0), (20.0, 12.0)]]), Limits {})
  expect layout.add(fold_at(0, 18.0, 9.0, :left, 0.6, stretch: 2))
  expect layout.add(fold_at(0, 16.8, 9.0, :left, 0.6, stretch: 2))
  expect layout.add(fold_at(0, 7.0, 5.0, :right, 0.6))
  ends = layout.path(0).pieces.filter(piece => piece is :line(_, _)).map(piece => piece.end())
  expect ends
    == [at(6.4, 5.0), at(10.0, 5.0), at(13.0, 9.0), at(16.2, 9.0), at(20.0, 9.0), at(20.0, 12.0)]
}

test "a fold has to sit on the stretch that it names" {
  var layout = two_traces()
  expect not layout.add(fold_at(0, 10.0, 5.000011, :left, 1.0))
  expect not layout.add(fold_at(0, 25.0, 5.0, :left, 1.0))
  expect not layout.add(fold_at(0, 19.5, 5.0, :left, 1.0))
  expect not layout.add(fold_at(0, 5.5, 5.0, :left, 1.0))
  expect not layout.add(fold_at(0, 10.0, 15.0, :left, 1.0, stretch: 1))
  expect not layout.add(fold_at(2, 10.0, 15.0, :left, 1.0))
  expect layout.add(fold_at(0, 10.0, 5.00001, :left, 1.0))
}

test "a fold can't run against its trace" {
  var layout = Layout(board_of([[(20.0, 5.0), (5.0, 5.0)]]), Limits {})
  expect not layout.add(fold_at(0, 10.0, 5.0, :left, 1.0))
}

test "two folds' feet can't overlap, even if their bodies are clear" (is_later_first: Bool) {
  var layout = two_traces()
  (first, way) = if is_later_first { (12.0, -1.0) } else { (10.0, 1.0) }
  expect layout.add(fold_at(0, first, 5.0, :left, 1.0))
  expect not layout.add(fold_at(0, first + way * 1.19998, 5.0, :right, 1.0))
  expect layout.add(fold_at(0, first + way * 1.2, 5.0, :right, 1.0))
}

test "a fold may be as high as the highest fold, and no higher" (side: Side) {
  var layout = two_traces()
  expect not layout.add(fold_at(0, 10.0, 5.0, side, 1.600011))
  expect layout.add(fold_at(0, 10.0, 5.0, side, 1.6))
  var low = two_traces(Limits { fold_height: 0.2 })
  expect not low.add(fold_at(0, 10.0, 5.0, side, 0.20002))
  expect low.add(fold_at(0, 10.0, 5.0, side, 0.2))
}

test "a fold's legs keep the fold spacing" {
  // These legs are 0.35 mm apart.
  var layout = two_traces(Limits { fold_gap: 0.351 })
  expect not layout.add(fold_at(0, 10.0, 5.0, :left, 1.0))
}

test "neighboring folds keep the fold spacing, even where their feet are clear of each other" {
  // These have no legs. Each is 1.2 mm long, so end to end their crests are 0.35 mm apart.
  var layout = two_traces(Limits { fold_gap: 0.5 })
  expect layout.add(fold_at(0, 10.0, 5.0, :left, 0.6))
  expect not layout.add(fold_at(0, 11.349, 5.0, :left, 0.6))
  expect layout.add(fold_at(0, 11.35, 5.0, :left, 0.6))
}

// The claims would all hold of a layout that refused every fold.
test "a row of folds that's right at the limits is taken, at any angle" (
  limits: Limits,
  seed: u64,
) {
  var rng = random.new(seed)
  (x, y) = (rng.float() - 0.5, rng.float() - 0.5)
  way = Vector { x, y }.unit() * 8.5
  var layout =
    Layout(board_of([[(28.0 - way.x, 15.0 - way.y), (28.0 + way.x, 15.0 + way.y)]]), limits)
  middle = rooms.middle_slot(layout, 0, 0)
  (highest, shift) = (F64(limits.fold_height_nm()), rng.float())
  for i in -1..=1 {
    slot = Slot {
      ..middle,
      middle: middle.middle + middle.forward * (F64(4 * i) * middle.radius + shift),
    }

    height = if rng.below(3) > 0 { highest } else { max(rng.float() * highest, 5000.0) }
    expect layout.add(Fold(slot, if rng.below(4) > 0 { :left } else { :right }, height))
  }
}
