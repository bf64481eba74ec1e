import ./limits { Limits }
import ./point { at }
import ./sketches { board_of }
import ./tuner

fn place(x: F64, y: F64) -> Vector { at(x, y).vector() }

fn sketch() -> Layout {
  routes: List<List<(F64, F64)>> = [
    [(5.0, 5.0), (10.0, 10.0), (30.0, 10.0)],
    [(5.0, 10.6), (30.0, 10.6)],
  ]
  tuner.tune(board_of(routes), Limits {})
}

fn dragged(from: Vector, to: Vector, squares_up: Bool = true) -> List<Bend> {
  layout = sketch()
  grip = grip_at(layout, from, 0.7e6) else panic("there's copper there")
  var drag = Drag(layout.board, grip, from)
  drag.follow(to, 0.2e6, squares_up)
  drag.route.bends
}

test "a bend is taken before a segment, and the nearer of two segments before the other" {
  expect grip_at(sketch(), place(10.5, 10.0), 0.7e6) == Grip { kind: :bend, trace: 0, index: 0 }
  expect grip_at(sketch(), place(25.0, 10.2), 0.7e6) == Grip { kind: :segment, trace: 0, index: 1 }
  expect grip_at(sketch(), place(25.0, 10.4), 0.7e6) == Grip { kind: :segment, trace: 1, index: 0 }
  expect grip_at(sketch(), place(25.0, 11.4), 0.7e6) is none
}

test "a trace can be taken by the top of a fold" {
  expect grip_at(sketch(), sketch().folds[0].crest.center.vector(), 0.1e6)?.trace == 1
}

test "a fold is taken as the drawn segment under it, where bends go straight on" {
  bent: List<(F64, F64)> = [(5.0, 10.0), (8.0, 10.0), (12.0, 10.0), (33.0, 10.0), (35.0, 10.0)]
  layout = tuner.tune(board_of([bent, [(5.0, 28.0), (37.5, 28.0)]]), Limits {})
  expect grip_at(layout, layout.folds[0].crest.center.vector(), 0.1e6)
    == Grip { kind: :segment, trace: 0, index: 2 }
}

test "a bend moves as far as the pointer does, and stays on the board" {
  expect dragged(place(10.3, 10.3), place(13.3, 17.3)) == [at(13.0, 17.0)]
  expect dragged(place(10.0, 10.0), place(-9.0, 99.0)) == [at(0.0, 30.0)]
}

test "pulling a segment makes a bend, but a shaky click doesn't" {
  expect dragged(place(20.0, 10.0), place(20.0, 4.0)) == [at(10.0, 10.0), at(20.0, 4.0)]
  expect dragged(place(20.0, 10.0), place(20.1, 10.1)) == [at(10.0, 10.0)]
}

test "a bend that's nearly square with its neighbors is squared up, unless that's turned off" {
  expect dragged(place(10.0, 10.0), place(5.2, 9.9)) == [at(5.0, 10.0)]
  expect dragged(place(10.0, 10.0), place(5.2, 9.9), squares_up: false) == [at(5.2, 9.9)]
}
