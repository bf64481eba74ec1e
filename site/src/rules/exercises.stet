// The three given boards, which are there to practice on. Everything here is in millimeters.
import json { Json }
import ./board { Bend, Board, Extent, Trace }
import ./point { at, mm }

pub table Exercise | title: Str      | brief: Str {
  first_steps      | "First steps"   | "Pull CLK longer, and watch the other two fold to keep up."
  memory_bus       | "Memory bus"    | "Shorten DQ0 to under 50 mm, and keep every trace matched."
  tight_squeeze    | "Tight squeeze" | "Make room for TX1 to fold, by moving its neighbors out of the way."
}

Exercise is Json

pub const extent = Extent { width: mm(56.0), height: mm(30.0) }

// A trace ends this far short of its pad's middle.
pub const pad_inset = 0.5

pub fn Exercise.board(self) -> Board {
  match self {
    :first_steps => first_steps()
    :memory_bus => memory_bus()
    :tight_squeeze => tight_squeeze()
  }
}

fn first_steps() -> Board {
  var board =
    board_with_chips(["CLK", "CMD", "DAT"], sender_top: 14.0, receiver_top: 14.0, pitch: 3.0)
  board.add_block("L1", :coil, (28.0, 9.5), (7.0, 7.0))
  board.add_block("C1", :capacitor, (28.0, 21.0), (3.2, 1.6))
  add_vias(edit board, [(19.5, 14.5), (36.5, 14.5), (20.0, 20.5), (36.0, 20.5)])
  route(edit board, 0, [
    (13.0, 14.0), (16.0, 11.0), (16.0, 7.0), (19.5, 3.5), (36.5, 3.5), (40.0, 7.0), (40.0, 11.0),
    (43.0, 14.0),
  ])
  route(edit board, 2, [(13.0, 20.0), (18.0, 25.0), (38.0, 25.0), (43.0, 20.0)])
  board
}

fn memory_bus() -> Board {
  names = ["DQ0", "DQ1", "DQ2", "DQ3", "DQ4", "DQ5"]
  var board = board_with_chips(names, sender_top: 13.0, receiver_top: 11.0, pitch: 2.0)
  board.add_block("Y1", :crystal, (18.5, 6.4), (6.4, 3.2))
  board.add_block("U3", :chip, (28.0, 6.6), (7.0, 6.0))
  board.add_block("L1", :coil, (37.5, 6.6), (5.0, 5.0))
  for i, x in [17.0, 22.5, 28.0, 33.5, 39.0] {
    board.add_block("C{i + 1}", :capacitor, (x, 22.4), (3.9, 1.5))
  }

  add_vias(edit board, [(18.5, 9.7), (22.0, 13.0), (30.0, 13.3), (36.5, 13.0), (26.0, 17.0)])
  add_vias(edit board, [(19.0, 17.6), (34.5, 17.4), (42.2, 22.2), (13.6, 22.2), (46.0, 25.5)])
  route(edit board, 0, [
    (10.5, 13.0), (11.5, 12.0), (11.5, 4.0), (13.5, 2.0), (42.5, 2.0), (44.5, 4.0), (44.5, 10.0),
    (45.5, 11.0),
  ])
  route(edit board, 1, [(11.5, 15.0), (15.5, 11.0), (41.0, 11.0), (43.0, 13.0)])
  route(edit board, 2, [(13.0, 17.0), (15.0, 15.0)])
  route(edit board, 3, [(10.5, 19.0), (11.8, 20.3), (42.7, 20.3), (46.0, 17.0)])
  route(edit board, 4, [(44.0, 21.0), (46.0, 19.0)])
  route(edit board, 5, [(12.0, 23.0), (16.5, 27.5), (39.5, 27.5), (46.0, 21.0)])
  board
}

// Only three traces fit between U3 and U4, so the fourth has to go the long way round.
fn tight_squeeze() -> Board {
  var board =
    board_with_chips(["TX0", "TX1", "TX2", "TX3"], sender_top: 12.0, receiver_top: 12.0, pitch: 2.0)
  board.add_block("U3", :chip, (28.0, 7.9), (14.0, 10.0))
  board.add_block("U4", :chip, (28.0, 20.6), (14.0, 11.0))
  board.add_block("Y1", :crystal, (42.0, 5.0), (6.4, 3.2))
  board.add_block("L1", :coil, (14.0, 5.0), (4.4, 4.4))
  board.add_block("C1", :capacitor, (17.5, 21.5), (3.2, 1.4))
  board.add_block("C2", :capacitor, (38.5, 21.5), (3.2, 1.4))
  add_vias(edit board, [(18.5, 11.6), (37.5, 11.6), (17.0, 16.4), (39.0, 16.4), (45.5, 24.0)])
  route(edit board, 0, [(10.4, 12.0), (11.8, 13.4), (44.2, 13.4), (45.6, 12.0)])
  route(edit board, 2, [(10.4, 16.0), (11.8, 14.6), (44.2, 14.6), (45.6, 16.0)])
  route(edit board, 3, [
    (11.0, 18.0), (13.0, 20.0), (13.0, 25.0), (16.0, 28.0), (40.0, 28.0), (43.0, 25.0),
    (43.0, 20.0), (45.0, 18.0),
  ])
  board
}

// A sender on the left, a receiver on the right, and a straight trace between each pair of pins.
fn board_with_chips(names: [Str], sender_top: F64, receiver_top: F64, pitch: F64) -> Board {
  var board = Board.empty(extent)
  span = pitch * F64(names.size - 1)
  board.add_block("U1", :chip, (4.5, sender_top + span / 2.0), (6.0, span + 4.4))
  board.add_block("U2", :chip, (51.5, receiver_top + span / 2.0), (6.0, span + 4.4))
  (left, right) = (8.4, 47.6)
  for index, name in names {
    (start, end) = (sender_top + pitch * F64(index), receiver_top + pitch * F64(index))
    board.add_block("U1's {name} pad", :pad, (left, start), (1.8, 0.8), trace: index)
    board.add_block("U2's {name} pad", :pad, (right, end), (1.8, 0.8), trace: index)
    board.traces.push(Trace(name, at(left + pad_inset, start), [], at(right - pad_inset, end)))
  }

  for middle in [(2.5, 2.5), (53.5, 2.5), (2.5, 27.5), (53.5, 27.5)] {
    board.add_disc("a mounting hole", :hole, middle, 1.4)
  }

  board
}

fn add_vias(edit board: Board, places: [(F64, F64)]) {
  for place in places { board.add_disc("a via", :via, place, 0.4) }
}

fn route(edit board: Board, trace: Size, bends: [(F64, F64)]) {
  board.traces[trace].bends = bends.map(((x, y)) => Bend(at(x, y)))
}
