import ./exercises
import ./limits { Limits, Thousandths }
import ./point { mm }
import ./sketches { board_of, with_bends_on_cmd }
import ./tuner

// Two straight traces, 40 mm and a little less, with no meanders.
fn pair(shorter_by: F64, apart: F64, limits: Limits = Limits {}) -> Review {
  y = 5.0 + apart
  board = board_of([[(5.0, 5.0), (45.0, 5.0)], [(5.0 + shorter_by, y), (45.0, y)]])
  Review(Layout(board, limits))
}

test "a trace is reported from 0.005 mm short, though the board still passes" {
  expect pair(0.004999, 5.0).findings() == [:all_well]
  expect pair(0.005, 5.0).findings() == [:short("T1", mm(0.005))]
  expect pair(0.005, 5.0).verdict() == :together
}

test "a board passes at exactly the tolerance, and not a nanometer beyond" {
  expect pair(0.5, 5.0, Limits { tolerance: 3 }).verdict() == :together
  expect pair(0.500001, 5.0, Limits { tolerance: 3 }).verdict() == :apart
}

test "a clash fails a board whose traces match, and is told once for the pair" {
  expect pair(0.0, 0.549).verdict() == :too_close
  expect pair(0.0, 0.549).findings() == [:too_close("T0 is too close to T1.")]
}

test "a clash doesn't hide a short trace" {
  expect pair(2.0, 0.5).verdict() == :too_close
  expect pair(2.0, 0.5).findings() == [:too_close("T0 is too close to T1."), :short("T1", mm(2.0))]
}

test "a board with no traces has nothing wrong with it" {
  empty = Review(Layout(Board.empty(exercises.extent), Limits {}))
  expect empty.verdict() == :together and empty.findings() == [:all_well]
}

test "a route that runs back over its own copper fails the board, however short the way back" {
  board = with_bends_on_cmd([(12.0, 17.0), (11.8, 17.0), (13.0, 17.0), (12.8, 17.0)])
  stuttering = Review(tuner.tune(board, Limits {}).layout)
  expect stuttering.verdict() == :too_close
  expect stuttering.findings() == [:too_close("CMD doubles back too close to itself.")]
}

// A pad's left, top, width and height are in steps of 0.06 mm, so many gaps are exactly a
// clearance.
type Offset = Int where 0 <= it <= 24
type Across = Int where 2 <= it <= 8
type ClearanceSteps = Int where 2 <= it <= 10
data Pad { trace: Owner, left: Offset, top: Offset, width: Across, height: Across }
type Owner = Int where 0 <= it < 3
type Pads = List<Pad> where 2 <= it.size <= 6

fn are_closer(a: Pad, b: Pad, clearance: Int) -> Bool {
  across = max(max(a.left - b.left - b.width, b.left - a.left - a.width), 0)
  down = max(max(a.top - b.top - b.height, b.top - a.top - a.height), 0)
  across * across + down * down < clearance * clearance
}

// The pads are well away from three routes of one length.
fn with_pads(pads: [Pad], clearance: Int) -> Review {
  var board =
    board_of(List.filled_by(3, i => [(5.0, 5.0 + 2.0 * F64(i)), (9.0, 5.0 + 2.0 * F64(i))]))
  board.add_block("a chip", :chip, (21.0, 21.0), (4.0, 4.0))
  for pad in pads {
    size = (0.06 * F64(pad.width), 0.06 * F64(pad.height))
    middle = (20.0 + 0.06 * F64(pad.left) + size.0 / 2.0, 20.0 + 0.06 * F64(pad.top) + size.1 / 2.0)
    board.add_block("T{pad.trace}'s pad", :pad, middle, size, trace: pad.trace)
  }

  Review(Layout(board, Limits { clearance: Thousandths.units(60 * clearance) }))
}

test "two traces are told of once, in order, just if any of their pads are too close" (
  pads: Pads,
  clearance: ClearanceSteps,
) {
  var expected = List<Finding>()
  for (first, second) in [(0, 1), (0, 2), (1, 2)] {
    is_clash = pads.any(a => {
      pads.any(b => a.trace == first and b.trace == second and are_closer(a, b, clearance))
    })

    if is_clash {
      expected.push(:too_close("T{first}'s pad is too close to T{second}'s pad."))
    }
  }

  review = with_pads(pads, clearance)
  found = review.findings().filter(finding => finding != :all_well)
  expect found.size == expected.size and expected.all(finding => found.has(finding))
  expect (review.verdict() == :together) == expected.is_empty()
}

test "exactly the clearance is enough between pads, from corner to corner too" {
  first = Pad { trace: 1, left: 0, top: 0, width: 2, height: 2 }
  (left, top) = each((7, 0), (0, 7), (5, 6), (6, 5))
  pads = [first, Pad { ..first, trace: 0, left, top }]
  expect with_pads(pads, 5).findings() == [:all_well]
  expect with_pads(pads, 6).findings() == [:too_close("T0's pad is too close to T1's pad.")]
}
