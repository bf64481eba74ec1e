import ./board { Bend, Extent, Trace }
import ./exercises
import ./fold { Side }
import ./path { Arc, Piece }
import ./point { Vector, at, in_mm }
import ./slow_geometry { distance_to_line, distance_to_shape, places_on }
import ./search { missing_lengths, missing_mm }
import ./sketches { Bends, Degrees, Vias, board_of, corridor, pace_setter, tangle }

test "in open space, a trace catches up in as few folds as it can, all of one height" {
  layout = tune(corridor(5.0, 5.0), Limits {}).layout
  expect missing_mm(layout) == [0.0, 0.0]

  // A fold of 1.6 mm adds 2.685 mm, so 10 mm takes four. Each adds 2.5 mm, at a height of 1.508.
  expect layout.folds.map(fold => (fold.height / 1e6).round_to(3)) == [1.508, 1.508, 1.508, 1.508]
}

test "folds go on the side that has room" {
  expect tune(corridor(0.425, 3.0), Limits {}).layout.folds.map(fold => fold.side)
    == List.filled(4, Side.right)
  expect tune(corridor(3.0, 0.425), Limits {}).layout.folds.map(fold => fold.side)
    == List.filled(4, Side.left)
}

test "a trace with no room gets no folds, and is missing all of the difference" {
  layout = tune(corridor(0.5, 0.5), Limits {}).layout
  expect layout.folds.is_empty() and missing_mm(layout) == [10.0, 0.0]
}

test "a trace with too little room uses all that there is" {
  // There are 24 slots. The wall leaves 0.3 mm for each fold, which adds 0.217 mm.
  layout = tune(corridor(0.725, 0.5), Limits {}).layout
  expect layout.folds.size == 24 and missing_mm(layout)[0].is_near(10.0 - 24.0 * 0.2174, 0.06)
}

test "a tiny difference is made up by one ripple, and none by nothing" {
  ripple = tune(board_of([[(5.0, 10.0), (44.99, 10.0)], pace_setter]), Limits {}).layout
  expect ripple.folds.size == 1 and missing_mm(ripple) == [0.0, 0.0]
  expect tune(board_of([[(5.0, 10.0), (45.0, 10.0)], pace_setter]), Limits {}).layout.folds
    .is_empty()
  expect tune(Board.empty(exercises.extent), Limits {}).layout.folds.is_empty()
}

test "folds on a slant fit side by side when their gap is the clearance" {
  layout =
    tune(board_of([[(5.0, 3.0), (21.0, 14.3)], pace_setter]), Limits { fold_gap: 0.1 }).layout
  expect missing_mm(layout) == [0.0, 0.0]
  for i in 1..layout.folds.size {
    expect layout.folds[i].rise.from.distance_to(layout.folds[i - 1].fall.to) < 2.0
  }
}

test "the two arms of a U share the room between them" {
  var board = board_of([[(5.0, 10.0), (12.0, 10.0), (12.0, 13.0), (5.0, 13.0)], pace_setter])
  board.add_block("above", :chip, (9.0, 8.5), (12.0, 2.0))
  board.add_block("below", :chip, (9.0, 14.5), (12.0, 2.0))

  // One arm's folds are 1.6 mm high. That leaves 0.85 mm of the 3 mm straight across from them, but
  // 1.02 mm between two crests, and more past the last one.
  folds = tune(board, Limits {}).layout.folds_of(0).filter(it => it.slot.stretch != 1)
  expect folds.map(it => (it.height / 1e6).round_to(2)).sorted_by(height => point.mm(height))
    == List.filled(3, 1.02) + [1.43] + List.filled(4, 1.6)
}

fn is_on_route(place: Vector, trace: Trace) -> Bool {
  trace.segment_count().any_below(segment => {
    distance_to_line(place, trace.corner(segment).vector(), trace.corner(segment + 1).vector())
      <= 2.0
  })
}

// Places on the center line of a finished trace that aren't on its hand-drawn route.
fn added_places(layout: Layout, index: Size) -> List<Vector> {
  places = layout.path(index).pieces.flat_map(piece => places_on(piece, 4))
  places.filter(place => not is_on_route(place, layout.board.traces[index]))
}

fn distance_to_piece(place: Vector, piece: Piece) -> F64 {
  :arc(arc) =
    piece else return distance_to_line(place, piece.start().vector(), piece.end().vector())
  to_place = Arc { ..arc, to: place.point() }
  if to_place.sweep() <= arc.sweep() {
    return ((place - arc.center.vector()).length() - arc.radius()).abs()
  }

  min((place - arc.from.vector()).length(), (place - arc.to.vector()).length())
}

// This measures the finished lines and arcs themselves, and not the outlines that the proof is
// about.
test "on any board, added copper keeps the clearance" (
  routes: (Bends, Bends, Bends),
  vias: Vias,
  limits: Limits,
) {
  set_time_limit(300s)
  layout = tune(tangle([routes.0, routes.1, routes.2], vias), limits).layout
  radius = limits.get(:trace_width) * 1e6 / 2.0
  least = limits.get(:clearance) * 1e6 - 5.0
  for index in 0..3 {
    others = layout.path((index + 1) % 3).pieces + layout.path((index + 2) % 3).pieces
    for place in added_places(layout, index) {
      expect layout.board.parts.all(part => distance_to_shape(place, part.shape) - radius >= least)
      expect others.all(piece => distance_to_piece(place, piece) - 2.0 * radius >= least)
      expect 0.0 < place.x < 56e6 and 0.0 < place.y < 30e6
    }
  }
}

// Along a half turn, a trace is bound to be near itself. Beyond that, it has to keep its distance.
test "on any board, added copper keeps the clearance from its own trace" (
  routes: (Bends, Bends),
  limits: Limits,
) {
  set_time_limit(300s)
  layout = tune(tangle([routes.0, routes.1], []), limits).layout
  least = (limits.get(:trace_width) + limits.get(:clearance)) * 1e6 - 5.0
  half_turn = 3.15 * F64(limits.fold_radius_nm())
  for index, trace in layout.board.traces {
    pieces = layout.path(index).pieces
    starts = List.filled_by(pieces.size + 1, i => pieces[..i].sum(piece => piece.length()))
    for i, piece in pieces {
      place = slow_geometry.place_on(piece, 0.5)
      if is_on_route(place, trace) { continue }
      along = (starts[i] + starts[i + 1]) / 2.0
      for j, other in pieces {
        is_beyond = starts[j] > along + half_turn or starts[j + 1] < along - half_turn
        if is_beyond { expect distance_to_piece(place, other) >= least }
      }
    }
  }
}

test "on any board, a trace grows by what its folds add, and never past the longest" (
  routes: (Bends, Bends, Bends),
  vias: Vias,
  limits: Limits,
) {
  set_time_limit(300s)
  layout = tune(tangle([routes.0, routes.1, routes.2], vias), limits).layout
  for index, trace in layout.board.traces {
    (length, folds) = (layout.path(index).length(), layout.folds_of(index))
    expect F64(length - trace.length()).is_near(folds.sum(it => it.added_length()), 1000.0)
    expect length <= layout.board.longest_route() + 1000
    expect folds.all(fold => 0.0 < fold.height <= F64(limits.fold_height.units) * 1000.0)
  }
}

test "on any board, folds keep the fold spacing, and a path never runs backward between them" (
  routes: (Bends, Bends, Bends),
  vias: Vias,
  limits: Limits,
) {
  set_time_limit(300s)
  layout = tune(tangle([routes.0, routes.1, routes.2], vias), limits).layout
  least = (limits.get(:trace_width) + limits.get(:fold_gap)) * 1e6 - 5.0
  for index in 0..3 {
    folds = layout.folds_of(index)
    for i in 1..folds.size {
      (before, after) = (folds[i - 1], folds[i])
      if not before.slot.shares_stretch_with(after.slot) { continue }
      expect (after.rise.to.vector() - before.fall.from.vector()).dot(after.slot.forward) >= least
      expect (after.rise.from.vector() - before.fall.to.vector()).dot(after.slot.forward) >= -5.0
    }
  }
}

// How far along a segment each new bend is. At 0 or 10 it's on top of a corner.
type Tenths = List<Tenth> where it.size <= 4
type Tenth = Int where 0 <= it <= 10

fn with_straight_bends(trace: Trace, tenths: Tenths) -> Trace {
  var bends = List<Bend>()
  for segment in 0..trace.segment_count() {
    (from, to) = (trace.corner(segment).vector(), trace.corner(segment + 1).vector())
    if segment > 0 { bends.push(trace.bends[segment - 1]) }
    for tenth in tenths.sorted() {
      bends.push((from + (to - from) * (F64(tenth) / 10.0)).point())
    }
  }

  Trace(trace.name, trace.from, bends, trace.to)
}

test "on any board, bends that go straight on change no meander" (
  routes: (Bends, Bends, Bends),
  vias: Vias,
  limits: Limits,
  tenths: (Tenths, Tenths, Tenths),
) {
  set_time_limit(300s)
  plain = tangle([routes.0, routes.1, routes.2], vias)
  var bent = copy plain
  for index, added in [tenths.0, tenths.1, tenths.2] {
    bent.traces[index] = with_straight_bends(plain.traces[index], added)
  }

  (expected, actual) = (tune(plain, limits).layout, tune(bent, limits).layout)
  for index in 0..3 {
    expect actual.folds_of(index).size == expected.folds_of(index).size
    expect actual.path(index) == expected.path(index)
  }
}

// T0 goes to and fro in 25 rows, which take over 2,000 of the smallest folds. They're all rounded
// to nanometers in the same way, so the errors don't cancel.
test "thousands of folds still add up to the missing length" {
  set_time_limit(300s)
  rows =
    List.filled_by(50, i => (if i % 4 == 0 or i % 4 == 3 { 2.0 } else { 50.0 }, F64(1 + i / 2)))
  zigzag = List.filled_by(70, i => (54.0, if i % 2 == 0 { 2.0 } else { 28.0 }))
  limits = Limits { clearance: 0.1, fold_gap: 0.12, fold_height: 0.2, trace_width: 0.1 }
  layout = tune(board_of([rows, zigzag]), limits).layout
  expect layout.folds.size > 2000 and missing_lengths(layout)[0].abs() <= 1000
}

// In thousandths of a millimeter.
type Drop = Int where 0 <= it <= 110_000
type Extra = Int where 1 <= it <= 30_000

test "on the largest board, hundreds of the smallest folds on one stretch match it" (
  drop: Drop,
  extra: Extra,
) {
  set_time_limit(300s)
  var board = Board.empty(Extent { width: point.mm(120.0), height: point.mm(120.0) })
  board.traces.push(Trace("A", at(1.0, 5.0), [], at(119.0, 5.0 + F64(drop) / 1000.0)))
  beyond = (in_mm(board.traces[0].length()) - 118.0 + F64(extra) / 1000.0).round_to(3)
  board.traces.push(Trace("B", at(0.2, 119.0 - beyond), [at(0.2, 119.0)], at(118.2, 119.0)))
  limits = Limits { clearance: 0.1, fold_gap: 0.1, fold_height: 0.2, trace_width: 0.1 }
  expect missing_lengths(tune(board, limits).layout).all(missing => missing.abs() <= 1000)
}

// The backstop's claim would hold of a search that found nothing, so this asks for all of it.
test "in open space, a trace catches up at any angle and any limits" (
  degrees: Degrees,
  share: Tenth,
  limits: Limits,
) {
  set_time_limit(300s)
  angle = F64(degrees).to_radians()
  (x, y) = (8.0 * angle.cos(), 8.0 * angle.sin())

  // Even at the widest limits, these 16 mm have room for two folds. A fold adds at least as much as
  // a plain triangle that's as high, and at least as wide.
  (radius, height) = (in_mm(limits.fold_radius_nm()), limits.get(:fold_height))
  half_width = 2.0 * min(radius, (height * radius).sqrt())
  extra = 4.0 * (half_width.hypot(height) - half_width) * F64(share + 1) / 11.0
  board =
    board_of([[(15.0 - x, 14.0 - y), (15.0 + x, 14.0 + y)], [(10.0, 29.9), (26.0 + extra, 29.9)]])
  expect missing_lengths(tune(board, limits).layout).all(missing => missing.abs() <= 1000)
}
