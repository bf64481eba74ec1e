// A trace is only left short when the room beside it has been used.
import ./board { Board, Part }
import ./exercises { Exercise }
import ./point { Vector, at }
import ./sketches { Bends, Degrees, Nudges, Vias, board_of, nudged, tangle }
import ./timing
import ./tuner

type Offset = Int where -4000 <= it <= 4000
type Headroom = Int where 0 <= it <= 180

// T0 is 20 mm long, and runs between two walls that leave it only `headroom` microns for ripples.
// One wall has a gap, `offset` microns from the middle, which takes a fold with 0.05 mm to spare on
// each side. T1 is longer than T0 could ever be. Returns the board, and the middle of the gap.
fn walled_in(
  degrees: Degrees,
  side: Side,
  offset: Offset,
  headroom: Headroom,
  limits: Limits,
) -> (Board, Vector) {
  angle = F64(degrees).to_radians()
  (middle, forward) = (at(20.0, 15.0).vector(), Vector { x: angle.cos(), y: angle.sin() })
  out = if side == :right { forward.turned_right() } else { -forward.turned_right() }
  (start, end) = ((middle - forward * 10e6) / 1e6, (middle + forward * 10e6) / 1e6)
  zigzag = List.filled_by(12, i => (50.0, if i % 2 == 0 { 2.0 } else { 28.0 }))
  var board = board_of([[(start.x, start.y), (end.x, end.y)], zigzag])

  keep_out = F64(limits.trace_radius_nm() + limits.clearance_nm())
  (near, gap) = (keep_out + F64(headroom + 1) * 1000.0, F64(offset) * 1000.0)

  // The wall's corners have to clear the legs, and the straight slopes of the foot's outline.
  radius = F64(limits.fold_radius_nm())
  half_gap = max(radius + keep_out, 2.0 * radius + (2.0).sqrt() * keep_out - near) + 0.05e6
  for (from, to, toward) in [
    (-11e6, gap - half_gap, out),
    (gap + half_gap, 11e6, out),
    (-11e6, 11e6, -out),
  ] {
    corners = [(from, near), (to, near), (to, 7e6), (from, 7e6)]
    shape =
      Shape(corners.map(((along, away)) => (middle + forward * along + toward * away).point()), 0)
    board.parts.push(Part { name: "a wall", kind: :chip, shape })
  }

  (board, middle + forward * gap)
}

test "a gap gets a fold of the full height, wherever it lies along a trace" (
  degrees: Degrees,
  side: Side,
  offset: Offset,
  headroom: Headroom,
  limits: Limits,
) {
  set_time_limit(300s)
  tall = Limits { ..limits, fold_height: 3 }
  (board, gap) = walled_in(degrees, side, offset, headroom, tall)
  expect tuner.tune(board, tall).layout.folds_of(0).any(fold => {
    fold.height == 3e6 and fold.side == side and (fold.slot.middle - gap).length() <= 0.051e6
  })
}

const spare = 0.05e6

// Whether the layout would take this fold, even if it were moved a little each way.
fn takes_with_room_to_spare(layout: Layout, slot: Slot, side: Side, height: F64) -> Bool {
  [-spare, 0.0, spare].all(shift => {
    var tried = copy layout
    tried.add(Fold(Slot { ..slot, middle: slot.middle + slot.forward * shift }, side, height))
  })
}

// A slow search that asks the layout itself, place after place, for a fold that would add more than
// the folds on this stretch that are in its way.
fn better_fold(layout: Layout, trace: Size, stretch: Size) -> Fold? {
  var rest = Layout(layout.board, layout.limits), own = List<Fold>()
  for fold in layout.folds {
    is_own = (fold.slot.trace, fold.slot.stretch) == (trace, stretch)
    if is_own { own.push(fold) } else { _ = rest.add(fold) }
  }

  straight = layout.straightened[trace]
  (from, to) = (straight.corner(stretch).vector(), straight.corner(stretch + 1).vector())
  (radius, trace_radius) = (F64(layout.limits.fold_radius_nm()), layout.limits.trace_radius_nm())
  (forward, highest) = ((to - from).unit(), F64(layout.limits.fold_height_nm()))
  margin = 2.0 * radius + F64(2 * trace_radius + layout.limits.clearance_nm()) + spare
  var along = margin
  while along <= (to - from).length() - margin {
    slot = Slot { trace, stretch, middle: from + forward * along, forward, radius, trace_radius }
    in_the_way =
      own.filter(fold => (fold.slot.middle - slot.middle).length() < 4.0 * radius + spare)
    for height in [0.2e6, 0.45e6, 0.8e6, 1.3e6, 2.5e6, highest].filter(it => it <= highest) {
      // Rooms are measured to 2 microns, and each micron of height adds two of length.
      if fold.added_length(radius, height) <= in_the_way.sum(it => it.added_length() + 4000.0) {
        continue
      }

      for side in Side.all {
        if takes_with_room_to_spare(rest, slot, side, height) { return Fold(slot, side, height) }
      }
    }

    along += 0.13e6
  }

  none
}

fn unused_room(board: Board, limits: Limits) -> List<Fold> {
  layout = tuner.tune(board, limits).layout
  var found = List<Fold>()
  for trace, reading in timing.measure(layout).readings {
    if reading.has_caught_up() { continue }
    for stretch in 0..layout.straightened[trace].stretch_count() {
      if better_fold(layout, trace, stretch) is some(fold) { found.push(fold) }
    }
  }

  found
}

test "on any board, a trace that's left short has no place for a fold that would help it" (
  routes: (Bends, Bends, Bends),
  vias: Vias,
  limits: Limits,
) {
  set_time_limit(300s)
  expect unused_room(tangle([routes.0, routes.1, routes.2], vias), limits) == []
}

type Spacing = Int where 30 <= it <= 45

test "on a given board with its bends moved, a short trace has no place for a fold that would help" (
  exercise: Exercise,
  nudges: Nudges,
  spacing: Spacing,
) {
  set_time_limit(300s)
  limits = Limits {}.changed(:fold_gap, to: F64(spacing) / 100.0) else panic("it's in range")
  expect unused_room(nudged(exercise.board(), nudges), limits) == []
}

test "on any board, leaving out a place's distant obstacles changes no height" (
  routes: (Bends, Bends),
  vias: Vias,
  limits: Limits,
) {
  set_time_limit(300s)
  layout = Layout(tangle([routes.0, routes.1], vias), limits)
  var effort = Effort()
  for room in survey(layout, 0, edit effort) {
    all = obstacles_near(layout, 0, room.slot.stretch)
    every_one = those_near(0.0, all, all.map(_ => Span { from: 0.0, to: 0.0 }))
    expect room.height == height_at(room.slot, room.side, every_one, limits, edit effort)
  }
}
