import random
import ./point { at, mm }
import ./sketches { Degrees }
import ./slow_geometry { distance_to_shape, place_on, places_on }

type Microns = Int where 20 <= it <= 5000
type RadiusMicrons = Int where 100 <= it <= 1500

fn slot_at(degrees: Degrees, radius: RadiusMicrons) -> Slot {
  angle = F64(degrees).to_radians()
  Slot {
    trace: 0,
    stretch: 0,
    middle: at(20.0, 10.0).vector(),
    forward: Vector { x: angle.cos(), y: angle.sin() },
    radius: F64(radius) * 1000.0,
    trace_radius: mm(0.1),
  }
}

test "a tall fold is a quarter turn, a leg, a half turn, a leg and a quarter turn" {
  path = Fold(slot_at(0, 500), :left, 3e6).path()
  expect path.start == at(19.0, 10.0)
  expect path.pieces.map(piece => piece.end())
    == [at(19.5, 9.5), at(19.5, 7.5), at(20.5, 7.5), at(20.5, 9.5), at(21.0, 10.0)]
  expect path.length() == 7_141_593
}

test "a fold adds the length that it's meant to" (
  degrees: Degrees,
  radius: RadiusMicrons,
  side: Side,
  height: Microns,
) {
  fold = Fold(slot_at(degrees, radius), side, F64(height) * 1000.0)
  path = fold.path()
  added = F64(path.length()) - path.start.distance_to(path.end)
  expect added.is_near(added_length(fold.slot.radius, fold.height), 15.0)
}

test "a fold's copper is inside its foot and its body" (
  degrees: Degrees,
  radius: RadiusMicrons,
  side: Side,
  height: Microns,
) {
  fold = Fold(slot_at(degrees, radius), side, F64(height) * 1000.0)
  for piece in fold.path().pieces {
    is_in_foot = piece == :arc(fold.rise) or piece == :arc(fold.fall)
    outline = if is_in_foot { fold.foot } else { fold.body }

    // Rounding each point to a nanometer can put an arc a few of them outside.
    for place in places_on(piece, 16) {
      expect distance_to_shape(place, outline) <= 5.0 - F64(fold.slot.trace_radius)
    }
  }
}

test "a fold has no kinks, and rejoins its trace" (
  degrees: Degrees,
  radius: RadiusMicrons,
  side: Side,
  height: Microns,
) {
  fold = Fold(slot_at(degrees, radius), side, F64(height) * 1000.0)
  var heading = fold.slot.forward
  for piece in fold.path().pieces {
    expect (place_on(piece, 0.001) - place_on(piece, 0.0)).unit().dot(heading) > 0.999
    heading = (place_on(piece, 1.0) - place_on(piece, 0.999)).unit()
  }

  expect heading.dot(fold.slot.forward) > 0.999
  for end in [fold.rise.from, fold.fall.to] {
    expect (end.vector() - fold.slot.middle).dot(fold.slot.forward.turned_right()).abs() < 1.0
  }
}

test "a fold passes the check of its outline, however it's rounded" (seed: u64) {
  var rng = random.new(seed)
  for _ in 0..100 {
    var slot = slot_at(0, 100 + rng.below(1401))
    angle = rng.float() * 2.0 * pi
    slot.forward = Vector { x: angle.cos(), y: angle.sin() }
    slot.middle += Vector { x: rng.float(), y: rng.float() }

    // The hard heights are the lowest, and those at which the crest is nearly a half turn.
    for height in [
      5000.0 + rng.float() * 20_000.0,
      5000.0 + rng.float() * 5e6,
      2.0 * slot.radius + 2.0 - rng.float() * 40.0,
    ] {
      expect Side.all.all(side => Fold(slot, side, height).fits_outline())
    }
  }
}

test "a fold fails the check of its outline if one of its arcs is bent the wrong way, or moved" {
  for height in [0.3e6, 3e6] {
    fold = Fold(slot_at(0, 500), :left, height)
    expect not Fold { ..fold, rise: reversed(fold.rise) }.fits_outline()
    expect not Fold { ..fold, fall: reversed(fold.fall) }.fits_outline()
    expect not Fold { ..fold, crest: Fold(fold.slot, :left, height + 20.0).crest }.fits_outline()
  }
}

fn reversed(arc: Arc) -> Arc { Arc { ..arc, is_clockwise: not arc.is_clockwise } }
