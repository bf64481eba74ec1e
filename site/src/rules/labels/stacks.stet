// Lines labels up beside a row or a column of pads, in the pads' order. Their near edges are in one
// straight line, so lines from the pads to those edges can't cross or run behind a label.
import ./boxes { Box, hair }
import ../point { Vector }

// `out` is the way from the pads to the labels. `lead` is the part of the gap between them that
// lets their lines fan out.
pub data Stack { boxes: List<Box>, out: Vector, lead: F64 }

// The ways to fit labels of these half sizes in the area. The pads are in order along `along`.
pub fn beside(pads: [Box], halves: [Vector], along: Vector, area: Box) -> List<Stack> {
  wanted = pads.map(pad => pad.middle.dot(along))
  lengths = halves.map(half => half.dot(along) * 2.0 * hair)
  (middle, reach) = (area.middle.dot(along), area.reach(along))
  if lengths.sum() > 2.0 * reach { return [] }

  var found = List<Stack>()
  for quarters in [0.0, -1.0, 1.0, -2.0, 2.0, -3.0, 3.0, -4.0, 4.0, -5.0, 5.0] {
    slid = wanted.map(place => place + lengths.sum() * quarters / 4.0)
    places = spread(slid, lengths, middle - reach, middle + reach)
    for out in [along.turned_right(), -along.turned_right()] {
      found.append(at_each_gap(pads, halves, places, along, out, area))
    }
  }

  found
}

// Close up, far enough out for the lines to fan, and further still to get past other labels.
fn at_each_gap(
  pads: [Box],
  halves: [Vector],
  places: [F64],
  along: Vector,
  out: Vector,
  area: Box,
) -> List<Stack> {
  depths = halves.map(half => half.dot(out).abs())
  var behind = -F64.infinity(), depth = 0.0, fan = 0.0
  for i, pad in pads {
    behind = max(behind, pad.middle.dot(out) + pad.reach(out))
    depth = max(depth, 2.0 * hair * depths[i])
    fan = max(fan, (places[i] - pad.middle.dot(along)).abs() / 2.0)
  }

  furthest = area.middle.dot(out) + area.reach(out) - depth
  [0.0, fan, fan + depth, fan + 2.0 * depth, fan + 3.0 * depth].map(gap => {
    edge = min(behind + gap, furthest)
    Stack {
      boxes: List.filled_by(pads.size, i => Box {
        middle: along * places[i] + out * (edge + depths[i]),
        half: halves[i],
      }),
      out,
      lead: (edge - behind).clamp(0.0, fan),
    }
  })
}

// The middles of things of these lengths, in order between two limits and as near as they can be to
// where they're wanted. Those that would overlap are joined in a run, which moves as one.
fn spread(wanted: [F64], lengths: [F64], low: F64, high: F64) -> List<F64> {
  packed = List.filled_by(lengths.size, i => lengths[..i].sum() + lengths[i] / 2.0)
  var runs = List<(F64, Size)>()
  for i, place in wanted {
    var shift = place - packed[i], count: Size = 1
    while runs.last() is some((earlier, more)) and earlier > shift {
      shift = (earlier * F64(more) + shift * F64(count)) / F64(more + count)
      count += more
      _ = runs.pop()
    }

    runs.push((shift, count))
  }

  shifts = runs.flat_map(((shift, count)) => List.filled(count, shift))
  List.filled_by(wanted.size, i => packed[i] + max(min(shifts[i], high - lengths.sum()), low))
}

expect spread([5.0, 5.5, 6.0, 20.0], [2.0, 2.0, 2.0, 2.0], 0.0, 30.0) == [3.5, 5.5, 7.5, 20.0]
expect spread([0.0, 0.5, 10.0], [2.0, 4.0, 2.0], 0.0, 10.0) == [1.0, 4.0, 9.0]
