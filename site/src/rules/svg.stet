// Writes geometry as SVG path data, in millimeters.
import ./path { Arc, Piece }
import ./point { Point, allowance, in_mm }

// Six places hold a nanometer, so nothing is rounded.
pub fn number(nanometers: Int) -> Text { in_mm(nanometers).without_exponent() }

fn pair(point: Point) -> Text { "{number(point.x)} {number(point.y)}" }

// The pen is lifted wherever a piece doesn't start at the end of the one before.
pub fn path_data(pieces: [Piece]) -> Text {
  var commands = List<Text>()
  for i, piece in pieces {
    if i == 0 or pieces[i - 1].end() != piece.start() { commands.push("M{pair(piece.start())}") }
    commands.push(match piece {
      :line(_, to) => "L{pair(to)}"
      :arc(arc) => arc_data(arc)
    })
  }

  commands.join(" ")
}

// SVG finds an arc's center from its radius. Near a half turn, a nanometer of rounding there can
// flatten the arc by microns, and then it's written as two halves.
fn arc_data(arc: Arc) -> Text {
  radius = point.rounded(arc.radius())

  // No arc is more than half a turn, so SVG's flag for a large one is never set.
  command = "A{number(radius)} {number(radius)} 0 0 {if arc.is_clockwise { 1 } else { 0 }}"
  chord = arc.to.vector() - arc.from.vector()
  drawn_sweep = 2.0 * min(chord.length() / F64(2 * radius), 1.0).asin()
  if (drawn_sweep - arc.sweep()).abs() * arc.radius() <= F64(allowance) {
    return "{command} {pair(arc.to)}"
  }

  outward = chord.unit().turned_right() * (if arc.is_clockwise { -1.0 } else { 1.0 })
  middle = (arc.center.vector() + outward * arc.radius()).point()
  "{command} {pair(middle)} {command} {pair(arc.to)}"
}

pub fn line_data(corners: [Point]) -> Text { "M{corners.map(pair).join(" L")}" }

pub fn polygon_data(corners: [Point]) -> Text { "{line_data(corners)} Z" }

test "lines and arcs are written as they're drawn" {
  (a, b, c) = (point.at(1.0, 2.0), point.at(3.5, 2.0), point.at(4.0, 2.5))
  arc = Arc { from: b, to: c, center: point.at(3.5, 2.5), is_clockwise: true }
  expect path_data([:line(from: a, to: b), :arc(arc), :line(from: a, to: c)])
    == "M1 2 L3.5 2 A0.5 0.5 0 0 1 4 2.5 M1 2 L4 2.5"
  expect number(1) == "0.000001"
}
