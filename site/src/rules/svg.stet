// Writes geometry as SVG path data, in millimeters.
import ./path { Piece }
import ./point { Point, in_mm }

// Six places hold a nanometer, so nothing is rounded.
pub fn number(nanometers: Int) -> Text { in_mm(nanometers).without_exponent() }

fn pair(point: Point) -> Text { "{number(point.x)} {number(point.y)}" }

// The pen is lifted wherever a piece doesn't start at the end of the one before.
pub fn path_data(pieces: [Piece]) -> Text {
  var commands = List<Text>()
  for i, piece in pieces {
    if i == 0 or pieces[i - 1].end() != piece.start() { commands.push("M{pair(piece.start())}") }
    commands.push(match piece {
      :line(_, to) => "L{pair(to)}"
      :arc(arc) => {
        // No arc is more than half a turn, so SVG's flag for a large one is never set.
        radius = number(point.rounded(arc.radius()))
        "A{radius} {radius} 0 0 {if arc.is_clockwise { 1 } else { 0 }} {pair(arc.to)}"
      }
    })
  }

  commands.join(" ")
}

pub fn line_data(corners: [Point]) -> Text { "M{corners.map(pair).join(" L")}" }

pub fn polygon_data(corners: [Point]) -> Text { "{line_data(corners)} Z" }

test "lines and arcs are written as they're drawn" {
  (a, b, c) = (point.at(1.0, 2.0), point.at(3.5, 2.0), point.at(4.0, 2.5))
  arc = path.Arc { from: b, to: c, center: point.at(3.5, 2.5), is_clockwise: true }
  expect path_data([:line(from: a, to: b), :arc(arc), :line(from: a, to: c)])
    == "M1 2 L3.5 2 A0.5 0.5 0 0 1 4 2.5 M1 2 L4 2.5"
  expect number(1) == "0.000001"
}
