// Writes the finished traces as files of lines and arcs, exact to the nanometer.
import csv
import ./board { Extent }
import ./path { Piece }
import ./point { Point }
import ./svg { number }
import ./timing { Timing }

pub table Format | label: Str | extension: Str | description: Str {
  spreadsheet    | "CSV"      | "csv"          | "A row for each line and arc, in millimeters from the board's top left corner."
  drawing        | "SVG"      | "svg"          | "A drawing at full size, with a path for each trace."
  gerber         | "Gerber"   | "gbr"          | "What board makers read. It has the traces without their pads, measured from the bottom left corner."
}

pub fn write(timing: Timing, extent: Extent, format: Format) -> Text {
  match format {
    :spreadsheet => spreadsheet(timing)
    :drawing => drawing(timing, extent)
    :gerber => gerber(timing, extent)
  }
}

fn trace_width(timing: Timing) -> Text { number(2 * timing.limits.trace_radius_nm()) }

fn spreadsheet(timing: Timing) -> Text {
  var writer = csv.Writer.for_programs(',', line_ending: :lf)
  writer.write_row(
    ["trace", "kind", "start_x", "start_y", "end_x", "end_y", "length", "width"] + arc_columns
  )
  for reading in timing.readings {
    for piece in reading.path.pieces {
      kind = if piece is :arc(_) { "arc" } else { "line" }
      sizes = [number(point.rounded(piece.length())), trace_width(timing)]
      writer.write_row(
        [reading.name, kind] + cells(piece.start()) + cells(piece.end()) + sizes + arc_cells(piece)
      )
    }
  }

  writer.take_text()
}

const arc_columns: List<Text> = ["center_x", "center_y", "radius", "turn"]

fn arc_cells(piece: Piece) -> List<Text> {
  :arc(arc) = piece else return arc_columns.map(_ => "")
  turn = if arc.is_clockwise { "clockwise" } else { "counterclockwise" }
  cells(arc.center) + [number(point.rounded(arc.radius())), turn]
}

fn cells(place: Point) -> List<Text> { [number(place.x), number(place.y)] }

// Its only text is numbers and the traces' names, which have nothing that needs escaping.
fn drawing(timing: Timing, extent: Extent) -> Text {
  (width, height) = (number(extent.width), number(extent.height))
  paths = timing.readings.map(
    reading => "  <path id=\"{reading.name}\" d=\"{svg.path_data(reading.path.pieces)}\"/>"
  )
  """
    <svg xmlns="http://www.w3.org/2000/svg" width="{width}mm" height="{height}mm" viewBox="0 0 {width} {height}"
      fill="none" stroke="#b87333" stroke-width="{trace_width(timing)}" stroke-linecap="round" stroke-linejoin="round">
    {paths.join("\n")}
    </svg>

    """
}

// The header asks for millimeters with six decimals, a round pen, and arcs of any angle.
fn gerber(timing: Timing, extent: Extent) -> Text {
  var lines: List<Text> = [
    "%FSLAX46Y46*%",
    "%MOMM*%",
    "%LPD*%",
    "%ADD10C,{trace_width(timing)}*%",
    "D10*",
    "G75*",
  ]
  for reading in timing.readings {
    lines.extend(["%TO.N,{reading.name}*%", "{gerber_place(reading.path.start, extent)}D02*"])
    for piece in reading.path.pieces { lines.extend(gerber_stroke(piece, extent)) }
  }

  (lines + ["%TD*%", "M02*", ""]).join("\n")
}

fn gerber_stroke(piece: Piece, extent: Extent) -> List<Text> {
  :arc(arc) = piece else return ["G01*", "{gerber_place(piece.end(), extent)}D01*"]
  to_center = "I{arc.center.x - arc.from.x}J{arc.from.y - arc.center.y}"
  [if arc.is_clockwise { "G02*" } else { "G03*" }, "{gerber_place(arc.to, extent)}{to_center}D01*"]
}

// In Gerber, y points up.
fn gerber_place(place: Point, extent: Extent) -> Text { "X{place.x}Y{extent.height - place.y}" }
