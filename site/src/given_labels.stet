// The names and tags on a given board, which has fixed places for them on its two chips.
import ./rules/board { Trace }
import ./rules/point { in_mm }
import ./tag { Tag }
import ./tuning

// In millimeters from a trace's end. A name starts just past the pad, and a tag past the name.
const name_offset = 1.7
const tag_offset = 3.45

const tag_width = 5.2
const tag_height = 1.24
const tag_corner = 0.3

pub view GivenNames(trace: Trace) {
  (start, end) = (trace.from, trace.to)

  <text
    dy="0.35em"
    class="pin"
    x={in_mm(start.x) - name_offset}
    y={in_mm(start.y)}
    text-anchor="end"
  >
    {trace.name}
  </text>
  <text dy="0.35em" class="pin" x={in_mm(end.x) + name_offset} y={in_mm(end.y)}>{trace.name}</text>
}

pub view GivenTags() {
  for reading in tuning.measured.readings key reading.name {
    if reading.has_caught_up() { continue }
    end = reading.path.end
    <Tag reading={reading} transform="translate({in_mm(end.x)} {in_mm(end.y)})">
      <rect
        x={tag_offset}
        y={-tag_height / 2.0}
        width={tag_width}
        height={tag_height}
        rx={tag_corner}
      />
      <text dy="0.35em" class="missing" x={tag_offset + tag_width / 2.0}>{tag.text(reading)}</text>
    </Tag>
  }
}
