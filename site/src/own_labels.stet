// The names and tags on her own board. A given board has fixed places for them, on its two chips.
import ./bench
import ./frame
import ./rules/labels { Label, Labels }
import ./tuning
import ./words

// These go by the routes that she has let go of, so that they stay still during a drag.
live named = Labels(bench.kept_board, bench.limits, frame.window, frame.mark)
live tagged = with_tags()

fn with_tags() -> Labels {
  var labels = copy @named
  for trace, reading in tuning.measured.readings {
    if reading.has_caught_up() or tuning.is_waiting { continue }
    labels.add_tag(trace, "−{words.length(reading.missing)}")
  }

  labels
}

pub view OwnLabels() {
  <g class="labels">
    for i, label in @tagged.names + @tagged.tags key i { <Leader label={label}/> }
    for i, label in @named.names key i {
      <g class="name"><Plate label={label}/><Words label={label} class="pin"/></g>
    }
    for label in @tagged.tags key label.end {
      reading = tuning.measured.readings.get(label.trace()) else continue
      <g class="tag" class.in-time={tuning.measured.is_in_time(reading)}>
        <Plate label={label}/><Words label={label}/>
      </g>
    }
  </g>
}

// A line from a label to its end, since a crowded one can't be right beside that.
view Leader(label: Label) {
  line = label.line else return

  <line x1={line.from.x} y1={line.from.y} x2={line.to.x} y2={line.to.y}/>
}

view Plate(label: Label) {
  (corner, size) = (label.box.middle - label.box.half, label.box.half * 2.0)

  <rect x={corner.x} y={corner.y} width={size.x} height={size.y} rx={0.2 * @named.mark()}/>
}

// The text is scaled down from a usual size, since browsers measure a font of under a pixel badly.
view Words(label: Label, ...text) {
  (middle, degrees) = (label.box.middle, if label.is_turned { -90 } else { 0 })

  <text
    dy="0.35em"
    transform="translate({middle.x} {middle.y}) rotate({degrees}) scale({@named.mark() / 20.0})"
    ...
  >
    {label.text}
  </text>
}
