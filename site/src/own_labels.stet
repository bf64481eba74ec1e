// The names and tags on her own board. Where they go is worked out in rules/labels/.
import ./bench
import ./frame
import ./rules/labels/names { Names }
import ./rules/labels/scene { Label }
import ./rules/labels/tags { Wanted }
import ./tag { Tag }
import ./tuning

// These go by the routes that she has let go of, so that they stay still during a drag.
live named = Names(bench.kept_board, bench.limits, frame.window, frame.mark)
live tagged = tags.place(@named, wanted_tags())

fn wanted_tags() -> List<Wanted> {
  var wanted = List<Wanted>()
  for trace, reading in tuning.measured.readings {
    if reading.has_caught_up() or tuning.is_waiting { continue }
    wanted.push(Wanted { trace, text: tag.text(reading) })
  }

  wanted
}

pub view OwnLabels() {
  <g class="labels">
    for i, label in @named.labels + @tagged key i { <Leader label={label}/> }
    for i, label in @named.labels key i {
      <g class="name"><Plate label={label}/><Words label={label} class="pin"/></g>
    }
    for label in @tagged key label.end {
      reading = tuning.measured.readings.get(label.trace()) else continue
      <Tag reading={reading}><Plate label={label}/><Words label={label}/></Tag>
    }
  </g>
}

// A line from a label to its end, since a crowded one can't be right beside that.
view Leader(label: Label) {
  line = label.line else return

  <line x1={line.from.x} y1={line.from.y} x2={line.to.x} y2={line.to.y}/>
}

view Plate(label: Label) {
  (corner, size) = (label.box.middle - label.box.half, label.box.half * 2.0)

  <rect x={corner.x} y={corner.y} width={size.x} height={size.y} rx={0.2 * @named.scene.mark}/>
}

// The text is scaled down from a usual size, since browsers measure a font of under a pixel badly.
view Words(label: Label, ...text) {
  (middle, degrees) = (label.box.middle, if label.is_turned { -90 } else { 0 })

  <text
    dy="0.35em"
    transform="translate({middle.x} {middle.y}) rotate({degrees}) scale({@named.scene.mark / 20.0})"
    ...
  >
    {label.text}
  </text>
}
