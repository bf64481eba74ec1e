// Drawings of the parts that are fixed to the board, in millimeters.
import ./rules/board { Part }
import ./rules/point { in_mm }

pub view PartDrawing(part: Part, is_hit: Bool) {
  (low, high) = (part.shape.low, part.shape.high)
  (x, y) = (in_mm(low.x + high.x) / 2.0, in_mm(low.y + high.y) / 2.0)
  (width, height) = (in_mm(high.x - low.x), in_mm(high.y - low.y))
  radius = in_mm(part.shape.radius)

  // A small part's details shrink with it, and so does a name that's too long for it.
  detail = min(min(width / 3.0, height / 1.4), 1.0)
  lettering = min(detail, width / (0.7 * F64(part.name.size)))

  <g
    class="part part-{part.kind.name}"
    class.hit={is_hit}
    style.--lettering={lettering}
    transform="translate({x} {y})"
  >
    match part.kind {
      :edge => {}
      :pad => <Block
        class="metal"
        width={width}
        height={height}
        corner={min(0.15, min(width, height) / 4.0)}
      />
      :via | :hole => {
        <circle class="metal" r={radius}/>
        <circle class="drill" r={radius * 0.58}/>
      }
      :chip => {
        <Block class="body" width={width} height={height} corner={0.3 * detail}/>
        <circle
          class="dimple"
          cx={0.7 * detail - width / 2.0}
          cy={0.7 * detail - height / 2.0}
          r={0.22 * detail}
        />
        <text dy="0.35em" y={height / 2.0 - 0.8 * detail}>{part.name}</text>
      }
      :capacitor => {
        <Block class="tin" width={width} height={height} corner={0.15 * detail}/>
        <Block class="body" width={width - detail} height={height} corner={0.0}/>
        <text dy="0.35em">{part.name}</text>
      }
      :crystal => {
        <Block class="body" width={width} height={height} corner={0.3 * detail}/>
        <Block
          class="tin"
          width={width - 0.6 * detail}
          height={height - 0.6 * detail}
          corner={min(width, height) / 2.0 - 0.3 * detail}
        />
        <text dy="0.35em">{part.name}</text>
      }
      :coil => {
        <Block class="body" width={width} height={height} corner={0.4 * detail}/>
        <circle class="winding" r={min(width, height) * 0.38} stroke-width={0.4 * detail}/>
        <text dy="0.35em">{part.name}</text>
      }
    }
  </g>
}

view Block(width: F64, height: F64, corner: F64, ...rect) {
  <rect x={-width / 2.0} y={-height / 2.0} width={width} height={height} rx={corner} .../>
}
