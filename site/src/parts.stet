// Drawings of the parts that are fixed to the board, in millimeters.
import ./rules/board { Part }
import ./rules/point { in_mm }

pub view PartDrawing(part: Part, is_hit: Bool) {
  (low, high) = (part.shape.low, part.shape.high)
  (x, y) = (in_mm(low.x + high.x) / 2.0, in_mm(low.y + high.y) / 2.0)
  (width, height) = (in_mm(high.x - low.x), in_mm(high.y - low.y))
  radius = in_mm(part.shape.radius)

  <g class="part part-{part.kind.name}" class.hit={is_hit} transform="translate({x} {y})">
    match part.kind {
      :edge => {}
      :pad => <Block class="metal" width={width} height={height} corner={0.15}/>
      :via | :hole => {
        <circle class="metal" r={radius}/>
        <circle class="drill" r={radius * 0.58}/>
      }
      :chip => {
        <Block class="body" width={width} height={height} corner={0.3}/>
        <circle class="dimple" cx={0.7 - width / 2.0} cy={0.7 - height / 2.0} r="0.22"/>
        <text dy="0.35em" y={height / 2.0 - 0.8}>{part.name}</text>
      }
      :capacitor => {
        <Block class="tin" width={width} height={height} corner={0.15}/>
        <Block class="body" width={width - 1.0} height={height} corner={0.0}/>
        <text dy="0.35em">{part.name}</text>
      }
      :crystal => {
        <Block class="body" width={width} height={height} corner={0.3}/>
        <Block class="tin" width={width - 0.6} height={height - 0.6} corner={height / 2.0 - 0.3}/>
        <text dy="0.35em">{part.name}</text>
      }
      :coil => {
        <Block class="body" width={width} height={height} corner={0.4}/>
        <circle class="winding" r={width * 0.38}/>
        <text dy="0.35em">{part.name}</text>
      }
    }
  </g>
}

view Block(width: F64, height: F64, corner: F64, ...rect) {
  <rect x={-width / 2.0} y={-height / 2.0} width={width} height={height} rx={corner} .../>
}
