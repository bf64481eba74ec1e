// The board, drawn in millimeters from the bottom layer up.
import ./bench
import ./fingers
import ./frame { Frame }
import ./given_labels { GivenNames, GivenTags }
import ./hand
import ./handles { ClashGlow, Handles }
import ./keyboard
import ./motion
import ./own_labels { OwnLabels }
import ./parts { PartDrawing }
import ./pointer
import ./rules/board { Trace }
import ./rules/exercises
import ./rules/path { Path }
import ./rules/point { in_mm }
import ./rules/svg
import ./tuning

// Signals that are within this many millimeters of each other are shown arriving at once.
const photo_finish = 0.005

live paths = List.filled_by(motion.drawn.board.traces.size, index => motion.drawn.path(index))

live hit_parts = parts_hit()

fn parts_hit() -> List<Bool> {
  var is_hit = List.filled(bench.board.parts.size, false)
  for clash in tuning.found_clashes {
    match clash {
      :route(_, _, :part(index)) => is_hit[index] = true
      :route(_, _, _) => {}
      :pads(first, second) => for index in [first, second] { is_hit[index] = true }
    }
  }

  is_hit
}

// Lifts are heard outside the frame, since it takes over a finger that pans or zooms it.
pub view BoardView() {
  <Frame
    class.pinching={fingers.are_pinching}
    on.pointerup={pointer.lift(event)}
    on.pointercancel={pointer.cancel(event)}
  >
    <svg
      class="board"
      viewBox="0 0 {in_mm(bench.extent.width)} {in_mm(bench.extent.height)}"
      role="group"
      aria-label="The circuit board"
      style.--mark={frame.mark}
      class.can-grab={pointer.hovered is not none}
      class.holding={hand.held is not none}
      on.pointerdown={pointer.press(event)}
      on.pointermove={pointer.move(event)}
      on.dblclick={pointer.double_click(event)}
      on.pointerleave={pointer.leave()}
    >
      if bench.is_own { <OwnLayers/> } else { <GivenLayers/> }
    </svg>
  </Frame>
}

view GivenLayers() {
  <Ground/>
  <Traces arrival_offset={exercises.pad_inset}>
    view names(trace) { <GivenNames trace={trace}/> }
  </Traces>
  <Editing/>
  <GivenTags/>
}

view OwnLayers() {
  <Surround/>
  <Ground/>
  <Traces arrival_offset={0.0}/>
  <OwnLabels/>
  <Editing/>
}

// A bend near the edge of a narrow board can be reached from beside it.
view Surround() {
  (aside, window) = (frame.window / 2.0, frame.window)

  <rect
    fill="transparent"
    x={-aside.x}
    y={-aside.y}
    width={in_mm(bench.extent.width) + window.x}
    height={in_mm(bench.extent.height) + window.y}
  />
}

// Everything that's under the traces.
view Ground() {
  <pattern id="grid" x="-0.5" y="-0.5" width="1" height="1" patternUnits="userSpaceOnUse">
    <circle class="grid-dot" cx="0.5" cy="0.5" r="0.04"/>
  </pattern>
  <rect class="surface" width="100%" height="100%"/>
  <rect width="100%" height="100%" fill="url(#grid)"/>
  <Clearances/>

  // Parts may overlap, and none should hide a pad.
  for is_pad in [false, true] {
    for index, part in bench.board.parts key index {
      if (part.kind == :pad) == is_pad { <PartDrawing part={part} is_hit={@hit_parts[index]}/> }
    }
  }
  <ClashGlow/>
}

// A darker margin, as wide as the clearance, round everything. No other copper may enter it.
// It's an <svg>, so that it's cut off at the board's edge.
view Clearances() {
  clearance = bench.limits.clearance_nm()

  <svg class="clearances">
    for index, part in bench.board.parts key index {
      <path
        d={svg.polygon_data(part.shape.corners)}
        stroke-width={in_mm(2 * (part.shape.radius + clearance))}
      />
    }
    for index, path in @paths key index {
      <path
        d={svg.path_data(path.pieces)}
        stroke-width={in_mm(2 * (bench.limits.trace_radius_nm() + clearance))}
      />
    }
  </svg>
}

// A signal's arrival is marked `arrival_offset` millimeters to the right of its trace's end.
view Traces(arrival_offset: F64, names: view(Trace)) {
  <g class="traces" stroke-width={in_mm(2 * bench.limits.trace_radius_nm())}>
    for index, trace in motion.drawn.board.traces key index {
      path = @paths.get(index) else continue
      data = svg.path_data(path.pieces)
      <g class="trace" data-trace={trace.name}>
        <path class="copper" d={data}/>
        <path
          class="meanders"
          d={svg.path_data(motion.drawn.folds_of(index).flat_map(fold => fold.path().pieces))}
        />
        names(trace)
        if motion.traveled is some(traveled) {
          <Signal path={path} data={data} traveled={traveled} arrival_offset={arrival_offset}/>
        }
      </g>
    }
  </g>
}

// One dash lights the trace as far as the signal has gone, and another is its bright front.
view Signal(path: Path, data: Str, traveled: F64, arrival_offset: F64) {
  (end, whole) = (path.end, in_mm(path.length()))

  <path class="lit" d={data} stroke-dasharray="{traveled} {whole}"/>
  <path
    class="front"
    d={data}
    stroke-dasharray="0.01 {whole + traveled}"
    stroke-dashoffset={-traveled}
  />
  if traveled + photo_finish >= whole {
    <circle
      class="arrived"
      cx={in_mm(end.x) + arrival_offset}
      cy={in_mm(end.y)}
      r={0.6 * frame.mark}
    />
  }
}

view Editing() {
  <g class="editing" on.keydown={keyboard.press(event)}>
    for index, trace in bench.board.traces key index { <Handles index={index} trace={trace}/> }
  </g>
}
