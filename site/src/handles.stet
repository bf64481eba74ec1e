// What's drawn over the copper to work on it: a handle on each bend, and a glow on each clash.
import ./bench
import ./hand { Selection }
import ./frame
import ./keyboard
import ./pointer
import ./rules/board { Board, Trace }
import ./rules/clashes { Clash }
import ./rules/drag { Grip }
import ./rules/marks
import ./rules/point { in_mm }
import ./rules/svg
import ./tuning

// Undo clears the selection and leaves the focus where it was, so a key selects a handle again.
pub view Handles(index: Size, trace: Trace) {
  is_active = hand.selection?.trace == index or pointer.hovered?.trace == index

  <g class="handles" class.active={is_active}>
    <path
      class="route"
      id="trace-{index}"
      role="button"
      tabindex="0"
      aria-label="Trace {trace.name}"
      d={svg.line_data(trace.corners())}
      on.focus={hand.select(Selection { trace: index })}
      on.keydown={hand.select(Selection { trace: index })}
    />
    for bend, place in trace.bends key bend {
      <circle
        class="bend"
        id="trace-{index}-bend-{bend}"
        role="button"
        tabindex="0"
        aria-label="{trace.name} bend {bend + 1}, at {svg.number(place.x)}, {svg.number(place.y)}"
        class.selected={hand.selection == Selection { trace: index, bend }}
        class.hovered={pointer.hovered == Grip { kind: :bend, trace: index, index: bend }}
        cx={in_mm(place.x)}
        cy={in_mm(place.y)}
        r={marks.handle_radius * frame.mark}
        on.focus={keyboard.reach(Selection { trace: index, bend })}
        on.keydown={hand.select(Selection { trace: index, bend })}
      />
    }
  </g>
}

// A red glow under each segment that's too close to something.
pub view ClashGlow() {
  <path class="clash" d={glow_data(bench.board, tuning.found_clashes)}/>
}

// A segment's clashes are listed together, and it may have hundreds.
fn glow_data(board: Board, clashes: [Clash]) -> Text {
  var lines = List<Text>(), latest: (Size, Int)? = none
  for clash in clashes {
    :route(index, segment, _) = clash else continue
    if latest == (index, segment) { continue }
    latest = (index, segment)
    trace = board.traces[index]
    lines.push(svg.line_data([trace.corner(segment), trace.corner(segment + 1)]))
  }

  lines.join(" ")
}
