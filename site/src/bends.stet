// Moves, adds and removes a bend of the selected trace. Each is one step to undo.
import ./bench
import ./hand { Selection }
import ./rules/point { Point }

// Where the selected bend is, unless a drag is busy with it.
pub fn selected() -> Point? {
  Selection { trace, bend: some(bend) } = hand.idle_selection() else return none
  bench.board.traces[trace].bends[bend]
}

pub fn nudge(across: Int, down: Int) {
  Selection { trace, bend: some(bend) } = hand.idle_selection() else return
  var route = copy bench.board.traces[trace]
  route.bends[bend] = bench.extent.nudged(route.bends[bend], across, down)
  bench.reroute(route)
}

// The new bend goes after the selected one, or else where there's most room for it.
pub fn add() {
  Selection { trace, bend } = hand.idle_selection() else return
  var route = copy bench.board.traces[trace]
  segment = if bend is some(before) { before + 1 } else { route.longest_segment() }
  route.split(segment, bench.extent)
  bench.reroute(route)
  hand.select(Selection { trace, bend: segment })
}

pub fn remove() {
  Selection { trace, bend: some(bend) } = hand.idle_selection() else return
  var route = copy bench.board.traces[trace]
  _ = route.bends.remove(bend)
  bench.reroute(route)
  hand.select(Selection { trace })
}
