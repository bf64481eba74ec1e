// Finds where the hand-drawn routes, or their pads, are too close to something. Meanders never are,
// but a bend can be dragged anywhere, and the clearance can be raised after a trace is drawn.
import ./board { Board, Part, Trace }
import ./limits { Limits }
import ./own_pad
import ./shape { are_apart, are_boxes_clear, is_clear }
import ./shortcut

// What a trace is too close to, by its position in the board's lists.
pub type Obstacle = part(Size) | trace(Size) | itself

// Two pads are given by their positions among the parts, with the earlier trace's first.
pub type Clash = route(trace: Size, segment: Int, obstacle: Obstacle) | pads(Size, Size)

pub fn Clash.sentence(self, board: Board) -> Text {
  match self {
    :route(trace, _, :part(part)) =>
      "{board.traces[trace].name} is too close to {board.parts[part].name}."
    :route(trace, _, :trace(other)) => {
      (first, second) = (min(trace, other), max(trace, other))
      "{board.traces[first].name} is too close to {board.traces[second].name}."
    }
    :route(trace, _, :itself) => "{board.traces[trace].name} doubles back too close to itself."
    :pads(first, second) => "{board.parts[first].name} is too close to {board.parts[second].name}."
  }
}

// A clash between two traces is listed for each of them.
pub fn find(board: Board, limits: Limits) -> List<Clash> {
  claim if result.is_empty() { are_routes_clear(board, limits) }
  claim if result.is_empty() { do_routes_leave_their_pads(board, limits) }
  claim if result.is_empty() { are_pads_apart(board, limits) }

  var clashes = between_pads(board, limits)
  for index, trace in board.traces {
    for segment in 0..trace.segment_count() {
      for obstacle in too_close_to(board, limits, index, segment) {
        clashes.push(:route(trace: index, segment, obstacle))
      }
    }
  }

  clashes
}

fn between_pads(board: Board, limits: Limits) -> List<Clash> {
  claim if result.is_empty() { are_pads_apart(board, limits) }

  var clashes = List<Clash>()
  for i, first in board.parts {
    invariant if clashes.is_empty() {
      every a in board.parts[..i] {
        every b in board.parts { are_pads_clear(a, b, limits) }
      }
    }

    if first.trace is none { continue }
    for j, second in board.parts {
      invariant if clashes.is_empty() {
        every b in board.parts[..j] { are_pads_clear(first, b, limits) }
      }

      if not are_pads_clear(first, second, limits) { clashes.push(:pads(i, j)) }
    }
  }

  clashes
}

// Each pair is only checked one way round, with the earlier trace's pad first.
fn are_pads_clear(first: Part, second: Part, limits: Limits) -> Bool {
  (some(earlier), some(later)) = (first.trace, second.trace) else return true
  earlier >= later or are_boxes_clear(first.shape, second.shape, limits.clearance_nm())
}

pub spec fn are_routes_clear(board: Board, limits: Limits) -> Bool {
  every index, trace in board.traces {
    every segment in 0..trace.segment_count() { is_segment_clear(board, limits, index, segment) }
  }
}

// The segment keeps the clearance from every other trace, and every part but its own pads.
pub spec fn is_segment_clear(board: Board, limits: Limits, index: Size, segment: Int) -> Bool {
  require index < board.traces.size

  (radius, gap) = (limits.trace_radius_nm(), limits.clearance_nm())
  copper = board.traces[index].copper(segment, radius)
  (every part in board.parts { part.trace == index or are_apart(copper, part.shape, gap) })
    and (every i, other in board.traces { i == index or other.is_apart_from(copper, limits, none) })
}

// Each trace's pads keep the clearance from every other trace's.
pub spec fn are_pads_apart(board: Board, limits: Limits) -> Bool {
  every a in board.parts {
    every b in board.parts {
      if a.trace is not none and b.trace is not none and a.trace != b.trace {
        are_apart(a.shape, b.shape, limits.clearance_nm())
      }
    }
  }
}

// No route comes back to a pad of its own.
pub spec fn do_routes_leave_their_pads(board: Board, limits: Limits) -> Bool {
  every index, trace in board.traces {
    every segment in 0..trace.segment_count() { leaves_its_pads(board, limits, index, segment) }
  }
}

spec fn leaves_its_pads(board: Board, limits: Limits, index: Size, segment: Int) -> Bool {
  require index < board.traces.size

  every part in board.parts {
    if part.trace == index {
      own_pad.never_returns(part.shape, board.traces[index], segment, limits)
    }
  }
}

fn too_close_to(board: Board, limits: Limits, index: Size, segment: Int) -> List<Obstacle> {
  require index < board.traces.size
  claim if result.is_empty() { is_segment_clear(board, limits, index, segment) }
  claim if result.is_empty() { leaves_its_pads(board, limits, index, segment) }

  copper = board.traces[index].copper(segment, limits.trace_radius_nm())
  var found = List<Obstacle>()
  for i, part in board.parts {
    invariant if found.is_empty() {
      every seen in board.parts[..i] {
        if seen.trace == index {
          own_pad.never_returns(seen.shape, board.traces[index], segment, limits)
        } else {
          are_apart(copper, seen.shape, limits.clearance_nm())
        }
      }
    }

    is_too_close = if part.trace == index {
      own_pad.clashes_with(part.shape, board.traces[index], segment, limits)
    } else {
      not is_clear(copper, part.shape, limits.clearance_nm())
    }

    if is_too_close { found.push(:part(i)) }
  }

  spec parts_found = found.size
  for i, other in board.traces {
    invariant found.size >= parts_found
    invariant if found.is_empty() {
      every j in 0..i {
        j == index or board.traces[j].is_apart_from(copper, limits, none)
      }
    }

    if i != index and not other.is_clear_of(copper, limits, except: none) { found.push(:trace(i)) }
  }

  if doubles_back(board.traces[index], segment, limits) { found.push(:itself) }
  found
}

fn doubles_back(trace: Trace, segment: Int, limits: Limits) -> Bool {
  (radius, gap) = (limits.trace_radius_nm(), limits.clearance_nm())
  copper = trace.copper(segment, radius)
  trace.segment_count().any_below(other => {
    other != segment
      and not copper.is_far_from(trace.corner(other), trace.corner(other + 1), radius, gap)
      and shortcut.exists(trace, min(segment, other), max(segment, other), limits)
  })
}
