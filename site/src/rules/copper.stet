// What the clearance comes to for the finished copper, which is what's drawn and exported. The
// layout's own claims are about outlines and routes, and this joins them up. None of it runs.
import ./clashes
import ./exact { Place }
import ./fold { Fold }
import ./layout { Layout }
import ./path { Path, Piece }
import ./point { Point, allowance }
import ./shape { Shape, are_apart, distance_squared }

part copper_lemmas

// The point is copper of this finished trace. That leaves out the allowance round its edge.
pub spec fn is_copper(layout: Layout, path: Path, point: Point) -> Bool {
  opaque

  any piece in path.pieces {
    piece.has_copper_at(point, layout.limits.trace_radius_nm() - allowance)
  }
}

// The point is copper of the route as it was drawn by hand.
pub spec fn was_drawn(layout: Layout, index: Size, point: Point) -> Bool {
  opaque

  require index < layout.board.traces.size

  trace = layout.board.traces[index]
  any segment in 0..trace.segment_count() {
    trace.copper(segment, layout.limits.trace_radius_nm()).covers(point)
  }
}

pub spec fn are_far_enough(layout: Layout, a: Point, b: Point) -> Bool {
  opaque

  distance_squared(a, b) >= layout.limits.clearance_nm() * layout.limits.clearance_nm()
}

pub spec fn is_clear_of_shape(layout: Layout, point: Point, shape: Shape) -> Bool {
  opaque

  every other: Point {
    if shape.covers(other) { are_far_enough(layout, point, other) }
  }
}

pub spec fn is_clear_of_path(layout: Layout, point: Point, path: Path) -> Bool {
  opaque

  every other: Point {
    if is_copper(layout, path, other) { are_far_enough(layout, point, other) }
  }
}

// Wherever a finished trace has copper that wasn't drawn by hand, that keeps the clearance from
// every part and pad, the board's edge and every other finished trace.
pub spec fn is_added_copper_clear(layout: Layout, paths: [Path]) -> Bool {
  opaque

  paths.size == layout.board.traces.size and every index, path in paths {
    every point: Point {
      if is_copper(layout, path, point) and not was_drawn(layout, index, point) {
        (every part in layout.board.parts { is_clear_of_shape(layout, point, part.shape) })
          and every i, other in paths { i == index or is_clear_of_path(layout, point, other) }
      }
    }
  }
}

// All of each finished trace keeps the clearance from those, apart from its own pads.
pub spec fn is_all_copper_clear(layout: Layout, paths: [Path]) -> Bool {
  opaque

  every index, path in paths {
    every point: Point {
      if is_copper(layout, path, point) {
        (every part in layout.board.parts {
          part.trace == index or is_clear_of_shape(layout, point, part.shape)
        }) and every i, other in paths { i == index or is_clear_of_path(layout, point, other) }
      }
    }
  }
}

pub proof fn finished_copper_is_clear(layout: Layout, paths: [Path]) {
  require paths.size == layout.straightened.size
  require every index, path in paths {
    layout.is_followed(index, layout.straightened[index].stretch_count(), path.pieces)
  }

  claim is_added_copper_clear(layout, paths)
  claim if clashes.are_routes_clear(layout.board, layout.limits) {
    is_all_copper_clear(layout, paths)
  }

  prove every index, path in paths { is_accounted_for(layout, index, path) } by {
    path_is_accounted_for(layout, index, path)
  }

  added_copper_is_clear(layout, paths)
  if clashes.are_routes_clear(layout.board, layout.limits) { all_copper_is_clear(layout, paths) }
}
