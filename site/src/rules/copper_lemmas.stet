// The steps behind the claims in copper.stet.
part of copper

spec fn is_in_outline(fold: Fold, point: Point) -> Bool {
  fold.foot.covers(point) or fold.body.covers(point)
}

spec fn is_folded(layout: Layout, index: Size, point: Point) -> Bool {
  opaque

  any fold in layout.folds { fold.slot.trace == index and is_in_outline(fold, point) }
}

// All of the path's copper was drawn by hand, or is inside the outline of one of its folds.
spec fn is_accounted_for(layout: Layout, index: Size, path: Path) -> Bool {
  opaque

  require index < layout.board.traces.size

  every point: Point {
    if is_copper(layout, path, point) {
      was_drawn(layout, index, point) or is_folded(layout, index, point)
    }
  }
}

proof fn path_is_accounted_for(layout: Layout, index: Size, path: Path) {
  require index < layout.straightened.size
  require layout.is_followed(index, layout.straightened[index].stretch_count(), path.pieces)
  claim is_accounted_for(layout, index, path)

  prove every point: Point {
    every i, piece in path.pieces {
      if piece.has_copper_at(point, layout.limits.trace_radius_nm() - allowance) {
        was_drawn(layout, index, point) or is_folded(layout, index, point)
      }
    }
  } by {
    piece_is_accounted_for(
      layout,
      index,
      layout.straightened[index].stretch_count(),
      path.pieces,
      i,
      point,
    )
  }
}

proof fn piece_is_accounted_for(
  layout: Layout,
  index: Size,
  count: Size,
  pieces: [Piece],
  i: Int,
  point: Point,
) {
  require index < layout.straightened.size,
    count <= layout.straightened[index].stretch_count(),
    0 <= i < pieces.size
  require layout.is_followed(index, count, pieces)
  require pieces[i].has_copper_at(point, layout.limits.trace_radius_nm() - allowance)
  decreases count
  claim was_drawn(layout, index, point) or is_folded(layout, index, point)

  if layout.belongs_on(index, count - 1, pieces[i]) {
    if layout.straightened[index].stretch(count - 1).leads(pieces[i]) {
      joining_line_was_drawn(layout, index, count - 1, pieces[i], point)
    } else {
      prove every fold in layout.folds {
        if fold.pieces().has(pieces[i]) { is_in_outline(fold, point) }
      } by {
        fold_covers_its_copper(fold, pieces[i], point)
      }
    }
  } else {
    prove every turn in i + 1..=pieces.size {
      if layout.is_followed(index, count - 1, pieces[..turn]) {
        was_drawn(layout, index, point) or is_folded(layout, index, point)
      }
    } by {
      piece_is_accounted_for(layout, index, count - 1, pieces[..turn], i, point)
    }
  }
}

proof fn fold_covers_its_copper(fold: Fold, piece: Piece, point: Point) {
  spec radius = fold.slot.trace_radius

  require fold.is_inside_outline(),
    fold.pieces().has(piece),
    piece.has_copper_at(point, radius - allowance)

  claim is_in_outline(fold, point)

  spec outline = if fold.foot.encloses(piece, radius) { fold.foot } else { fold.body }
  shape.covers_enclosed_copper(outline, piece, radius, point)
}

proof fn joining_line_was_drawn(
  layout: Layout,
  index: Size,
  stretch: Size,
  piece: Piece,
  point: Point,
) {
  spec radius = layout.limits.trace_radius_nm()

  require index < layout.straightened.size, stretch < layout.straightened[index].stretch_count()
  require layout.straightened[index].stretch(stretch).leads(piece),
    piece.has_copper_at(point, radius - allowance)

  claim was_drawn(layout, index, point)

  spec (straight, drawn) = (layout.straightened[index], layout.board.traces[index])
  prove every center: Place {
    if piece.passes_through(center)
        and center.seen_from(point).is_at_most((radius - allowance) * center.parts) {
      was_drawn(layout, index, point)
    }
  } by {
    prove center.is_beside(piece.start(), piece.end(), 0)
    exact.stays_beside(
      center,
      piece.start(),
      piece.end(),
      straight.corner(stretch),
      straight.corner(stretch + 1),
      allowance,
    )
    prove straight.trace.runs_beside(center, allowance)
    prove drawn.runs_beside(center, allowance)
    prove every own in 0..drawn.segment_count() {
      if center.is_beside(drawn.corner(own), drawn.corner(own + 1), allowance) {
        drawn.copper(own, radius).covers(point)
      }
    } by {
      exact.beside_is_within(center, drawn.corner(own), drawn.corner(own + 1), allowance)
      shape.covers_around(drawn.copper(own, radius), center, point, radius - allowance)
    }
  }
}

proof fn points_are_far_enough(layout: Layout, a: Shape, b: Shape, p: Point, q: Point) {
  claim if are_apart(a, b, layout.limits.clearance_nm()) and a.covers(p) and b.covers(q) {
    are_far_enough(layout, p, q) and are_far_enough(layout, q, p)
  }
}

proof fn folded_is_clear_of_parts(layout: Layout, index: Size, point: Point) {
  require is_folded(layout, index, point)
  claim every part in layout.board.parts { is_clear_of_shape(layout, point, part.shape) }

  prove every fold in layout.folds {
    every part in layout.board.parts {
      every other: Point {
        if is_in_outline(fold, point) and part.shape.covers(other) {
          are_far_enough(layout, point, other)
        }
      }
    }
  } by {
    points_are_far_enough(layout, fold.foot, part.shape, point, other)
    points_are_far_enough(layout, fold.body, part.shape, point, other)
  }
}

proof fn folded_is_far_from_drawn(layout: Layout, index: Size, p: Point, other: Size, q: Point) {
  require other < layout.straightened.size,
    index != other,
    is_folded(layout, index, p),
    was_drawn(layout, other, q)
  claim are_far_enough(layout, p, q) and are_far_enough(layout, q, p)

  spec (drawn, radius) = (layout.board.traces[other], layout.limits.trace_radius_nm())
  prove every fold in layout.folds {
    every segment in 0..drawn.segment_count() {
      if fold.slot.trace == index
          and is_in_outline(fold, p)
          and drawn.copper(segment, radius).covers(q) {
        are_far_enough(layout, p, q) and are_far_enough(layout, q, p)
      }
    }
  } by {
    prove drawn.is_apart_except_along(
      fold.foot,
      layout.limits,
      layout.straightened[other].trace,
      none,
    )
    prove drawn.is_apart_except_along(
      fold.body,
      layout.limits,
      layout.straightened[other].trace,
      none,
    )
    points_are_far_enough(layout, fold.foot, drawn.copper(segment, radius), p, q)
    points_are_far_enough(layout, fold.body, drawn.copper(segment, radius), p, q)
  }
}

proof fn folded_is_far_from_folded(layout: Layout, index: Size, p: Point, other: Size, q: Point) {
  require index != other, is_folded(layout, index, p), is_folded(layout, other, q)
  claim are_far_enough(layout, p, q)

  prove every i, a in layout.folds {
    every j, b in layout.folds {
      if a.slot.trace != b.slot.trace and is_in_outline(a, p) and is_in_outline(b, q) {
        are_far_enough(layout, p, q)
      }
    }
  } by {
    spec around_p = if a.foot.covers(p) { a.foot } else { a.body }
    spec around_q = if b.foot.covers(q) { b.foot } else { b.body }
    if j < i {
      points_are_far_enough(layout, around_p, around_q, p, q)
    } else {
      points_are_far_enough(layout, around_q, around_p, q, p)
    }
  }
}

proof fn drawn_is_clear(layout: Layout, index: Size, p: Point) {
  require index < layout.straightened.size,
    clashes.are_routes_clear(layout.board, layout.limits),
    was_drawn(layout, index, p)
  claim every part in layout.board.parts {
    part.trace == index or is_clear_of_shape(layout, p, part.shape)
  }

  spec (drawn, radius) = (layout.board.traces[index], layout.limits.trace_radius_nm())
  prove every segment in 0..drawn.segment_count() {
    every part in layout.board.parts {
      every q: Point {
        if drawn.copper(segment, radius).covers(p)
            and part.trace != index
            and part.shape.covers(q) {
          are_far_enough(layout, p, q)
        }
      }
    }
  } by {
    prove clashes.is_segment_clear(layout.board, layout.limits, index, segment)
    points_are_far_enough(layout, drawn.copper(segment, radius), part.shape, p, q)
  }
}

proof fn drawn_is_far_from_drawn(layout: Layout, index: Size, p: Point, other: Size, q: Point) {
  require index < layout.straightened.size, other < layout.straightened.size, index != other
  require clashes.are_routes_clear(layout.board, layout.limits),
    was_drawn(layout, index, p),
    was_drawn(layout, other, q)
  claim are_far_enough(layout, p, q)

  spec (a, b, radius) =
    (layout.board.traces[index], layout.board.traces[other], layout.limits.trace_radius_nm())
  prove every i in 0..a.segment_count() {
    every j in 0..b.segment_count() {
      if a.copper(i, radius).covers(p) and b.copper(j, radius).covers(q) {
        are_far_enough(layout, p, q)
      }
    }
  } by {
    prove clashes.is_segment_clear(layout.board, layout.limits, index, i)
    points_are_far_enough(layout, a.copper(i, radius), b.copper(j, radius), p, q)
  }
}

// A point of one trace keeps the clearance from another, if it's in a fold or the routes are clear.
proof fn point_is_clear_of_path(layout: Layout, index: Size, p: Point, other: Size, path: Path) {
  require index < layout.straightened.size,
    other < layout.straightened.size,
    index != other,
    is_accounted_for(layout, other, path)
  require is_folded(layout, index, p)
    or (was_drawn(layout, index, p) and clashes.are_routes_clear(layout.board, layout.limits))
  claim is_clear_of_path(layout, p, path)

  prove every q: Point {
    if is_copper(layout, path, q) { are_far_enough(layout, p, q) }
  } by {
    if is_folded(layout, index, p) and is_folded(layout, other, q) {
      folded_is_far_from_folded(layout, index, p, other, q)
    } else if is_folded(layout, index, p) {
      folded_is_far_from_drawn(layout, index, p, other, q)
    } else if is_folded(layout, other, q) {
      // This is the case above, seen from the other trace.
      folded_is_far_from_drawn(layout, other, q, index, p)
    } else {
      drawn_is_far_from_drawn(layout, index, p, other, q)
    }
  }
}

proof fn added_copper_is_clear(layout: Layout, paths: [Path]) {
  require paths.size == layout.straightened.size,
    every index, path in paths { is_accounted_for(layout, index, path) }
  claim is_added_copper_clear(layout, paths)

  prove every index, path in paths {
    every point: Point {
      if is_copper(layout, path, point) and not was_drawn(layout, index, point) {
        (every part in layout.board.parts { is_clear_of_shape(layout, point, part.shape) })
          and every i, other in paths { i == index or is_clear_of_path(layout, point, other) }
      }
    }
  } by {
    folded_is_clear_of_parts(layout, index, point)
    prove every i, other in paths { i == index or is_clear_of_path(layout, point, other) } by {
      point_is_clear_of_path(layout, index, point, i, other)
    }
  }
}

proof fn all_copper_is_clear(layout: Layout, paths: [Path]) {
  require paths.size == layout.straightened.size,
    every index, path in paths { is_accounted_for(layout, index, path) }
  require clashes.are_routes_clear(layout.board, layout.limits)
  claim is_all_copper_clear(layout, paths)

  prove every index, path in paths {
    every point: Point {
      if is_copper(layout, path, point) {
        (every part in layout.board.parts {
          part.trace == index or is_clear_of_shape(layout, point, part.shape)
        }) and every i, other in paths { i == index or is_clear_of_path(layout, point, other) }
      }
    }
  } by {
    if is_folded(layout, index, point) {
      folded_is_clear_of_parts(layout, index, point)
    } else {
      drawn_is_clear(layout, index, point)
    }

    prove every i, other in paths { i == index or is_clear_of_path(layout, point, other) } by {
      point_is_clear_of_path(layout, index, point, i, other)
    }
  }
}
