// A board with meanders on it. This is where the page's rules are kept: whatever proposes a fold,
// it only gets into a Layout by `add`, and only leaves as part of a whole path.
import ./board { Board, Trace }
import ./fold { Fold }
import ./limits { Limits }
import ./path { Path }
import ./shape { Shape, are_apart, is_clear }

pub type Layout {
  pub readonly board: Board,
  // The board's traces, straightened. Folds grow from these, so a bend that doesn't turn its trace
  // makes no difference to them.
  pub readonly routes: List<Trace>,
  pub readonly limits: Limits,
  pub readonly folds: List<Fold>,
}
  // Straightening loses none of the copper that was drawn, and adds none.
  claim @routes.size == @board.traces.size
  claim every index, route in @routes { route.takes_in(@board.traces[index]) }
  claim every index, route in @routes { route.adds_nothing_to(@board.traces[index]) }
  // A fold's lines and arcs are inside its outline, which is what keeps the clearance.
  claim every fold in @folds { fold.is_inside_outline() }
  // No fold is nearer than the clearance to a part, the board's edge or a trace.
  claim every fold in @folds { fits_board(fold, @board, @routes, @limits) }
  // Nor is it nearer than that to another fold.
  claim every later in 0..@folds.size {
    every earlier in 0..later { are_folds_apart(@folds[later], @folds[earlier], @limits) }
  }

spec fn fits_board(fold: Fold, board: Board, routes: [Trace], limits: Limits) -> Bool {
  fold.slot.trace_radius == limits.trace_radius_nm()
    and is_apart_from_board(fold.foot, fold, board, routes, limits)
    and is_apart_from_board(fold.body, fold, board, routes, limits)
}

// The only copper that a fold may be near is the straight stretch that it grows from. That goes for
// the traces as they were drawn, and as they're finished.
spec fn is_apart_from_board(
  outline: Shape,
  fold: Fold,
  board: Board,
  routes: [Trace],
  limits: Limits,
) -> Bool {
  (every part in board.parts { are_apart(outline, part.shape, limits.clearance_nm()) })
    and routes.size == board.traces.size
    and (every index, route in routes {
      route.is_apart_from(outline, limits, own_segment(fold, index))
        and board.traces[index].is_apart_except_along(
          outline,
          limits,
          route,
          own_segment(fold, index),
        )
    })
}

// Folds on one segment are joined through their feet, so there it's their bodies that keep apart.
spec fn are_folds_apart(a: Fold, b: Fold, limits: Limits) -> Bool {
  gap = limits.clearance_nm()
  are_apart(a.body, b.body, gap)
    and (a.slot.shares_segment_with(b.slot)
      or (are_apart(a.body, b.foot, gap)
        and are_apart(a.foot, b.body, gap)
        and are_apart(a.foot, b.foot, gap)))
}

fn own_segment(fold: Fold, trace: Size) -> Int? {
  if fold.slot.trace == trace { fold.slot.segment } else { none }
}

pub fn Layout.new(board: Board, limits: Limits) -> Layout {
  claim result.board == board and result.limits == limits and result.folds.is_empty()

  Layout { board, routes: board.traces.map(trace => trace.straightened()), limits, folds: [] }
}

// Returns false, and changes nothing, if the fold would break the clearance.
pub fn Layout.add(edit self, fold: Fold) -> Bool {
  claim identical(@board, old @board) and @limits == old @limits
  claim identical(@folds, if result { old @folds + [fold] } else { old @folds })

  if fold.slot.trace_radius != @limits.trace_radius_nm() or not fold.fits_outline() { return false }
  if not @is_clear_of_board(fold.foot, fold) or not @is_clear_of_board(fold.body, fold) {
    return false
  }

  if not @folds.all(other => are_folds_clear(fold, other, @limits)) { return false }
  @folds.push(fold)
  true
}

fn Layout.is_clear_of_board(self, outline: Shape, fold: Fold) -> Bool {
  claim if result { is_apart_from_board(outline, fold, @board, @routes, @limits) }

  prove every index, route in @routes {
    if route.is_apart_from(outline, @limits, own_segment(fold, index)) {
      @board.traces[index].is_apart_except_along(outline, @limits, route, own_segment(fold, index))
    }
  } by {
    board.apart_as_drawn(@board.traces[index], route, outline, @limits, own_segment(fold, index))
  }

  @board.parts.all(part => is_clear(outline, part.shape, @limits.clearance_nm()))
    and @routes.size.all_below(index => {
      @routes[index].is_clear_of(outline, @limits, except: own_segment(fold, index))
    })
}

fn are_folds_clear(a: Fold, b: Fold, limits: Limits) -> Bool {
  claim if result { are_folds_apart(a, b, limits) }

  gap = limits.clearance_nm()
  if not is_clear(a.body, b.body, gap) { return false }
  a.slot.shares_segment_with(b.slot)
    or (is_clear(a.body, b.foot, gap)
      and is_clear(a.foot, b.body, gap)
      and is_clear(a.foot, b.foot, gap))
}

// A trace's folds, from its start to its end.
pub fn Layout.folds_of(self, trace: Size) -> List<Fold> {
  @folds.filter(fold => fold.slot.trace == trace).sorted_by(fold => fold.slot.order())
}

// The finished trace, as it's drawn, measured and exported.
pub fn Layout.path(self, index: Size) -> Path {
  require index < @board.traces.size

  // Meanders never move a trace's ends.
  claim result.start == @board.traces[index].from and result.end == @board.traces[index].to

  // Its arcs are those of its folds, so there's a whole number of folds and nothing left over.
  claim result.arcs() == @folds_of(index).flat_map(fold => fold.arcs())
  claim result.arcs().size == 3 * @folds.count(fold => fold.slot.trace == index)

  trace = @routes[index]
  var path = Path(trace.from), segment = 0
  folds = @folds_of(index)
  for done, fold in folds {
    invariant path.arcs().size == 3 * done

    for passed in segment..fold.slot.segment { path.line_to(trace.corner(passed + 1)) }
    segment = fold.slot.segment
    fold.add_to(edit path)
  }

  for bend in segment..trace.bends.size { path.line_to(trace.bends[bend]) }
  path.line_to(trace.to)
  path
}
