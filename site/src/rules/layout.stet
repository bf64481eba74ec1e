// A board with meanders on it. This is where the page's rules are kept: whatever proposes a fold,
// it only gets into a Layout by `add`, and only leaves as part of a whole path.
import ./board { Board }
import ./fold { Fold }
import ./limits { Limits }
import ./path { Path, Piece }
import ./point { allowance }
import ./shape { Shape, are_apart, is_clear }
import ./stretch { Straightened }

part layout_lemmas

pub type Layout {
  pub readonly board: Board,
  // One for each trace. Folds grow from these, so a bend that doesn't turn its trace makes no
  // difference to them.
  pub readonly straightened: List<Straightened>,
  pub readonly limits: Limits,
  pub readonly folds: List<Fold>,
}
  // Straightening loses none of the copper that was drawn, and adds none.
  claim @straightened.size == @board.traces.size
  claim every index, straight in @straightened { straight.trace.takes_in(@board.traces[index]) }
  claim every index, straight in @straightened {
    straight.trace.adds_nothing_to(@board.traces[index])
  }
  // Each fold sits on the stretch that it names, and those on one stretch come one after another.
  claim every fold in @folds { is_seated(fold, @straightened) }
  claim are_in_turn(@folds, @straightened)
  // A fold's lines and arcs are inside its outline, which is what keeps the clearance.
  claim every fold in @folds { fold.is_inside_outline() }
  // None is higher than the highest fold, and its two legs keep the fold spacing.
  claim every fold in @folds {
    is_low_enough(fold, @straightened, @limits) and is_wide_enough(fold, @limits)
  }
  // No fold is nearer than the clearance to a part, the board's edge or a trace.
  claim every fold in @folds { fits_board(fold, @board, @straightened, @limits) }
  // Nor is it nearer than that to another fold, or than the fold spacing to one on its stretch.
  claim every later in 0..@folds.size {
    every earlier in 0..later { are_folds_apart(@folds[later], @folds[earlier], @limits) }
  }

spec fn is_seated(fold: Fold, straightened: [Straightened]) -> Bool {
  fold.slot.trace < straightened.size
    and fold.slot.stretch < straightened[fold.slot.trace].stretch_count()
    and straightened[fold.slot.trace].stretch(fold.slot.stretch).carries(fold)
}

spec fn are_in_turn(folds: [Fold], straightened: [Straightened]) -> Bool {
  every i, a in folds {
    every j, b in folds { i == j or waits_for(a, b, straightened) }
  }
}

spec fn waits_for(a: Fold, b: Fold, straightened: [Straightened]) -> Bool {
  opaque

  if a.slot.trace < straightened.size and a.slot.shares_stretch_with(b.slot) {
    straightened[a.slot.trace].stretch(a.slot.stretch).waits_for(a, b)
  }
}

spec fn is_low_enough(fold: Fold, straightened: [Straightened], limits: Limits) -> Bool {
  fold.slot.trace < straightened.size
    and straightened[fold.slot.trace].stretch(fold.slot.stretch)
      .keeps_within(fold, limits.fold_height_nm() + 2 * allowance)
}

spec fn is_wide_enough(fold: Fold, limits: Limits) -> Bool {
  if fold.has_legs() {
    are_apart(fold.first_leg(), fold.second_leg(), limits.leg_gap_nm())
  }
}

spec fn fits_board(fold: Fold, board: Board, straightened: [Straightened], limits: Limits) -> Bool {
  fold.slot.trace_radius == limits.trace_radius_nm()
    and is_apart_from_board(fold.foot, fold, board, straightened, limits)
    and is_apart_from_board(fold.body, fold, board, straightened, limits)
}

// The only copper that a fold may be near is the stretch that it grows from. That goes for the
// traces as they were drawn, and as they're finished.
spec fn is_apart_from_board(
  outline: Shape,
  fold: Fold,
  board: Board,
  straightened: [Straightened],
  limits: Limits,
) -> Bool {
  (every part in board.parts { are_apart(outline, part.shape, limits.clearance_nm()) })
    and straightened.size == board.traces.size
    and (every index, straight in straightened {
      straight.trace.is_apart_from(outline, limits, own_stretch(fold, index))
        and board.traces[index].is_apart_except_along(
          outline,
          limits,
          straight.trace,
          own_stretch(fold, index),
        )
    })
}

// Folds on one stretch are joined through their feet, so there it's their bodies that keep apart.
spec fn are_folds_apart(a: Fold, b: Fold, limits: Limits) -> Bool {
  gap = limits.clearance_nm()
  if a.slot.shares_stretch_with(b.slot) { return are_apart(a.body, b.body, limits.leg_gap_nm()) }
  are_apart(a.body, b.body, gap)
    and are_apart(a.body, b.foot, gap)
    and are_apart(a.foot, b.body, gap)
    and are_apart(a.foot, b.foot, gap)
}

fn own_stretch(fold: Fold, trace: Size) -> Int? {
  if fold.slot.trace == trace { fold.slot.stretch } else { none }
}

// Folds come and go, but a layout stays with the board and the limits that it was made for.
pub spec fn Layout.is_for(self, board: Board, limits: Limits) -> Bool {
  identical(@board, board) and @limits == limits
}

pub spec fn Layout.only_refolds(self, before: Layout) -> Bool {
  @is_for(before.board, before.limits)
}

pub fn Layout.new(board: Board, limits: Limits) -> Layout {
  claim result.board == board and result.limits == limits and result.folds.is_empty()

  Layout { board, straightened: board.traces.map(route => Straightened(route)), limits, folds: [] }
}

// Returns false, and changes nothing, if the fold would break a rule.
pub fn Layout.add(edit self, fold: Fold) -> Bool {
  claim @only_refolds(old self)
  claim result == (old self).would_take(fold)
  claim identical(@folds, if result { old @folds + [fold] } else { old @folds })

  if not @would_take(fold) { return false }
  @folds.push(fold)
  true
}

pub fn Layout.without_folds_of(self, trace: Size) -> Layout {
  claim result.only_refolds(self)

  Layout { ..self, folds: @folds.filter(fold => fold.slot.trace != trace) }
}

// Takes back the folds that were added since there were this many.
pub fn Layout.keep_first(edit self, count: Size) {
  claim @only_refolds(old self)

  @folds.truncate(count)
}

pub fn Layout.would_take(self, fold: Fold) -> Bool {
  fold.slot.trace_radius == @limits.trace_radius_nm()
    and fold.fits_outline()
    and @has_seat_for(fold)
    and @is_within_limits(fold)
    and @is_clear_of_board(fold.foot, fold)
    and @is_clear_of_board(fold.body, fold)
    and @folds.all(other => are_folds_clear(fold, other, @limits))
}

fn Layout.has_seat_for(self, fold: Fold) -> Bool {
  claim if result { is_seated(fold, @straightened) }
  claim if result {
    every other in @folds {
      waits_for(fold, other, @straightened) and waits_for(other, fold, @straightened)
    }
  }

  straight = @straightened.get(fold.slot.trace) else return false
  own = straight.stretch(fold.slot.stretch)
  fold.slot.stretch < straight.stretch_count()
    and own.can_carry(fold)
    and @folds.all(
      other => not other.slot.shares_stretch_with(fold.slot) or own.are_in_turn(fold, other)
    )
}

fn Layout.is_within_limits(self, fold: Fold) -> Bool {
  require fold.slot.trace < @straightened.size
  claim if result and fold.is_inside_outline() { is_low_enough(fold, @straightened, @limits) }
  claim if result { is_wide_enough(fold, @limits) }

  own = @straightened[fold.slot.trace].stretch(fold.slot.stretch)
  own.keeps_low(fold, @limits.fold_height_nm())
    and (not fold.has_legs() or is_clear(fold.first_leg(), fold.second_leg(), @limits.leg_gap_nm()))
}

fn Layout.is_clear_of_board(self, outline: Shape, fold: Fold) -> Bool {
  claim if result {
    is_apart_from_board(outline, fold, @board, @straightened, @limits)
  }

  prove every index, straight in @straightened {
    if straight.trace.is_apart_from(outline, @limits, own_stretch(fold, index)) {
      @board.traces[index].is_apart_except_along(
        outline,
        @limits,
        straight.trace,
        own_stretch(fold, index),
      )
    }
  } by {
    board.apart_as_drawn(
      @board.traces[index],
      straight.trace,
      outline,
      @limits,
      own_stretch(fold, index),
    )
  }

  @board.parts.all(part => is_clear(outline, part.shape, @limits.clearance_nm()))
    and @straightened.size.all_below(index => {
      @straightened[index].trace.is_clear_of(outline, @limits, except: own_stretch(fold, index))
    })
}

fn are_folds_clear(a: Fold, b: Fold, limits: Limits) -> Bool {
  claim if result { are_folds_apart(a, b, limits) }

  gap = limits.clearance_nm()
  if a.slot.shares_stretch_with(b.slot) { return is_clear(a.body, b.body, limits.leg_gap_nm()) }
  is_clear(a.body, b.body, gap)
    and is_clear(a.body, b.foot, gap)
    and is_clear(a.foot, b.body, gap)
    and is_clear(a.foot, b.foot, gap)
}

// A trace's folds, from its start to its end.
pub fn Layout.folds_of(self, trace: Size) -> List<Fold> {
  require trace < @straightened.size
  claim is_permutation(result, @folds.filter(fold => fold.slot.trace == trace))
  claim result.size == @folds.count(fold => fold.slot.trace == trace)
  claim @are_lined_up(trace, result)

  straight = @straightened[trace]
  own = @folds.filter(fold => fold.slot.trace == trace)
  sorted = own.sorted_by(
    fold => (fold.slot.stretch, straight.stretch(fold.slot.stretch).along(fold.rise.from))
  )
  prove are_in_turn(sorted, @straightened)
  sorted
}

spec fn Layout.holds(self, trace: Size, fold: Fold) -> Bool {
  opaque

  fold.slot.trace == trace and any own in @folds { identical(own, fold) }
}

// These are some of a trace's folds, in their order along it.
spec fn Layout.are_lined_up(self, trace: Size, folds: [Fold]) -> Bool {
  opaque

  require trace < @straightened.size

  (every fold in folds { @holds(trace, fold) })
    and are_in_turn(folds, @straightened)
    and every later, b in folds {
      every a in folds[..later] {
        own = @straightened[trace].stretch(a.slot.stretch)
        a.slot.stretch < b.slot.stretch
          or (a.slot.stretch == b.slot.stretch and own.along(a.rise.from) <= own.along(b.rise.from))
      }
    }
}

// The piece is a line forward along this stretch, or part of a fold that sits on it.
pub spec fn Layout.belongs_on(self, index: Size, stretch: Size, piece: Piece) -> Bool {
  opaque

  index < @straightened.size
    and (@straightened[index].stretch(stretch).leads(piece) or any fold in @folds {
      fold.slot.trace == index and fold.slot.stretch == stretch and fold.pieces().has(piece)
    })
}

// The pieces follow the first `count` stretches of a trace, in order and from turn to turn.
pub spec fn Layout.is_followed(self, index: Size, count: Size, pieces: [Piece]) -> Bool {
  require index < @straightened.size
  decreases count

  if count == 0 { return pieces.is_empty() }
  (pieces.last()?.end() else @straightened[index].corner(0)) == @straightened[index].corner(count)
    and any turn in 0..=pieces.size {
      @is_followed(index, count - 1, pieces[..turn])
        and every piece in pieces[turn..] { @belongs_on(index, count - 1, piece) }
    }
}

// The finished trace, as it's drawn, measured and exported.
pub fn Layout.path(self, index: Size) -> Path {
  require index < @board.traces.size

  // Meanders never move a trace's ends.
  claim result.start == @board.traces[index].from and result.end == @board.traces[index].to

  // Its arcs are those of its folds, so there's a whole number of folds and nothing left over.
  claim result.arcs() == @folds_of(index).flat_map(fold => fold.arcs())
  claim result.arcs().size == 3 * @folds.count(fold => fold.slot.trace == index)

  // It goes through each of its route's turns, and only leaves the route in a fold.
  claim @is_followed(index, @straightened[index].stretch_count(), result.pieces)

  (straight, folds) = (@straightened[index], @folds_of(index))
  proof lined_up_by_stretch(self, index, folds)
  var path = Path(straight.corner(0)), done = 0
  for stretch in 0..straight.stretch_count() {
    // The path has followed the earlier stretches, and has just their folds.
    invariant @is_followed(index, stretch, path.pieces)
    invariant path.arcs() == folds[..done].flat_map(fold => fold.arcs())

    end = folds.partition_point(fold => fold.slot.stretch <= stretch)
    @follow(edit path, index, stretch, folds[done..end])
    prove identical(folds[..end], folds[..done] + folds[done..end])
    done = end
  }

  prove done == folds.size
  proof three_arcs_each(folds)
  path
}

// Takes a path along one more stretch.
fn Layout.follow(self, edit path: Path, index: Size, stretch: Size, folds: [Fold]) {
  proved require index < @straightened.size and stretch < @straightened[index].stretch_count()
  proved require @are_lined_up(index, folds)
    and every fold in folds { fold.slot.stretch == stretch }
  proved require path.start == @straightened[index].corner(0)
    and path.end == @straightened[index].corner(stretch)
  proved require @is_followed(index, stretch, path.pieces)
  claim path.start == old path.start and path.end == @straightened[index].corner(stretch + 1)
  claim path.arcs() == old path.arcs() + folds.flat_map(fold => fold.arcs())
  claim @is_followed(index, stretch + 1, path.pieces)

  spec before = path.pieces
  prove every fold in folds { @holds(index, fold) }
  prove every fold in folds { is_seated(fold, @straightened) and fold.slot.trace == index }
  @straightened[index].stretch(stretch).add_to(edit path, folds)
  prove every piece in path.pieces[before.size..] { @belongs_on(index, stretch, piece) }
}
