// The steps behind the claims in layout.stet. None of it runs.
part of layout

proof fn three_arcs_each(folds: [Fold]) {
  claim folds.flat_map(fold => fold.arcs()).size == 3 * folds.size
}

proof fn lined_up_by_stretch(layout: Layout, index: Size, folds: [Fold]) {
  require index < layout.straightened.size, layout.are_lined_up(index, folds)
  claim every fold in folds {
    fold.slot.stretch < layout.straightened[index].stretch_count()
  }

  claim every later in 0..folds.size {
    every earlier in 0..later { folds[earlier].slot.stretch <= folds[later].slot.stretch }
  }
}
