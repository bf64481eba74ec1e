// The steps behind the claims in layout.stet. None of it runs.
part of layout

proof fn three_arcs_each(folds: [Fold]) {
  claim folds.flat_map(fold => fold.arcs()).size == 3 * folds.size
}

proof fn lined_up_by_segment(layout: Layout, index: Size, folds: [Fold]) {
  require index < layout.routes.size, layout.are_lined_up(index, folds)
  claim every fold in folds { fold.slot.segment < layout.routes[index].segment_count() }
  claim every later in 0..folds.size {
    every earlier in 0..later { folds[earlier].slot.segment <= folds[later].slot.segment }
  }
}
