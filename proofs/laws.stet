// What follows from the laws, whatever the layout.

part of segment_tree

// The fold of two adjacent runs is their folds, combined.
proof fn Algebra.fold_splits(self, items: [Summary], at: Int) {
  require @is_lawful(), 0 <= at <= items.size
  decreases items.size
  claim identical(@plain_fold(items), @combine(@plain_fold(items[..at]), @plain_fold(items[at..])))

  if at < items.size { @fold_splits(items[..items.size - 1], at) }
}

proof fn Algebra.updates_distribute(self, update: Update?, left: Summary, right: Summary) {
  require @is_lawful()
  claim identical(
    @updated(update, @combine(left, right)),
    @combine(@updated(update, left), @updated(update, right)),
  )
}

proof fn Algebra.updates_compose(self, earlier: Update?, later: Update?, summary: Summary) {
  require @is_lawful()
  claim identical(
    @updated(@in_turn(earlier, later), summary),
    @updated(later, @updated(earlier, summary)),
  )
}
