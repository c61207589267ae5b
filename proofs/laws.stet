// What follows from the laws, whatever the layout.

part of segment_tree

// The fold of two adjacent runs is their folds, combined.
proof fn Algebra.fold_splits(self, items: [Summary], at: Int) {
  require @is_lawful(), 0 <= at <= items.size
  decreases items.size
  claim identical(@plain_fold(items), @combine(@plain_fold(items[..at]), @plain_fold(items[at..])))

  if at < items.size { @fold_splits(items[..items.size - 1], at) }
}

proof fn Algebra.updates_distribute(self, update: Update?, left: Summary, right: Summary) {
  require @is_lawful()
  claim identical(
    @updated(update, @combine(left, right)),
    @combine(@updated(update, left), @updated(update, right)),
  )
}

proof fn Algebra.updates_compose(self, earlier: Update?, later: Update?, summary: Summary) {
  require @is_lawful()
  claim identical(
    @updated(@in_turn(earlier, later), summary),
    @updated(later, @updated(earlier, summary)),
  )
}

// Whether two updates have the same effect on every summary.
spec fn Algebra.act_alike(self, a: Update?, b: Update?) -> Bool {
  every summary: Summary { identical(@updated(a, summary), @updated(b, summary)) }
}

// Composing needn't be associative, but its effect is.
proof fn Algebra.updates_regroup(self, a: Update?, b: Update?, c: Update?) {
  require @is_lawful()
  claim @act_alike(@in_turn(@in_turn(a, b), c), @in_turn(a, @in_turn(b, c)))
}
