// What follows from the laws, whatever the layout.

part of segment_tree

// The fold of two adjacent runs is their folds, combined.
proof fn Algebra.fold_splits(self, items: [Summary], at: Int) {
  require @is_lawful(), 0 <= at <= items.size
  decreases items.size
  claim identical(@plain_fold(items), @combine(@plain_fold(items[..at]), @plain_fold(items[at..])))

  if at < items.size { @fold_splits(items[..items.size - 1], at) }
}

proof fn Algebra.updates_distribute(self, update: Update?, left: Summary, right: Summary) {
  require @is_lawful()
  claim identical(
    @updated(update, @combine(left, right)),
    @combine(@updated(update, left), @updated(update, right)),
  )
}

proof fn Algebra.updates_compose(self, earlier: Update?, later: Update?, summary: Summary) {
  require @is_lawful()
  claim identical(
    @updated(@in_turn(earlier, later), summary),
    @updated(later, @updated(earlier, summary)),
  )
}

// Whether two updates have the same effect on every summary.
spec fn Algebra.act_alike(self, a: Update?, b: Update?) -> Bool {
  every summary: Summary { identical(@updated(a, summary), @updated(b, summary)) }
}

// Composing needn't be associative, but its effect is.
proof fn Algebra.updates_regroup(self, a: Update?, b: Update?, c: Update?) {
  require @is_lawful()
  claim @act_alike(@in_turn(@in_turn(a, b), c), @in_turn(a, @in_turn(b, c)))
}

// Updating each item of a run updates its fold. No law says so of an empty run.
proof fn Algebra.fold_updates(self, items: [Summary], update: Update, updated: [Summary]) {
  require @is_lawful(), items.size > 0, @is_plain_update(items, 0, items.size, update, updated)
  decreases items.size
  claim identical(@plain_fold(updated), @apply(update, @plain_fold(items)))

  if items.size > 1 {
    @fold_updates(items[..items.size - 1], update, updated[..items.size - 1])
  }
}

// A fold after an update can be made from the old folds before, inside and after the updated range.
proof fn Algebra.updated_fold_splits(
  self,
  items: [Summary],
  update_from: Int,
  update_to: Int,
  update: Update,
  from: Int,
  to: Int,
) {
  spec updated = @plain_update(items, update_from, update_to, update)
  spec start = max(from, update_from)
  spec end = min(to, update_to)

  require @is_lawful(), 0 <= from <= to <= items.size

  claim if start >= end { identical(updated[from..to], items[from..to]) }
  claim if start < end {
    inside = @apply(update, @plain_fold(items[start..end]))
    identical(
      @plain_fold(updated[from..to]),
      @combine(@combine(@plain_fold(items[from..start]), inside), @plain_fold(items[end..to])),
    )
  }

  if start < end {
    @fold_updates(items[start..end], update, updated[start..end])
    @fold_splits(updated[from..end], start - from)
    @fold_splits(updated[from..to], end - from)
  }
}
