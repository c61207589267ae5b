// Why the tree never applies an update to an identity of its own.

part of segment_tree

// Whether nothing that an update can be applied to is the identity.
spec fn Algebra.stores_no_identity(
  self,
  leaves: [Summary],
  levels: [Level<Summary, Update>],
) -> Bool {
  @shows_emptiness() and @has_no_identity(leaves) and every level in levels {
    every group in level { @has_no_stray_identity(group) }
  }
}

// A group's own identities are its first `befores`, and the summaries of its spare children. Any
// other would be a stray, and could get an update.
spec fn Algebra.has_no_stray_identity(self, group: Group<Summary, Update>) -> Bool {
  every k in 0..group_size {
    (k >= group.size or not @is_identity(group.summaries[k]))
      and (k == 0 or not @is_identity(group.befores[k]))
  }
}

proof fn Algebra.fold_is_not_identity(self, items: [Summary]) {
  require @shows_emptiness(), items.size > 0, not @is_identity(items[0])
  decreases items.size
  claim not @is_identity(@plain_fold(items))

  if items.size > 1 { @fold_is_not_identity(items[..items.size - 1]) }
}

proof fn SegmentTree.summary_is_not_identity(
  self,
  summary: Summary,
  node: Int,
  depth: Int,
  from: Int,
  to: Int,
) {
  require @shows_emptiness(), @stands_for(summary, node, depth, from, to)
  claim not @algebra.is_identity(summary)

  // Updates would leave the identity as it is, but this summary becomes a fold of some items.
  @algebra.fold_is_not_identity(@items()[from..to])
}

proof fn SegmentTree.rule_out_strays_in_group(self, index: Int, depth: Int) {
  spec group = @levels[depth][index]

  require @shows_emptiness(), 0 <= depth < @levels.size, 0 <= index < @levels[depth].size

  claim @algebra.has_no_stray_identity(group)

  prove every k in 0..group.size { not @algebra.is_identity(group.summaries[k]) } by {
    node = index * group_size + k
    @summary_folds(node, depth)
    @summary_is_not_identity(
      group.summaries[k],
      index,
      depth + 1,
      start_of(node, depth),
      @end_of(node, depth),
    )
  }

  prove every k in 1..group_size { not @algebra.is_identity(group.befores[k]) } by {
    @child_is_sound(index, depth, k)
    @algebra.fold_is_not_identity(group.summaries[..k])
  }
}

// Each method starts from this, to show that what it updates isn't the identity.
proof fn SegmentTree.rule_out_stray_identities(self) {
  require @shows_emptiness()
  claim @algebra.stores_no_identity(@leaves, @levels)

  prove every index, leaf in @leaves { not @algebra.is_identity(leaf) } by {
    prove not @algebra.is_identity(@items()[index])
  }

  prove every depth, level in @levels {
    every index, group in level { @algebra.has_no_stray_identity(group) }
  } by {
    @rule_out_strays_in_group(index, depth)
  }
}
