// What the layout stands for, in the words that the claims use. None of it is compiled.
//
// The root counts as node 0 at depth `levels.size`. It has no pending update.
//
// A helper's claims are under conditions, which have the same names in every file. Each adds to
// those before it, and a helper only defines the ones that it needs.
// - `fits`: the tree has the right shape for its size, and the helper's arguments are places in it.
//   This needs no law, so it's what the limits on calls and the claims about panics rest on.
// - `is_ready`: the algebra is lawful too, and the summaries and the arguments hold what this step
//   expects. The claims about answers rest on this.
// - `is_due`: in a search, the test also stays true once it's true, and hasn't turned true yet. So
//   the answer is still ahead, and the helper has to find it if it's in the helper's part.
//
// A parameter that starts with _, such as `_items`, `_from` or `_index`, is for the claims alone,
// which need it to say what part of the plain array the helper is working on. The code never reads
// it.
//
// A tree is eager while `is_lazy` is false. Nothing is pending then, so its leaves are its items.

part of segment_tree

// A summary after an update, if there is one.
spec fn Algebra.updated(self, update: Update?, summary: Summary) -> Summary {
  match update {
    some(it) => @apply(it, summary)
    none => summary
  }
}

// Two updates as one, though either may be missing.
spec fn Algebra.in_turn(self, earlier: Update?, later: Update?) -> Update? {
  first = earlier else return later
  second = later else return earlier
  some(@compose(first, second))
}

// All that's pending at a node and above it, which the nodes and items below it have yet to get.
spec fn Algebra.owed(self, levels: [Level<Summary, Update>], node: Int, depth: Int) -> Update? {
  decreases max(levels.size - depth, 0)

  level = levels.get(depth) else return none
  group = level.get(node >> group_bits) else return none
  @in_turn(group.pendings[node & (group_size - 1)], @owed(levels, node >> group_bits, depth + 1))
}

spec fn Algebra.items_of(self, leaves: [Summary], levels: [Level<Summary, Update>]) -> [Summary] {
  List.filled_by(
    leaves.size,
    index => @updated(@owed(levels, index >> block_bits, 0), leaves[index]),
  )
}

// For each node at a depth, the fold of what's stored directly below it.
spec fn Algebra.contents(
  self,
  leaves: [Summary],
  levels: [Level<Summary, Update>],
  depth: Int,
) -> [Summary] {
  if levels.get(depth - 1) is some(level) { @group_folds(level) } else { @block_folds(leaves) }
}

spec fn Algebra.block_folds(self, leaves: [Summary]) -> [Summary] {
  claim result.size == leaves.size.ceil_div(block_size)

  List.filled_by(leaves.size.ceil_div(block_size), block => @plain_fold(block_in(leaves, block)))
}

spec fn block_in<S: Owned + Copy>(leaves: [S], block: Int) -> [S] {
  require block >= 0

  leaves[min(block * block_size, leaves.size)..min((block + 1) * block_size, leaves.size)]
}

spec fn Algebra.group_folds(self, level: [Group<Summary, Update>]) -> [Summary] {
  claim result.size == level.size

  level.map(group => @plain_fold(group.summaries))
}

// Whether each summary agrees with what's below it, and only a lazy tree has pending updates.
spec fn SegmentTree.is_sound(self) -> Bool {
  @is_well_formed()
    and @algebra.are_sound(@leaves, @levels)
    and @algebra.is_total(@total, @leaves, @levels)
    and (@is_lazy or has_nothing_pending(@levels))
}

spec fn Algebra.is_total(
  self,
  total: Summary,
  leaves: [Summary],
  levels: [Level<Summary, Update>],
) -> Bool {
  if @contents(leaves, levels, levels.size).first() is some(root) { identical(total, root) }
}

spec fn Algebra.are_sound(self, leaves: [Summary], levels: [Level<Summary, Update>]) -> Bool {
  every depth, level in levels { @is_sound_level(level, @contents(leaves, levels, depth)) }
}

spec fn Algebra.is_sound_level(self, level: [Group<Summary, Update>], contents: [Summary]) -> Bool {
  opaque

  every index, group in level {
    identical(group.befores[0], @identity) and @has_befores(group) and every k in 0..group_size {
      @is_sound_child(group, k, contents.get(index * group_size + k))
    }
  }
}

// A child that has no content is a spare one.
spec fn Algebra.is_sound_child(
  self,
  group: Group<Summary, Update>,
  k: Int,
  content: Summary?,
) -> Bool {
  require 0 <= k < group_size

  identical(
    group.summaries[k],
    if content is some(folded) { @updated(group.pendings[k], folded) } else { @identity },
  )
}

// Whether the `befores` that an update works out are right. It leaves the first one alone.
spec fn Algebra.has_befores(self, group: Group<Summary, Update>) -> Bool {
  every k in 1..group_size {
    identical(group.befores[k], @plain_fold(group.summaries[..k]))
  }
}

spec fn has_nothing_pending<S: Owned + Copy, U: Owned + Copy>(levels: [Level<S, U>]) -> Bool {
  every level in levels {
    every group in level { group.has_nothing_pending() }
  }
}

spec fn Group.has_nothing_pending(self) -> Bool {
  every pending in @pendings { pending is none }
}

// Whether a tree that's been changed is sound, and stands for the updated array.
spec fn Algebra.is_update(
  self,
  old_leaves: [Summary],
  old_levels: [Level<Summary, Update>],
  from: Int,
  to: Int,
  update: Update,
  leaves: [Summary],
  levels: [Level<Summary, Update>],
  total: Summary,
) -> Bool {
  @are_sound(leaves, levels)
    and @is_total(total, leaves, levels)
    and @is_plain_update(
      @items_of(old_leaves, old_levels),
      from,
      to,
      update,
      @items_of(leaves, levels),
    )
}
