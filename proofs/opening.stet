// Why an update's way down gives each item what a plain array's would get.

part of segment_tree

// Whether some of a group's children have had an update, and nothing else has changed.
spec fn Algebra.are_updated(
  self,
  before: Group<Summary, Update>,
  after: Group<Summary, Update>,
  from: Int,
  to: Int,
  update: Update?,
) -> Bool {
  after.size == before.size
    and identical(after.befores, before.befores)
    and every k in 0..group_size {
      if from <= k < to {
        identical(after.summaries[k], @updated(update, before.summaries[k]))
          and identical(after.pendings[k], @in_turn(before.pendings[k], update))
      } else {
        identical(after.summaries[k], before.summaries[k])
          and identical(after.pendings[k], before.pendings[k])
      }
    }
}

// The update, if a node is strictly between two others.
spec fn if_between<U: Owned + Copy>(a: Int, node: Int, b: Int, update: U?) -> U? {
  if a < node < b { update } else { none }
}

// What `open_level` does to a group. Here a and b count from its first child, and may be outside
// it.
spec fn Algebra.is_opened_group(
  self,
  before: Group<Summary, Update>,
  after: Group<Summary, Update>,
  a: Int,
  b: Int,
  pushed: Update?,
  update: Update?,
) -> Bool {
  after.size == before.size
    and identical(after.befores, before.befores)
    and every k in 0..group_size {
      added = if_between(a, k, b, update)
      if k == a or k == b {
        after.pendings[k] is none
      } else if k < before.size {
        identical(after.summaries[k], @updated(added, @updated(pushed, before.summaries[k])))
          and identical(after.pendings[k], @in_turn(@in_turn(before.pendings[k], pushed), added))
      } else {
        identical(after.summaries[k], before.summaries[k])
      }
    }
}

// What it does to a level.
spec fn Algebra.is_opened(
  self,
  before: [Group<Summary, Update>],
  after: [Group<Summary, Update>],
  a: Int,
  b: Int,
  left: Update?,
  right: Update?,
  update: Update?,
) -> Bool {
  opaque

  agree_except(before, after, a >> group_bits, b >> group_bits) and every index, group in after {
    start = index * group_size
    if index == b >> group_bits {
      @is_opened_group(before[index], group, a - start, b - start, right, update)
    } else if index == a >> group_bits {
      @is_opened_group(before[index], group, a - start, b - start, left, update)
    }
  }
}

// Whether the levels from `lowest` up have been opened, and the rest are as they were.
spec fn Algebra.are_opened(
  self,
  before: [Level<Summary, Update>],
  after: [Level<Summary, Update>],
  from: Int,
  to: Int,
  update: Update?,
  lowest: Int,
) -> Bool {
  after.size == before.size and every depth, level in after {
    if depth < lowest {
      identical(level, before[depth])
    } else {
      @is_opened_at(before, level, from, to, update, depth)
    }
  }
}

spec fn Algebra.is_opened_at(
  self,
  before: [Level<Summary, Update>],
  level: [Group<Summary, Update>],
  from: Int,
  to: Int,
  update: Update?,
  depth: Int,
) -> Bool {
  require 0 <= depth < before.size

  a = node_of(from, depth)
  b = node_of(to - 1, depth)
  right = @owed(before, b >> group_bits, depth + 1)
  left = if a >> group_bits == b >> group_bits {
    none
  } else {
    @owed(before, a >> group_bits, depth + 1)
  }

  @is_opened(before[depth], level, a, b, left, right, update)
}

// What `update_block` does.
spec fn Algebra.is_updated_block(
  self,
  before: [Summary],
  after: [Summary],
  block: Int,
  pending: Update?,
  from: Int,
  to: Int,
  update: Update,
) -> Bool {
  after.size == before.size and every index, item in after {
    identical(
      item,
      if index >> block_bits == block {
        @updated(if_between(from - 1, index, to, update), @updated(pending, before[index]))
      } else {
        before[index]
      },
    )
  }
}

proof fn Algebra.opening_keeps_the_rest(
  self,
  before: [Group<Summary, Update>],
  after: [Group<Summary, Update>],
  contents: [Summary],
  a: Int,
  b: Int,
  left: Update?,
  right: Update?,
  update: Update?,
) {
  require @is_lawful(), has_nodes(before, contents.size), @is_sound_level(before, contents)
  require @is_opened(before, after, a, b, left, right, update)
  claim @is_sound_except(after, contents, a, b)

  unfold @is_sound_level(before, contents)
  prove every index, group in after {
    every k in 0..group_size {
      node = index * group_size + k
      if node != a and node != b { @is_sound_child(group, k, contents.get(node)) }
    }
  } by {
    pushed = if index == b >> group_bits { right } else { left }
    if contents.get(index * group_size + k) is some(content) {
      @updates_compose(before[index].pendings[k], pushed, content)
      @updates_compose(
        @in_turn(before[index].pendings[k], pushed),
        if_between(a, index * group_size + k, b, update),
        content,
      )
    }
  }
}

proof fn Algebra.opening_leaves_paths(
  self,
  old_leaves: [Summary],
  before: [Level<Summary, Update>],
  leaves: [Summary],
  after: [Level<Summary, Update>],
  from: Int,
  to: Int,
  update: Update?,
) {
  spec first = from >> block_bits
  spec last = (to - 1) >> block_bits

  require @is_lawful(), leaves.size == old_leaves.size, has_shape(leaves.size, before)
  require @are_sound(old_leaves, before), @are_opened(before, after, from, to, update, 0)
  require every index, leaf in leaves {
    index >> block_bits == first
      or index >> block_bits == last
      or identical(leaf, old_leaves[index])
  }

  claim @are_sound_off_paths(leaves, after, from, to, 0)

  prove every block in 0..@block_folds(leaves).size {
    if block != first and block != last {
      identical(@block_folds(leaves)[block], @block_folds(old_leaves)[block])
    }
  } by {
    prove identical(block_in(leaves, block), block_in(old_leaves, block))
  }

  prove every depth, level in after {
    @is_sound_except(
      level,
      @contents(leaves, after, depth),
      node_of(from, depth),
      node_of(to - 1, depth),
    )
  } by {
    a = node_of(from, depth)
    b = node_of(to - 1, depth)
    right = @owed(before, b >> group_bits, depth + 1)
    left = if a >> group_bits == b >> group_bits {
      none
    } else {
      @owed(before, a >> group_bits, depth + 1)
    }

    contents = @contents(old_leaves, before, depth)
    @opening_keeps_the_rest(before[depth], level, contents, a, b, left, right, update)
    if depth > 0 {
      prove agree_except(before[depth - 1], after[depth - 1], a, b)
    }

    @contents_can_change(level, contents, @contents(leaves, after, depth), a, b)
  }
}

// Nothing is owed on the paths. A node between them is owed the update after what it was owed
// before, and any other is owed what it was.
proof fn Algebra.owed_after_opening(
  self,
  size: Int,
  before: [Level<Summary, Update>],
  after: [Level<Summary, Update>],
  from: Int,
  to: Int,
  update: Update?,
  node: Int,
  depth: Int,
  summary: Summary,
) {
  spec a = node_of(from, depth)
  spec b = node_of(to - 1, depth)

  require @is_lawful(), 0 <= from < to <= size, has_shape(size, before)
  require 0 <= depth <= before.size, 0 <= node <= node_of(size - 1, depth)
  require @are_opened(before, after, from, to, update, 0)
  decreases before.size - depth

  claim if node == a or node == b {
    @owed(after, node, depth) is none
  } else {
    identical(
      @updated(@owed(after, node, depth), summary),
      @updated(if_between(a, node, b, update), @updated(@owed(before, node, depth), summary)),
    )
  }

  if depth < before.size {
    index = node >> group_bits
    pending = before[depth][index].pendings[node & (group_size - 1)]
    prove @is_opened_at(before, after[depth], from, to, update, depth)
    @owed_after_opening(
      size,
      before,
      after,
      from,
      to,
      update,
      index,
      depth + 1,
      @updated(pending, summary),
    )
    if index == a >> group_bits or index == b >> group_bits {
      prove @is_opened_group(
        before[depth][index],
        after[depth][index],
        a - index * group_size,
        b - index * group_size,
        @owed(before, index, depth + 1),
        update,
      )
      @updates_compose(@owed(before, node, depth), if_between(a, node, b, update), summary)
    } else {
      prove identical(after[depth][index], before[depth][index])
    }
  }
}

proof fn Algebra.opening_updates(
  self,
  old_leaves: [Summary],
  before: [Level<Summary, Update>],
  leaves: [Summary],
  after: [Level<Summary, Update>],
  from: Int,
  to: Int,
  update: Update,
) {
  require @is_lawful(),
    0 <= from < to <= leaves.size,
    leaves.size == old_leaves.size,
    has_shape(leaves.size, before)
  require @are_opened(before, after, from, to, update, 0)
  require every index, leaf in leaves {
    block = index >> block_bits
    identical(
      leaf,
      if block == from >> block_bits or block == (to - 1) >> block_bits {
        @updated(
          if_between(from - 1, index, to, update),
          @updated(@owed(before, block, 0), old_leaves[index]),
        )
      } else {
        old_leaves[index]
      },
    )
  }

  claim @is_plain_update(@items_of(old_leaves, before), from, to, update, @items_of(leaves, after))

  prove every index in 0..leaves.size {
    identical(
      @items_of(leaves, after)[index],
      @updated(if_between(from - 1, index, to, update), @items_of(old_leaves, before)[index]),
    )
  } by {
    @opening_updates_item(
      leaves.size,
      before,
      after,
      from,
      to,
      update,
      index,
      old_leaves[index],
      leaves[index],
    )
  }
}

proof fn Algebra.opening_updates_item(
  self,
  size: Int,
  before: [Level<Summary, Update>],
  after: [Level<Summary, Update>],
  from: Int,
  to: Int,
  update: Update,
  index: Int,
  old_leaf: Summary,
  leaf: Summary,
) {
  spec block = index >> block_bits
  spec is_on_path = block == from >> block_bits or block == (to - 1) >> block_bits
  spec wanted =
    @updated(if_between(from - 1, index, to, update), @updated(@owed(before, block, 0), old_leaf))

  require @is_lawful(), 0 <= from < to <= size, 0 <= index < size, has_shape(size, before)
  require @are_opened(before, after, from, to, update, 0)
  require identical(leaf, if is_on_path { wanted } else { old_leaf })

  claim identical(@updated(@owed(after, block, 0), leaf), wanted)

  @owed_after_opening(size, before, after, from, to, update, block, 0, old_leaf)

  // Any other block is wholly inside the range, or wholly outside it.
  if not is_on_path {
    prove (from <= index < to) == (node_of(from, 0) < block < node_of(to - 1, 0))
  }
}

// Whether the top group's children have had an update, and nothing below them has changed.
spec fn Algebra.is_top_updated(
  self,
  before: [Level<Summary, Update>],
  after: [Level<Summary, Update>],
  update: Update,
) -> Bool {
  top = before.size - 1
  top >= 0
    and agree_except(before, after, top, top)
    and before[top].size == 1
    and after[top].size == 1
    and @are_updated(before[top][0], after[top][0], 0, before[top][0].size, some(update))
}

proof fn Algebra.owed_after_top(
  self,
  size: Int,
  before: [Level<Summary, Update>],
  after: [Level<Summary, Update>],
  update: Update,
  node: Int,
  depth: Int,
  summary: Summary,
) {
  require @is_lawful(), has_shape(size, before), @is_top_updated(before, after, update)
  require 0 <= depth < before.size, 0 <= node <= node_of(size - 1, depth)
  decreases before.size - depth
  claim identical(
    @updated(@owed(after, node, depth), summary),
    @apply(update, @updated(@owed(before, node, depth), summary)),
  )

  index = node >> group_bits
  pending = before[depth][index].pendings[node & (group_size - 1)]
  if depth + 1 < before.size {
    @owed_after_top(size, before, after, update, index, depth + 1, @updated(pending, summary))
  }
}

proof fn Algebra.top_updates(
  self,
  leaves: [Summary],
  before: [Level<Summary, Update>],
  after: [Level<Summary, Update>],
  update: Update,
) {
  require @is_lawful(), has_shape(leaves.size, before), @is_top_updated(before, after, update)
  claim @is_plain_update(
    @items_of(leaves, before),
    0,
    leaves.size,
    update,
    @items_of(leaves, after),
  )

  prove every index, item in @items_of(leaves, before) {
    identical(@items_of(leaves, after)[index], @apply(update, item))
  } by {
    @owed_after_top(leaves.size, before, after, update, index >> block_bits, 0, leaves[index])
  }
}
