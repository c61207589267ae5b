// Why a replacement leaves a sound tree, which has the new items in its range and the old ones
// elsewhere. A node above the range is stale until it has been rebuilt.

part of segment_tree

// A level's first stale node, when the next to be rebuilt is `node` at `depth`. The stale ones run
// from there to the node above the range's last item.
spec fn first_stale(from: Int, to: Int, node: Int, depth: Int, at: Int) -> Int {
  if at < depth { node_of(to - 1, at) + 1 } else if at == depth { node } else { node_of(from, at) }
}

// Whether a level is sound but for the nodes from a to b, and the `befores` of the groups from
// `first` to b's.
spec fn Algebra.is_sound_outside(
  self,
  level: [Group<Summary, Update>],
  contents: [Summary],
  a: Int,
  b: Int,
  first: Int,
) -> Bool {
  opaque

  every index, group in level {
    identical(group.befores[0], @identity)
      and (first <= index <= b >> group_bits or @has_befores(group))
      and every k in 0..group_size {
        node = index * group_size + k
        a <= node <= b or @is_sound_child(group, k, contents.get(node))
      }
  }
}

// Whether the levels are sound but for their stale nodes.
spec fn Algebra.are_rebuilt_until(
  self,
  leaves: [Summary],
  levels: [Level<Summary, Update>],
  from: Int,
  to: Int,
  node: Int,
  depth: Int,
) -> Bool {
  opaque

  every at, level in levels {
    @is_sound_outside(
      level,
      @contents(leaves, levels, at),
      first_stale(from, to, node, depth, at),
      node_of(to - 1, at),
      first_stale(from, to, node, depth, at + 1),
    )
  }
}

// Whether a range's nodes below a depth have lost their pending updates, and no others have.
spec fn are_dropped_below<S: Owned + Copy, U: Owned + Copy>(
  before: [Level<S, U>],
  after: [Level<S, U>],
  from: Int,
  to: Int,
  depth: Int,
) -> Bool {
  opaque

  after.size == before.size and every at, level in after {
    start = node_of(from, at)
    are_dropped(before[at], level, start, if at < depth { node_of(to - 1, at) + 1 } else { start })
  }
}

// Whether some nodes of just one level have.
spec fn are_dropped_at<S: Owned + Copy, U: Owned + Copy>(
  before: [Level<S, U>],
  after: [Level<S, U>],
  start: Int,
  end: Int,
  depth: Int,
) -> Bool {
  after.size == before.size and every at, level in after {
    are_dropped(before[at], level, start, if at == depth { end } else { start })
  }
}

spec fn are_dropped<S: Owned + Copy, U: Owned + Copy>(
  before: [Group<S, U>],
  after: [Group<S, U>],
  start: Int,
  end: Int,
) -> Bool {
  after.size == before.size and every index, group in after {
    every k in 0..group_size {
      if start <= index * group_size + k < end {
        group.pendings[k] is none
      } else {
        identical(group.pendings[k], before[index].pendings[k])
      }
    }
  }
}

spec fn agree_outside<T: Exact>(before: [T], after: [T], from: Int, to: Int) -> Bool {
  after.size == before.size and every index in 0..after.size {
    from <= index < to or identical(after[index], before[index])
  }
}

// Whether nothing is owed on the paths to a range's ends.
spec fn Algebra.has_clear_paths(
  self,
  levels: [Level<Summary, Update>],
  from: Int,
  to: Int,
) -> Bool {
  opaque

  every depth in 0..levels.size {
    @owed(levels, node_of(from, depth), depth) is none
      and @owed(levels, node_of(to - 1, depth), depth) is none
  }
}

// Whether a range's leaves can be overwritten, and the nodes above them rebuilt.
spec fn Algebra.is_settled(
  self,
  leaves: [Summary],
  levels: [Level<Summary, Update>],
  from: Int,
  to: Int,
) -> Bool {
  @has_clear_paths(levels, from, to)
    and @are_rebuilt_until(leaves, levels, from, to, node_of(from, 0), 0)
}

// What `fold_node` does.
spec fn Algebra.is_refolded(
  self,
  before: [Level<Summary, Update>],
  after: [Level<Summary, Update>],
  node: Int,
  depth: Int,
) -> Bool {
  agree_except(before, after, depth - 1, depth - 1)
    and if 0 < depth <= before.size {
      agree_except(before[depth - 1], after[depth - 1], node, node)
        and before[depth - 1].get(node) is some(was)
        and after[depth - 1].get(node) is some(group)
        and identical(group, Group { ..was, befores: group.befores })
        and identical(group.befores[0], was.befores[0])
        and @has_befores(group)
    }
}

// What `store` does.
spec fn is_stored<S: Owned + Copy, U: Owned + Copy>(
  before: [Group<S, U>],
  after: [Group<S, U>],
  node: Int,
  summary: S,
) -> Bool {
  agree_except(before, after, node >> group_bits, node >> group_bits)
    and every index, group in after {
      identical(group.befores, before[index].befores) and every k in 0..group_size {
        if index * group_size + k == node {
          identical(group.summaries[k], summary) and group.pendings[k] is none
        } else {
          identical(group.summaries[k], before[index].summaries[k])
            and identical(group.pendings[k], before[index].pendings[k])
        }
      }
    }
}

proof fn Algebra.eager_is_settled(
  self,
  leaves: [Summary],
  levels: [Level<Summary, Update>],
  from: Int,
  to: Int,
) {
  require @are_sound(leaves, levels), has_nothing_pending(levels)
  claim @is_settled(leaves, levels, from, to)

  prove every depth in 0..levels.size {
    @owed(levels, node_of(from, depth), depth) is none
      and @owed(levels, node_of(to - 1, depth), depth) is none
  } by {
    @nothing_is_owed(levels, node_of(from, depth), depth)
  }
}

proof fn Algebra.opening_settles(
  self,
  leaves: [Summary],
  before: [Level<Summary, Update>],
  after: [Level<Summary, Update>],
  from: Int,
  to: Int,
) {
  require @is_lawful(), 0 <= from < to <= leaves.size, has_shape(leaves.size, before)
  require @are_sound(leaves, before), @are_opened(before, after, from, to, none, 0)
  claim @is_settled(leaves, after, from, to)

  prove every depth in 0..after.size {
    @owed(after, node_of(from, depth), depth) is none
      and @owed(after, node_of(to - 1, depth), depth) is none
  } by {
    @owed_after_opening(
      leaves.size,
      before,
      after,
      from,
      to,
      none,
      node_of(from, depth),
      depth,
      @identity,
    )
    @owed_after_opening(
      leaves.size,
      before,
      after,
      from,
      to,
      none,
      node_of(to - 1, depth),
      depth,
      @identity,
    )
  }

  @opening_leaves_paths(leaves, before, leaves, after, from, to, none)
  prove every at, level in after {
    @is_sound_outside(
      level,
      @contents(leaves, after, at),
      node_of(from, at),
      node_of(to - 1, at),
      node_of(from, at + 1),
    )
  }
}

// Once the two blocks' other leaves have caught up, the items outside the range are as they were.
proof fn Algebra.settling_keeps_items(
  self,
  old_leaves: [Summary],
  before: [Level<Summary, Update>],
  leaves: [Summary],
  after: [Level<Summary, Update>],
  from: Int,
  to: Int,
) {
  require @is_lawful(), 0 <= from < to <= leaves.size, leaves.size == old_leaves.size
  require has_shape(leaves.size, before), @are_opened(before, after, from, to, none, 0)
  require every index, leaf in leaves {
    block = index >> block_bits
    from <= index < to
      or identical(
        leaf,
        if block == from >> block_bits or block == (to - 1) >> block_bits {
          @updated(@owed(before, block, 0), old_leaves[index])
        } else {
          old_leaves[index]
        },
      )
  }

  claim agree_outside(@items_of(old_leaves, before), @items_of(leaves, after), from, to)

  prove every index in 0..leaves.size {
    if index < from or index >= to {
      identical(@items_of(leaves, after)[index], @items_of(old_leaves, before)[index])
    }
  } by {
    @owed_after_opening(
      leaves.size,
      before,
      after,
      from,
      to,
      none,
      index >> block_bits,
      0,
      old_leaves[index],
    )
  }
}

// A range's blocks are stale, so their leaves don't matter.
proof fn Algebra.stale_leaves_can_change(
  self,
  before: [Summary],
  after: [Summary],
  levels: [Level<Summary, Update>],
  from: Int,
  to: Int,
) {
  spec a = node_of(from, 0)
  spec b = node_of(to - 1, 0)

  require @is_settled(before, levels, from, to)
  require agree_outside(before, after, a * block_size, (b + 1) * block_size)

  claim @is_settled(after, levels, from, to)

  prove every block in 0..@block_folds(after).size {
    if block < a or block > b {
      identical(@block_folds(after)[block], @block_folds(before)[block])
    }
  }
}

proof fn Algebra.refolding_keeps_contents(
  self,
  leaves: [Summary],
  before: [Level<Summary, Update>],
  after: [Level<Summary, Update>],
  node: Int,
  depth: Int,
  at: Int,
) {
  require @is_refolded(before, after, node, depth)
  claim identical(@contents(leaves, after, at), @contents(leaves, before, at))
}

// A level's `befores` are mended a group at a time, after all of its nodes have been.
proof fn Algebra.refolding_mends(
  self,
  leaves: [Summary],
  before: [Level<Summary, Update>],
  after: [Level<Summary, Update>],
  from: Int,
  to: Int,
  node: Int,
  depth: Int,
  at: Int,
) {
  spec contents = @contents(leaves, after, at)
  spec a = first_stale(from, to, node, depth, at)
  spec b = node_of(to - 1, at)

  require 0 <= at < before.size, @is_refolded(before, after, node, depth)
  require @are_rebuilt_until(leaves, before, from, to, node, depth)

  claim @is_sound_outside(after[at], contents, a, b, first_stale(from, to, node + 1, depth, at + 1))

  @refolding_keeps_contents(leaves, before, after, node, depth, at)
}

// One pass of `rebuild_level`'s loop.
proof fn Algebra.rebuilding_step(
  self,
  leaves: [Summary],
  before: [Level<Summary, Update>],
  folded: [Level<Summary, Update>],
  after: [Level<Summary, Update>],
  from: Int,
  to: Int,
  node: Int,
  depth: Int,
) {
  spec contents = @contents(leaves, before, depth)

  require 0 <= depth < before.size, 0 <= node < contents.size
  require node_of(from, depth) <= node <= node_of(to - 1, depth)
  require @are_rebuilt_until(leaves, before, from, to, node, depth)
  require @is_refolded(before, folded, node, depth), agree_except(folded, after, depth, depth)
  require is_stored(folded[depth], after[depth], node, contents[node])

  claim @are_rebuilt_until(leaves, after, from, to, node + 1, depth)

  prove every at, level in after {
    @is_sound_outside(
      level,
      @contents(leaves, after, at),
      first_stale(from, to, node + 1, depth, at),
      node_of(to - 1, at),
      first_stale(from, to, node + 1, depth, at + 1),
    )
  } by {
    @refolding_mends(leaves, before, folded, from, to, node, depth, at)
  }
}

// The end of one level is the start of the next.
proof fn Algebra.rebuilding_climbs(
  self,
  leaves: [Summary],
  levels: [Level<Summary, Update>],
  from: Int,
  to: Int,
  depth: Int,
) {
  require @are_rebuilt_until(leaves, levels, from, to, node_of(to - 1, depth) + 1, depth)
  claim @are_rebuilt_until(leaves, levels, from, to, node_of(from, depth + 1), depth + 1)
}

// The root is the last stale node.
proof fn Algebra.rebuilding_ends(
  self,
  leaves: [Summary],
  before: [Level<Summary, Update>],
  after: [Level<Summary, Update>],
  from: Int,
  to: Int,
) {
  require node_of(to - 1, before.size) == 0, @is_refolded(before, after, 0, before.size)
  require @are_rebuilt_until(leaves, before, from, to, 0, before.size)
  claim @are_sound(leaves, after)

  // Once the top group has its `befores`, no level has a stale node or group.
  prove every at, level in after { @is_sound_level(level, @contents(leaves, after, at)) } by {
    // That follows for each level from the way that it was refolded.
    @refolding_mends(leaves, before, after, from, to, 0, before.size, at)
  }
}

// A rebuilt node is owed nothing, and any other is owed what it was.
proof fn Algebra.owed_after_rebuilding(
  self,
  before: [Level<Summary, Update>],
  after: [Level<Summary, Update>],
  from: Int,
  to: Int,
  node: Int,
  depth: Int,
) {
  require depth >= 0, @has_clear_paths(before, from, to)
  require are_dropped_below(before, after, from, to, before.size)
  decreases max(before.size - depth, 0)
  claim if node_of(from, depth) <= node <= node_of(to - 1, depth) {
    @owed(after, node, depth) is none
  } else {
    identical(@owed(after, node, depth), @owed(before, node, depth))
  }

  if depth < before.size {
    @owed_after_rebuilding(before, after, from, to, node >> group_bits, depth + 1)

    // If a node wasn't rebuilt and its parent was, the parent is on one of the paths.
    prove @owed(before, node_of(from, depth + 1), depth + 1) is none
      and @owed(before, node_of(to - 1, depth + 1), depth + 1) is none
  }
}

// Whether a range's items are its leaves, and the rest are what they were.
spec fn Algebra.is_uncovered(
  self,
  leaves: [Summary],
  before: [Level<Summary, Update>],
  after: [Level<Summary, Update>],
  from: Int,
  to: Int,
) -> Bool {
  every index, leaf in leaves {
    identical(
      @items_of(leaves, after)[index],
      if from <= index < to { leaf } else { @items_of(leaves, before)[index] },
    )
  }
}

proof fn Algebra.rebuilding_uncovers(
  self,
  leaves: [Summary],
  before: [Level<Summary, Update>],
  after: [Level<Summary, Update>],
  from: Int,
  to: Int,
) {
  require @has_clear_paths(before, from, to)
  require are_dropped_below(before, after, from, to, before.size)
  claim @is_uncovered(leaves, before, after, from, to)

  prove every index, leaf in leaves {
    identical(
      @items_of(leaves, after)[index],
      if from <= index < to { leaf } else { @items_of(leaves, before)[index] },
    )
  } by {
    @owed_after_rebuilding(before, after, from, to, index >> block_bits, 0)
  }
}
