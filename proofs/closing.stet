// Why an update's way back up makes the tree sound again.

part of segment_tree

// Whether a level is sound but for the summaries of the nodes a and b, and their groups' `befores`.
// Neither node has a pending update.
spec fn Algebra.is_sound_except(
  self,
  level: [Group<Summary, Update>],
  contents: [Summary],
  a: Int,
  b: Int,
) -> Bool {
  opaque

  every index, group in level {
    identical(group.befores[0], @identity)
      and (index == a >> group_bits or index == b >> group_bits or @has_befores(group))
      and every k in 0..group_size {
        node = index * group_size + k
        if node == a or node == b {
          group.pendings[k] is none
        } else {
          @is_sound_child(group, k, contents.get(node))
        }
      }
  }
}

// Whether the levels below `done` are sound, and the rest are but for the paths to a range's ends.
spec fn Algebra.are_sound_off_paths(
  self,
  leaves: [Summary],
  levels: [Level<Summary, Update>],
  from: Int,
  to: Int,
  done: Int,
) -> Bool {
  every depth, level in levels {
    contents = @contents(leaves, levels, depth)
    if depth < done {
      @is_sound_level(level, contents)
    } else {
      @is_sound_except(level, contents, node_of(from, depth), node_of(to - 1, depth))
    }
  }
}

spec fn agree_except<T: Exact>(before: [T], after: [T], a: Int, b: Int) -> Bool {
  after.size == before.size and every index in 0..after.size {
    index == a or index == b or identical(after[index], before[index])
  }
}

// What `close_level` does.
spec fn Algebra.is_closed(
  self,
  before: [Group<Summary, Update>],
  after: [Group<Summary, Update>],
  a: Int,
  b: Int,
  left: Summary,
  right: Summary,
) -> Bool {
  agree_except(before, after, a >> group_bits, b >> group_bits) and every index, group in after {
    if index == a >> group_bits or index == b >> group_bits {
      identical(group.befores[0], before[index].befores[0])
        and @has_befores(group)
        and identical(group.pendings, before[index].pendings)
        and every k in 0..group_size {
          node = index * group_size + k
          identical(
            group.summaries[k],
            if node == b { right } else if node == a { left } else { before[index].summaries[k] },
          )
        }
    }
  }
}

spec fn have_same_pendings<S: Owned + Copy, U: Owned + Copy>(
  before: [Level<S, U>],
  after: [Level<S, U>],
) -> Bool {
  after.size == before.size and every depth, level in after {
    level.size == before[depth].size
      and every index, group in level { identical(group.pendings, before[depth][index].pendings) }
  }
}

// The contents of the excepted nodes don't matter.
proof fn Algebra.contents_can_change(
  self,
  level: [Group<Summary, Update>],
  before: [Summary],
  after: [Summary],
  a: Int,
  b: Int,
) {
  require @is_sound_except(level, before, a, b), agree_except(before, after, a, b)
  claim @is_sound_except(level, after, a, b)
}

proof fn Algebra.closing_mends(
  self,
  before: [Group<Summary, Update>],
  after: [Group<Summary, Update>],
  contents: [Summary],
  a: Int,
  b: Int,
  left: Summary,
  right: Summary,
) {
  require 0 <= a <= b < contents.size, @is_sound_except(before, contents, a, b)
  require identical(right, contents[b]), a == b or identical(left, contents[a])
  require @is_closed(before, after, a, b, left, right)
  claim @is_sound_level(after, contents)
}

// One pass of `carry_up`'s loop.
proof fn Algebra.closing_step(
  self,
  leaves: [Summary],
  before: [Level<Summary, Update>],
  after: [Level<Summary, Update>],
  from: Int,
  to: Int,
  depth: Int,
  left: Summary,
  right: Summary,
) {
  spec a = node_of(from, depth)
  spec b = node_of(to - 1, depth)
  spec contents = @contents(leaves, before, depth)

  require 0 <= depth < before.size,
    agree_except(before, after, depth, depth),
    0 <= a <= b < contents.size
  require identical(right, contents[b]), a == b or identical(left, contents[a])
  require @are_sound_off_paths(leaves, before, from, to, depth)
  require @is_closed(before[depth], after[depth], a, b, left, right)

  claim @are_sound_off_paths(leaves, after, from, to, depth + 1)

  @closing_mends(before[depth], after[depth], contents, a, b, left, right)
  if depth + 1 < before.size {
    @contents_can_change(
      before[depth + 1],
      @group_folds(before[depth]),
      @group_folds(after[depth]),
      node_of(from, depth + 1),
      node_of(to - 1, depth + 1),
    )
  }
}

// The items don't depend on the summaries.
proof fn Algebra.same_items(
  self,
  leaves: [Summary],
  before: [Level<Summary, Update>],
  after: [Level<Summary, Update>],
) {
  require have_same_pendings(before, after)
  claim identical(@items_of(leaves, after), @items_of(leaves, before))
}

// In a tree with nothing pending, a short update leaves work only on the paths to its ends, once
// any block between those has its new summary.
proof fn Algebra.short_update_opens(
  self,
  old_leaves: [Summary],
  before: [Level<Summary, Update>],
  leaves: [Summary],
  after: [Level<Summary, Update>],
  from: Int,
  to: Int,
) {
  spec first = from >> block_bits
  spec last = (to - 1) >> block_bits
  spec middle = first + 1

  require 0 <= from < to <= leaves.size, leaves.size == old_leaves.size, last <= first + 2
  require has_shape(leaves.size, before),
    has_nothing_pending(before),
    @are_sound(old_leaves, before)
  require every index in 0..leaves.size {
    from <= index < to or identical(leaves[index], old_leaves[index])
  }

  require have_same_pendings(before, after), agree_except(before, after, 0, 0)
  require if after.size > 0 {
    agree_except(before[0], after[0], first >> group_bits, last >> group_bits)
      and every index, group in after[0] {
        identical(group.befores, before[0][index].befores) and every k in 0..group_size {
          identical(
            group.summaries[k],
            if index * group_size + k == middle and middle < last {
              @plain_fold(block_in(leaves, middle))
            } else {
              before[0][index].summaries[k]
            },
          )
        }
      }
  }

  claim @are_sound_off_paths(leaves, after, from, to, 0)

  prove every block in 0..@block_folds(leaves).size {
    if block < first or block > last {
      identical(@block_folds(leaves)[block], @block_folds(old_leaves)[block])
    }
  }

  prove every depth, level in after {
    @is_sound_except(
      level,
      @contents(leaves, after, depth),
      node_of(from, depth),
      node_of(to - 1, depth),
    )
  } by {
    a = node_of(from, depth)
    b = node_of(to - 1, depth)
    unfold @is_sound_level(before[depth], @contents(old_leaves, before, depth))
    if depth == 0 { prove @is_sound_except(level, @block_folds(leaves), a, b) }
  }
}
