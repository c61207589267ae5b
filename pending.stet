// Pending updates. A call that only reads the tree applies or composes them as it goes, and one
// that changes the tree pushes them down.
//
// Updates needn't commute, so a node's pending update is pushed to its children before any later
// change below it.

part of segment_tree

// A summary, once it has had the update that's pending on it, if there is one.
inline fn with_pending<S: Owned + Copy, U: Owned + Copy>(
  algebra: Algebra<S, U>,
  pending: U?,
  take summary: S,
) -> S {
  if pending is some(update) { algebra.call_apply(update, summary) } else { summary }
}

// One update that acts like a pending one, if there is one, and then a later one.
inline fn followed_by<S: Owned + Copy, U: Owned + Copy>(
  algebra: Algebra<S, U>,
  pending: U?,
  later: U,
) -> U {
  if pending is some(earlier) { algebra.call_compose(earlier, later) } else { later }
}

// The same, when the later one may be missing too. A node's own pending update is earlier than
// those above it.
inline fn under<S: Owned + Copy, U: Owned + Copy>(
  algebra: Algebra<S, U>,
  own: U?,
  above: U?,
) -> U? {
  if above is some(later) { followed_by(algebra, own, later) } else { own }
}

// Gives a summary from inside one of an item's ancestors the updates that are pending at that node
// and above it.
inline fn SegmentTree.seen_from_root(
  self,
  item: Size,
  depth: Depth,
  take inside: Summary,
) -> Summary {
  spec seen = @algebra.updated(@algebra.owed(@levels, node_of(item, depth), depth), old inside)

  require item < @leaves.size, depth <= @levels.size
  claim if @algebra.is_lawful() { identical(result, seen) }
  claim operations() <= @levels.size - depth

  var node = ancestor(item, depth), summary = inside
  for done, level in @levels[depth..] {
    invariant node == node_of(item, depth + done)
    invariant if @algebra.is_lawful() {
      identical(@algebra.updated(@algebra.owed(@levels, node, depth + done), summary), seen)
    }

    invariant operations() <= done

    summary = with_pending(@algebra, level[parent(node)].pendings[slot(node)], summary)
    node = parent(node)
  }

  summary
}

// Returns the updates that are pending at a block and above it, as one.
inline fn SegmentTree.pending_above(self, block: Size) -> Update? {
  spec owed = @algebra.owed(@levels, block, 0)

  claim if @algebra.is_lawful() { @algebra.act_alike(result, owed) }
  claim operations() <= @levels.size

  var node: Int = block, pending: Update? = none
  for depth, level in @levels {
    invariant if @algebra.is_lawful() {
      @algebra.act_alike(@algebra.in_turn(pending, @algebra.owed(@levels, node, depth)), owed)
    }

    invariant operations() <= depth

    proof if @algebra.is_lawful() and level.get(parent(node)) is some(group) {
      @algebra.updates_regroup(
        pending,
        group.pendings[slot(node)],
        @algebra.owed(@levels, parent(node), depth + 1),
      )
    }

    if level[parent(node)].pendings[slot(node)] is some(later) {
      pending = followed_by(@algebra, pending, later)
    }

    node = parent(node)
  }

  pending
}

// Pushes every pending update off the paths to two blocks, and leaves any new one pending on the
// nodes between the paths. Returns what the two blocks' items still have to get.
inline fn open_paths<S: Owned + Copy, U: Owned + Copy>(
  algebra: Algebra<S, U>,
  _items: [S],
  edit levels: [Level<S, U>],
  from: Int,
  to: Int,
  update: U?,
) -> (U?, U?) {
  spec first = block_of(from)
  spec last = block_of(to - 1)
  spec fits = has_shape(_items.size, old levels) and 0 <= from < to <= _items.size

  claim if fits { has_shape(_items.size, levels) }
  claim if fits {
    algebra.are_opened(old levels, levels, from, to, update, 0)
      and identical(result.0, if first == last { none } else { algebra.owed(old levels, first, 0) })
      and identical(result.1, algebra.owed(old levels, last, 0))
  }

  claim if fits { operations() <= open_paths_calls(levels.size) }
  claim if fits and update is none { operations() <= clear_paths_calls(levels.size) }

  var left: U? = none, right: U? = none
  for depth in reverse 0..levels.size {
    // The levels above are done, and those below are untouched.
    invariant if fits {
      algebra.are_opened(old levels, levels, from, to, update, depth)
    }

    invariant if fits {
      identical(right, algebra.owed(old levels, node_of(to - 1, depth), depth))
        and identical(
          left,
          if node_of(from, depth) == node_of(to - 1, depth) {
            none
          } else {
            algebra.owed(old levels, node_of(from, depth), depth)
          },
        )
    }

    invariant if fits { operations() <= open_paths_calls(levels.size - depth) }
    invariant if fits and update is none { operations() <= clear_paths_calls(levels.size - depth) }

    a = ancestor(from, depth)
    b = ancestor(to - 1, depth)
    open_level(algebra, edit levels[depth], a, b, edit left, edit right, update)
  }

  (left, right)
}

// Takes both paths down a level, to the nodes a and b. `left` and `right` have been taken from the
// latest node on each path, and not yet pushed. Until the paths part, only `right` is used.
inline fn open_level<S: Owned + Copy, U: Owned + Copy>(
  algebra: Algebra<S, U>,
  edit level: Level<S, U>,
  a: Int,
  b: Int,
  edit left: U?,
  edit right: U?,
  update: U?,
) {
  spec left_pending = (old level)[parent(a)].pendings[slot(a)]
  spec right_pending = (old level)[parent(b)].pendings[slot(b)]
  spec fits = slot(b) < (old level)[parent(b)].size
    and (parent(a) == parent(b) or (old level)[parent(a)].size == group_size)

  require 0 <= a <= b < level.size * group_size
  claim level.size == old level.size
    and every index, each in level { each.size == (old level)[index].size }
  claim if fits {
    algebra.is_opened(old level, level, a, b, old left, old right, update)
  }

  claim if fits {
    identical(right, algebra.in_turn(right_pending, old right))
      and identical(
        left,
        if a == b {
          old left
        } else {
          algebra.in_turn(left_pending, if parent(a) == parent(b) { old right } else { old left })
        },
      )
  }

  claim operations()
    <= if parent(a) == parent(b) { open_one_group_calls } else { open_two_groups_calls }
  claim if update is none {
    operations() <= if old left is none and old right is none { 0 } else { 2 * push_down_calls }
  }

  edit group = level[parent(b)]
  push_down(algebra, edit group, right)
  right = group.pendings[slot(b)].take()
  if a == b { return }
  if parent(a) == parent(b) {
    left = group.pendings[slot(a)].take()
    return update_children(algebra, edit group, slot(a) + 1, slot(b), update)
  }

  update_children(algebra, edit group, 0, slot(b), update)
  edit left_group = level[parent(a)]
  push_down(algebra, edit left_group, left)
  left = left_group.pendings[slot(a)].take()
  update_children(algebra, edit left_group, slot(a) + 1, group_size, update)
}

// Hands the update that was pending on a group to each of its children.
inline fn push_down<S: Owned + Copy, U: Owned + Copy>(
  algebra: Algebra<S, U>,
  edit group: Group<S, U>,
  pending: U?,
) {
  claim algebra.are_updated(old group, group, 0, group.size, pending)
  claim operations() <= if pending is none { 0 } else { push_down_calls }

  update = pending else return
  if group.size < group_size {
    return update_children(algebra, edit group, 0, group.size, pending)
  }

  // With constant bounds, these loops are unrolled.
  for k in 0..group_size {
    group.summaries[k] = algebra.call_apply(update, group.summaries[k])
  }

  for k in 0..group_size {
    group.pendings[k] = followed_by(algebra, group.pendings[k], update)
  }
}

// Updates every item below some of a group's children, by changing only the group.
inline fn update_children<S: Owned + Copy, U: Owned + Copy>(
  algebra: Algebra<S, U>,
  edit group: Group<S, U>,
  from: Int,
  to: Int,
  pending: U?,
) {
  require 0 <= from, to <= group_size
  claim algebra.are_updated(old group, group, from, to, pending)
  claim operations() <= if pending is none { 0 } else { child_update_calls * max(to - from, 0) }

  update = pending else return
  for k in from..to {
    group.summaries[k] = algebra.call_apply(update, group.summaries[k])
    group.pendings[k] = followed_by(algebra, group.pendings[k], update)
  }
}
