// Updates. Each returns the new fold of all of the items. A range here is valid, and isn't empty.
//
// Updates needn't commute, so a node's pending update is pushed to its children before any later
// change below it.

part of segment_tree

// Updates a short range item by item, which leaves nothing pending. The tree can't have any pending
// updates already.
fn update_items<S: Owned + Copy, U: Owned + Copy>(
  algebra: Algebra<S, U>,
  edit items: [S],
  edit levels: [Level<S, U>],
  from: Int,
  to: Int,
  update: U,
) -> S {
  for edit item in items[from..to] { item = algebra.call_apply(update, item) }

  var first = block_of(from), last = block_of(to - 1)
  for block in first..last {
    levels[0][parent(block)].summaries[slot(block)] = fold_block(algebra, items, block)
  }

  // The range is in at most two groups of each level.
  var summary = fold_block(algebra, items, last)
  for depth in 0..levels.size {
    edit group = levels[depth][parent(last)]
    group.summaries[slot(last)] = summary
    summary = summarize(algebra, edit group)
    (first, last) = (parent(first), parent(last))
    if first != last {
      other = summarize(algebra, edit levels[depth][first])
      levels[depth + 1][parent(first)].summaries[slot(first)] = other
    }
  }

  summary
}

// Updates every item by changing only the top group.
fn update_all<S: Owned + Copy, U: Owned + Copy>(
  algebra: Algebra<S, U>,
  edit top: Group<S, U>,
  update: U,
) -> S {
  update_children(algebra, edit top, 0, top.size, update)
  summarize(algebra, edit top)
}

// Goes down to the blocks at the range's two ends, and leaves the update pending on the nodes
// between those paths. Then it comes back up them, and works out their summaries.
fn update_range<S: Owned + Copy, U: Owned + Copy>(
  algebra: Algebra<S, U>,
  edit items: [S],
  edit levels: [Level<S, U>],
  from: Int,
  to: Int,
  update: U,
) -> S {
  first = block_of(from)
  last = block_of(to - 1)

  // In a large tree these won't be in the cache, and can be on their way during the descent.
  if levels.first() is some(lowest) {
    lowest.prefetch(parent(first))
    lowest.prefetch(parent(last))
  }

  prefetch_block(items, first)
  prefetch_block(items, last)

  // `left` and `right` have been taken from the latest node on each path, and not yet pushed.
  var left: U? = none, right: U? = none, fork = levels.size
  while fork > 0 {
    fork -= 1
    a = ancestor(first, fork)
    b = ancestor(last, fork)
    edit group = levels[fork][parent(a)]
    push_down(algebra, edit group, left)
    left = group.pendings[slot(a)].take()
    if a != b {
      right = group.pendings[slot(b)].take()
      update_children(algebra, edit group, slot(a) + 1, slot(b), update)
      break
    }
  }

  if first == last {
    block = update_block(algebra, edit items, first, left, from, to, update)
    return carry_up(algebra, edit levels, first, block)
  }

  for depth in reverse 0..fork {
    a = ancestor(first, depth)
    edit left_group = levels[depth][parent(a)]
    push_down(algebra, edit left_group, left)
    left = left_group.pendings[slot(a)].take()
    update_children(algebra, edit left_group, slot(a) + 1, group_size, update)

    b = ancestor(last, depth)
    edit right_group = levels[depth][parent(b)]
    push_down(algebra, edit right_group, right)
    right = right_group.pendings[slot(b)].take()
    update_children(algebra, edit right_group, 0, slot(b), update)
  }

  left_block = update_block(algebra, edit items, first, left, from, to, update)
  left_side = carry_up(algebra, edit levels[..fork], first, left_block)
  right_block = update_block(algebra, edit items, last, right, from, to, update)
  right_side = carry_up(algebra, edit levels[..fork], last, right_block)

  a = ancestor(first, fork)
  levels[fork][parent(a)].summaries[slot(a)] = left_side
  carry_up(algebra, edit levels[fork..], ancestor(last, fork), right_side)
}

// Hands the update that was pending on a group to each of its children.
inline fn push_down<S: Owned + Copy, U: Owned + Copy>(
  algebra: Algebra<S, U>,
  edit group: Group<S, U>,
  pending: U?,
) {
  update = pending else return
  if group.size < group_size {
    return update_children(algebra, edit group, 0, group.size, update)
  }

  // With constant bounds, these loops are unrolled.
  for k in 0..group_size {
    group.summaries[k] = algebra.call_apply(update, group.summaries[k])
  }

  for k in 0..group_size {
    group.pendings[k] = followed_by(algebra, group.pendings[k], update)
  }
}

// Updates every item below some of a group's children, by changing only the group.
inline fn update_children<S: Owned + Copy, U: Owned + Copy>(
  algebra: Algebra<S, U>,
  edit group: Group<S, U>,
  from: Int,
  to: Int,
  update: U,
) {
  for k in from..to {
    group.summaries[k] = algebra.call_apply(update, group.summaries[k])
    group.pendings[k] = followed_by(algebra, group.pendings[k], update)
  }
}

// Gives each of a block's items the update that was pending on it, and those that are in the range
// the new one as well. Returns their fold.
inline fn update_block<S: Owned + Copy, U: Owned + Copy>(
  algebra: Algebra<S, U>,
  edit items: [S],
  block: Int,
  pending: U?,
  from: Int,
  to: Int,
  update: U,
) -> S {
  start = block * block_size
  end = min(start + block_size, items.size)
  if pending is some(earlier) {
    // One pass of a fixed length does it all, so there's no branch to mispredict.
    choices = [earlier, algebra.call_compose(earlier, update)]
    var folded = algebra.identity
    for index in start..end {
      is_in_range = (from <= index) & (index < to)
      items[index] = algebra.call_apply(choices[Int(is_in_range)], items[index])
      folded = algebra.call_combine(folded, items[index])
    }

    return folded
  }

  for edit item in items[max(from, start)..min(to, end)] { item = algebra.call_apply(update, item) }
  fold_block(algebra, items, block)
}

// Stores a node's new summary in the first of these levels, and works out those above it. None of
// them can have a pending update. Returns the highest one's summary.
inline fn carry_up<S: Owned + Copy, U: Owned + Copy>(
  algebra: Algebra<S, U>,
  edit levels: [Level<S, U>],
  index: Int,
  take changed: S,
) -> S {
  var node = index, summary = changed
  for edit level in levels {
    edit group = level[parent(node)]
    group.summaries[slot(node)] = summary
    summary = summarize(algebra, edit group)
    node = parent(node)
  }

  summary
}

// Works out a group's `befores`, and returns the fold of its children. Folding its spare ones too
// is faster than a test.
inline fn summarize<S: Owned + Copy, U: Owned + Copy>(
  algebra: Algebra<S, U>,
  edit group: Group<S, U>,
) -> S {
  var folded = group.summaries[0]
  for k in 1..group_size {
    group.befores[k] = folded
    folded = algebra.call_combine(folded, group.summaries[k])
  }

  folded
}
