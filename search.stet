// Threshold searches. Each walks a range from one end, and skips any subtree whose items leave the
// test false. `seen` is the fold of the items that it has skipped.
//
// A search doesn't change the tree. It carries the updates that are pending above a subtree down
// with it, composed as `above`.

part of segment_tree

fn first_in_range<S: Owned + Copy, U: Owned + Copy>(
  algebra: Algebra<S, U>,
  nodes: [Node<S, U>],
  from: Int,
  to: Int,
  above: U?,
  edit seen: S,
  is_reached: fn(S) -> Bool,
) -> Int? {
  proved require nodes.size % 2 == 1, from < to, from < item_count(nodes), 0 < to
  claim if result is some(index) { max(from, 0) <= index < min(to, item_count(nodes)) }
  claim if result == max(from, 0) { identical(seen, old seen) } else { not is_reached(seen) }
  claim if algebra.is_lawful() and is_sound(algebra, nodes) {
    identical(
      seen,
      algebra.combine(old seen, fold_under(algebra, above, nodes, from, result else to)),
    )
  } by {
    search_step(algebra, above, nodes, from, result else to)
  }

  claim if algebra.is_lawful() and is_sound(algebra, nodes) and result is some(index) {
    is_reached(algebra.combine(seen, items_under(algebra, above, nodes)[index]))
  }

  claim if algebra.is_lawful() and is_sound(algebra, nodes) {
    operations() <= search_limit(item_count(nodes), from, to, result is not none)
  } except [is_reached]

  claim terminates

  proof if algebra.is_lawful() and is_sound(algebra, nodes) {
    root_under(algebra, above, nodes)
    search_step(algebra, above, nodes, from, to)
    if nodes.size > 1 { children_under(algebra, above, nodes) }
  }

  size = item_count(nodes)
  if from <= 0 and size <= to {
    extended = algebra.call_combine(seen, with_pending(algebra, above, nodes[0].summary))
    if not is_reached(extended) {
      seen = extended
      return none
    }

    if size == 1 { return 0 }
  }

  half = size / 2
  below = pending_for_children(algebra, nodes[0].pending, above)
  prove height(half) < height(size) and height(size - half) < height(size)
  if from < half {
    // allow(deep-input): each call has half as many items
    found = first_in_range(algebra, nodes[1..2 * half], from, to, below, edit seen, is_reached)
    if found is not none { return found }
  }

  if to <= half { return none }
  right = nodes[2 * half..]
  half + try first_in_range(algebra, right, from - half, to - half, below, edit seen, is_reached)
}

fn last_in_range<S: Owned + Copy, U: Owned + Copy>(
  algebra: Algebra<S, U>,
  nodes: [Node<S, U>],
  from: Int,
  to: Int,
  above: U?,
  edit seen: S,
  is_reached: fn(S) -> Bool,
) -> Int? {
  proved require nodes.size % 2 == 1, from < to, from < item_count(nodes), 0 < to
  claim if result is some(index) { max(from, 0) <= index < min(to, item_count(nodes)) }
  claim if result == min(to, item_count(nodes)) - 1 {
    identical(seen, old seen)
  } else {
    not is_reached(seen)
  }

  claim if algebra.is_lawful() and is_sound(algebra, nodes) {
    identical(
      seen,
      algebra.combine(fold_under(algebra, above, nodes, 1 + (result else from - 1), to), old seen),
    )
  } by {
    search_step(algebra, above, nodes, 1 + (result else from - 1), to)
  }

  claim if algebra.is_lawful() and is_sound(algebra, nodes) and result is some(index) {
    is_reached(algebra.combine(items_under(algebra, above, nodes)[index], seen))
  }

  claim if algebra.is_lawful() and is_sound(algebra, nodes) {
    operations() <= search_limit(item_count(nodes), from, to, result is not none)
  } except [is_reached]

  claim terminates

  proof if algebra.is_lawful() and is_sound(algebra, nodes) {
    root_under(algebra, above, nodes)
    search_step(algebra, above, nodes, from, to)
    if nodes.size > 1 { children_under(algebra, above, nodes) }
  }

  size = item_count(nodes)
  if from <= 0 and size <= to {
    extended = algebra.call_combine(with_pending(algebra, above, nodes[0].summary), seen)
    if not is_reached(extended) {
      seen = extended
      return none
    }

    if size == 1 { return 0 }
  }

  half = size / 2
  below = pending_for_children(algebra, nodes[0].pending, above)
  prove height(half) < height(size) and height(size - half) < height(size)
  if to > half {
    right = nodes[2 * half..]

    // allow(deep-input): each call has half as many items
    found = last_in_range(algebra, right, from - half, to - half, below, edit seen, is_reached)
    if found is some(index) { return half + index }
  }

  if from >= half { return none }
  last_in_range(algebra, nodes[1..2 * half], from, to, below, edit seen, is_reached)
}

// A node's own pending update is earlier than those above it.
fn pending_for_children<S: Owned + Copy, U: Owned + Copy>(
  algebra: Algebra<S, U>,
  own: U?,
  above: U?,
) -> U? {
  if above is some(later) { followed_by(algebra, own, later) } else { own }
}
