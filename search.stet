// Threshold searches. Each walks a range from one end, and skips any subtree whose items leave the
// test false. `seen` is the fold of the items that it has skipped.
//
// A search doesn't change the tree. It carries the updates that are pending above a subtree down
// with it, composed as `above`.

part of segment_tree

fn first_in_range<S: Owned + Copy, U: Owned + Copy>(
  algebra: Algebra<S, U>,
  nodes: [Node<S, U>],
  from: Int,
  to: Int,
  above: U?,
  edit seen: S,
  is_reached: fn(S) -> Bool,
) -> Int? {
  size = item_count(nodes)
  if from <= 0 and size <= to {
    extended = algebra.combine(seen, with_pending(algebra, above, nodes[0].summary))
    if not is_reached(extended) {
      seen = extended
      return none
    }

    if size == 1 { return 0 }
  }

  half = size / 2
  below = pending_for_children(algebra, nodes[0].pending, above)
  if from < half {
    found = first_in_range(algebra, nodes[1..2 * half], from, to, below, edit seen, is_reached)
    if found is not none { return found }
  }

  if to <= half { return none }
  right = nodes[2 * half..]
  half + try first_in_range(algebra, right, from - half, to - half, below, edit seen, is_reached)
}

fn last_in_range<S: Owned + Copy, U: Owned + Copy>(
  algebra: Algebra<S, U>,
  nodes: [Node<S, U>],
  from: Int,
  to: Int,
  above: U?,
  edit seen: S,
  is_reached: fn(S) -> Bool,
) -> Int? {
  size = item_count(nodes)
  if from <= 0 and size <= to {
    extended = algebra.combine(with_pending(algebra, above, nodes[0].summary), seen)
    if not is_reached(extended) {
      seen = extended
      return none
    }

    if size == 1 { return 0 }
  }

  half = size / 2
  below = pending_for_children(algebra, nodes[0].pending, above)
  if to > half {
    right = nodes[2 * half..]
    found = last_in_range(algebra, right, from - half, to - half, below, edit seen, is_reached)
    if found is some(index) { return half + index }
  }

  if from >= half { return none }
  last_in_range(algebra, nodes[1..2 * half], from, to, below, edit seen, is_reached)
}

// A node's own pending update is earlier than those above it.
fn pending_for_children<S: Owned + Copy, U: Owned + Copy>(
  algebra: Algebra<S, U>,
  own: U?,
  above: U?,
) -> U? {
  if above is some(later) { followed_by(algebra, own, later) } else { own }
}
