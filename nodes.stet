// The tree itself. A subtree of n items is a slice of 2n - 1 nodes: its root, then the subtree of
// its first n / 2 items, then the subtree of the rest. There's no padding, so the caller's
// functions only ever get summaries of real items to update.
//
// A range here counts from the subtree's first item. It overlaps the subtree, and may stick out at
// either end.

part of segment_tree

type Node<Summary: Owned + Copy, Update: Owned + Copy> {
  // This includes the node's own pending update, but not those of the nodes above it.
  summary: Summary,
  // An update that the node's children haven't had yet. It's later than any that they hold.
  pending: Update? = none,
}

fn item_count<S: Owned + Copy, U: Owned + Copy>(nodes: [Node<S, U>]) -> Int { (nodes.size + 1) / 2 }

fn build<S: Owned + Copy, U: Owned + Copy>(
  algebra: Algebra<S, U>,
  edit nodes: [Node<S, U>],
  items: [S],
) {
  require nodes.size == 2 * items.size - 1
  claim identical(items_of(algebra, nodes), items) and is_sound(algebra, nodes)
  claim operations() <= items.size - 1
  claim terminates

  if items.size == 1 {
    nodes[0] = Node { summary: items[0] }
    return
  }

  half = items.size / 2

  // allow(deep-input): each call has half as many items
  build(algebra, edit nodes[1..2 * half], items[..half])
  build(algebra, edit nodes[2 * half..], items[half..])
  nodes[0] = Node { summary: algebra.call_combine(nodes[1].summary, nodes[2 * half].summary) }
}

// Applies pending updates to its answer on the way back up, so that it needn't change the tree.
fn fold_range<S: Owned + Copy, U: Owned + Copy>(
  algebra: Algebra<S, U>,
  nodes: [Node<S, U>],
  from: Int,
  to: Int,
) -> S {
  proved require nodes.size % 2 == 1, from < to, from < item_count(nodes), 0 < to
  claim if algebra.is_lawful() and is_sound(algebra, nodes) {
    identical(result, algebra.plain_fold(within(items_of(algebra, nodes), from, to)))
  } by {
    fold_step(algebra, nodes, from, to)
  }

  claim operations() <= 2 * cut_nodes(item_count(nodes), from, to)
  claim terminates

  size = item_count(nodes)
  if from <= 0 and size <= to { return nodes[0].summary }

  half = size / 2
  left = nodes[1..2 * half]
  right = nodes[2 * half..]
  folded = if to <= half {
    // allow(deep-input): each call has half as many items
    fold_range(algebra, left, from, to)
  } else if from >= half {
    fold_range(algebra, right, from - half, to - half)
  } else {
    algebra.call_combine(
      fold_range(algebra, left, from, to),
      fold_range(algebra, right, from - half, to - half),
    )
  }

  with_pending(algebra, nodes[0].pending, folded)
}

fn update_range<S: Owned + Copy, U: Owned + Copy>(
  algebra: Algebra<S, U>,
  edit nodes: [Node<S, U>],
  from: Int,
  to: Int,
  update: U,
) {
  proved require nodes.size % 2 == 1, from < to, from < item_count(nodes), 0 < to
  claim if algebra.is_lawful() and is_sound(algebra, old nodes) {
    is_sound(algebra, nodes)
      and algebra.is_plain_update(
        items_of(algebra, old nodes),
        from,
        to,
        update,
        items_of(algebra, nodes),
      )
  }

  claim operations() <= 7 * cut_nodes(item_count(nodes), from, to) + 2
  claim terminates

  size = item_count(nodes)
  if from <= 0 and size <= to {
    update_all(algebra, edit nodes, update)
    return
  }

  half = size / 2
  push_down(algebra, edit nodes)
  spec pushed = nodes
  if from < half {
    // allow(deep-input): each call has half as many items
    update_range(algebra, edit nodes[1..2 * half], from, to, update)
  }

  if to > half {
    update_range(algebra, edit nodes[2 * half..], from - half, to - half, update)
  }

  proof if algebra.is_lawful() and is_sound(algebra, old nodes) {
    halves_update(algebra, pushed, nodes, from, to, update)
  }

  summarize(algebra, edit nodes)
}

// Updates every item of a subtree by changing only its root.
fn update_all<S: Owned + Copy, U: Owned + Copy>(
  algebra: Algebra<S, U>,
  edit nodes: [Node<S, U>],
  update: U,
) {
  proved require nodes.size % 2 == 1
  claim if algebra.is_lawful() and is_sound(algebra, old nodes) {
    is_sound(algebra, nodes)
      and identical(
        items_of(algebra, nodes),
        all_with_pending(algebra, some(update), items_of(algebra, old nodes)),
      )
  }

  nodes[0].summary = algebra.call_apply(update, nodes[0].summary)

  // A leaf would never pass its updates on, so they could grow without limit.
  if nodes.size > 1 {
    nodes[0].pending = followed_by(algebra, nodes[0].pending, update)
  }

  proof if algebra.is_lawful() and is_sound(algebra, old nodes) {
    root_update(algebra, old nodes, nodes, update)
  }
}

// Hands the root's pending update to its children. Updates needn't commute, so this has to come
// before any later change below the root.
fn push_down<S: Owned + Copy, U: Owned + Copy>(algebra: Algebra<S, U>, edit nodes: [Node<S, U>]) {
  proved require nodes.size % 2 == 1, nodes.size > 1
  claim nodes[0].pending is none
  claim if algebra.is_lawful() and is_sound(algebra, old nodes) {
    is_sound(algebra, nodes) and identical(items_of(algebra, nodes), items_of(algebra, old nodes))
  }

  pending = nodes[0].pending.take() else return
  half = item_count(nodes) / 2
  update_all(algebra, edit nodes[1..2 * half], pending)
  update_all(algebra, edit nodes[2 * half..], pending)
}

// Works out the root's summary from its children's.
fn summarize<S: Owned + Copy, U: Owned + Copy>(algebra: Algebra<S, U>, edit nodes: [Node<S, U>]) {
  proved require nodes.size % 2 == 1, nodes.size > 1, nodes[0].pending is none
  claim identical(items_of(algebra, nodes), items_of(algebra, old nodes))
  claim if has_sound_children(algebra, old nodes) { is_sound(algebra, nodes) }

  half = item_count(nodes) / 2
  nodes[0].summary = algebra.call_combine(nodes[1].summary, nodes[2 * half].summary)
}

fn with_pending<S: Owned + Copy, U: Owned + Copy>(
  algebra: Algebra<S, U>,
  pending: U?,
  take summary: S,
) -> S {
  if pending is some(update) { algebra.call_apply(update, summary) } else { summary }
}

fn followed_by<S: Owned + Copy, U: Owned + Copy>(
  algebra: Algebra<S, U>,
  pending: U?,
  later: U,
) -> U {
  if pending is some(earlier) { algebra.call_compose(earlier, later) } else { later }
}
