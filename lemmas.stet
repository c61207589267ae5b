// What a slice of nodes stands for, and the facts that the proofs need. None of it is compiled.

part of segment_tree

// A subtree's items, after its own pending updates but not those above it.
spec fn items_of<S: Owned + Copy, U: Owned + Copy>(
  algebra: Algebra<S, U>,
  nodes: [Node<S, U>],
) -> [S] {
  require nodes.size % 2 == 1
  claim result.size == (nodes.size + 1) / 2

  if nodes.size == 1 { return [nodes[0].summary] }
  half = (nodes.size + 1) / 4
  children = items_of(algebra, nodes[1..2 * half]) + items_of(algebra, nodes[2 * half..])
  all_with_pending(algebra, nodes[0].pending, children)
}

spec fn all_with_pending<S: Owned + Copy, U: Owned + Copy>(
  algebra: Algebra<S, U>,
  pending: U?,
  items: [S],
) -> [S] {
  if pending is some(update) { items.map(item => algebra.apply(update, item)) } else { items }
}

// Whether each summary in a subtree agrees with the two below it.
spec fn is_sound<S: Owned + Copy, U: Owned + Copy>(
  algebra: Algebra<S, U>,
  nodes: [Node<S, U>],
) -> Bool {
  require nodes.size % 2 == 1

  if nodes.size == 1 { return true }
  half = (nodes.size + 1) / 4
  children = algebra.combine(nodes[1].summary, nodes[2 * half].summary)
  identical(nodes[0].summary, with_pending(algebra, nodes[0].pending, children))
    and is_sound(algebra, nodes[1..2 * half])
    and is_sound(algebra, nodes[2 * half..])
}

spec fn has_sound_children<S: Owned + Copy, U: Owned + Copy>(
  algebra: Algebra<S, U>,
  nodes: [Node<S, U>],
) -> Bool {
  require nodes.size % 2 == 1, nodes.size > 1

  half = (nodes.size + 1) / 4
  is_sound(algebra, nodes[1..2 * half]) and is_sound(algebra, nodes[2 * half..])
}

// The items of a range that may stick out at either end.
spec fn within<S: Owned + Copy>(items: [S], from: Int, to: Int) -> [S] {
  require from <= to

  items[min(max(from, 0), items.size)..min(max(to, 0), items.size)]
}

// The fold of two adjacent runs is their folds, combined.
proof fn fold_splits<S: Owned + Copy, U: Owned + Copy>(
  algebra: Algebra<S, U>,
  left: [S],
  right: [S],
) {
  require algebra.is_lawful()
  claim identical(
    algebra.plain_fold(left + right),
    algebra.combine(algebra.plain_fold(left), algebra.plain_fold(right)),
  )

  if right.size > 0 { fold_splits(algebra, left, right[..right.size - 1]) }
}

// Updating each item of a run updates its fold. The laws don't say that of an empty run.
proof fn fold_distributes<S: Owned + Copy, U: Owned + Copy>(
  algebra: Algebra<S, U>,
  update: U,
  items: [S],
) {
  require algebra.is_lawful(), items.size > 0
  claim identical(
    algebra.plain_fold(items.map(item => algebra.apply(update, item))),
    algebra.apply(update, algebra.plain_fold(items)),
  )

  if items.size > 1 { fold_distributes(algebra, update, items[..items.size - 1]) }
}

// A root's summary is the fold of all of its subtree's items.
proof fn root_is_fold<S: Owned + Copy, U: Owned + Copy>(
  algebra: Algebra<S, U>,
  nodes: [Node<S, U>],
) {
  require nodes.size % 2 == 1, algebra.is_lawful(), is_sound(algebra, nodes)
  claim identical(nodes[0].summary, algebra.plain_fold(items_of(algebra, nodes)))

  if nodes.size > 1 {
    half = (nodes.size + 1) / 4
    left = items_of(algebra, nodes[1..2 * half])
    right = items_of(algebra, nodes[2 * half..])
    root_is_fold(algebra, nodes[1..2 * half])
    root_is_fold(algebra, nodes[2 * half..])
    fold_splits(algebra, left, right)
    if nodes[0].pending is some(update) { fold_distributes(algebra, update, left + right) }
  }
}

// How the fold of a range follows from the folds of its parts in the two children.
proof fn fold_step<S: Owned + Copy, U: Owned + Copy>(
  algebra: Algebra<S, U>,
  nodes: [Node<S, U>],
  from: Int,
  to: Int,
) {
  spec size = (nodes.size + 1) / 2
  spec half = size / 2
  spec left = items_of(algebra, nodes[1..2 * half])
  spec right = items_of(algebra, nodes[2 * half..])

  require nodes.size % 2 == 1, from < to, from < size, 0 < to
  require algebra.is_lawful(), is_sound(algebra, nodes)

  claim identical(
    algebra.plain_fold(within(items_of(algebra, nodes), from, to)),
    if from <= 0 and size <= to {
      nodes[0].summary
    } else {
      with_pending(
        algebra,
        nodes[0].pending,
        if to <= half {
          algebra.plain_fold(within(left, from, to))
        } else if from >= half {
          algebra.plain_fold(within(right, from - half, to - half))
        } else {
          algebra.combine(
            algebra.plain_fold(within(left, from, to)),
            algebra.plain_fold(within(right, from - half, to - half)),
          )
        },
      )
    },
  )

  if from <= 0 and size <= to {
    root_is_fold(algebra, nodes)
  } else {
    run = within(left + right, from, to)
    prove identical(
      within(items_of(algebra, nodes), from, to),
      all_with_pending(algebra, nodes[0].pending, run),
    )
    if nodes[0].pending is some(update) { fold_distributes(algebra, update, run) }
    if to <= half {
      prove identical(run, within(left, from, to))
    } else if from >= half {
      prove identical(run, within(right, from - half, to - half))
    } else {
      prove identical(run, within(left, from, to) + within(right, from - half, to - half))
      fold_splits(algebra, within(left, from, to), within(right, from - half, to - half))
    }
  }
}

// Composing a later update onto a pending one is like applying it afterward.
proof fn pending_composes<S: Owned + Copy, U: Owned + Copy>(
  algebra: Algebra<S, U>,
  pending: U?,
  later: U,
  items: [S],
) {
  require algebra.is_lawful()
  claim identical(
    all_with_pending(algebra, some(followed_by(algebra, pending, later)), items),
    all_with_pending(algebra, some(later), all_with_pending(algebra, pending, items)),
  )
}

// Updating just the root of a subtree updates all of its items.
proof fn root_update<S: Owned + Copy, U: Owned + Copy>(
  algebra: Algebra<S, U>,
  nodes: [Node<S, U>],
  updated: [Node<S, U>],
  update: U,
) {
  require nodes.size % 2 == 1, updated.size == nodes.size, identical(updated[1..], nodes[1..])
  require algebra.is_lawful(), is_sound(algebra, nodes)
  require identical(updated[0].summary, algebra.apply(update, nodes[0].summary))
  require nodes.size == 1
    or identical(updated[0].pending, some(followed_by(algebra, nodes[0].pending, update)))
  claim is_sound(algebra, updated)
  claim identical(
    items_of(algebra, updated),
    all_with_pending(algebra, some(update), items_of(algebra, nodes)),
  )

  if nodes.size > 1 {
    half = (nodes.size + 1) / 4
    pending_composes(
      algebra,
      nodes[0].pending,
      update,
      items_of(algebra, nodes[1..2 * half]) + items_of(algebra, nodes[2 * half..]),
    )
  }
}

// Updating a range in both children updates it in their parent.
proof fn halves_update<S: Owned + Copy, U: Owned + Copy>(
  algebra: Algebra<S, U>,
  nodes: [Node<S, U>],
  updated: [Node<S, U>],
  from: Int,
  to: Int,
  update: U,
) {
  spec half = (nodes.size + 1) / 4

  require nodes.size % 2 == 1, nodes.size > 1, updated.size == nodes.size
  require nodes[0].pending is none, updated[0].pending is none
  require algebra.is_plain_update(
    items_of(algebra, nodes[1..2 * half]),
    from,
    to,
    update,
    items_of(algebra, updated[1..2 * half]),
  )
  require algebra.is_plain_update(
    items_of(algebra, nodes[2 * half..]),
    from - half,
    to - half,
    update,
    items_of(algebra, updated[2 * half..]),
  )

  claim algebra.is_plain_update(
    items_of(algebra, nodes),
    from,
    to,
    update,
    items_of(algebra, updated),
  )
}

// A subtree's items, as a search sees them.
spec fn items_under<S: Owned + Copy, U: Owned + Copy>(
  algebra: Algebra<S, U>,
  above: U?,
  nodes: [Node<S, U>],
) -> [S] {
  require nodes.size % 2 == 1
  claim result.size == (nodes.size + 1) / 2

  all_with_pending(algebra, above, items_of(algebra, nodes))
}

// What a search reads at a root is the fold of the subtree's items.
proof fn root_under<S: Owned + Copy, U: Owned + Copy>(
  algebra: Algebra<S, U>,
  above: U?,
  nodes: [Node<S, U>],
) {
  require nodes.size % 2 == 1, algebra.is_lawful(), is_sound(algebra, nodes)
  claim identical(
    with_pending(algebra, above, nodes[0].summary),
    algebra.plain_fold(items_under(algebra, above, nodes)),
  )
  claim if nodes.size == 1 {
    identical(with_pending(algebra, above, nodes[0].summary), items_under(algebra, above, nodes)[0])
  }

  root_is_fold(algebra, nodes)
  if above is some(update) { fold_distributes(algebra, update, items_of(algebra, nodes)) }
}

// A search sees the same items in a subtree as in its two children.
proof fn children_under<S: Owned + Copy, U: Owned + Copy>(
  algebra: Algebra<S, U>,
  above: U?,
  nodes: [Node<S, U>],
) {
  spec half = (nodes.size + 1) / 4
  spec below = pending_for_children(algebra, nodes[0].pending, above)

  require nodes.size % 2 == 1, nodes.size > 1, algebra.is_lawful()

  claim identical(
    items_under(algebra, above, nodes),
    items_under(algebra, below, nodes[1..2 * half])
      + items_under(algebra, below, nodes[2 * half..]),
  )

  children = items_of(algebra, nodes[1..2 * half]) + items_of(algebra, nodes[2 * half..])
  if above is some(later) { pending_composes(algebra, nodes[0].pending, later, children) }
}

// The fold of a range of a subtree, as a search sees it.
spec fn fold_under<S: Owned + Copy, U: Owned + Copy>(
  algebra: Algebra<S, U>,
  above: U?,
  nodes: [Node<S, U>],
  from: Int,
  to: Int,
) -> S {
  require nodes.size % 2 == 1, from <= to

  algebra.plain_fold(within(items_under(algebra, above, nodes), from, to))
}

// How that fold follows from the same range's folds in the two children.
proof fn search_step<S: Owned + Copy, U: Owned + Copy>(
  algebra: Algebra<S, U>,
  above: U?,
  nodes: [Node<S, U>],
  from: Int,
  to: Int,
) {
  spec half = (nodes.size + 1) / 4
  spec below = pending_for_children(algebra, nodes[0].pending, above)

  require nodes.size % 2 == 1, algebra.is_lawful(), from <= to

  claim if nodes.size > 1 {
    identical(
      fold_under(algebra, above, nodes, from, to),
      algebra.combine(
        fold_under(algebra, below, nodes[1..2 * half], from, to),
        fold_under(algebra, below, nodes[2 * half..], from - half, to - half),
      ),
    )
  }

  if nodes.size > 1 {
    left = items_under(algebra, below, nodes[1..2 * half])
    right = items_under(algebra, below, nodes[2 * half..])
    children_under(algebra, above, nodes)
    fold_splits(algebra, within(left, from, to), within(right, from - half, to - half))
  }
}

// A fold is a shorter one with one more item, at either end.
proof fn one_more<S: Owned + Copy, U: Owned + Copy>(tree: SegmentTree<S, U>, from: Int, to: Int) {
  spec items = tree.items()

  require tree.algebra.is_lawful(), 0 <= from < to <= items.size

  claim identical(
    tree.plain_fold(from, to),
    tree.algebra.combine(tree.plain_fold(from, to - 1), items[to - 1]),
  )
  claim identical(
    tree.plain_fold(from, to),
    tree.algebra.combine(items[from], tree.plain_fold(from + 1, to)),
  )

  fold_splits(tree.algebra, items[from..from + 1], items[from + 1..to])
}

proof fn height_grows(small: Int, large: Int) {
  about height(small), height(large)

  decreases max(large, 0)

  claim if small <= large { height(small) <= height(large) }

  if 1 < small <= large { height_grows((small + 1) / 2, (large + 1) / 2) }
}

// A limit on the nodes that a range covers only in part. There's a path of them down to each end
// of the range that's inside the subtree.
spec fn cut_nodes(size: Int, from: Int, to: Int) -> Int {
  (if 0 < from { height(size) } else { 0 }) + (if to < size { height(size) } else { 0 })
}

// Besides the nodes that its range cuts, a search follows one path down to the item that it finds.
spec fn search_limit(size: Int, from: Int, to: Int, is_found: Bool) -> Int {
  3 * cut_nodes(size, from, to) + (if is_found { 5 * height(size) } else { 0 }) + 2
}
