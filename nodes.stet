// The tree itself. A subtree of n items is a slice of 2n - 1 nodes: its root, then the subtree of
// its first n / 2 items, then the subtree of the rest. There's no padding, so the caller's
// functions only ever get summaries of real items to update.
//
// A range here counts from the subtree's first item. It overlaps the subtree, and may stick out at
// either end.

part of segment_tree

type Node<Summary: Owned + Copy, Update: Owned + Copy> { summary: Summary }

fn item_count<S: Owned + Copy, U: Owned + Copy>(nodes: [Node<S, U>]) -> Int { (nodes.size + 1) / 2 }

fn build<S: Owned + Copy, U: Owned + Copy>(
  algebra: Algebra<S, U>,
  edit nodes: [Node<S, U>],
  items: [S],
) {
  require nodes.size == 2 * items.size - 1

  if items.size == 1 {
    nodes[0] = Node { summary: items[0] }
    return
  }

  half = items.size / 2
  build(algebra, edit nodes[1..2 * half], items[..half])
  build(algebra, edit nodes[2 * half..], items[half..])
  nodes[0] = Node { summary: algebra.combine(nodes[1].summary, nodes[2 * half].summary) }
}

fn fold_range<S: Owned + Copy, U: Owned + Copy>(
  algebra: Algebra<S, U>,
  nodes: [Node<S, U>],
  from: Int,
  to: Int,
) -> S {
  size = item_count(nodes)
  if from <= 0 and size <= to { return nodes[0].summary }

  half = size / 2
  left = nodes[1..2 * half]
  right = nodes[2 * half..]
  if to <= half {
    fold_range(algebra, left, from, to)
  } else if from >= half {
    fold_range(algebra, right, from - half, to - half)
  } else {
    algebra.combine(
      fold_range(algebra, left, from, to),
      fold_range(algebra, right, from - half, to - half),
    )
  }
}
