// Folds. Each starts at the items and applies pending updates to its answer on the way up, so that
// it needn't change the tree. A range here is valid, and isn't empty.

part of segment_tree

// Folds `0..to`, which only needs one path.
fn SegmentTree.fold_start(self, to: Int) -> Summary {
  require 0 < to <= @leaves.size
  claim operations() <= 2 * @levels.size + 15

  var node = block_of(to - 1)
  var folded = fold_run(@algebra, @leaves[node * block_size..to])
  for depth, level in @levels {
    invariant node == node_of(to - 1, depth)
    invariant operations() <= 2 * depth + 15

    group = level[parent(node)]
    inside = with_pending(@algebra, group.pendings[slot(node)], folded)
    folded = @algebra.call_combine(group.befores[slot(node)], inside)
    node = parent(node)
  }

  folded
}

// Follows the range's two ends up to the group where they meet.
fn SegmentTree.fold_range(self, from: Int, to: Int) -> Summary {
  require 0 <= from < to <= @leaves.size
  claim operations() <= if @levels.is_empty() { 15 } else { 10 * @levels.size + 30 }

  var first = block_of(from), last = block_of(to - 1), depth = 0
  if first == last {
    return @seen_from_root(from, 0, fold_run(@algebra, @leaves[from..to]))
  }

  var left = fold_run(@algebra, @leaves[from..(first + 1) * block_size])
  var right = fold_run(@algebra, @leaves[last * block_size..to])
  loop {
    invariant 0 <= depth < @levels.size
    invariant first == node_of(from, depth) and last == node_of(to - 1, depth) and first < last
    invariant operations() <= 10 * depth + 30
    decreases @levels.size - depth

    left_group = @levels[depth][parent(first)]
    right_group = @levels[depth][parent(last)]
    left = with_pending(@algebra, left_group.pendings[slot(first)], left)
    right = with_pending(@algebra, right_group.pendings[slot(last)], right)
    if parent(first) == parent(last) {
      left = extended_by(@algebra, left, left_group.summaries[slot(first) + 1..slot(last)])
      return @seen_from_root(from, depth + 1, @algebra.call_combine(left, right))
    }

    left = extended_by(@algebra, left, left_group.summaries[slot(first) + 1..])
    right = @algebra.call_combine(right_group.befores[slot(last)], right)
    (first, last, depth) = (parent(first), parent(last), depth + 1)
  }
}

// Gives a summary from inside one of an item's ancestors the updates that are pending at that node
// and above it.
inline fn SegmentTree.seen_from_root(
  self,
  item: Size,
  depth: Depth,
  take inside: Summary,
) -> Summary {
  require item < @leaves.size, depth <= @levels.size
  claim operations() <= @levels.size - depth

  var node = ancestor(item, depth), summary = inside
  for done, level in @levels[depth..] {
    invariant node == node_of(item, depth + done)
    invariant operations() <= done

    summary = with_pending(@algebra, level[parent(node)].pendings[slot(node)], summary)
    node = parent(node)
  }

  summary
}
