// Folds. Each starts at the items and applies pending updates to its answer on the way up, so that
// it needn't change the tree. A range here is valid, and isn't empty.

part of segment_tree

// Folds `0..to`, which only needs one path.
fn SegmentTree.fold_start(self, to: Int) -> Summary {
  require 0 < to <= @leaves.size
  claim if @is_valid() { identical(result, @plain_fold(0, to)) }
  claim operations() <= fold_start_calls(@levels.size)

  var node = block_of(to - 1)
  var folded = fold_run(@algebra, @leaves[node * block_size..to])
  proof if @is_valid() {
    @leaves_fold(node, node * block_size, to)
    @total_folds()
  }

  for depth, level in @levels {
    invariant node == node_of(to - 1, depth)
    invariant if @is_valid() { @stands_for(folded, node, depth, start_of(node, depth), to) }
    invariant operations() <= fold_start_calls(depth)

    group = level[parent(node)]
    proof if @is_valid() {
      @summary_rises(folded, node, depth, start_of(node, depth), to)
    }

    inside = with_pending(@algebra, group.pendings[slot(node)], folded)
    proof if @is_valid() { @befores_join(inside, node, depth, to) }
    folded = @algebra.call_combine(group.befores[slot(node)], inside)
    node = parent(node)
  }

  folded
}

// Follows the range's two ends up to the group where they meet.
fn SegmentTree.fold_range(self, from: Int, to: Int) -> Summary {
  require 0 <= from < to <= @leaves.size
  claim if @is_valid() { identical(result, @plain_fold(from, to)) }
  claim if @is_well_formed() {
    operations()
      <= if @levels.is_empty() { block_fold_calls } else { fold_range_calls(@levels.size) }
  }

  var first = block_of(from), last = block_of(to - 1), depth = 0
  if first == last {
    proof if @is_valid() { @leaves_fold(first, from, to) }
    return @seen_from_root(from, 0, fold_run(@algebra, @leaves[from..to]))
  }

  var left = fold_run(@algebra, @leaves[from..(first + 1) * block_size])
  var right = fold_run(@algebra, @leaves[last * block_size..to])
  proof if @is_valid() {
    @leaves_fold(first, from, (first + 1) * block_size)
    @leaves_fold(last, last * block_size, to)
  }

  loop {
    invariant 0 <= depth <= @levels.size
    invariant if @is_well_formed() { depth < @levels.size }
    invariant first == node_of(from, depth) and last == node_of(to - 1, depth) and first < last
    invariant if @is_valid() {
      @stands_for(left, first, depth, from, start_of(first + 1, depth))
        and @stands_for(right, last, depth, start_of(last, depth), to)
    }

    invariant operations() <= fold_range_calls(depth)
    decreases @levels.size - depth

    proof if @is_valid() {
      @summary_rises(left, first, depth, from, start_of(first + 1, depth))
      @summary_rises(right, last, depth, start_of(last, depth), to)
    }

    left_group = @levels[depth][parent(first)]
    right_group = @levels[depth][parent(last)]
    left = with_pending(@algebra, left_group.pendings[slot(first)], left)
    right = with_pending(@algebra, right_group.pendings[slot(last)], right)
    if parent(first) == parent(last) {
      proof if @is_valid() { @siblings_join(left, first, depth, from, slot(last)) }
      left = extended_by(@algebra, left, left_group.summaries[slot(first) + 1..slot(last)])
      proof if @is_valid() {
        @summaries_join(left, right, parent(first), depth + 1, from, start_of(last, depth), to)
      }

      return @seen_from_root(from, depth + 1, @algebra.call_combine(left, right))
    }

    proof if @is_valid() {
      @siblings_join(left, first, depth, from, group_size)
      @befores_join(right, last, depth, to)
    }

    left = extended_by(@algebra, left, left_group.summaries[slot(first) + 1..])
    right = @algebra.call_combine(right_group.befores[slot(last)], right)
    (first, last, depth) = (parent(first), parent(last), depth + 1)
  }
}
