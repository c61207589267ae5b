// Why a sound tree's summaries are the folds of its items.

part of segment_tree

proof fn Algebra.nothing_is_owed(self, levels: [Level<Summary, Update>], node: Int, depth: Int) {
  require has_nothing_pending(levels)
  decreases max(levels.size - depth, 0)
  claim @owed(levels, node, depth) is none

  if depth < levels.size { @nothing_is_owed(levels, node >> group_bits, depth + 1) }
}

proof fn Algebra.leaves_are_items(self, leaves: [Summary], levels: [Level<Summary, Update>]) {
  require has_nothing_pending(levels)
  claim identical(@items_of(leaves, levels), leaves)

  prove every index in 0..leaves.size {
    identical(@items_of(leaves, levels)[index], leaves[index])
  } by {
    @nothing_is_owed(levels, index >> block_bits, 0)
  }
}

// Whether a summary from inside a node is the fold of a range, once it has had what it's owed.
spec fn SegmentTree.stands_for(
  self,
  summary: Summary,
  node: Int,
  depth: Int,
  from: Int,
  to: Int,
) -> Bool {
  opaque

  0 <= from < to <= @leaves.size
    and identical(
      @algebra.updated(@algebra.owed(@levels, node, depth), summary),
      @plain_fold(from, to),
    )
}

spec fn SegmentTree.has_node(self, node: Int, depth: Int) -> Bool {
  0 <= depth <= @levels.size and 0 <= node <= node_of(@leaves.size - 1, depth)
}

// Where a node's items end.
spec fn SegmentTree.end_of(self, node: Int, depth: Int) -> Int {
  min(start_of(node + 1, depth), @leaves.size)
}

// The group that holds a node's summary.
spec fn SegmentTree.group_of(self, node: Int, depth: Int) -> Group<Summary, Update> {
  require 0 <= depth < @levels.size, 0 <= node >> group_bits < @levels[depth].size

  @levels[depth][node >> group_bits]
}

proof fn SegmentTree.ranges_join(self, from: Int, middle: Int, to: Int) {
  require @algebra.is_lawful(), 0 <= from <= middle <= to <= @leaves.size
  claim identical(
    @plain_fold(from, to),
    @algebra.combine(@plain_fold(from, middle), @plain_fold(middle, to)),
  )

  @algebra.fold_splits(@items()[from..to], middle - from)
}

proof fn SegmentTree.summaries_join(
  self,
  left: Summary,
  right: Summary,
  node: Int,
  depth: Int,
  from: Int,
  middle: Int,
  to: Int,
) {
  require @algebra.is_lawful()
  require @stands_for(left, node, depth, from, middle), @stands_for(right, node, depth, middle, to)
  claim @stands_for(@algebra.combine(left, right), node, depth, from, to)

  @ranges_join(from, middle, to)
  @algebra.updates_distribute(@algebra.owed(@levels, node, depth), left, right)
}

// With a node's pending update, a summary from inside it stands for the same range in its parent.
proof fn SegmentTree.summary_rises(
  self,
  summary: Summary,
  node: Int,
  depth: Int,
  from: Int,
  to: Int,
) {
  spec pending = @group_of(node, depth).pendings[node & (group_size - 1)]

  require @is_valid(), @has_node(node, depth), depth < @levels.size
  require @stands_for(summary, node, depth, from, to)

  claim @stands_for(@algebra.updated(pending, summary), node >> group_bits, depth + 1, from, to)

  @algebra.updates_compose(pending, @algebra.owed(@levels, node >> group_bits, depth + 1), summary)
}

proof fn SegmentTree.leaves_fold(self, block: Int, from: Int, to: Int) {
  require @algebra.is_lawful(),
    0 <= block * block_size <= from < to <= min((block + 1) * block_size, @leaves.size)
  decreases to - from
  claim @stands_for(@algebra.plain_fold(@leaves[from..to]), block, 0, from, to)

  prove identical(@plain_fold(to - 1, to), @items()[to - 1])
  prove @stands_for(@leaves[to - 1], block, 0, to - 1, to)

  if from < to - 1 {
    @leaves_fold(block, from, to - 1)
    @summaries_join(
      @algebra.plain_fold(@leaves[from..to - 1]),
      @leaves[to - 1],
      block,
      0,
      from,
      to - 1,
      to,
    )
  }
}

// What soundness says of one child of a group.
proof fn SegmentTree.child_is_sound(self, index: Int, depth: Int, k: Int) {
  spec group = @levels[depth][index]
  spec contents = @algebra.contents(@leaves, @levels, depth)

  require @is_sound(), depth >= 0, @has_node(index, depth + 1), 0 <= k < group_size

  claim contents.size == node_of(@leaves.size - 1, depth) + 1
  claim @algebra.is_sound_child(group, k, contents.get(index * group_size + k))
  claim identical(group.befores[k], @algebra.plain_fold(group.summaries[..k]))
}

// The next three prove each other, by induction on the depth.

proof fn SegmentTree.content_folds(self, node: Int, depth: Int) {
  require @is_valid(), @has_node(node, depth)
  decreases (depth, 0)
  claim node < @algebra.contents(@leaves, @levels, depth).size
  claim @stands_for(
    @algebra.contents(@leaves, @levels, depth)[node],
    node,
    depth,
    start_of(node, depth),
    @end_of(node, depth),
  )

  if depth == 0 {
    @leaves_fold(node, start_of(node, 0), @end_of(node, 0))
  } else {
    @children_fold(node, depth - 1, 0, group_size)
  }
}

proof fn SegmentTree.summary_folds(self, node: Int, depth: Int) {
  require @is_valid(), @has_node(node, depth), depth < @levels.size
  decreases (depth, 1)
  claim @stands_for(
    @group_of(node, depth).summaries[node & (group_size - 1)],
    node >> group_bits,
    depth + 1,
    start_of(node, depth),
    @end_of(node, depth),
  )

  @content_folds(node, depth)
  @child_is_sound(node >> group_bits, depth, node & (group_size - 1))
  @summary_rises(
    @algebra.contents(@leaves, @levels, depth)[node],
    node,
    depth,
    start_of(node, depth),
    @end_of(node, depth),
  )
}

// The run of children can end with spare ones, but can't start with one.
proof fn SegmentTree.children_fold(self, index: Int, depth: Int, from: Int, to: Int) {
  spec summaries = @levels[depth][index].summaries
  spec first = index * group_size + from
  spec last = index * group_size + to - 1

  require @is_valid(),
    depth < @levels.size,
    0 <= index,
    0 <= from < to <= group_size,
    @has_node(first, depth)
  decreases (depth, 1 + to)

  claim @stands_for(
    @algebra.plain_fold(summaries[from..to]),
    index,
    depth + 1,
    start_of(first, depth),
    @end_of(last, depth),
  )

  earlier = @algebra.plain_fold(summaries[from..to - 1])
  prove identical(
    @algebra.plain_fold(summaries[from..to]),
    @algebra.combine(earlier, summaries[to - 1]),
  )
  if first == last {
    @summary_folds(last, depth)
  } else if @has_node(last, depth) {
    @children_fold(index, depth, from, to - 1)
    @summary_folds(last, depth)
    @summaries_join(
      earlier,
      summaries[to - 1],
      index,
      depth + 1,
      start_of(first, depth),
      start_of(last, depth),
      @end_of(last, depth),
    )
  } else {
    @children_fold(index, depth, from, to - 1)
    @child_is_sound(index, depth, to - 1)
  }
}

proof fn SegmentTree.total_folds(self) {
  require @is_valid(), @leaves.size > 0
  claim identical(@total, @plain_fold(0, @leaves.size))
  claim start_of(0, @levels.size) == 0 and @end_of(0, @levels.size) == @leaves.size

  @content_folds(0, @levels.size)
  prove node_of(0, @levels.size) == 0 and node_of(-1, @levels.size) < 0
}

// A fold that starts where a node does can take in the node's earlier siblings.
proof fn SegmentTree.befores_join(self, summary: Summary, node: Int, depth: Int, to: Int) {
  spec index = node >> group_bits
  spec k = node & (group_size - 1)
  spec before = @group_of(node, depth).befores[k]

  require @is_valid(), @has_node(node, depth), depth < @levels.size
  require @stands_for(summary, index, depth + 1, start_of(node, depth), to)

  claim @stands_for(
    @algebra.combine(before, summary),
    index,
    depth + 1,
    start_of(index, depth + 1),
    to,
  )

  @child_is_sound(index, depth, k)
  if k > 0 {
    @children_fold(index, depth, 0, k)
    @summaries_join(
      before,
      summary,
      index,
      depth + 1,
      start_of(index, depth + 1),
      start_of(node, depth),
      to,
    )
  }
}

// One that ends where a node does can take in the later siblings before slot `end`.
proof fn SegmentTree.siblings_join(
  self,
  summary: Summary,
  node: Int,
  depth: Int,
  from: Int,
  end: Int,
) {
  spec index = node >> group_bits
  spec k = node & (group_size - 1)
  spec later = @algebra.plain_fold(@group_of(node, depth).summaries[k + 1..end])
  spec to = start_of(index * group_size + end, depth)

  require @is_valid(), node >= 0, depth < @levels.size, k < end <= group_size
  require @has_node(index * group_size + end, depth)
  require @stands_for(summary, index, depth + 1, from, start_of(node + 1, depth))

  claim @stands_for(@algebra.combine(summary, later), index, depth + 1, from, to)

  if k + 1 < end {
    @children_fold(index, depth, k + 1, end)
    @summaries_join(summary, later, index, depth + 1, from, start_of(node + 1, depth), to)
  }
}

// Whether a run is the items that start at a position.
spec fn SegmentTree.are_items_from(self, from: Int, run: [Summary]) -> Bool {
  0 <= from <= @leaves.size - run.size
    and every k, item in run { identical(item, @items()[from + k]) }
}
