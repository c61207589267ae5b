// Why a search finds what a plain scan would.

part of segment_tree

// Whether the test is true of a range's fold. An empty range never counts.
spec fn SegmentTree.reaches(self, from: Int, to: Int, is_reached: fn(Summary) -> Bool) -> Bool {
  from < to and is_reached(@plain_fold(from, to))
}

// Whether some leaves are the items there, once they've had an update.
spec fn SegmentTree.are_items(self, from: Int, to: Int, above: Update?) -> Bool {
  0 <= from and to <= @leaves.size and every index in from..to {
    identical(@plain_fold(index, index + 1), @algebra.updated(above, @leaves[index]))
  }
}

proof fn SegmentTree.block_has_items(self, block: Int, from: Int, to: Int) {
  require @algebra.is_lawful(),
    0 <= block * block_size <= from,
    to <= min((block + 1) * block_size, @leaves.size)
  claim @are_items(from, to, @algebra.owed(@levels, block, 0))

  // Each leaf is the fold of a run of one.
  prove every index in from..to { @stands_for(@leaves[index], block, 0, index, index + 1) } by {
    @leaves_fold(block, index, index + 1)
  }
}

proof fn SegmentTree.eager_has_items(self, from: Int, to: Int) {
  require @is_valid(), not @is_lazy, 0 <= from, to <= @leaves.size
  claim @are_items(from, to, none)

  @algebra.leaves_are_items(@leaves, @levels)
}

// What a search reads of a node, in its parent.
proof fn SegmentTree.node_is_seen(self, node: Int, depth: Int) {
  spec group = @group_of(node, depth)
  spec above = @algebra.owed(@levels, node >> group_bits, depth + 1)

  require @is_valid(), @has_node(node, depth), depth < @levels.size

  claim 0 <= start_of(node, depth) < @end_of(node, depth)
  claim identical(
    @algebra.updated(above, group.summaries[node & (group_size - 1)]),
    @plain_fold(start_of(node, depth), @end_of(node, depth)),
  )

  @summary_folds(node, depth)
}

// What it reads of the children before the kth, if there are any.
proof fn SegmentTree.befores_are_seen(self, index: Int, depth: Int, k: Int, from: Int) {
  spec before = @levels[depth][index].befores[k]
  spec start = start_of(index, depth + 1)
  spec end = start_of(index * group_size + k, depth)

  require @is_valid(),
    0 <= depth < @levels.size,
    0 <= index,
    0 <= k < group_size,
    @has_node(index * group_size + k, depth)
  require 0 <= from <= start

  claim identical(
    @plain_fold(from, end),
    @algebra.combine(
      @plain_fold(from, start),
      if k == 0 {
        before
      } else {
        @algebra.updated(@algebra.owed(@levels, index, depth + 1), before)
      },
    ),
  )

  @child_is_sound(index, depth, k)
  if k > 0 {
    @children_fold(index, depth, 0, k)
    @ranges_join(from, start, end)
  }
}

// Whether a test stays true as a fold grows from a range's start.
spec fn SegmentTree.suits_first(self, from: Int, to: Int, is_reached: fn(Summary) -> Bool) -> Bool {
  opaque

  stays_true(from, to, index => is_reached(@plain_fold(from, index + 1)))
}

proof fn SegmentTree.stays_reached_forward(
  self,
  from: Int,
  to: Int,
  is_reached: fn(Summary) -> Bool,
  near: Int,
  far: Int,
) {
  require @suits_first(from, to, is_reached), near <= far <= to
  claim if @reaches(from, near, is_reached) { @reaches(from, far, is_reached) }
}

// Whether `found` is where the test turns true of the folds that start at `from`, or is none
// because the test is still false at `end`.
spec fn SegmentTree.is_first(
  self,
  found: Int?,
  from: Int,
  end: Int,
  is_reached: fn(Summary) -> Bool,
) -> Bool {
  if found is some(index) {
    not @reaches(from, index, is_reached) and @reaches(from, index + 1, is_reached)
  } else {
    not @reaches(from, end, is_reached)
  }
}

proof fn SegmentTree.first_is_only(
  self,
  found: Int?,
  from: Int,
  to: Int,
  is_reached: fn(Summary) -> Bool,
) {
  require @suits_first(from, to, is_reached), @is_first(found, from, to, is_reached)
  require if found is some(first) { from <= first < to }
  claim every index in from..to {
    is_reached(@plain_fold(from, index + 1)) == (found is some(first) and first <= index)
  }
}

// Whether a search from `from` has come to the start of a node that's wholly in its range.
spec fn SegmentTree.is_ready_for_first(
  self,
  node: Int,
  depth: Int,
  from: Int,
  to: Int,
  above: Update?,
  seen: Summary,
) -> Bool {
  @is_valid()
    and 0 <= from <= start_of(node, depth)
    and @end_of(node, depth) <= to
    and identical(above, @algebra.owed(@levels, node, depth))
    and identical(seen, @plain_fold(from, start_of(node, depth)))
}

// Whether its answer is in that node.
spec fn SegmentTree.has_first(
  self,
  node: Int,
  depth: Int,
  from: Int,
  to: Int,
  is_reached: fn(Summary) -> Bool,
) -> Bool {
  @suits_first(from, to, is_reached)
    and not @reaches(from, start_of(node, depth), is_reached)
    and @reaches(from, @end_of(node, depth), is_reached)
}

// Whether `node` is the last one before `next` at whose start the test is false.
spec fn SegmentTree.has_counted_forward(
  self,
  node: Int,
  next: Int,
  depth: Int,
  from: Int,
  is_reached: fn(Summary) -> Bool,
) -> Bool {
  not @reaches(from, start_of(node, depth), is_reached)
    and (node + 1 == next or @reaches(from, start_of(node + 1, depth), is_reached))
}

// The rest of this file is the mirror image, for a search from a range's end.

spec fn SegmentTree.suits_last(self, from: Int, to: Int, is_reached: fn(Summary) -> Bool) -> Bool {
  opaque

  stays_true(from, to, index => not is_reached(@plain_fold(index, to)))
}

proof fn SegmentTree.stays_reached_backward(
  self,
  from: Int,
  to: Int,
  is_reached: fn(Summary) -> Bool,
  near: Int,
  far: Int,
) {
  require @suits_last(from, to, is_reached), from <= far <= near
  claim if @reaches(near, to, is_reached) { @reaches(far, to, is_reached) }
}

spec fn SegmentTree.is_last(
  self,
  found: Int?,
  start: Int,
  to: Int,
  is_reached: fn(Summary) -> Bool,
) -> Bool {
  if found is some(index) {
    not @reaches(index + 1, to, is_reached) and @reaches(index, to, is_reached)
  } else {
    not @reaches(start, to, is_reached)
  }
}

proof fn SegmentTree.last_is_only(
  self,
  found: Int?,
  from: Int,
  to: Int,
  is_reached: fn(Summary) -> Bool,
) {
  require @suits_last(from, to, is_reached), @is_last(found, from, to, is_reached)
  require if found is some(last) { from <= last < to }
  claim every index in from..to {
    is_reached(@plain_fold(index, to)) == (found is some(last) and index <= last)
  }
}

spec fn SegmentTree.is_ready_for_last(
  self,
  node: Int,
  depth: Int,
  from: Int,
  to: Int,
  above: Update?,
  seen: Summary,
) -> Bool {
  @is_valid()
    and 0 <= from <= start_of(node, depth)
    and @end_of(node, depth) <= to <= @leaves.size
    and identical(above, @algebra.owed(@levels, node, depth))
    and identical(seen, @plain_fold(@end_of(node, depth), to))
}

spec fn SegmentTree.has_last(
  self,
  node: Int,
  depth: Int,
  from: Int,
  to: Int,
  is_reached: fn(Summary) -> Bool,
) -> Bool {
  @suits_last(from, to, is_reached)
    and not @reaches(@end_of(node, depth), to, is_reached)
    and @reaches(start_of(node, depth), to, is_reached)
}

spec fn SegmentTree.has_counted_backward(
  self,
  node: Int,
  next: Int,
  depth: Int,
  to: Int,
  is_reached: fn(Summary) -> Bool,
) -> Bool {
  not @reaches(@end_of(node, depth), to, is_reached)
    and (node - 1 == next or @reaches(start_of(node, depth), to, is_reached))
}
