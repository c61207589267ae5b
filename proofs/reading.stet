// Why a sound tree's summaries are the folds of its items.

part of segment_tree

proof fn Algebra.nothing_is_owed(self, levels: [Level<Summary, Update>], node: Int, depth: Int) {
  require has_nothing_pending(levels)
  decreases max(levels.size - depth, 0)
  claim @owed(levels, node, depth) is none

  if depth < levels.size { @nothing_is_owed(levels, node >> group_bits, depth + 1) }
}

proof fn SegmentTree.leaves_are_items(self) {
  require has_nothing_pending(@levels)
  claim identical(@items(), @leaves)

  prove every index in 0..@leaves.size { identical(@items()[index], @leaves[index]) } by {
    @algebra.nothing_is_owed(@levels, index >> block_bits, 0)
  }
}
