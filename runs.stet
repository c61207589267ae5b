// Reading and replacing runs of items. A range here is valid, and isn't empty.

part of segment_tree

// Composes the updates that each block is owed, so that an item needs at most one.
fn SegmentTree.read_blocks(self, from: Int, to: Int) -> List<Summary> {
  require 0 <= from < to <= @leaves.size

  var run = List<Summary>()
  run.reserve(to - from)
  for block in block_of(from)..block_of(to - 1) + 1 {
    pending = @pending_above(block)
    for leaf in @leaves[max(from, block * block_size)..min(to, (block + 1) * block_size)] {
      run.push(with_pending(@algebra, pending, leaf))
    }
  }

  run
}

// Returns the updates that are pending at a block and above it, as one.
inline fn SegmentTree.pending_above(self, block: Size) -> Update? {
  var node: Int = block, pending: Update? = none
  for level in @levels {
    if level[parent(node)].pendings[slot(node)] is some(later) {
      pending = followed_by(@algebra, pending, later)
    }

    node = parent(node)
  }

  pending
}
