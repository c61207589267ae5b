// The tree's layout. The items are in a plain list, which is cut into blocks. Each block is a node,
// each group of nodes is a node of the next level, and the last level has just one group. A tree
// of one block has no levels.
//
// A node is named by its depth and its index. At depth 0 it's a block, and at depth d it's a group
// of `levels[d - 1]`. Its summary and its pending update are kept in its parent, beside those of
// its siblings.

part of segment_tree

// Wide nodes call the algebra more often than a binary tree would, but they do it in loops that
// the processor can predict, and on fewer cache lines. These two widths were the fastest.
const block_bits = 4
const block_size = 1 << block_bits
const group_bits = 3
const group_size = 1 << group_bits

// Enough for the longest list.
const max_levels = 18

type Depth = Int where 0 <= it <= max_levels

// A range of up to this many items is quicker to go through than to look up.
const short_range = 2 * block_size

type Group<Summary: Owned + Copy, Update: Owned + Copy> {
  // For each child, the fold of the earlier children's summaries. The first is the identity.
  befores: [Summary; group_size],
  // For each child, an update that the nodes or items below it haven't had yet. It's later than
  // any that they hold.
  pendings: [Update?; group_size],
  // Each includes that child's own pending update, but not those of the nodes above it.
  summaries: [Summary; group_size],
  // Only a level's last group can be short of children. Its spare summaries are the identity, and
  // are never updated.
  size: u8,
} where size <= group_size

type Level<Summary: Owned + Copy, Update: Owned + Copy> = List<Group<Summary, Update>>

fn block_of(item: Int) -> Int { item >> block_bits }
fn parent(node: Int) -> Int { node >> group_bits }

fn ancestor(item: Int, depth: Depth) -> Int {
  claim if item >= 0 { 0 <= result <= item }
  claim result == node_of(item, depth) by { node_is_shift(item, depth) }

  item >> (block_bits + depth * group_bits)
}

// A node's position in its parent.
fn slot(node: Int) -> Int { node & (group_size - 1) }

// Asks for every fourth item, which is each cache line if an item has up to 16 bytes.
inline fn prefetch_block<S: Owned + Copy>(items: [S], block: Size) {
  for k in 0..block_size by 4 { items.prefetch(block * block_size + k) }
  items.prefetch((block + 1) * block_size - 1)
}
