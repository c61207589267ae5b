// Which nodes a tree has, and which items are below each. None of this is compiled.

part of segment_tree

// The node at a depth that has an item below it.
spec fn node_of(item: Int, depth: Int) -> Int {
  decreases max(depth, 0)
  claim (result >= 0) == (item >= 0)

  if depth <= 0 { item >> block_bits } else { node_of(item, depth - 1) >> group_bits }
}

// A node's first item.
spec fn start_of(node: Int, depth: Int) -> Int {
  decreases max(depth, 0)

  if depth <= 0 { node * block_size } else { start_of(node * group_size, depth - 1) }
}

// Whether there are just enough levels, groups and children for that many items.
spec fn has_shape<S: Owned + Copy, U: Owned + Copy>(size: Int, levels: [Level<S, U>]) -> Bool {
  levels.size <= max_levels
    and node_of(size - 1, levels.size) <= 0
    and every depth, level in levels {
      node_of(size - 1, depth) > 0 and has_nodes(level, node_of(size - 1, depth) + 1)
    }
}

spec fn has_nodes<S: Owned + Copy, U: Owned + Copy>(level: [Group<S, U>], count: Int) -> Bool {
  (level.size - 1) * group_size < count <= level.size * group_size
    and every index, group in level { group.size == min(group_size, count - index * group_size) }
}

proof fn nodes_are_in_order(a: Int, b: Int, depth: Int) {
  about node_of(a, depth), node_of(b, depth)

  decreases max(depth, 0)

  claim if a <= b { node_of(a, depth) <= node_of(b, depth) }

  if depth > 0 { nodes_are_in_order(a, b, depth - 1) }
}

proof fn starts_are_in_order(a: Int, b: Int, depth: Int) {
  about start_of(a, depth), start_of(b, depth)

  decreases max(depth, 0)

  claim if a < b { start_of(a, depth) < start_of(b, depth) }

  if depth > 0 {
    starts_are_in_order(a * group_size, b * group_size, depth - 1)
  }
}

proof fn node_starts(node: Int, item: Int, depth: Int) {
  about start_of(node, depth), node_of(item, depth)

  decreases max(depth, 0)

  claim (start_of(node, depth) <= item) == (node <= node_of(item, depth))

  if depth > 0 { node_starts(node * group_size, item, depth - 1) }
}

proof fn node_is_shift(item: Int, depth: Int) {
  require 0 <= depth <= max_levels
  decreases depth
  claim node_of(item, depth) == item >> (block_bits + depth * group_bits)

  if depth > 0 { node_is_shift(item, depth - 1) }
}

// Each level is worth three of a binary tree's, and the blocks are worth four.
proof fn levels_are_few(size: Int, level_count: Int) {
  require level_count >= 0, if level_count > 0 { node_of(size - 1, level_count - 1) > 0 }
  claim if level_count > 0 { height(size) >= 3 * level_count + 2 }
  claim if size > 1 { height(size) >= 1 }
  claim if size > 8 { height(size) >= 4 }

  if level_count > 0 { height_below(size - 1, level_count - 1) }
}

proof fn height_below(item: Int, depth: Int) {
  spec node = node_of(item, depth)

  require depth >= 0, node > 0
  decreases depth

  claim height(item + 1) == height(node + 1) + block_bits + depth * group_bits

  if depth > 0 { height_below(item, depth - 1) }
}
