// What the layout stands for, in the words that the claims use. None of it is compiled.

part of segment_tree

// How many items a node has at a depth, unless it's the last one there.
spec fn node_width(depth: Int) -> Int {
  decreases max(depth, 0)
  claim result > 0

  if depth <= 0 { block_size } else { group_size * node_width(depth - 1) }
}

// Whether each summary is the fold of the items below it, and only a lazy tree has pending updates.
spec fn SegmentTree.is_sound(self) -> Bool {
  identical(@total, @algebra.plain_fold(@items())) and every depth, level in @levels {
    every index, group in level {
      every k in 0..group_size {
        identical(group.summaries[k], @fold_of_nodes(depth, index * group_size + k, 1))
          and identical(group.befores[k], @fold_of_nodes(depth, index * group_size, k))
          and (@is_lazy or group.pendings[k] is none)
      }
    }
  }
}

// The fold of some adjacent nodes, with their own pending updates but not those above them.
spec fn SegmentTree.fold_of_nodes(self, depth: Int, first: Int, count: Int) -> Summary {
  require 0 <= depth < @levels.size, 0 <= first, 0 <= count

  start = min(first * node_width(depth), @leaves.size)
  end = min((first + count) * node_width(depth), @leaves.size)
  @algebra.plain_fold(List.filled_by(end - start, k => @item_below(depth + 1, start + k)))
}

// An item, with the updates that are pending in the first few levels.
spec fn SegmentTree.item_below(self, level_count: Int, index: Int) -> Summary {
  require 0 <= level_count <= @levels.size, 0 <= index < @leaves.size
  decreases level_count

  if level_count == 0 { return @leaves[index] }
  item = @item_below(level_count - 1, index)
  node = index / node_width(level_count - 1)
  group = @levels[level_count - 1].get(node / group_size) else return item
  if group.pendings[node % group_size] is some(update) {
    @algebra.apply(update, item)
  } else {
    item
  }
}

spec fn has_nothing_pending<S: Owned + Copy, U: Owned + Copy>(levels: [Level<S, U>]) -> Bool {
  every level in levels {
    every group in level { group.has_nothing_pending() }
  }
}

spec fn Group.has_nothing_pending(self) -> Bool {
  every pending in @pendings { pending is none }
}
