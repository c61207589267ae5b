// Reading and replacing runs of items. A range here is valid, and isn't empty.

part of segment_tree

// Composes the updates that each block is owed, so that an item needs at most one.
fn SegmentTree.read_blocks(self, from: Int, to: Int) -> List<Summary> {
  require 0 <= from < to <= @leaves.size
  claim result.size == to - from
  claim if @algebra.is_lawful() { identical(result, @items()[from..to]) }
  claim if @is_well_formed() { operations() <= 2 * (to - from) + 2 * @levels.size }

  prove if @is_well_formed() { @levels.size <= block_size } by {
    node_is_shift(@leaves.size - 1, block_size)
  }

  var run = List<Summary>()
  run.reserve(to - from)
  for block in block_of(from)..block_of(to - 1) + 1 {
    invariant run.size == min(max(from, block * block_size), to) - from
    invariant if @algebra.is_lawful() { @are_items_from(from, run) }
    invariant if @is_well_formed() {
      done = block - block_of(from)
      operations()
        <= run.size
          + if done == 0 {
            0
          } else if done == 1 {
            @levels.size
          } else {
            2 * @levels.size + block_size * (done - 2)
          }
    }

    pending = @pending_above(block)
    spec spent = operations() - run.size
    for index in max(from, block * block_size)..min(to, (block + 1) * block_size) {
      invariant run.size == index - from
      invariant if @algebra.is_lawful() { @are_items_from(from, run) }
      invariant operations() <= spent + run.size

      run.push(with_pending(@algebra, pending, @leaves[index]))
    }
  }

  run
}

// Returns the updates that are pending at a block and above it, as one.
inline fn SegmentTree.pending_above(self, block: Size) -> Update? {
  spec owed = @algebra.owed(@levels, block, 0)

  claim if @algebra.is_lawful() { @algebra.act_alike(result, owed) }
  claim operations() <= @levels.size

  var node: Int = block, pending: Update? = none
  for depth, level in @levels {
    invariant if @algebra.is_lawful() {
      @algebra.act_alike(@algebra.in_turn(pending, @algebra.owed(@levels, node, depth)), owed)
    }

    invariant operations() <= depth

    proof if @algebra.is_lawful() and level.get(parent(node)) is some(group) {
      @algebra.updates_regroup(
        pending,
        group.pendings[slot(node)],
        @algebra.owed(@levels, parent(node), depth + 1),
      )
    }

    if level[parent(node)].pendings[slot(node)] is some(later) {
      pending = followed_by(@algebra, pending, later)
    }

    node = parent(node)
  }

  pending
}

// Moves every pending update off the paths to a range's ends, without changing any item outside the
// range. Whatever is then pending above an item of the range is only owed to such items.
fn settle_ends<S: Owned + Copy, U: Owned + Copy>(
  algebra: Algebra<S, U>,
  edit items: [S],
  edit levels: [Level<S, U>],
  from: Int,
  to: Int,
) {
  require 0 <= from < to <= items.size, levels.size <= max_levels

  first = block_of(from)
  last = block_of(to - 1)
  (left, right) = open_paths(algebra, items, edit levels, from, to, none)
  catch_up(algebra, edit items, first * block_size, from, if first == last { right } else { left })
  catch_up(algebra, edit items, to, min((last + 1) * block_size, items.size), right)
}

// Gives some of a block's items the update that was pending on it.
inline fn catch_up<S: Owned + Copy, U: Owned + Copy>(
  algebra: Algebra<S, U>,
  edit items: [S],
  from: Int,
  to: Int,
  pending: U?,
) {
  require 0 <= from <= to <= items.size

  update = pending else return
  for edit item in items[from..to] { item = algebra.call_apply(update, item) }
}

// Works out each node above a range of new items again, from the blocks up. Returns the fold of all
// of the items.
fn rebuild<S: Owned + Copy, U: Owned + Copy>(
  algebra: Algebra<S, U>,
  items: [S],
  edit levels: [Level<S, U>],
  from: Int,
  to: Int,
) -> S {
  require 0 <= from < to <= items.size, levels.size <= max_levels

  var a = block_of(from), b = block_of(to - 1)
  for depth in 0..levels.size {
    for node in a..b + 1 { rebuild_node(algebra, items, edit levels, node, depth) }
    (a, b) = (parent(a), parent(b))
  }

  fold_node(algebra, items, edit levels, 0, levels.size)
}

// Gives a node its new summary. Its pending update was for the old items, and is dropped.
inline fn rebuild_node<S: Owned + Copy, U: Owned + Copy>(
  algebra: Algebra<S, U>,
  items: [S],
  edit levels: [Level<S, U>],
  node: Size,
  depth: Depth,
) {
  require depth < levels.size

  summary = fold_node(algebra, items, edit levels, node, depth)
  edit group = levels[depth][parent(node)]
  group.summaries[slot(node)] = summary
  group.pendings[slot(node)] = none
}

// Returns the fold of what's directly below a node. If it's a group, this also sets its `befores`.
inline fn fold_node<S: Owned + Copy, U: Owned + Copy>(
  algebra: Algebra<S, U>,
  items: [S],
  edit levels: [Level<S, U>],
  node: Size,
  depth: Depth,
) -> S {
  require depth <= levels.size

  if depth == 0 { return fold_block(algebra, items, node) }
  summarize(algebra, edit levels[depth - 1][node])
}
