// Reading and replacing runs of items. A range here is valid, and isn't empty.

part of segment_tree

// Composes the updates that each block is owed, so that an item needs at most one.
fn SegmentTree.read_blocks(self, from: Int, to: Int) -> List<Summary> {
  require 0 <= from < to <= @leaves.size
  claim result.size == to - from
  claim if @algebra.is_lawful() { identical(result, @items()[from..to]) }
  claim if @is_well_formed() { operations() <= read_calls(@levels.size, to - from) }

  prove if @is_well_formed() { @levels.size <= block_size } by {
    node_is_shift(@leaves.size - 1, block_size)
  }

  var run = List<Summary>()
  run.reserve(to - from)
  for block in block_of(from)..block_of(to - 1) + 1 {
    invariant run.size == min(max(from, block * block_size), to) - from
    invariant if @algebra.is_lawful() { @are_items_from(from, run) }

    // Each block takes a call for each level. All but two are full, and have no fewer items.
    invariant if @is_well_formed() {
      done = block - block_of(from)
      operations()
        <= run.size
          + if done == 0 {
            0
          } else if done == 1 {
            @levels.size
          } else {
            2 * @levels.size + block_size * (done - 2)
          }
    }

    pending = @pending_above(block)
    spec spent = operations() - run.size
    for index in max(from, block * block_size)..min(to, (block + 1) * block_size) {
      invariant if @algebra.is_lawful() { @are_items_from(from, run) }
      invariant operations() <= spent + run.size

      run.push(with_pending(@algebra, pending, @leaves[index]))
    }
  }

  run
}

// Moves every pending update off the paths to a range's ends, without changing any item outside the
// range. Whatever is then pending above an item of the range is only owed to such items.
fn settle_ends<S: Owned + Copy, U: Owned + Copy>(
  algebra: Algebra<S, U>,
  edit items: [S],
  edit levels: [Level<S, U>],
  from: Int,
  to: Int,
) {
  spec fits = has_shape(old items.size, old levels)
  spec is_ready = fits and algebra.is_lawful() and algebra.are_sound(old items, old levels)

  require 0 <= from < to <= items.size, levels.size <= max_levels
  claim if fits { has_shape(items.size, levels) }
  claim if is_ready {
    algebra.is_settled(items, levels, from, to)
      and agree_outside(
        algebra.items_of(old items, old levels),
        algebra.items_of(items, levels),
        from,
        to,
      )
  }

  claim if fits { operations() <= settle_ends_calls(levels.size) }

  first = block_of(from)
  last = block_of(to - 1)
  (left, right) = open_paths(algebra, items, edit levels, from, to, none)
  catch_up(algebra, edit items, first * block_size, from, if first == last { right } else { left })
  catch_up(algebra, edit items, to, min((last + 1) * block_size, items.size), right)
  proof if is_ready {
    algebra.opening_settles(old items, old levels, levels, from, to)
    algebra.stale_leaves_can_change(old items, items, levels, from, to)
    algebra.settling_keeps_items(old items, old levels, items, levels, from, to)
  }
}

// Gives some of a block's items the update that was pending on it.
inline fn catch_up<S: Owned + Copy, U: Owned + Copy>(
  algebra: Algebra<S, U>,
  edit items: [S],
  from: Int,
  to: Int,
  pending: U?,
) {
  require 0 <= from <= to <= items.size
  claim every index, item in old items {
    identical(items[index], if from <= index < to { algebra.updated(pending, item) } else { item })
  }

  claim operations() <= if pending is none { 0 } else { to - from }

  update = pending else return
  for edit item in items[from..to] { item = algebra.call_apply(update, item) }
}

inline fn overwrite<S: Owned + Copy>(edit items: [S], from: Int, run: [S]) {
  require 0 <= from <= items.size - run.size
  claim is_plain_replacement(old items, from, run, items)

  for k, item in run { items[from + k] = item }
}

// Works out each node above a range of new items again, from the blocks up. Returns the fold of all
// of the items.
fn rebuild<S: Owned + Copy, U: Owned + Copy>(
  algebra: Algebra<S, U>,
  items: [S],
  edit levels: [Level<S, U>],
  from: Int,
  to: Int,
) -> S {
  spec fits = has_shape(items.size, old levels)
  spec is_ready = fits and algebra.is_lawful() and algebra.is_settled(items, old levels, from, to)

  require 0 <= from < to <= items.size, levels.size <= max_levels
  claim if fits { has_shape(items.size, levels) }
  claim if is_ready {
    algebra.are_sound(items, levels)
      and algebra.is_total(result, items, levels)
      and algebra.is_uncovered(items, old levels, levels, from, to)
  }

  claim if has_nothing_pending(old levels) { has_nothing_pending(levels) }
  claim if fits {
    operations()
      <= if levels.is_empty() { items.size - 1 } else { rebuild_calls(levels.size, to - from) }
  }

  var a = block_of(from), b = block_of(to - 1)
  for depth in 0..levels.size {
    invariant a == node_of(from, depth) and b == node_of(to - 1, depth)
    invariant if fits { has_shape(items.size, levels) }
    invariant are_dropped_below(old levels, levels, from, to, depth)
    invariant if is_ready { algebra.are_rebuilt_until(items, levels, from, to, a, depth) }

    // Each call joins two summaries into one, and the children of a to b are still to be joined.
    invariant operations()
      <= if depth == 0 { 0 } else { to - from + overhang(depth) - group_size * (b + 1 - a) }

    rebuild_level(algebra, items, edit levels, from, to, a, b, depth)
    (a, b) = (parent(a), parent(b))
  }

  spec rebuilt = levels
  total = fold_node(algebra, items, edit levels, 0, levels.size)
  prove are_dropped_below(old levels, levels, from, to, levels.size)
  proof if is_ready {
    algebra.rebuilding_ends(items, rebuilt, levels, from, to)
    algebra.refolding_keeps_contents(items, rebuilt, levels, 0, levels.size, levels.size)
    algebra.rebuilding_uncovers(items, old levels, levels, from, to)
  }

  total
}

// Gives the nodes from a to b their new summaries. Their pending updates were for the old items,
// and are dropped.
inline fn rebuild_level<S: Owned + Copy, U: Owned + Copy>(
  algebra: Algebra<S, U>,
  items: [S],
  edit levels: [Level<S, U>],
  _from: Int,
  _to: Int,
  a: Size,
  b: Size,
  depth: Depth,
) {
  spec fits = has_shape(items.size, old levels)
  spec is_ready = fits
    and algebra.is_lawful()
    and _to <= items.size
    and a == node_of(_from, depth)
    and b == node_of(_to - 1, depth)
    and algebra.are_rebuilt_until(items, old levels, _from, _to, a, depth)

  require a <= b, depth < levels.size
  claim if fits { has_shape(items.size, levels) }
  claim are_dropped_at(old levels, levels, a, b + 1, depth)
  claim if is_ready {
    algebra.are_rebuilt_until(items, levels, _from, _to, parent(a), depth + 1)
  }

  claim operations() <= fold_nodes_calls(depth, b + 1 - a)

  for node in a..b + 1 {
    invariant if is_ready {
      algebra.are_rebuilt_until(items, levels, _from, _to, node, depth)
    }

    invariant operations() <= fold_nodes_calls(depth, node - a)

    spec before = levels
    summary = fold_node(algebra, items, edit levels, node, depth)
    spec folded = levels
    store(edit levels[depth], node, summary)
    proof if is_ready {
      algebra.rebuilding_step(items, before, folded, levels, _from, _to, node, depth)
    }
  }

  proof if is_ready { algebra.rebuilding_climbs(items, levels, _from, _to, depth) }
}

inline fn store<S: Owned + Copy, U: Owned + Copy>(
  edit level: Level<S, U>,
  node: Size,
  take summary: S,
) {
  claim is_stored(old level, level, node, old summary)
  claim every index, each in level { each.size == (old level)[index].size }

  edit group = level[parent(node)]
  group.summaries[slot(node)] = summary
  group.pendings[slot(node)] = none
}

// Returns the fold of what's directly below a node. If it's a group, this also sets its `befores`.
inline fn fold_node<S: Owned + Copy, U: Owned + Copy>(
  algebra: Algebra<S, U>,
  items: [S],
  edit levels: [Level<S, U>],
  node: Size,
  depth: Depth,
) -> S {
  spec contents = algebra.contents(items, old levels, depth)

  require depth <= levels.size
  claim if has_shape(items.size, old levels) { has_shape(items.size, levels) }
  claim have_same_pendings(old levels, levels)
  claim if algebra.is_lawful() {
    algebra.is_refolded(old levels, levels, node, depth)
      and node < contents.size
      and identical(result, contents[node])
  }

  claim operations() < if depth == 0 { min(block_size, max(items.size, 1)) } else { group_size }

  if depth == 0 { return fold_block(algebra, items, node) }
  summarize(algebra, edit levels[depth - 1][node])
}
