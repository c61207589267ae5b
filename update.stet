// The three ways to update a range: `update_eagerly`, `update_all` and `update_lazily`. Each of
// those returns the new fold of all of the items, and their helpers follow them. A range here is
// valid, and isn't empty.

part of segment_tree

// For a short range of an eager tree, which has nothing pending. Updates each item at once, so the
// tree stays eager.
fn update_eagerly<S: Owned + Copy, U: Owned + Copy>(
  algebra: Algebra<S, U>,
  edit items: [S],
  edit levels: [Level<S, U>],
  from: Int,
  to: Int,
  update: U,
) -> S {
  spec fits = has_shape(old items.size, old levels)
  spec is_ready = fits
    and algebra.is_lawful()
    and algebra.are_sound(old items, old levels)
    and has_nothing_pending(old levels)

  require 0 <= from < to <= items.size, to - from <= short_range, levels.size <= max_levels
  claim if fits { has_shape(items.size, levels) }
  claim if is_ready {
    algebra.is_update(old items, old levels, from, to, update, items, levels, result)
      and has_nothing_pending(levels)
  }

  claim if fits {
    operations()
      <= if levels.is_empty() { 2 * items.size - 1 } else { update_eagerly_calls(levels.size) }
  }

  for edit item in items[from..to] { item = algebra.call_apply(update, item) }

  first = block_of(from)
  last = block_of(to - 1)
  left = if first < last { fold_block(algebra, items, first) } else { algebra.identity }
  if first + 1 < last {
    middle = first + 1
    levels[0][parent(middle)].summaries[slot(middle)] = fold_block(algebra, items, middle)
  }

  proof if is_ready {
    algebra.short_update_opens(old items, old levels, items, levels, from, to)
  }

  total = carry_up(algebra, items, edit levels, from, to, left, fold_block(algebra, items, last))
  proof if is_ready {
    algebra.leaves_are_items(old items, old levels)
    algebra.leaves_are_items(items, levels)
  }

  total
}

// For the whole sequence. Leaves the update pending on the top group's children.
fn update_all<S: Owned + Copy, U: Owned + Copy>(
  algebra: Algebra<S, U>,
  _items: [S],
  edit levels: [Level<S, U>],
  update: U,
) -> S {
  spec fits = has_shape(_items.size, old levels)
  spec is_ready = fits and algebra.is_lawful() and algebra.are_sound(_items, old levels)

  require not levels.is_empty()
  claim if fits { has_shape(_items.size, levels) }
  claim if is_ready {
    algebra.is_update(_items, old levels, 0, _items.size, update, _items, levels, result)
  }

  claim operations() <= update_all_calls

  top = levels.size - 1
  update_children(algebra, edit levels[top][0], 0, levels[top][0].size, update)
  spec updated = levels
  total = summarize(algebra, edit levels[top][0])
  proof if is_ready {
    algebra.top_updates(_items, old levels, updated, update)
    algebra.same_items(_items, updated, levels)
    contents = algebra.contents(_items, old levels, top)
    unfold algebra.is_sound_level((old levels)[top], contents)
    prove algebra.is_sound_level(levels[top], contents)
  }

  total
}

// For any other range. Goes down to the blocks at its two ends, and leaves the update pending on
// the nodes between those paths. Then it comes back up them, and works out their summaries.
fn update_lazily<S: Owned + Copy, U: Owned + Copy>(
  algebra: Algebra<S, U>,
  edit items: [S],
  edit levels: [Level<S, U>],
  from: Int,
  to: Int,
  update: U,
) -> S {
  spec fits = has_shape(old items.size, old levels)
  spec is_ready = fits and algebra.is_lawful() and algebra.are_sound(old items, old levels)

  require 0 <= from < to <= items.size, levels.size <= max_levels
  claim if fits { has_shape(items.size, levels) }
  claim if is_ready {
    algebra.is_update(old items, old levels, from, to, update, items, levels, result)
  }

  claim if fits {
    operations()
      <= if levels.is_empty() { 2 * items.size - 1 } else { update_lazily_calls(levels.size) }
  }

  first = block_of(from)
  last = block_of(to - 1)

  // In a large tree these won't be in the cache, and can be on their way during the descent.
  if levels.first() is some(lowest) {
    lowest.prefetch(parent(first))
    lowest.prefetch(parent(last))
  }

  prefetch_block(items, first)
  prefetch_block(items, last)

  (left, right) = open_paths(algebra, items, edit levels, from, to, update)
  left_block = if first < last {
    update_block(algebra, edit items, first, left, from, to, update)
  } else {
    algebra.identity
  }

  spec half_done = items
  right_block = update_block(algebra, edit items, last, right, from, to, update)
  proof if is_ready {
    algebra.opening_leaves_paths(old items, old levels, items, levels, from, to, update)
    algebra.opening_updates(old items, old levels, items, levels, from, to, update)
    prove if first < last {
      identical(block_in(items, first), block_in(half_done, first))
    }
  }

  spec opened = levels
  total = carry_up(algebra, items, edit levels, from, to, left_block, right_block)
  proof algebra.same_items(items, opened, levels)
  total
}

// Gives each of a block's items the update that was pending on it, and those that are in the range
// the new one as well. Returns their fold.
inline fn update_block<S: Owned + Copy, U: Owned + Copy>(
  algebra: Algebra<S, U>,
  edit items: [S],
  block: Int,
  pending: U?,
  from: Int,
  to: Int,
  update: U,
) -> S {
  require 0 <= from < to <= items.size, block_of(from) <= block <= block_of(to - 1)
  claim if algebra.is_lawful() {
    algebra.is_updated_block(old items, items, block, pending, from, to, update)
      and identical(result, algebra.plain_fold(block_in(items, block)))
  }

  claim operations() <= 2 * min(block_size, items.size) + if pending is none { -1 } else { 1 }

  start = block * block_size
  end = min(start + block_size, items.size)
  if pending is some(earlier) {
    // One pass of a fixed length does it all, so there's no branch to mispredict.
    choices = [earlier, algebra.call_compose(earlier, update)]
    var folded = algebra.identity
    for index in start..end {
      // Only the items that are done have changed.
      invariant items.size == old items.size
        and every i, item in items { start <= i < index or identical(item, (old items)[i]) }
      invariant if algebra.is_lawful() {
        identical(folded, algebra.plain_fold(items[start..index])) and every i in start..index {
          identical(
            items[i],
            algebra.updated(
              if_between(from - 1, i, to, update),
              algebra.apply(earlier, (old items)[i]),
            ),
          )
        }
      }

      invariant operations() <= 2 * (index - start) + 1

      is_in_range = (from <= index) & (index < to)
      items[index] = algebra.call_apply(choices[Int(is_in_range)], items[index])
      folded = algebra.call_combine(folded, items[index])
    }

    return folded
  }

  for edit item in items[max(from, start)..min(to, end)] { item = algebra.call_apply(update, item) }
  fold_block(algebra, items, block)
}

// Stores two blocks' new summaries, and works out those above them, none of which can have a
// pending update. Returns the highest one. Once the paths have met, only `right` is used.
inline fn carry_up<S: Owned + Copy, U: Owned + Copy>(
  algebra: Algebra<S, U>,
  _items: [S],
  edit levels: [Level<S, U>],
  from: Int,
  to: Int,
  take left_block: S,
  take right_block: S,
) -> S {
  spec blocks = algebra.block_folds(_items)
  spec fits = has_shape(_items.size, old levels) and 0 <= from < to <= _items.size
  spec is_ready = fits
    and algebra.is_lawful()
    and algebra.are_sound_off_paths(_items, old levels, from, to, 0)
    and identical(old right_block, blocks[block_of(to - 1)])
    and (block_of(from) == block_of(to - 1) or identical(old left_block, blocks[block_of(from)]))

  claim if fits { has_shape(_items.size, levels) }
  claim have_same_pendings(old levels, levels)
  claim if is_ready {
    algebra.are_sound(_items, levels) and algebra.is_total(result, _items, levels)
  }

  claim operations() <= carry_up_calls(levels.size)

  var a = block_of(from), b = block_of(to - 1), left = left_block, right = right_block
  for depth in 0..levels.size {
    invariant a == node_of(from, depth) and b == node_of(to - 1, depth)
    invariant if is_ready {
      contents = algebra.contents(_items, levels, depth)
      algebra.are_sound_off_paths(_items, levels, from, to, depth)
        and b < contents.size
        and identical(right, contents[b])
        and (a == b or identical(left, contents[a]))
    }

    invariant operations() <= carry_up_calls(depth)

    spec (before, old_left, old_right) = (levels, left, right)
    close_level(algebra, edit levels[depth], a, b, edit left, edit right)
    proof if is_ready {
      algebra.closing_step(_items, before, levels, from, to, depth, old_left, old_right)
    }

    (a, b) = (parent(a), parent(b))
  }

  right
}

// Stores the summaries of the nodes a and b, and replaces them with their parents'.
inline fn close_level<S: Owned + Copy, U: Owned + Copy>(
  algebra: Algebra<S, U>,
  edit level: Level<S, U>,
  a: Int,
  b: Int,
  edit left: S,
  edit right: S,
) {
  require 0 <= a <= b < level.size * group_size
  claim level.size == old level.size
    and every index, each in level { each.size == (old level)[index].size }
  claim every index, each in level { identical(each.pendings, (old level)[index].pendings) }
  claim if algebra.is_lawful() {
    algebra.is_closed(old level, level, a, b, old left, old right)
      and identical(right, algebra.plain_fold(level[parent(b)].summaries))
      and (parent(a) == parent(b)
        or identical(left, algebra.plain_fold(level[parent(a)].summaries)))
  }

  claim operations() <= 2 * group_fold_calls

  // A swap needs no copy.
  edit group = level[parent(b)]
  swap(edit group.summaries[slot(b)], edit right)
  if parent(a) == parent(b) {
    if a != b { swap(edit group.summaries[slot(a)], edit left) }
    right = summarize(algebra, edit group)
    return
  }

  right = summarize(algebra, edit group)
  edit left_group = level[parent(a)]
  swap(edit left_group.summaries[slot(a)], edit left)
  left = summarize(algebra, edit left_group)
}
