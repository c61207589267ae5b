// The tree's layout. The items are in a plain list, which is cut into blocks. Each block is a node,
// each group of nodes is a node of the next level, and the last level has just one group. A tree
// of one block has no levels.
//
// A node is named by its depth and its index. At depth 0 it's a block, and at depth d it's a group
// of `levels[d - 1]`. Its summary and its pending update are kept in its parent, beside those of
// its siblings.

part of segment_tree

// Wide nodes call the algebra more often than a binary tree would, but they do it in loops that
// the processor can predict, and on fewer cache lines. These two widths were the fastest.
const block_bits = 4
const block_size = 1 << block_bits
const group_bits = 3
const group_size = 1 << group_bits

// Enough for the longest list.
const max_levels = 18

type Depth = Int where 0 <= it <= max_levels

// A range of up to this many items is quicker to go through than to look up.
const short_range = 2 * block_size

type Group<Summary: Owned + Copy, Update: Owned + Copy> {
  // For each child, the fold of the earlier children's summaries. The first is the identity.
  befores: [Summary; group_size],
  // For each child, an update that the nodes or items below it haven't had yet. It's later than
  // any that they hold.
  pendings: [Update?; group_size],
  // Each includes that child's own pending update, but not those of the nodes above it.
  summaries: [Summary; group_size],
  // Only a level's last group can be short of children. Its spare summaries are the identity, and
  // are never updated.
  size: u8,
} where size <= group_size

type Level<Summary: Owned + Copy, Update: Owned + Copy> = List<Group<Summary, Update>>

fn block_of(item: Int) -> Int { item >> block_bits }
fn parent(node: Int) -> Int { node >> group_bits }

fn ancestor(item: Int, depth: Depth) -> Int {
  claim if item >= 0 { 0 <= result <= item }
  claim result == node_of(item, depth) by { node_is_shift(item, depth) }

  item >> (block_bits + depth * group_bits)
}

// A node's position in its parent.
fn slot(node: Int) -> Int { node & (group_size - 1) }

// Returns the levels, and the fold of all of the items.
fn build<S: Owned + Copy, U: Owned + Copy>(
  algebra: Algebra<S, U>,
  items: [S],
) -> (List<Level<S, U>>, S) {
  claim has_shape(items.size, result.0) and has_nothing_pending(result.0)
  claim if algebra.is_lawful() {
    algebra.are_sound(items, result.0) and algebra.is_total(result.1, items, result.0)
  }

  claim operations() <= items.size

  var levels = List<Level<S, U>>()
  if items.is_empty() { return (levels, algebra.identity) }

  var totals = fold_blocks(algebra, items)
  while totals.size > 1 {
    invariant totals.size == node_of(items.size - 1, levels.size) + 1 and levels.size <= max_levels
    invariant every depth, level in levels {
      node_of(items.size - 1, depth) > 0 and has_nodes(level, node_of(items.size - 1, depth) + 1)
    }

    invariant has_nothing_pending(levels)
    invariant if algebra.is_lawful() {
      algebra.are_sound(items, levels)
        and identical(totals, algebra.contents(items, levels, levels.size))
    }

    invariant operations() <= items.size - totals.size
    decreases totals.size

    proof node_is_shift(items.size - 1, levels.size)
    (level, parents) = build_level(algebra, totals)
    levels.push(level)
    totals = parents
  }

  (levels, totals[0])
}

fn fold_blocks<S: Owned + Copy, U: Owned + Copy>(algebra: Algebra<S, U>, items: [S]) -> List<S> {
  claim result.size == items.size.ceil_div(block_size)
  claim if algebra.is_lawful() { identical(result, algebra.block_folds(items)) }
  claim operations() <= items.size - result.size

  count = items.size.ceil_div(block_size)
  var totals = List<S>()
  totals.reserve(count)
  for block in 0..count {
    invariant operations() <= min(block * block_size, items.size) - block

    totals.push(fold_block(algebra, items, block))
  }

  totals
}

// Returns the groups for a level's nodes, and the fold of each group.
fn build_level<S: Owned + Copy, U: Owned + Copy>(
  algebra: Algebra<S, U>,
  summaries: [S],
) -> (Level<S, U>, List<S>) {
  claim has_nodes(result.0, summaries.size)
  claim result.0.size == summaries.size.ceil_div(group_size) and result.1.size == result.0.size
  claim every group in result.0 { group.has_nothing_pending() }
  claim if algebra.is_lawful() {
    algebra.is_sound_level(result.0, summaries)
      and identical(result.1, algebra.group_folds(result.0))
  }

  claim operations() <= summaries.size - result.1.size

  count = summaries.size.ceil_div(group_size)
  blank = empty_group(algebra)
  var level = List.filled(count, blank), totals = List<S>()
  totals.reserve(count)
  for index in 0..count {
    invariant level.size == count and totals.size == index

    invariant if algebra.is_lawful() {
      every i in 0..index {
        identical(level[i].befores[0], algebra.identity)
          and algebra.has_befores(level[i])
          and identical(totals[i], algebra.plain_fold(level[i].summaries))
          and every k in 0..group_size {
            identical(
              level[i].summaries[k],
              summaries.get(i * group_size + k) else algebra.identity,
            )
          }
      }
    }

    invariant operations() <= min(index * group_size, summaries.size) - index

    children = summaries[index * group_size..].first_items(group_size)
    totals.push(fill_group(algebra, edit level[index], children))
  }

  (level, totals)
}

fn empty_group<S: Owned + Copy, U: Owned + Copy>(algebra: Algebra<S, U>) -> Group<S, U> {
  blank = [algebra.identity; group_size]
  Group { befores: blank, pendings: [none; group_size], summaries: blank, size: 0 }
}

// Gives an empty group its children, and returns their fold.
fn fill_group<S: Owned + Copy, U: Owned + Copy>(
  algebra: Algebra<S, U>,
  edit group: Group<S, U>,
  children: [S],
) -> S {
  require 0 < children.size <= group_size
  proved require identical(group, empty_group(algebra))
  claim every k in 0..group_size {
    identical(group.summaries[k], children.get(k) else algebra.identity)
  }

  claim identical(group.befores[0], algebra.identity)
  claim group.size == children.size and identical(group.pendings, old group.pendings)
  claim if algebra.is_lawful() {
    algebra.has_befores(group) and identical(result, algebra.plain_fold(group.summaries))
  }

  claim operations() < children.size

  group.size = u8(children.size)
  for k, child in children { group.summaries[k] = child }

  var folded = children[0]
  for k in 1..group_size {
    invariant if algebra.is_lawful() {
      identical(folded, algebra.plain_fold(group.summaries[..k])) and every j in 0..k {
        identical(group.befores[j], algebra.plain_fold(group.summaries[..j]))
      }
    }

    group.befores[k] = folded
    if k < children.size { folded = algebra.call_combine(folded, children[k]) }
  }

  folded
}

// Asks for every fourth item, which is each cache line if an item has up to 16 bytes.
inline fn prefetch_block<S: Owned + Copy>(items: [S], block: Size) {
  for k in 0..block_size by 4 { items.prefetch(block * block_size + k) }
  items.prefetch((block + 1) * block_size - 1)
}

inline fn fold_run<S: Owned + Copy, U: Owned + Copy>(algebra: Algebra<S, U>, run: [S]) -> S {
  require run.size > 0
  claim if algebra.is_lawful() { identical(result, algebra.plain_fold(run)) }
  claim operations() < run.size

  proof if algebra.is_lawful() { algebra.fold_splits(run, 1) }
  extended_by(algebra, run[0], run[1..])
}

inline fn extended_by<S: Owned + Copy, U: Owned + Copy>(
  algebra: Algebra<S, U>,
  take start: S,
  run: [S],
) -> S {
  claim if algebra.is_lawful() {
    identical(result, algebra.combine(old start, algebra.plain_fold(run)))
  }

  claim operations() <= run.size

  var folded = start
  for done, summary in run {
    invariant if algebra.is_lawful() {
      identical(folded, algebra.combine(old start, algebra.plain_fold(run[..done])))
    }

    folded = algebra.call_combine(folded, summary)
  }

  folded
}

inline fn fold_block<S: Owned + Copy, U: Owned + Copy>(
  algebra: Algebra<S, U>,
  items: [S],
  block: Size,
) -> S {
  require block * block_size < items.size
  claim if algebra.is_lawful() {
    identical(result, algebra.plain_fold(block_in(items, block)))
  }

  claim operations() < min(block_size, items.size - block * block_size)

  start = block * block_size
  if start + block_size > items.size { return fold_run(algebra, items[start..]) }

  // With a constant bound, the loop is unrolled.
  run = items[start..start + block_size]
  var folded = run[0]
  for k in 1..block_size {
    invariant if algebra.is_lawful() { identical(folded, algebra.plain_fold(run[..k])) }

    folded = algebra.call_combine(folded, run[k])
  }

  folded
}

inline fn with_pending<S: Owned + Copy, U: Owned + Copy>(
  algebra: Algebra<S, U>,
  pending: U?,
  take summary: S,
) -> S {
  if pending is some(update) { algebra.call_apply(update, summary) } else { summary }
}

inline fn followed_by<S: Owned + Copy, U: Owned + Copy>(
  algebra: Algebra<S, U>,
  pending: U?,
  later: U,
) -> U {
  if pending is some(earlier) { algebra.call_compose(earlier, later) } else { later }
}
