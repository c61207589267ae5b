// Builds a new tree's levels, from the blocks up.

part of segment_tree

// Returns the levels, and the fold of all of the items.
fn build<S: Owned + Copy, U: Owned + Copy>(
  algebra: Algebra<S, U>,
  items: [S],
) -> (List<Level<S, U>>, S) {
  claim has_shape(items.size, result.0) and has_nothing_pending(result.0)
  claim if algebra.is_lawful() {
    algebra.are_sound(items, result.0) and algebra.is_total(result.1, items, result.0)
  }

  claim operations() <= items.size

  var levels = List<Level<S, U>>()
  if items.is_empty() { return (levels, algebra.identity) }

  var totals = fold_blocks(algebra, items)
  while totals.size > 1 {
    invariant totals.size == node_of(items.size - 1, levels.size) + 1 and levels.size <= max_levels
    invariant every depth, level in levels {
      node_of(items.size - 1, depth) > 0 and has_nodes(level, node_of(items.size - 1, depth) + 1)
    }

    invariant has_nothing_pending(levels)
    invariant if algebra.is_lawful() {
      algebra.are_sound(items, levels)
        and identical(totals, algebra.contents(items, levels, levels.size))
    }

    invariant operations() <= items.size - totals.size
    decreases totals.size

    proof node_is_shift(items.size - 1, levels.size)
    (level, parents) = build_level(algebra, totals)
    levels.push(level)
    totals = parents
  }

  (levels, totals[0])
}

fn fold_blocks<S: Owned + Copy, U: Owned + Copy>(algebra: Algebra<S, U>, items: [S]) -> List<S> {
  claim result.size == items.size.ceil_div(block_size)
  claim if algebra.is_lawful() { identical(result, algebra.block_folds(items)) }
  claim operations() <= items.size - result.size

  count = items.size.ceil_div(block_size)
  var totals = List<S>()
  totals.reserve(count)
  for block in 0..count {
    invariant operations() <= min(block * block_size, items.size) - block

    totals.push(fold_block(algebra, items, block))
  }

  totals
}

// Returns the groups for a level's nodes, and the fold of each group.
fn build_level<S: Owned + Copy, U: Owned + Copy>(
  algebra: Algebra<S, U>,
  summaries: [S],
) -> (Level<S, U>, List<S>) {
  claim has_nodes(result.0, summaries.size)
  claim result.0.size == summaries.size.ceil_div(group_size) and result.1.size == result.0.size
  claim every group in result.0 { group.has_nothing_pending() }
  claim if algebra.is_lawful() {
    algebra.is_sound_level(result.0, summaries)
      and identical(result.1, algebra.group_folds(result.0))
  }

  claim operations() <= summaries.size - result.1.size

  count = summaries.size.ceil_div(group_size)
  blank = empty_group(algebra)
  var level = List.filled(count, blank), totals = List<S>()
  totals.reserve(count)
  for index in 0..count {
    invariant level.size == count and totals.size == index

    invariant if algebra.is_lawful() {
      every i in 0..index {
        identical(level[i].befores[0], algebra.identity)
          and algebra.has_befores(level[i])
          and identical(totals[i], algebra.plain_fold(level[i].summaries))
          and every k in 0..group_size {
            identical(
              level[i].summaries[k],
              summaries.get(i * group_size + k) else algebra.identity,
            )
          }
      }
    }

    invariant operations() <= min(index * group_size, summaries.size) - index

    children = summaries[index * group_size..].first_items(group_size)
    totals.push(fill_group(algebra, edit level[index], children))
  }

  (level, totals)
}

fn empty_group<S: Owned + Copy, U: Owned + Copy>(algebra: Algebra<S, U>) -> Group<S, U> {
  blank = [algebra.identity; group_size]
  Group { befores: blank, pendings: [none; group_size], summaries: blank, size: 0 }
}

// Gives an empty group its children, and returns their fold. It can't use `summarize`, which also
// combines the spare children, since a new tree makes at most one call for each item.
fn fill_group<S: Owned + Copy, U: Owned + Copy>(
  algebra: Algebra<S, U>,
  edit group: Group<S, U>,
  children: [S],
) -> S {
  require 0 < children.size <= group_size
  proved require identical(group, empty_group(algebra))
  claim every k in 0..group_size {
    identical(group.summaries[k], children.get(k) else algebra.identity)
  }

  claim identical(group.befores[0], algebra.identity)
  claim group.size == children.size and identical(group.pendings, old group.pendings)
  claim if algebra.is_lawful() {
    algebra.has_befores(group) and identical(result, algebra.plain_fold(group.summaries))
  }

  claim operations() < children.size

  group.size = u8(children.size)
  for k, child in children { group.summaries[k] = child }

  var folded = children[0]
  for k in 1..group_size {
    invariant if algebra.is_lawful() {
      identical(folded, algebra.plain_fold(group.summaries[..k])) and every j in 0..k {
        identical(group.befores[j], algebra.plain_fold(group.summaries[..j]))
      }
    }

    group.befores[k] = folded
    if k < children.size { folded = algebra.call_combine(folded, children[k]) }
  }

  folded
}
