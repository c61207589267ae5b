// Combines summaries that are stored side by side: a run, a block's items or a group's children.
// Nothing here looks at pending updates.

part of segment_tree

inline fn fold_run<S: Owned + Copy, U: Owned + Copy>(algebra: Algebra<S, U>, run: [S]) -> S {
  require run.size > 0
  claim if algebra.is_lawful() { identical(result, algebra.plain_fold(run)) }
  claim operations() < run.size

  proof if algebra.is_lawful() { algebra.fold_splits(run, 1) }
  extended_by(algebra, run[0], run[1..])
}

inline fn extended_by<S: Owned + Copy, U: Owned + Copy>(
  algebra: Algebra<S, U>,
  take start: S,
  run: [S],
) -> S {
  claim if algebra.is_lawful() {
    identical(result, algebra.combine(old start, algebra.plain_fold(run)))
  }

  claim operations() <= run.size

  var folded = start
  for done, summary in run {
    invariant if algebra.is_lawful() {
      identical(folded, algebra.combine(old start, algebra.plain_fold(run[..done])))
    }

    folded = algebra.call_combine(folded, summary)
  }

  folded
}

inline fn fold_block<S: Owned + Copy, U: Owned + Copy>(
  algebra: Algebra<S, U>,
  items: [S],
  block: Size,
) -> S {
  require block * block_size < items.size
  claim if algebra.is_lawful() {
    identical(result, algebra.plain_fold(block_in(items, block)))
  }

  claim operations() < min(block_size, items.size - block * block_size)

  start = block * block_size
  if start + block_size > items.size { return fold_run(algebra, items[start..]) }

  // With a constant bound, the loop is unrolled.
  run = items[start..start + block_size]
  var folded = run[0]
  for k in 1..block_size {
    invariant if algebra.is_lawful() { identical(folded, algebra.plain_fold(run[..k])) }

    folded = algebra.call_combine(folded, run[k])
  }

  folded
}

// Works out a group's `befores`, and returns the fold of its children. Folding its spare ones too
// is faster than a test, and every update comes through here. So `fill_group`, which has to skip
// them, has a loop of its own.
inline fn summarize<S: Owned + Copy, U: Owned + Copy>(
  algebra: Algebra<S, U>,
  edit group: Group<S, U>,
) -> S {
  claim identical(group, Group { ..old group, befores: group.befores })
  claim identical(group.befores[0], (old group).befores[0])
  claim if algebra.is_lawful() {
    algebra.has_befores(group) and identical(result, algebra.plain_fold(group.summaries))
  }

  claim operations() < group_size

  var folded = group.summaries[0]
  for k in 1..group_size {
    invariant if algebra.is_lawful() {
      identical(folded, algebra.plain_fold(group.summaries[..k])) and every j in 1..k {
        identical(group.befores[j], algebra.plain_fold(group.summaries[..j]))
      }
    }

    group.befores[k] = folded
    folded = algebra.call_combine(folded, group.summaries[k])
  }

  folded
}
