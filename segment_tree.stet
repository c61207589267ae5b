// A sequence of fixed length with range updates, range folds and threshold searches, each in a
// logarithmic number of operations on the caller's own types.
//
// Positions start at 0, and a range `from, to` includes `from` but not `to`.

pub module

// The caller's functions, and the checker for their laws.
part algebra, checker

// The layout, and the helpers that several methods share.
part nodes, pending, summaries

// The work behind the methods in this file.
part build, fold, runs, search, update

// What the claims mean, and why they hold. None of it is compiled. Before you read a helper's
// claims, see the top of model.stet for `fits`, `is_ready`, `is_due` and the parameters that start
// with _.
part limits, model, shape
part proofs/closing, proofs/identity, proofs/laws, proofs/opening, proofs/reading
part proofs/rebuilding, proofs/searching

// Each item is a Summary of just itself.
pub type SegmentTree<Summary: Owned + Copy, Update: Owned + Copy> {
  pub readonly algebra: Algebra<Summary, Update>,
  // The items, without the updates that are pending above them.
  leaves: List<Summary>,
  levels: List<Level<Summary, Update>>,
  // The fold of all of the items.
  total: Summary,
  // A tree starts out eager: each update goes straight to the leaves, so nothing is pending and the
  // leaves are the items. The first update of a long range makes it lazy for good.
  is_lazy: Bool = false,
} where levels.size <= max_levels
  claim every pub method {
    if (old self).is_well_formed() { @is_well_formed() }
  }
  claim every pub method {
    if (old self).is_valid() { @is_valid() }
  }
  // The methods that put items in can be given the identity.
  claim every pub method except [replace, set, rewrite] {
    if (old self).shows_emptiness() { @shows_emptiness() }
  }

// A range is valid if 0 <= from <= to <= size.
pub data InvalidRange { from: Int, to: Int, size: Int }

InvalidRange is Shown {
  fn text(self) -> Text { "{@from}..{@to} isn't a range within 0..{@size}" }
}

// What a rewrite's function says of one position. It isn't an optional, since an item can be none.
pub type Verdict<Summary: Owned + Copy> = put(Summary) | decline

// How a rewrite of a valid range ended.
pub type Outcome = rewritten | declined_at(Int)

// Makes a tree of the items, in linear time. It keeps the list, which is only copied if the caller
// still uses it.
pub fn SegmentTree.new(
  take algebra: Algebra<Summary, Update>,
  take items: List<Summary>,
) -> SegmentTree<Summary, Update> {
  claim identical(result.items(), old items) and identical(result.algebra, old algebra)
  claim result.is_well_formed()
  claim if result.algebra.is_lawful() { result.is_valid() }
  claim Algebra.call_apply never called
  claim never panics
  claim terminates
  claim operations() <= old items.size

  (levels, total) = build(algebra, items)
  proof algebra.leaves_are_items(items, levels)
  SegmentTree { algebra, leaves: items, levels, total }
}

// Returns the number of items, which never changes.
pub fn SegmentTree.size(self) -> Int {
  claim result == @items().size

  @leaves.size
}

// Returns the item at a position, or none if there is no such position.
pub fn SegmentTree.get(self, index: Int) -> Summary? {
  claim (result is not none) == (0 <= index < @size())
  claim if @is_valid() { identical(result, @items().get(index)) }
  claim before Algebra<Summary, Update>.call_apply(_, _, summary) {
    if @shows_emptiness() { not @algebra.is_identity(summary) }
  }

  claim terminates
  claim if @is_well_formed() { operations() <= height(@size()) }

  proof if @is_well_formed() { levels_are_few(@leaves.size, @levels.size) }
  proof if @shows_emptiness() { @rule_out_stray_identities() }
  item = try @leaves.get(index)
  @seen_from_root(index, 0, item)
}

// Returns the items of a range, in order.
pub fn SegmentTree.read(self, from: Int, to: Int) -> List<Summary> fails InvalidRange {
  claim succeeds == (0 <= from <= to <= @size())
  claim if succeeds { result.size == to - from }
  claim if succeeds and @is_valid() { identical(result, @items()[from..to]) }
  claim before Algebra<Summary, Update>.call_apply(_, _, summary) {
    if @shows_emptiness() { not @algebra.is_identity(summary) }
  }

  claim terminates
  claim if succeeds and @is_well_formed() { operations() <= 2 * (to - from) + height(@size()) }
  claim if fails { operations() == 0 }

  proof if @is_well_formed() { levels_are_few(@leaves.size, @levels.size) }
  proof if @shows_emptiness() { @rule_out_stray_identities() }
  proof if @is_valid() and not @is_lazy { @algebra.leaves_are_items(@leaves, @levels) }
  check_range(from, to, @size())
  if from == to { return [] }
  if @is_lazy { @read_blocks(from, to) } else { copy @leaves[from..to] }
}

// Combines the items of a range from left to right. An empty range gives the identity.
pub fn SegmentTree.fold(self, from: Int, to: Int) -> Summary fails InvalidRange {
  claim succeeds == (0 <= from <= to <= @size())
  claim if succeeds and @is_valid() { identical(result, @plain_fold(from, to)) }
  claim before Algebra<Summary, Update>.call_apply(_, _, summary) {
    if @shows_emptiness() { not @algebra.is_identity(summary) }
  }

  claim terminates
  claim if @is_well_formed() { operations() <= 4 * height(@size()) + 20 }
  claim if fails { operations() == 0 }

  proof if @is_well_formed() { levels_are_few(@leaves.size, @levels.size) }
  proof if @shows_emptiness() { @rule_out_stray_identities() }
  check_range(from, to, @size())
  if from == to { return @algebra.identity }
  proof if @is_valid() {
    @total_folds()
    if not @is_lazy { @algebra.leaves_are_items(@leaves, @levels) }
  }

  if to - from == @size() { return @total }
  if @can_scan(from, to) { return fold_run(@algebra, @leaves[from..to]) }
  if from == 0 { @fold_start(to) } else { @fold_range(from, to) }
}

// Applies an update to each item of a range.
pub fn SegmentTree.update(edit self, from: Int, to: Int, update: Update) fails InvalidRange {
  claim succeeds == (0 <= from <= to <= old @size())
  claim if fails { identical(self, old self) }
  claim @size() == old @size() and identical(@algebra, old @algebra)
  claim if succeeds and (old self).is_valid() {
    @algebra.is_plain_update(old @items(), from, to, update, @items())
  }

  claim before Algebra<Summary, Update>.call_apply(_, _, summary) {
    if (old self).shows_emptiness() { not (old @algebra).is_identity(summary) }
  }

  claim terminates
  claim if (old self).is_well_formed() { operations() <= 25 * height(@size()) + 1 }
  claim if fails { operations() == 0 }

  proof if @is_well_formed() { levels_are_few(@leaves.size, @levels.size) }
  proof if @shows_emptiness() { @rule_out_stray_identities() }
  check_range(from, to, @size())
  if from == to { return }
  if @can_scan(from, to) {
    @total = update_eagerly(@algebra, edit @leaves, edit @levels, from, to, update)
    return
  }

  @is_lazy = true
  @total = if to - from == @size() and not @levels.is_empty() {
    update_all(@algebra, @leaves, edit @levels, update)
  } else {
    update_lazily(@algebra, edit @leaves, edit @levels, from, to, update)
  }
}

// Returns what `fold(from, to)` would give after `update(update_from, update_to, update)`, without
// making that update. If both ranges are invalid, the refusal gives the one to update.
pub fn SegmentTree.preview(
  self,
  update_from: Int,
  update_to: Int,
  update: Update,
  from: Int,
  to: Int,
) -> Summary fails InvalidRange {
  spec can_update = 0 <= update_from <= update_to <= @size()

  claim succeeds == (can_update and 0 <= from <= to <= @size())
  claim if fails InvalidRange { from: refused_from, to: refused_to, size } {
    size == @size()
      and (refused_from, refused_to)
        == if can_update { (from, to) } else { (update_from, update_to) }
  }

  claim if succeeds and @is_valid() {
    updated = @algebra.plain_update(@items(), update_from, update_to, update)
    identical(result, @algebra.plain_fold(updated[from..to]))
  }

  claim before Algebra<Summary, Update>.call_apply(_, _, summary) {
    if @shows_emptiness() { not @algebra.is_identity(summary) }
  }

  claim terminates
  claim if @is_well_formed() { operations() <= 12 * height(@size()) + 63 }
  claim if fails { operations() == 0 }

  check_range(update_from, update_to, @size())
  check_range(from, to, @size())
  start = max(from, update_from)
  end = min(to, update_to)
  proof if @is_valid() {
    @algebra.updated_fold_splits(@items(), update_from, update_to, update, from, to)
  }

  if start >= end { return @fold(from, to) }
  proof if @shows_emptiness() { @algebra.fold_is_not_identity(@items()[start..end]) }

  // An update distributes, so the items that are in both ranges can get it all at once.
  var folded = @algebra.call_apply(update, @fold(start, end))
  if from < start { folded = @algebra.call_combine(@fold(from, start), folded) }
  if end < to { folded = @algebra.call_combine(folded, @fold(end, to)) }
  folded
}

// Puts a run of items at consecutive positions, in place of those that were there. If the run's end
// is too large for an Int, the refusal gives the largest Int as its end.
pub fn SegmentTree.replace(edit self, from: Int, run: [Summary]) fails InvalidRange {
  claim succeeds == (0 <= from and from + run.size <= old @size())
  claim if fails { identical(self, old self) and operations() == 0 }
  claim @size() == old @size() and identical(@algebra, old @algebra)
  claim if succeeds and (old self).is_valid() {
    is_plain_replacement(old @items(), from, run, @items())
  }

  claim if (old self).shows_emptiness() and @algebra.has_no_identity(run) { @shows_emptiness() }
  claim before Algebra<Summary, Update>.call_apply(_, _, summary) {
    if (old self).shows_emptiness() { not (old @algebra).is_identity(summary) }
  }

  claim terminates
  claim if (old self).is_well_formed() { operations() <= run.size + 16 * height(@size()) }

  proof if @is_well_formed() { levels_are_few(@leaves.size, @levels.size) }
  proof if @shows_emptiness() { @rule_out_stray_identities() }
  to = from.saturating_add(run.size)
  check_range(from, to, @size())
  if from == to { return }
  if @is_lazy { settle_ends(@algebra, edit @leaves, edit @levels, from, to) }
  proof if (old self).is_valid() and not @is_lazy {
    @algebra.eager_is_settled(@leaves, @levels, from, to)
  }

  spec settled = @leaves
  overwrite(edit @leaves, from, run)
  proof if (old self).is_valid() {
    @algebra.stale_leaves_can_change(settled, @leaves, @levels, from, to)
  }

  @total = rebuild(@algebra, @leaves, edit @levels, from, to)
}

// Replaces one item, just as `replace` would with a list of one.
pub fn SegmentTree.set(edit self, index: Int, take item: Summary) fails InvalidRange {
  claim succeeds == (0 <= index < old @size())
  claim if fails { identical(self, old self) and operations() == 0 }
  claim @size() == old @size() and identical(@algebra, old @algebra)
  claim if succeeds and (old self).is_valid() {
    identical(@items(), (old @items()).with_item_at(index, old item))
  }

  claim if (old self).shows_emptiness() and not @algebra.is_identity(old item) {
    @shows_emptiness()
  }

  claim before Algebra<Summary, Update>.call_apply(_, _, summary) {
    if (old self).shows_emptiness() { not (old @algebra).is_identity(summary) }
  }

  claim terminates
  claim if (old self).is_well_formed() { operations() <= 16 * height(@size()) + 1 }

  @replace(index, [item])
}

// Asks `decide` for each new item of a range, from left to right, giving it the position and the
// item that's there. If it declines, it isn't asked again, and nothing changes.
pub fn SegmentTree.rewrite(
  edit self,
  from: Int,
  to: Int,
  decide: fn(Int, Summary) -> Verdict<Summary>,
) -> Outcome fails InvalidRange {
  spec was = old @items()

  claim succeeds == (0 <= from <= to <= old @size())
  claim if fails or result is :declined_at(_) { identical(self, old self) }
  claim if succeeds and result is :declined_at(at) { from <= at < to }
  claim @size() == old @size() and identical(@algebra, old @algebra)
  claim if (old self).is_valid() {
    every index, item in was { from <= index < to or identical(@items()[index], item) }
  }

  // These two are for a function that has no effects. The rest are for any.
  claim if succeeds and (old self).is_valid() and result is :rewritten {
    every index in from..to {
      decide(index, was[index]) is :put(item) and identical(@items()[index], item)
    }
  }

  claim if succeeds and (old self).is_valid() and result is :declined_at(at) {
    every index in from..at + 1 { (decide(index, was[index]) is :decline) == (index == at) }
  }

  claim before call_decide<Summary>(_, index, item) {
    index == from + decisions()
      and not (call_decide<Summary> returned :decline)
      and if (old self).is_valid() { identical(some(item), was.get(index)) }
  } except [decide]

  claim if succeeds {
    decisions() == (if result is :declined_at(at) { at + 1 } else { to }) - from
  } except [decide]

  claim before Algebra<Summary, Update>.call_apply(_, _, summary) {
    if (old self).shows_emptiness() { not (old @algebra).is_identity(summary) }
  } except [decide]

  claim terminates
  claim if succeeds and (old self).is_well_formed() {
    operations() <= 3 * (to - from) + 17 * height(@size())
  } except [decide]

  claim if fails { operations() == 0 and decisions() == 0 } except [decide]
  claim if (old self).shows_emptiness() and every index, item in @items() {
    if from <= index < to { not @algebra.is_identity(item) }
  } {
    @shows_emptiness()
  }

  var run = @read(from, to)
  for k in 0..run.size {
    :put(item) = call_decide(decide, from + k, run[k]) else return :declined_at(from + k)
    run[k] = item
  }

  @replace(from, run)
  :rewritten
}

// Returns the first index in the range for which `is_reached(fold(from, index + 1))` is true, or
// none if there isn't one. Once the test is true, it has to stay true as the fold grows.
pub fn SegmentTree.find_first(self, from: Int, to: Int, is_reached: fn(Summary) -> Bool) -> Int?
    fails InvalidRange {
  claim succeeds == (0 <= from <= to <= @size())
  claim if succeeds and @is_well_formed() and result is some(index) { from <= index < to }
  claim if succeeds
      and @is_valid()
      and stays_true(from, to, index => is_reached(@plain_fold(from, index + 1))) {
    every index in from..to {
      is_reached(@plain_fold(from, index + 1)) == (result is some(first) and first <= index)
    }
  }

  claim before call_test<Summary>(_, folded) {
    if @is_valid() { @is_forward_fold(folded, from, to) }
  } except [is_reached]

  claim before Algebra<Summary, Update>.call_apply(_, _, summary) {
    if @shows_emptiness() { not @algebra.is_identity(summary) }
  } except [is_reached]

  claim never panics except [left_the_tree, "deep recursion"]
  claim if @is_well_formed() { left_the_tree never called } except [is_reached]
  claim terminates
  claim if succeeds and @is_well_formed() {
    operations() <= 11 * height(@size()) + 22 and tests() <= 5 * height(@size()) + 15
  } except [is_reached]

  claim if fails { operations() == 0 and tests() == 0 } except [is_reached]

  proof if @is_well_formed() { levels_are_few(@leaves.size, @levels.size) }
  proof if @shows_emptiness() { @rule_out_stray_identities() }
  check_range(from, to, @size())
  if from == to { return none }
  found = @first_in(from, to, is_reached)
  proof if @is_valid() and @suits_first(from, to, is_reached) {
    @first_is_only(found, from, to, is_reached)
  }

  found
}

// Returns the last index in the range for which `is_reached(fold(index, to))` is true, or none if
// there isn't one. Once the test is true, it has to stay true as the fold grows to the left.
pub fn SegmentTree.find_last(self, from: Int, to: Int, is_reached: fn(Summary) -> Bool) -> Int?
    fails InvalidRange {
  claim succeeds == (0 <= from <= to <= @size())
  claim if succeeds and @is_well_formed() and result is some(index) { from <= index < to }
  claim if succeeds
      and @is_valid()
      and stays_true(from, to, index => not is_reached(@plain_fold(index, to))) {
    every index in from..to {
      is_reached(@plain_fold(index, to)) == (result is some(last) and index <= last)
    }
  }

  claim before call_test<Summary>(_, folded) {
    if @is_valid() { @is_backward_fold(folded, from, to) }
  } except [is_reached]

  claim before Algebra<Summary, Update>.call_apply(_, _, summary) {
    if @shows_emptiness() { not @algebra.is_identity(summary) }
  } except [is_reached]

  claim never panics except [left_the_tree, "deep recursion"]
  claim if @is_well_formed() { left_the_tree never called } except [is_reached]
  claim terminates
  claim if succeeds and @is_well_formed() {
    operations() <= 11 * height(@size()) + 22 and tests() <= 5 * height(@size()) + 15
  } except [is_reached]

  claim if fails { operations() == 0 and tests() == 0 } except [is_reached]

  proof if @is_well_formed() { levels_are_few(@leaves.size, @levels.size) }
  proof if @shows_emptiness() { @rule_out_stray_identities() }
  check_range(from, to, @size())
  if from == to { return none }
  found = @last_in(from, to, is_reached)
  proof if @is_valid() and @suits_last(from, to, is_reached) {
    @last_is_only(found, from, to, is_reached)
  }

  found
}

// Whether it's right, and quickest, to work on a range's leaves directly.
fn SegmentTree.can_scan(self, from: Size, to: Size) -> Bool {
  not @is_lazy and to - from <= short_range
}

fn check_range(from: Int, to: Int, size: Int) fails InvalidRange {
  if not (0 <= from <= to <= size) { fail InvalidRange { from, to, size } }
}

// True of every tree: `new` makes it so, and each method keeps it so. It isn't a claim on all
// trees, since a program would then have to prove this whole package for its own functions in order
// to claim anything at all about code that uses one.
pub spec fn SegmentTree.is_well_formed(self) -> Bool { has_shape(@leaves.size, @levels) }

// True in the same way of every tree whose algebra is lawful.
pub spec fn SegmentTree.is_valid(self) -> Bool { @algebra.is_lawful() and @is_sound() }

// Whether the tree is valid, and the fold of some of its items can never be the identity. In such a
// tree, any identity must be the tree's own.
pub spec fn SegmentTree.shows_emptiness(self) -> Bool {
  @is_valid() and @algebra.shows_emptiness() and @algebra.has_no_identity(@items())
}

// The plain array that the tree stands for. Only claims can use this.
pub spec fn SegmentTree.items(self) -> [Summary] { @algebra.items_of(@leaves, @levels) }

// The fold of a range of that array, or the identity if the range is invalid.
pub spec fn SegmentTree.plain_fold(self, from: Int, to: Int) -> Summary {
  @algebra.plain_fold(if 0 <= from <= to <= @items().size { @items()[from..to] } else { [] })
}

// Whether a condition that's true at one index of a range is true at every later one.
pub spec fn stays_true(from: Int, to: Int, holds: fn(Int) -> Bool) -> Bool {
  every later in from..to {
    every earlier in from..later {
      if holds(earlier) { holds(later) }
    }
  }
}

// Whether a summary is the fold of one or more of a range's items, from its start.
pub spec fn SegmentTree.is_forward_fold(self, summary: Summary, from: Int, to: Int) -> Bool {
  any end in from + 1..to + 1 { identical(summary, @plain_fold(from, end)) }
}

// The same, from its end.
pub spec fn SegmentTree.is_backward_fold(self, summary: Summary, from: Int, to: Int) -> Bool {
  any start in from..to { identical(summary, @plain_fold(start, to)) }
}
