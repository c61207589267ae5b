// A sequence of fixed length with range updates, range folds and threshold searches, each in a
// logarithmic number of operations on the caller's own types.
//
// Positions start at 0, and a range `from, to` includes `from` but not `to`.

pub module

part algebra, checker, lemmas, nodes, search

// Each item is a Summary of just itself.
pub type SegmentTree<Summary: Owned + Copy, Update: Owned + Copy> {
  pub readonly algebra: Algebra<Summary, Update>,
  nodes: List<Node<Summary, Update>>,
} where nodes.size == 0 or nodes.size % 2 == 1
  claim every pub method {
    if (old self).is_valid() { @is_valid() }
  }

// A range is valid if 0 <= from <= to <= size.
pub data InvalidRange { from: Int, to: Int, size: Int }

InvalidRange is Shown {
  fn text(self) -> Text { "{@from}..{@to} isn't a range within 0..{@size}" }
}

// Makes a tree that holds a copy of the items, in linear time.
pub fn SegmentTree.new(
  take algebra: Algebra<Summary, Update>,
  items: [Summary],
) -> SegmentTree<Summary, Update> {
  claim identical(result.items(), items) and identical(result.algebra, old algebra)
  claim if result.algebra.is_lawful() { result.is_valid() }
  claim operations() <= items.size

  var nodes = List<Node<Summary, Update>>()
  if not items.is_empty() {
    nodes = List.filled(2 * items.size - 1, Node { summary: algebra.identity })
    build(algebra, edit nodes, items)
  }

  SegmentTree { algebra, nodes }
}

// Returns the number of items, which never changes.
pub fn SegmentTree.size(self) -> Int {
  claim result == @items().size

  item_count(@nodes)
}

// Returns the item at a position, or none if there is no such position.
pub fn SegmentTree.get(self, index: Int) -> Summary? {
  claim (result is not none) == (0 <= index < @size())
  claim if @is_valid() { identical(result, @items().get(index)) }
  claim operations() <= 4 * height(@size())

  if 0 <= index < @size() { fold_range(@algebra, @nodes, index, index + 1) } else { none }
}

// Combines the items of a range from left to right. An empty range gives the identity.
pub fn SegmentTree.fold(self, from: Int, to: Int) -> Summary fails InvalidRange {
  claim succeeds == (0 <= from <= to <= @size())
  claim if succeeds and @is_valid() { identical(result, @plain_fold(from, to)) }
  claim operations() <= 4 * height(@size())

  check_range(from, to, @size())
  if from == to { @algebra.identity } else { fold_range(@algebra, @nodes, from, to) }
}

// Applies an update to each item of a range.
pub fn SegmentTree.update(edit self, from: Int, to: Int, update: Update) fails InvalidRange {
  claim succeeds == (0 <= from <= to <= old @size())
  claim if fails { identical(self, old self) }
  claim @size() == old @size() and identical(@algebra, old @algebra)
  claim if succeeds and (old self).is_valid() {
    @algebra.is_plain_update(old @items(), from, to, update, @items())
  }

  claim operations() <= 14 * height(@size()) + 2

  check_range(from, to, @size())
  if from < to { update_range(@algebra, edit @nodes, from, to, update) }
}

// Returns the first index in the range for which `is_reached(fold(from, index + 1))` is true, or
// none if there isn't one. Once the test is true, it has to stay true as the fold grows.
pub fn SegmentTree.find_first(self, from: Int, to: Int, is_reached: fn(Summary) -> Bool) -> Int?
    fails InvalidRange {
  claim succeeds == (0 <= from <= to <= @size())
  claim if succeeds and result is some(index) { from <= index < to }
  claim if succeeds
      and @is_valid()
      and stays_true(from, to, index => is_reached(@plain_fold(from, index + 1))) {
    every index in from..to {
      is_reached(@plain_fold(from, index + 1)) == (result is some(first) and first <= index)
    }
  }

  claim if succeeds and @is_valid() { operations() <= 11 * height(@size()) + 2 } except [is_reached]

  check_range(from, to, @size())
  if from == to { return none }
  var seen = @algebra.identity
  found = first_in_range(@algebra, @nodes, from, to, none, edit seen, is_reached)
  proof if @is_valid() {
    stop = found else to
    prove identical(seen, @plain_fold(from, stop))
    if stop < to { one_more(self, from, stop + 1) }
  }

  found
}

// Returns the last index in the range for which `is_reached(fold(index, to))` is true, or none if
// there isn't one. Once the test is true, it has to stay true as the fold grows to the left.
pub fn SegmentTree.find_last(self, from: Int, to: Int, is_reached: fn(Summary) -> Bool) -> Int?
    fails InvalidRange {
  claim succeeds == (0 <= from <= to <= @size())
  claim if succeeds and result is some(index) { from <= index < to }
  claim if succeeds
      and @is_valid()
      and stays_true(from, to, index => not is_reached(@plain_fold(index, to))) {
    every index in from..to {
      is_reached(@plain_fold(index, to)) == (result is some(last) and index <= last)
    }
  }

  claim if succeeds and @is_valid() { operations() <= 11 * height(@size()) + 2 } except [is_reached]

  check_range(from, to, @size())
  if from == to { return none }
  var seen = @algebra.identity
  found = last_in_range(@algebra, @nodes, from, to, none, edit seen, is_reached)
  proof if @is_valid() {
    stop = 1 + (found else from - 1)
    if from < stop { one_more(self, stop - 1, to) }
  }

  found
}

fn check_range(from: Int, to: Int, size: Int) fails InvalidRange {
  if not (0 <= from <= to <= size) { fail InvalidRange { from, to, size } }
}

// True of every tree whose algebra is lawful: `new` makes it so, and each method keeps it so. It
// isn't a claim on all trees, since a program would then have to prove it for its own functions in
// order to claim anything at all about code that uses one.
pub spec fn SegmentTree.is_valid(self) -> Bool {
  @algebra.is_lawful() and (@nodes.size == 0 or is_sound(@algebra, @nodes))
}

// The plain array that the tree stands for. Only claims can use this.
pub spec fn SegmentTree.items(self) -> [Summary] {
  if @nodes.size == 0 { [] } else { items_of(@algebra, @nodes) }
}

// The fold of a range of that array. The claims only ask about valid ranges.
pub spec fn SegmentTree.plain_fold(self, from: Int, to: Int) -> Summary {
  @algebra.plain_fold(if 0 <= from <= to <= @items().size { @items()[from..to] } else { [] })
}

// Whether a condition that's true at one index of a range is true at every later one.
pub spec fn stays_true(from: Int, to: Int, holds: fn(Int) -> Bool) -> Bool {
  every later in from..to {
    every earlier in from..later {
      if holds(earlier) { holds(later) }
    }
  }
}
