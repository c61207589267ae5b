// Tests that look inside the tree. A `tested` claim counts only the calls that are made from here.
import random
import ./tests/fixtures/peaks { Calendar, calendar }

data Sum { total: Int, count: Int }

// Either replaces each item with `amount`, or adds that to it.
data Change { replaces: Bool, amount: Int }

type Length = Int where 0 <= it <= 300
type Sums = SegmentTree<Sum, Change>

fn add(left: Sum, right: Sum) -> Sum {
  Sum { total: left.total + right.total, count: left.count + right.count }
}

fn then(earlier: Change, later: Change) -> Change {
  if later.replaces { later } else { Change { ..earlier, amount: earlier.amount + later.amount } }
}

fn changed(change: Change, sum: Sum) -> Sum {
  kept = if change.replaces { 0 } else { sum.total }
  Sum { ..sum, total: kept + change.amount * sum.count }
}

fn sums() -> Algebra<Sum, Change> {
  Algebra { identity: Sum { total: 0, count: 0 }, combine: add, compose: then, apply: changed }
}

fn numbers(size: Int) -> List<Sum> { List.filled_by(size, total => Sum { total, count: 1 }) }

test "a tree stays sound, and stands for the plain array" {
  set_max_claim_steps(1_000_000_000)
  size = each(0, 1, 16, 17, 50, 129, 160)
  var rng = random.new(size), tree = checked_new(size)
  for step in 0..16 {
    length = rng.below(min(size, if step < 8 { 32 } else { size }) + 1)
    from = rng.below(size - length + 1)
    change = Change { replaces: rng.below(2) == 0, amount: rng.below(100) }
    checked_update(edit tree, from, from + length, change)
  }
}

// A test can't tell that an algebra is lawful, so a claim that starts from `is_valid` could never
// fail one. These two make such claims of an algebra that's known to be lawful.
fn checked_new(size: Length) -> Sums {
  tested claim result.is_sound() and identical(result.items(), numbers(size))

  SegmentTree.new(sums(), numbers(size))
}

fn checked_update(edit tree: Sums, from: Int, to: Int, change: Change) {
  tested claim if (old tree).is_sound() and succeeds {
    tree.is_sound()
      and tree.algebra.is_plain_update(old tree.items(), from, to, change, tree.items())
  }

  tree.update(from, to, change)
}

// Leaves an update pending on every node, since that's when the tree has the most to do.
fn pending_everywhere(size: Int) -> Sums {
  var tree = SegmentTree.new(sums(), numbers(size))
  tree.is_lazy = true
  for edit level in tree.levels {
    for edit group in level {
      for k in 0..group.size { group.pendings[k] = Change { replaces: false, amount: 0 } }
    }
  }

  tree
}

// Runs the test that calls it on a tree with nothing pending, and on one with the most pending.
fn each_tree(size: Int) -> Sums {
  if each(true, false) { pending_everywhere(size) } else { SegmentTree.new(sums(), numbers(size)) }
}

// The smallest sizes, and those around where a tree gains a block or a level.
const edge_sizes = [0, 1, 2, 16, 17, 32, 33, 128, 129, 256, 1024, 2048]

test "a negative or backward range is refused, with nothing pending or with everything" {
  var tree = each_tree(each(edge_sizes))
  (from, to) = each((-1, 0), (0, -1), (1, 0), (1, -1))
  expect tree.get(-1) is none
  expect tree.fold(from, to) fails InvalidRange { .. }
  expect tree.find_first(from, to, _ => true) fails InvalidRange { .. }
  expect tree.find_last(from, to, _ => true) fails InvalidRange { .. }
  expect tree.update(from, to, Change { replaces: true, amount: 1 }) fails InvalidRange { .. }
}

test "a get, a fold, a search and an update are right, with nothing pending or with everything" {
  size = each(edge_sizes)
  (from, to) = each((0, size), (1, size - 1), (1, size), (0, size - 1), (1, min(size, 33)))

  // The two smallest sizes make some of those backward, and the test above has them.
  if from > to { return }

  var tree = each_tree(size)
  expect (tree.get(from) is none) == (from == size)
  expect tree.fold(from, to).count == to - from
  for wanted in [1, max(1, to - from - 16), max(1, to - from), to - from + 1] {
    first = tree.find_first(from, to, sum => sum.count >= wanted)
    last = tree.find_last(from, to, sum => sum.count >= wanted)
    expect first == if wanted <= to - from { some(from + wanted - 1) } else { none }
    expect last == if wanted <= to - from { some(to - wanted) } else { none }
  }

  tree.update(from, to, Change { replaces: true, amount: 1 })
  expect tree.fold(from, to).total == to - from
}

// The limits count the calls of three helpers, and this compares that with the calls that arrive.
fn use_each_method(edit tree: Sums, from: Int, to: Int) {
  tested claim operations() == add.calls.size + then.calls.size + changed.calls.size

  _ = SegmentTree.new(sums(), numbers(tree.size()))
  _ = tree.get(from)
  _ = tree.read(from, to)
  _ = tree.fold(from, to)
  _ = tree.preview(from, to, Change { replaces: true, amount: 1 }, 0, tree.size())
  _ = tree.find_first(from, to, sum => sum.count > (to - from) / 2)
  _ = tree.find_last(from, to, sum => sum.count > (to - from) / 2)
  var other = copy tree
  other.set(to - 1, Sum { total: 7, count: 1 })
  _ = other.rewrite(from, to, (_, sum) => :put(sum))
  other.replace(from, numbers(to - from))
  tree.update(from, to, Change { replaces: true, amount: 1 })
}

test "every call of the algebra is counted" {
  size = 150
  (from, to) = each((0, size), (0, 140), (3, 9), (10, 40), (20, 100), (1, size - 1))
  var tree = each_tree(size)
  use_each_method(edit tree, from, to)
}

test "short updates, new items and previews leave a tree eager" {
  var tree = SegmentTree.new(sums(), numbers(300))
  tree.update(5, 30, Change { replaces: false, amount: 1 })
  tree.replace(0, numbers(300))
  tree.replace(1, tree.read(2, 290))
  tree.set(7, Sum { total: 7, count: 1 })
  expect tree.rewrite(0, 300, (_, sum) => :put(sum)) == :rewritten
  expect tree.preview(0, 300, Change { replaces: true, amount: 1 }, 1, 299).total == 298
  expect not tree.is_lazy
}

fn forbidden(_first: Int, _second: Int) -> Int { panic("a function of the algebra was called") }

// Days whose first `booked` have a load of 4, and whose algebra panics if it's called. A `tested
// claim` that a function is never called would miss the calls of a tree that was made elsewhere.
fn untouchable(size: Size, booked: Int) -> Calendar {
  var days = calendar(List.filled(size, 0))
  days.update(0, booked, 4)
  days.algebra = Algebra {
    ..days.algebra,
    combine: forbidden,
    compose: forbidden,
    apply: forbidden,
  }

  days
}

test "an invalid read, replacement or rewrite is refused before any function is called" {
  size = each(5, 150)
  var days = untouchable(size, size)
  for (from, count) in [(size - 2, 3), (-1, 1), (size + 1, 0), (Int.max_value(), 2)] {
    expect days.replace(from, List.filled(count, 7)) fails InvalidRange { .. }
  }

  expect days.set(size, 7) fails InvalidRange { .. }
  expect days.read(3, 2) fails InvalidRange { .. }
  expect days.rewrite(0, size + 1, (_, _) => panic("it was called")) fails InvalidRange { .. }
}

test "a preview with either range invalid is refused before any function is called" {
  size = each(5, 150)
  days = untouchable(size, size)
  expect days.preview(1, size + 1, 1, 0, 4) fails InvalidRange { .. }
  expect days.preview(1, 4, 1, 0, size + 1) fails InvalidRange { .. }
}

test "a fold or an update of an invalid range is refused before any function is called" {
  var days = untouchable(365, 200)
  (from, to) = each((0, 366), (-1, 5), (9, 8))
  expect days.fold(from, to) fails InvalidRange { .. }
  expect days.update(from, to, 1) fails InvalidRange { .. }
}
