import segment_tree { Algebra, InvalidRange, SegmentTree }
import ./fixtures/peaks { calendar, higher_of_any }
import ./fixtures/sums
import ./fixtures/words

test "overlapping updates reach each item in the order that they were made" {
  var tree = SegmentTree.new(words.algebra(), words.items(words.numbered(5)))
  tree.update(0, 5, "a")
  tree.update(1, 3, "b")
  tree.update(0, 5, "c")
  tree.update(2, 5, "d")
  expect tree.fold(0, 5) == ["0ac", "1abc", "2abcd", "3acd", "4acd"]
  expect tree.get(2) == some(["2abcd"])
}

test "any two updates of a small tree agree with a plain array" {
  size = each(0..=6)
  var plain = words.numbered(size)
  var tree = SegmentTree.new(words.algebra(), words.items(plain))
  for suffix in ["a", "b"] {
    from = each(0..=size)
    to = each(from..=size)
    tree.update(from, to, suffix)
    for index in from..to { plain[index] += suffix }
  }

  for from in 0..=size {
    for to in from..=size { expect tree.fold(from, to) == plain[from..to] }
  }
}

test "an update of an invalid range is refused, and changes nothing" {
  var tree = SegmentTree.new(words.algebra(), words.items(["a", "b", "c"]))
  (from, to) = each((-1, 2), (0, 4), (2, 1), (4, 4), (-1, -1), (Int.min_value(), Int.max_value()))
  expect tree.update(from, to, "!") fails problem and problem == InvalidRange { from, to, size: 3 }
  expect tree.fold(0, 3) == ["a", "b", "c"]
}

// Subtracting from this identity would overflow.
test "the tree never applies an update to an identity of its own" {
  var tree = calendar([3, 9, 4, 1, 5])
  tree.update(0, 5, -10)
  tree.update(3, 5, -1)
  expect tree.fold(2, 5) == -6 and tree.fold(2, 2) == Int.min_value()

  // Only a tree with levels stores identities, and these sizes leave most of a group spare.
  size = each(17, 33, 129, 1025)
  var large = calendar(List.filled(size, 0))
  for (from, to) in [(0, size), (1, size - 1), (0, size)] { large.update(from, to, -1) }
  for at in 1..size - 1 {
    expect large.get(at) == -3 and large.fold(0, at) == -2 and large.fold(at, size) == -2
    expect large.find_first(at, size, load => load > -3) == size - 1
    expect large.find_last(0, at, load => load > -3) == 0
  }
}

fn the_later(_earlier: Int?, later: Int?) -> Int? { later }
fn replaced(update: Int?, _peak: Int?) -> Int? { update }

test "an update or an item that's none isn't taken for a missing one" {
  peak = Algebra<Int?, Int?> {
    identity: none,
    combine: higher_of_any,
    compose: the_later,
    apply: replaced,
  }

  var tree = SegmentTree.new(peak, List.filled(300, some(1)))
  tree.update(0, 300, some(2))
  tree.update(1, 299, none)
  expect tree.get(150) is some(item) and item is none
  expect tree.fold(1, 299) is none
  expect tree.find_first(1, 300, load => load is not none) == 299
  expect tree.find_last(0, 299, load => load is not none) == 0
}

test "a tree and its copy don't get each other's changes" {
  var original = calendar(List.filled(365, 0))
  original.update(0, 200, 4)
  var other = copy original
  other.update(150, 300, 5)
  original.set(199, 1)
  expect original.read(198, 202) == [4, 1, 0, 0] and original.fold(0, 365) == 4
  expect other.read(198, 202) == [9, 9, 5, 5] and other.fold(0, 365) == 9
}

fn never_composed(_earlier: Int, _later: Int) -> Int { panic("two updates were composed") }

test "a tree of 32 items never composes" {
  algebra = Algebra { ..peaks.algebra(), compose: never_composed }
  var days = SegmentTree.new(algebra, List.filled(32, 0))
  days.update(0, 32, 1)
  days.update(0, 32, 2)
  days.update(1, 31, 4)
  expect days.read(0, 2) == [3, 7]
  expect days.find_last(0, 32, peak => peak > 3) == 30
  expect days.preview(0, 1, 10, 0, 32) == 13
}

// A factor that has been doubled 1,024 times is infinite, and would make these zeros NaN.
test "a new tree made from a read starts with no composed updates" {
  var first = SegmentTree.new(sums.of_floats(), List.filled(100, 0.0))
  for _ in 0..1000 { first.update(0, 100, 2.0) }
  var second = SegmentTree.new(sums.of_floats(), first.read(0, 100))
  for _ in 0..1000 { second.update(0, 100, 2.0) }
  expect second.get(5) == 0.0 and second.fold(1, 99) == 0.0
}
