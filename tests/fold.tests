import segment_tree { InvalidRange, SegmentTree }
import ./fixtures/words

test "every range of every small tree folds to its items in order" {
  plain = words.numbered(each(0..=33))
  tree = SegmentTree.new(words.algebra(), words.items(plain))
  expect tree.size() == plain.size
  for from in 0..=plain.size {
    for to in from..=plain.size { expect tree.fold(from, to) == plain[from..to] }
  }
}

test "get finds each item, and nothing outside the sequence" {
  tree = SegmentTree.new(words.algebra(), words.items(["a", "b", "c"]))
  expect tree.get(0) == some(["a"]) and tree.get(1) == some(["b"]) and tree.get(2) == some(["c"])
  expect tree.get(each(Int.min_value(), -1, 3, Int.max_value())) is none
}

test "a fold of an invalid range is refused" {
  tree = SegmentTree.new(words.algebra(), words.items(["a", "b", "c"]))
  (from, to) = each((-1, 2), (0, 4), (2, 1), (4, 4), (-1, -1), (Int.min_value(), Int.max_value()))
  expect tree.fold(from, to) fails problem and problem == InvalidRange { from, to, size: 3 }
}

expect "{InvalidRange { from: 2, to: 9, size: 5 }}" == "2..9 isn't a range within 0..5"

test "a tree can be made from a list, a slice or an array, and leaves that as it was" {
  list = words.items(["a", "b"])
  array = [list[0], list[1]]
  var from_list = SegmentTree.new(words.algebra(), list)
  var from_slice = SegmentTree.new(words.algebra(), list[1..])
  var from_array = SegmentTree.new(words.algebra(), array)
  from_list.update(0, 2, "!")
  from_slice.update(0, 1, "!")
  from_array.update(0, 2, "!")
  expect from_list.fold(0, 2) == ["a!", "b!"] and from_array.fold(0, 2) == ["a!", "b!"]
  expect from_slice.fold(0, 1) == ["b!"]
  expect list == words.items(["a", "b"]) and array[0] == ["a"]
}
