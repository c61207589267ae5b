// Reading, replacing and rewriting runs of items.
import segment_tree { InvalidRange, SegmentTree }
import ./fixtures/peaks { calendar }
import ./fixtures/tables { row, table_view }
import ./fixtures/words

test "a read gives each item every update so far, in order" {
  var tree = SegmentTree.new(words.algebra(), words.items(words.numbered(300)))
  tree.update(0, 150, "a")
  tree.update(130, 290, "b")
  tree.update(0, 300, "c")
  expect tree.read(129, 131) == [["129ac"], ["130abc"]]
  expect tree.read(149, 151) == [["149abc"], ["150bc"]]
}

test "a read of an invalid range is refused, and one of an empty range gives no items" {
  days = calendar([1, 2, 3, 4, 5])
  (from, to) = each((3, 2), (-1, 2), (0, 6), (6, 6), (Int.min_value(), Int.max_value()))
  expect days.read(from, to) fails problem and problem == InvalidRange { from, to, size: 5 }
  expect days.read(5, 5) == [] and days.read(0, 5) == [1, 2, 3, 4, 5]
  expect calendar([]).read(0, 0) == []
}

test "measured rows get the later updates, and not the earlier ones" {
  var view = table_view(1000)
  view.update(0, 1000, :grow_by(5))
  view.replace(100, [30, 18, 44].map(row))
  expect view.read(99, 104) == [25, 30, 18, 44, 25].map(row)
  expect view.fold(0, 1000).height == 25_017
  expect view.find_first(0, 1000, rows => rows.height > 2547) == 101
  expect view.find_first(0, 1000, rows => rows.height > 2548) == 102

  view.update(101, 900, :grow_by(2))
  expect view.read(99, 104) == [25, 30, 20, 46, 27].map(row)
  expect view.fold(0, 1000).height == 26_615

  expect view.rewrite(99, 104, (_, rows) => :put(row(max(rows.height, 26)))) == :rewritten
  expect view.read(99, 104) == [26, 30, 26, 46, 27].map(row)
  expect view.fold(0, 1000).height == 26_622
  view.set(999, row(7))
  expect view.fold(0, 1000).height == 26_604
}

test "a run that doesn't fit is refused, and an empty one changes nothing" {
  var days = calendar([1, 2, 3, 4, 5])
  largest = Int.max_value()
  (from, count, to) =
    each((3, 3, 6), (-1, 1, 0), (6, 0, 6), (largest, 2, largest), (largest - 1, 2, largest))
  expect days.replace(from, List.filled(count, 9)) fails problem
    and problem == InvalidRange { from, to, size: 5 }
  days.replace(5, [])
  expect days.read(0, 5) == [1, 2, 3, 4, 5]
}

test "replacing one item is refused as a list of one would be" {
  var days = calendar([1, 2, 3, 4, 5])
  (from, to) = each((5, 6), (-1, 0), (Int.max_value(), Int.max_value()))
  expect days.set(from, 9) fails problem and problem == InvalidRange { from, to, size: 5 }
  days.set(4, 0)
  expect days.read(0, 5) == [1, 2, 3, 4, 0] and days.fold(0, 5) == 4
}

test "a rewrite changes its whole range or nothing" {
  var days = calendar(List.filled(365, 0)), seen = List<Int>()
  days.update(0, 200, 4)
  days.update(150, 300, 5)
  outcome = days.rewrite(140, 160, (day, load) => {
    seen.push(day)
    if load + 2 > 10 { :decline } else { :put(load + 2) }
  })

  expect outcome == :declined_at(150)
  expect seen == [140, 141, 142, 143, 144, 145, 146, 147, 148, 149, 150]
  expect days.read(148, 152) == [4, 4, 9, 9]

  expect days.rewrite(198, 202, (day, load) => :put(load + day % 2)) == :rewritten
  expect days.read(197, 203) == [9, 9, 10, 5, 6, 5]
  expect days.fold(0, 365) == 10
  expect days.find_first(0, 365, peak => peak > 9) == 199
  expect days.find_last(0, 365, peak => peak > 9) == 199
}

test "a rewrite of an invalid range is refused, and one of an empty range succeeds" {
  var days = calendar([1, 2, 3, 4, 5])
  (from, to) = each((0, 6), (3, 2), (-1, 2), (6, 6), (Int.min_value(), Int.max_value()))
  expect days.rewrite(from, to, (_, _) => panic("it was called")) fails problem
    and problem == InvalidRange { from, to, size: 5 }
  expect days.rewrite(2, 2, (_, _) => :decline) == :rewritten
  expect days.read(0, 5) == [1, 2, 3, 4, 5]
}

test "a tree of no items accepts an update and a rewrite of 0..0, and refuses to set an item" {
  var days = calendar([])
  expect days.update(0, 0, -1) succeeds
  expect days.rewrite(0, 0, (_, _) => :decline) == :rewritten
  expect days.set(0, 1) fails problem and "{problem}" == "0..1 isn't a range within 0..0"
}

test "a new item of none isn't taken for declining" {
  var days = SegmentTree.new(peaks.of_optionals(), [some(3), some(9), some(4)])
  expect days.rewrite(1, 2, (_, _) => :put(none)) == :rewritten
  days.update(0, 3, 1)
  expect days.read(0, 3) == [some(4), none, some(5)]
  expect days.fold(0, 3) == 5
}
