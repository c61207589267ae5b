// Previewing an update.
import segment_tree { InvalidRange, SegmentTree }
import ./fixtures/peaks { calendar }
import ./fixtures/tables { table_view }
import ./fixtures/words

test "a previewed booking gives the peak, and books nothing" {
  var days = calendar(List.filled(365, 0))
  days.update(0, 200, 4)
  days.update(150, 300, 5)
  expect days.preview(140, 160, 2, 140, 160) == 11
  expect days.preview(100, 150, 2, 100, 150) == 6
  expect days.preview(100, 150, 2, 0, 365) == 9
  expect days.preview(150, 300, -5, 0, 365) == 4
  expect days.read(148, 152) == [4, 4, 9, 9]
}

test "a booking that's previewed as over capacity is declined by a rewrite, and books nothing" {
  var days = calendar(List.filled(30, 0))
  days.update(3, 10, 4)
  days.update(8, 15, 7)
  expect days.fold(0, 8) == 4
  expect days.find_first(0, 30, peak => peak > 10) == 8
  expect days.find_last(0, 30, peak => peak > 10) == 9
  expect days.preview(5, 12, 3, 0, 30) == 14

  outcome = days.rewrite(5, 12, (_, load) => if load + 3 > 10 { :decline } else { :put(load + 3) })
  expect outcome == :declined_at(8)
  expect days.read(5, 12) == [4, 4, 4, 11, 11, 7, 7]
}

test "a previewed resize comes after the real ones, however the ranges overlap" {
  var view = table_view(1000)
  view.update(0, 1000, :grow_by(5))
  expect view.preview(100, 200, :set_to(40), 0, 1000).height == 26_500
  expect view.preview(100, 200, :set_to(40), 0, 150).height == 4500
  expect view.preview(100, 200, :set_to(40), 170, 300).height == 3700
  expect view.preview(100, 200, :set_to(40), 120, 130).height == 400
  expect view.fold(0, 1000).height == 25_000

  view.update(100, 200, :set_to(40))
  expect view.preview(150, 300, :grow_by(2), 0, 1000).height == 26_800
  expect view.preview(150, 300, :grow_by(2), 199, 201).height == 69
  expect view.fold(0, 1000).height == 26_500
}

test "a preview keeps the items and their updates in order" {
  var tree = SegmentTree.new(words.algebra(), words.items(["a", "b", "c", "d", "e"]))
  tree.update(0, 3, "x")
  expect tree.preview(2, 4, "y", 0, 5) == ["ax", "bx", "cxy", "dy", "e"]
}

test "a preview refuses an invalid range to update, whatever the range to fold" {
  (from, to) = each((3, 6), (0, 7), (-1, 2), (3, 2), (6, 6), (Int.min_value(), Int.max_value()))
  (fold_from, fold_to) = each((0, 5), (0, 0), (-1, 2))
  expect calendar(List.filled(5, 0)).preview(from, to, 1, fold_from, fold_to) fails problem
    and problem == InvalidRange { from, to, size: 5 }
}

test "a preview refuses an invalid range to fold, if the range to update is valid" {
  (update_from, update_to) = each((0, 5), (1, 2), (5, 5))
  (from, to) = each((-1, 2), (0, 6), (3, 2), (6, 6), (Int.min_value(), Int.max_value()))
  expect calendar(List.filled(5, 0)).preview(update_from, update_to, 1, from, to) fails problem
    and problem == InvalidRange { from, to, size: 5 }
}

// Adding -1 to this identity would overflow.
test "a preview whose ranges share no item is just a fold" {
  days = calendar(List.filled(5, 0))
  (from, to) = each((0, 1), (2, 2), (3, 5), (4, 5))
  expect days.preview(from, to, -1, 1, 3) == 0
  expect days.preview(0, 5, -1, 2, 2) == Int.min_value()
  expect calendar([]).preview(0, 0, -1, 0, 0) == Int.min_value()
}

test "a preview can cover a million rows" {
  var view = table_view(1_000_000)
  view.update(0, 1_000_000, :grow_by(5))
  expect view.preview(1, 999_999, :grow_by(3), 0, 1_000_000).height == 27_999_994
  expect view.preview(1, 999_999, :grow_by(3), 500_000, 1_000_000).height == 13_999_997
}
