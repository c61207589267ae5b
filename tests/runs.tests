// Reading, replacing and rewriting runs of items.
import segment_tree { Algebra, InvalidRange, SegmentTree }
import ./words

fn higher(left: Int, right: Int) -> Int { max(left, right) }
fn plus(a: Int, b: Int) -> Int { a + b }

fn calendar(take loads: List<Int>) -> SegmentTree<Int, Int> {
  peak = Algebra { identity: Int.min_value(), combine: higher, compose: plus, apply: plus }
  SegmentTree.new(peak, loads)
}

test "a read gives each item every update so far, in order" {
  var tree = SegmentTree.new(words.algebra(), words.items(words.numbered(300)))
  tree.update(0, 150, "a")
  tree.update(130, 290, "b")
  tree.update(0, 300, "c")
  expect tree.read(129, 131) == [["129ac"], ["130abc"]]
  expect tree.read(149, 151) == [["149abc"], ["150bc"]]
}

test "a read of an invalid range is refused, and one of an empty range gives no items" {
  days = calendar([1, 2, 3, 4, 5])
  (from, to) = each((3, 2), (-1, 2), (0, 6), (6, 6), (Int.min_value(), Int.max_value()))
  expect days.read(from, to) fails problem and problem == InvalidRange { from, to, size: 5 }
  expect days.read(5, 5) == [] and days.read(0, 5) == [1, 2, 3, 4, 5]
  expect calendar([]).read(0, 0) == []
}
