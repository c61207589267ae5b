import segment_tree { InvalidRange, SegmentTree }
import ./words { Words }

// Returns a tree with updates pending at several depths, and the words that it stands for.
fn layered(size: Size) -> (SegmentTree<Words, Text>, List<Text>) {
  var plain = words.numbered(size)
  var tree = SegmentTree.new(words.algebra(), words.items(plain))
  for (from, to, suffix) in [(size / 4, size, "a"), (0, size / 2, "b"), (0, size, "c")] {
    tree.update(from, to, suffix)
    for index in from..to { plain[index] += suffix }
  }

  (tree, plain)
}

test "a search finds each place in each range, and only ever tests true folds" {
  (tree, plain) = layered(each(0..=13))
  for from in 0..=plain.size {
    for to in from..=plain.size {
      for wanted in 1..=to - from + 1 {
        first = tree.find_first(from, to, run => {
          expect not run.is_empty() and run == plain[from..to].first_items(run.size)
          run.size >= wanted
        })

        last = tree.find_last(from, to, run => {
          expect not run.is_empty() and run == plain[from..to].last_items(run.size)
          run.size >= wanted
        })

        if wanted <= to - from {
          expect first == from + wanted - 1 and last == to - wanted
        } else {
          expect first is none and last is none
        }
      }
    }
  }
}

test "a test that's always true finds the nearest item, if the range has one" {
  (tree, _) = layered(7)
  expect tree.find_first(2, 6, _ => true) == 2 and tree.find_last(2, 6, _ => true) == 5
  expect tree.find_first(2, 2, _ => true) is none and tree.find_last(2, 2, _ => true) is none
}

test "a search of an invalid range is refused" {
  (tree, _) = layered(3)
  (from, to) = each((-1, 2), (0, 4), (2, 1), (4, 4), (-1, -1), (Int.min_value(), Int.max_value()))
  refusal = InvalidRange { from, to, size: 3 }
  expect tree.find_first(from, to, _ => true) fails problem and problem == refusal
  expect tree.find_last(from, to, _ => true) fails other and other == refusal
}
