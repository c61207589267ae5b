import random
import segment_tree { InvalidRange, SegmentTree }
import ./fixtures/sums
import ./fixtures/words { Words }

// Returns an updated tree, and the words that it stands for. Only a tree of more than 32 items is
// left with pending updates.
fn updated_words(size: Size) -> (SegmentTree<Words, Text>, List<Text>) {
  var plain = words.numbered(size)
  var tree = SegmentTree.new(words.algebra(), words.items(plain))
  for (from, to, suffix) in [(size / 4, size, "a"), (0, size / 2, "b"), (0, size, "c")] {
    tree.update(from, to, suffix)
    for index in from..to { plain[index] += suffix }
  }

  (tree, plain)
}

fn expect_each_place(tree: SegmentTree<Words, Text>, plain: [Text], from: Int, to: Int) {
  for wanted in 1..=to - from + 1 {
    first = tree.find_first(from, to, run => {
      expect not run.is_empty() and run == plain[from..to].first_items(run.size)
      run.size >= wanted
    })

    last = tree.find_last(from, to, run => {
      expect not run.is_empty() and run == plain[from..to].last_items(run.size)
      run.size >= wanted
    })

    if wanted <= to - from {
      expect first == from + wanted - 1 and last == to - wanted
    } else {
      expect first is none and last is none
    }
  }
}

test "a search finds each place in each range, and only ever tests true folds" {
  (tree, plain) = updated_words(each(0..=13))
  for from in 0..=plain.size {
    for to in from..=plain.size { expect_each_place(tree, plain, from, to) }
  }
}

test "a search under pending updates finds each place, and only ever tests true folds" {
  size = each(33, 129, 200)
  (tree, plain) = updated_words(size)
  (from, to) = each((0, size), (1, size - 1), (15, 33))
  expect_each_place(tree, plain, from, to)
}

test "a test that's always true finds the nearest item, if the range has one" {
  (tree, _) = updated_words(7)
  expect tree.find_first(2, 6, _ => true) == 2 and tree.find_last(2, 6, _ => true) == 5
  expect tree.find_first(2, 2, _ => true) is none and tree.find_last(2, 2, _ => true) is none
}

test "a search of an invalid range is refused" {
  (tree, _) = updated_words(3)
  (from, to) = each((-1, 2), (0, 4), (2, 1), (4, 4), (-1, -1), (Int.min_value(), Int.max_value()))
  refusal = InvalidRange { from, to, size: 3 }
  expect tree.find_first(from, to, _ => true) fails problem and problem == refusal
  expect tree.find_last(from, to, _ => true) fails other and other == refusal
}

// The claims count the calls of a helper, and this counts those that arrive.
test "a search calls its test logarithmically many times" {
  size = 50_001
  height = 16
  tree = SegmentTree.new(sums.algebra(), List.filled(size, 1))
  for (from, to) in [(0, size), (1, size - 1), (12_345, 43_211)] {
    for wanted in [1, 2, 777, 25_000, to - from, to - from + 1] {
      var forward = 0, backward = 0
      first = tree.find_first(from, to, sum => {
        forward += 1
        sum >= wanted
      })

      last = tree.find_last(from, to, sum => {
        backward += 1
        sum >= wanted
      })

      expect first == if wanted <= to - from { some(from + wanted - 1) } else { none }
      expect last == if wanted <= to - from { some(to - wanted) } else { none }
      expect max(forward, backward) <= 5 * height + 15
    }
  }
}

test "a test that doesn't stay true can't make a search leave its range" (seed: u16) {
  size = 300
  tree = SegmentTree.new(sums.algebra(), List.filled(size, 1))
  var rng = random.new(Int(seed))
  for (from, to) in [(0, size), (1, size), (17, 290)] {
    if tree.find_first(from, to, _ => rng.below(3) == 0) is some(first) {
      expect from <= first < to
    }

    if tree.find_last(from, to, _ => rng.below(3) == 0) is some(last) { expect from <= last < to }
  }
}
