// Runs a tree of a million items beside a plain array, and then times it.
import random
import acme/segment_tree { Algebra, SegmentTree }

const size = 1_000_003
const timed_calls = 200_000

data Sum { total: Int, count: Int }

// Either replaces each item with `amount`, or adds that to it.
data Change { replaces: Bool, amount: Int }

data Mismatch { round: Int }

fn add(left: Sum, right: Sum) -> Sum {
  Sum { total: left.total + right.total, count: left.count + right.count }
}

fn then(earlier: Change, later: Change) -> Change {
  if later.replaces { later } else { Change { ..earlier, amount: earlier.amount + later.amount } }
}

fn changed(change: Change, sum: Sum) -> Sum {
  kept = if change.replaces { 0 } else { sum.total }
  Sum { ..sum, total: kept + change.amount * sum.count }
}

fn random_range(edit rng: random.Rng) -> (Int, Int) {
  a = rng.below(size + 1)
  b = rng.below(size + 1)
  (min(a, b), max(a, b))
}

fn random_change(edit rng: random.Rng) -> Change {
  Change { replaces: rng.below(4) == 0, amount: rng.below(100) }
}

// Returns how many items it takes for the running total to pass the limit.
fn items_to_pass(items: [Int], limit: Int) -> Int? {
  var total = 0
  for index, item in items {
    total += item
    if total > limit { return index + 1 }
  }

  none
}

fn compare(edit tree: SegmentTree<Sum, Change>, edit plain: [Int], edit rng: random.Rng) {
  for round in 0..200 {
    (start, end) = random_range(edit rng)
    change = random_change(edit rng)
    (from, to) = random_range(edit rng)
    previewed = tree.preview(start, end, change, from, to)
    tree.update(start, end, change)
    for edit item in plain[start..end] {
      item = if change.replaces { change.amount } else { item + change.amount }
    }

    run = plain[from..to]
    total = run.sum()
    limit = rng.below(total + total / 4 + 1)
    first = items_to_pass(run, limit).map(count => from + count - 1)
    last = items_to_pass(run.reversed(), limit).map(count => to - count)
    if tree.fold(from, to).total != total
        or previewed.total != total
        or tree.find_first(from, to, sum => sum.total > limit) != first
        or tree.find_last(from, to, sum => sum.total > limit) != last {
      fail Mismatch { round }
    }
  }
}

// Prints the sum of the answers too, so that the work can't be optimized away.
fn time<E>(name: Str, call: fn(Int, Int) -> Int fails E) fails E {
  var rng = random.new(2), answers = 0
  start = Clock.monotonic()
  for _ in 0..timed_calls {
    (from, to) = random_range(edit rng)
    answers += call(from, to)
  }

  Console.print("{name}: {timed_calls} calls in {Clock.monotonic() - start} ({answers})")
}

fn main() {
  var rng = random.new(1)
  var plain = List.filled_by(size, _ => Int(rng.below(100)))
  sums = Algebra {
    identity: Sum { total: 0, count: 0 },
    combine: add,
    compose: then,
    apply: changed,
  }

  var tree = SegmentTree.new(sums, plain.map(total => Sum { total, count: 1 }))
  compare(edit tree, edit plain, edit rng)

  time("update", (from, to) => {
    tree.update(from, to, random_change(edit rng))
    0
  })

  time("fold", (from, to) => tree.fold(from, to).total)
  time("search", (from, to) => tree.find_first(from, to, sum => sum.total > 1_000_000) else to)

  // A preview has the most to do when its fold sticks out at both ends of its update.
  time("preview", (from, to) => {
    third = (to - from) / 3
    tree.preview(from + third, to - third, random_change(edit rng), from, to).total
  })
}
