// Compares trees of thousands of items with a plain array. The words in model.tests would be too
// slow for that, so a summary here is a hash, in which the order of items and updates still shows.
import random
import segment_tree { Algebra, SegmentTree }

const prime = 1_000_003
const base = 257

// `ones` is the hash that the run would have if each item were 1.
data Run { count: Int, hash: Int, ones: Int, scale: Int }

// Multiplies each item, and then adds to it.
data Change { times: Int, plus: Int }

const no_items = Run { count: 0, hash: 0, ones: 0, scale: 1 }

fn single(value: Int) -> Run { Run { count: 1, hash: value, ones: 1, scale: base } }

fn joined(left: Run, right: Run) -> Run {
  Run {
    count: left.count + right.count,
    hash: (left.hash * right.scale + right.hash) % prime,
    ones: (left.ones * right.scale + right.ones) % prime,
    scale: left.scale * right.scale % prime,
  }
}

fn both(earlier: Change, later: Change) -> Change {
  Change {
    times: earlier.times * later.times % prime,
    plus: (earlier.plus * later.times + later.plus) % prime,
  }
}

fn changed(change: Change, run: Run) -> Run {
  if run.count == 0 { panic("an update was applied to the identity") }
  Run { ..run, hash: (run.hash * change.times + run.ones * change.plus) % prime }
}

// A tree, and the plain array that it has to agree with.
type Pair { tree: SegmentTree<Run, Change>, plain: List<Run> }

fn Pair.new(size: Int) -> Pair {
  plain = List.filled_by(size, single)
  hashes = Algebra { identity: no_items, combine: joined, compose: both, apply: changed }
  Pair { tree: SegmentTree.new(hashes, plain), plain }
}

fn any_change(edit rng: random.Rng) -> Change {
  Change { times: 2 + rng.below(1000), plus: rng.below(1000) }
}

fn Pair.update(edit self, from: Int, to: Int, edit rng: random.Rng) {
  change = any_change(edit rng)
  @tree.update(from, to, change)
  for edit item in @plain[from..to] { item = changed(change, item) }
}

fn Pair.replace(edit self, from: Int, to: Int, edit rng: random.Rng) {
  for edit item in @plain[from..to] { item = single(rng.below(prime)) }
  if to - from == 1 { @tree.set(from, @plain[from]) } else { @tree.replace(from, @plain[from..to]) }
}

// About half of these are declined.
fn Pair.rewrite(edit self, from: Int, to: Int, edit rng: random.Rng) {
  stop = from + rng.below(2 * (to - from) + 1)
  var next = from
  outcome = @tree.rewrite(from, to, (index, item) => {
    expect index == next and item == @plain[index]
    next += 1
    if index == stop { :decline } else { :put(scrambled(index, item)) }
  })

  if stop < to {
    expect outcome == :declined_at(stop) and next == stop + 1
  } else {
    expect outcome == :rewritten and next == to
    for index in from..to { @plain[index] = scrambled(index, @plain[index]) }
  }
}

// No update could do this.
fn scrambled(index: Int, item: Run) -> Run { single((item.hash * item.hash + index) % prime) }

// Each fold that a search tests has to be one that a plain scan would test.
fn Pair.compare(self, from: Int, to: Int, wanted: Int) {
  var forward: List<Run> = [no_items], backward: List<Run> = [no_items]
  for count in 0..to - from {
    forward.push(joined(forward[count], @plain[from + count]))
    backward.push(joined(@plain[to - 1 - count], backward[count]))
  }

  first = @tree.find_first(from, to, run => {
    expect run.count > 0 and run == forward[run.count]
    run.count >= wanted
  })

  last = @tree.find_last(from, to, run => {
    expect run.count > 0 and run == backward[run.count]
    run.count >= wanted
  })

  expect first == if wanted <= to - from { some(from + wanted - 1) } else { none }
  expect last == if wanted <= to - from { some(to - wanted) } else { none }
  expect @tree.fold(from, to) == forward[to - from]
  expect @tree.read(from, to) == @plain[from..to]
  expect @tree.get(from) == @plain.get(from)
}

// Favors the two ends, and positions at or beside a multiple of a power of two.
fn any_position(size: Int, edit rng: random.Rng) -> Int {
  position = rng.below(size + 1)
  match rng.below(6) {
    0 => 0
    1 => size
    2 | 3 => (position.round_down(1 << rng.below(14)) + rng.below(3) - 1).clamp(0, size)
    else => position
  }
}

fn short_range(size: Int, longest: Int, edit rng: random.Rng) -> (Int, Int) {
  length = rng.below(min(longest, size) + 1)
  from = (any_position(size, edit rng) - rng.below(length + 1)).clamp(0, size - length)
  (from, from + length)
}

fn any_range(size: Int, edit rng: random.Rng) -> (Int, Int) {
  if rng.below(3) == 0 { return short_range(size, 40, edit rng) }
  a = any_position(size, edit rng)
  b = any_position(size, edit rng)
  (min(a, b), max(a, b))
}

// Gives short ranges for the first `short_steps` steps, and then any. A tree that has had only
// short updates works in a way of its own, and one long update ends that for good.
fn short_then_any_range(
  size: Int,
  step: Int,
  short_steps: Int,
  edit rng: random.Rng,
) -> (Int, Int) {
  if step < short_steps { short_range(size, 32, edit rng) } else { any_range(size, edit rng) }
}

fn compare_steps(size: Int, seed: Int, steps: Int) {
  var rng = random.new(seed), pair = Pair.new(size)
  for step in 0..steps {
    (start, end) = short_then_any_range(size, step, steps / 2, edit rng)
    pair.update(start, end, edit rng)
    (from, to) = any_range(size, edit rng)
    pair.compare(from, to, 1 + any_position(to - from, edit rng))
  }

  pair.compare(0, size, 1 + rng.below(size + 1))
}

test "a tree of any size agrees with a plain array" (size: u16, seed: u16) {
  compare_steps(Int(size) % 1200, Int(seed), 24)
}

test "a tree whose size is at or beside a power of two agrees with a plain array" {
  size = (1 << each(0..=13)) + each(-1, 0, 1)
  compare_steps(size, size, 40)
}

// The same, with new items among the updates. A run of any length can come before a long update.
fn compare_runs(size: Int, seed: Int, steps: Int) {
  var rng = random.new(seed), pair = Pair.new(size)
  for step in 0..steps {
    for _ in 0..rng.below(4) {
      (start, end) = short_then_any_range(size, step, steps / 4, edit rng)
      pair.update(start, end, edit rng)
    }

    (start, end) = if rng.below(5) == 0 {
      short_range(size, 1, edit rng)
    } else {
      any_range(size, edit rng)
    }

    if rng.below(2) == 0 {
      pair.replace(start, end, edit rng)
    } else {
      pair.rewrite(start, end, edit rng)
    }

    expect pair.tree.read(0, size) == pair.plain
    (from, to) = any_range(size, edit rng)
    pair.compare(from, to, 1 + any_position(to - from, edit rng))
  }

  pair.compare(0, size, 1 + rng.below(size + 1))
}

test "a tree that's given new items agrees with a plain array" (size: u16, seed: u16) {
  compare_runs(Int(size) % 1200, Int(seed), 12)
}

test "a tree that's given new items agrees with a plain array, at or beside a power of two" {
  size = (1 << each(0..=13)) + each(-1, 0, 1)
  compare_runs(size, size, 24)
}

fn Pair.compare_preview(self, edit rng: random.Rng) {
  (start, end) = any_range(@plain.size, edit rng)
  (from, to) = any_range(@plain.size, edit rng)
  change = any_change(edit rng)
  var expected = no_items
  for index in from..to {
    item = @plain[index]
    expected = joined(expected, if start <= index < end { changed(change, item) } else { item })
  }

  expect @tree.preview(start, end, change, from, to) == expected
}

test "a preview agrees with a plain array, after short updates, long ones and new items" {
  size = (1 << each(0..=13)) + each(-1, 0, 1)
  var rng = random.new(size), pair = Pair.new(size)
  for step in 0..16 {
    (start, end) = short_then_any_range(size, step, 4, edit rng)
    if step % 4 == 3 {
      pair.replace(start, end, edit rng)
    } else {
      pair.update(start, end, edit rng)
    }

    for _ in 0..8 { pair.compare_preview(edit rng) }
    expect pair.tree.read(0, size) == pair.plain
  }
}
