// Threshold searches. Each walks a range from one end, and skips any node whose items leave the
// test false. `seen` is the fold of the items that it has skipped.
//
// A search doesn't change the tree. It carries the updates that are pending at a node and above it
// down with it, composed as `above`.

part of segment_tree

inline fn SegmentTree.first_in_all(self, is_reached: fn(Summary) -> Bool) -> Int? {
  proved require @leaves.size > 0
  claim if result is some(found) { 0 <= found < @leaves.size }

  if not is_reached(@total) { return none }
  @first_inside(@levels.size, 0, none, @algebra.identity, is_reached)
}

inline fn SegmentTree.last_in_all(self, is_reached: fn(Summary) -> Bool) -> Int? {
  proved require @leaves.size > 0
  claim if result is some(found) { 0 <= found < @leaves.size }

  if not is_reached(@total) { return none }
  @last_inside(@levels.size, 0, none, @algebra.identity, is_reached)
}

// Searches the part of a node that's in a range. They have to overlap.
fn SegmentTree.first_in_range(
  self,
  depth: Depth,
  index: Size,
  from: Int,
  to: Int,
  above: Update?,
  edit seen: Summary,
  is_reached: fn(Summary) -> Bool,
) -> Int? {
  require 0 <= from < to <= @leaves.size, depth <= @levels.size
  proved require node_of(from, depth) <= index <= node_of(to - 1, depth)
  claim if result is some(found) { from <= found < to }
  decreases depth

  if depth == 0 {
    start = index * block_size
    end = min(to, start + block_size)
    return @scan_forward(max(from, start), end, above, edit seen, is_reached)
  }

  group = @levels[depth - 1][index]
  (first, last) = children_in_range(depth, index, from, to)
  for child in first..=last {
    pending = group.pendings[slot(child)]
    if @is_covered(depth - 1, child, from, to) {
      summary = with_pending(@algebra, above, group.summaries[slot(child)])
      extended = @algebra.call_combine(seen, summary)
      if is_reached(extended) {
        return @first_inside(depth - 1, child, under(@algebra, pending, above), seen, is_reached)
      }

      seen = extended
    } else {
      below = under(@algebra, pending, above)

      found = @first_in_range(depth - 1, child, from, to, below, edit seen, is_reached)
      if found is not none { return found }
    }
  }

  none
}

fn SegmentTree.last_in_range(
  self,
  depth: Depth,
  index: Size,
  from: Int,
  to: Int,
  above: Update?,
  edit seen: Summary,
  is_reached: fn(Summary) -> Bool,
) -> Int? {
  require 0 <= from < to <= @leaves.size, depth <= @levels.size
  proved require node_of(from, depth) <= index <= node_of(to - 1, depth)
  claim if result is some(found) { from <= found < to }
  decreases depth

  if depth == 0 {
    start = index * block_size
    end = min(to, start + block_size)
    return @scan_backward(max(from, start), end, above, edit seen, is_reached)
  }

  group = @levels[depth - 1][index]
  (first, last) = children_in_range(depth, index, from, to)
  for child in reverse first..=last {
    pending = group.pendings[slot(child)]
    if @is_covered(depth - 1, child, from, to) {
      summary = with_pending(@algebra, above, group.summaries[slot(child)])
      extended = @algebra.call_combine(summary, seen)
      if is_reached(extended) {
        return @last_inside(depth - 1, child, under(@algebra, pending, above), seen, is_reached)
      }

      seen = extended
    } else {
      below = under(@algebra, pending, above)

      found = @last_in_range(depth - 1, child, from, to, below, edit seen, is_reached)
      if found is not none { return found }
    }
  }

  none
}

// Searches a node whose items are known to make the test true. So if no earlier child or item
// does, the last one must.
fn SegmentTree.first_inside(
  self,
  depth: Depth,
  index: Size,
  take pending: Update?,
  take skipped: Summary,
  is_reached: fn(Summary) -> Bool,
) -> Int {
  require depth <= @levels.size
  proved require index <= node_of(@leaves.size - 1, depth)
  claim 0 <= result < @leaves.size and node_of(result, depth) == index

  var node = index, above = pending, seen = skipped
  for below in reverse 0..depth {
    invariant 0 <= node <= node_of(@leaves.size - 1, below)
    invariant start_of(index, depth) <= start_of(node, below)
    invariant start_of(node + 1, below) <= start_of(index + 1, depth)

    group = @levels[below][node]
    k = first_child(@algebra, group, above, edit seen, is_reached)
    above = under(@algebra, group.pendings[k], above)
    node = node * group_size + k
  }

  start = node * block_size
  last = min(start + block_size, @leaves.size) - 1
  @scan_forward(start, last, above, edit seen, is_reached) else last
}

fn SegmentTree.last_inside(
  self,
  depth: Depth,
  index: Size,
  take pending: Update?,
  take skipped: Summary,
  is_reached: fn(Summary) -> Bool,
) -> Int {
  require depth <= @levels.size
  proved require index <= node_of(@leaves.size - 1, depth)
  claim 0 <= result < @leaves.size and node_of(result, depth) == index

  var node = index, above = pending, seen = skipped
  for below in reverse 0..depth {
    invariant 0 <= node <= node_of(@leaves.size - 1, below)
    invariant start_of(index, depth) <= start_of(node, below)
    invariant start_of(node + 1, below) <= start_of(index + 1, depth)

    group = @levels[below][node]
    k = last_child(@algebra, group, above, edit seen, is_reached)
    above = under(@algebra, group.pendings[k], above)
    node = node * group_size + k
  }

  start = node * block_size
  end = min(start + block_size, @leaves.size)
  @scan_backward(start + 1, end, above, edit seen, is_reached) else start
}

// Returns the first child that makes the test true, and adds those before it to `seen`. It counts
// the children that leave the test false, since a branch to stop at the right one would usually be
// mispredicted.
inline fn first_child<S: Owned + Copy, U: Owned + Copy>(
  algebra: Algebra<S, U>,
  group: Group<S, U>,
  above: U?,
  edit seen: S,
  is_reached: fn(S) -> Bool,
) -> Int {
  proved require group.size > 0
  claim 0 <= result < group.size

  var k = 0
  if above is some(update) {
    for j in 1..group.size {
      k += Int(
        not is_reached(algebra.call_combine(seen, algebra.call_apply(update, group.befores[j])))
      )
    }

    // `befores[0]` is the identity, which mustn't be updated.
    extended = algebra.call_combine(seen, algebra.call_apply(update, group.befores[max(k, 1)]))
    seen = [seen, extended][Int(k > 0)]
  } else {
    for j in 1..group.size {
      k += Int(not is_reached(algebra.call_combine(seen, group.befores[j])))
    }

    seen = algebra.call_combine(seen, group.befores[k])
  }

  k
}

inline fn last_child<S: Owned + Copy, U: Owned + Copy>(
  algebra: Algebra<S, U>,
  group: Group<S, U>,
  above: U?,
  edit seen: S,
  is_reached: fn(S) -> Bool,
) -> Int {
  proved require group.size > 0
  claim 0 <= result < group.size

  var k = Int(group.size) - 1, afters = [seen; group_size]
  for j in reverse 1..group.size {
    seen = algebra.call_combine(with_pending(algebra, above, group.summaries[j]), seen)
    afters[j - 1] = seen
    k -= Int(not is_reached(seen))
  }

  seen = copy afters[k]
  k
}

inline fn SegmentTree.scan_forward(
  self,
  from: Int,
  to: Int,
  above: Update?,
  edit seen: Summary,
  is_reached: fn(Summary) -> Bool,
) -> Int? {
  proved require 0 <= from <= to <= @leaves.size
  claim if result is some(found) { from <= found < to }

  for k, item in @leaves[from..to] {
    seen = @algebra.call_combine(seen, with_pending(@algebra, above, item))
    if is_reached(seen) { return from + k }
  }

  none
}

inline fn SegmentTree.scan_backward(
  self,
  from: Int,
  to: Int,
  above: Update?,
  edit seen: Summary,
  is_reached: fn(Summary) -> Bool,
) -> Int? {
  proved require 0 <= from <= to <= @leaves.size
  claim if result is some(found) { from <= found < to }

  for k, item in reverse @leaves[from..to] {
    seen = @algebra.call_combine(with_pending(@algebra, above, item), seen)
    if is_reached(seen) { return from + k }
  }

  none
}

// Returns the first of a group's children that overlaps a range, and the last.
inline fn children_in_range(depth: Depth, index: Size, from: Size, to: Size) -> (Int, Int) {
  require depth > 0

  first = max(index * group_size, ancestor(from, depth - 1))
  last = min((index + 1) * group_size - 1, ancestor(to - 1, depth - 1))
  (first, last)
}

// Whether all of a node's items are in a range.
fn SegmentTree.is_covered(self, depth: Depth, index: Int, from: Size, to: Size) -> Bool {
  ancestor(from - 1, depth) < index and (index < ancestor(to, depth) or to == @leaves.size)
}

// A node's own pending update is earlier than those above it.
inline fn under<S: Owned + Copy, U: Owned + Copy>(
  algebra: Algebra<S, U>,
  own: U?,
  above: U?,
) -> U? {
  if above is some(later) { followed_by(algebra, own, later) } else { own }
}
