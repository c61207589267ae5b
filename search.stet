// Threshold searches. Each walks a range from one end, and skips any node whose items leave the
// test false. `seen` is the fold of the items that it has skipped.
//
// A search doesn't change the tree. It carries the updates that are pending at a node and above it
// down with it, composed as `above`.
//
// Once a search knows which node its answer is in, it only passes `from` and `to` along for the
// claims. The same goes for `first_child`'s `index` and `depth`.

part of segment_tree

inline fn SegmentTree.first_in(self, from: Int, to: Int, is_reached: fn(Summary) -> Bool) -> Int? {
  require 0 <= from < to <= @leaves.size
  claim if @is_well_formed() and result is some(found) { from <= found < to }
  claim if @is_valid() and @suits_first(from, to, is_reached) {
    @is_first(result, from, to, is_reached)
  }

  proof if @is_valid() {
    @total_folds()
    if not @is_lazy { @eager_has_items(from, to) }
  }

  var seen = @algebra.identity
  if to - from == @leaves.size {
    if not call_test(is_reached, @total) { return none }
    return @first_inside(@levels.size, 0, from, to, none, seen, is_reached)
  }

  if @can_scan(from, to) {
    return @scan_forward(from, to, from, none, edit seen, is_reached)
  }

  @first_in_range(@levels.size, 0, from, to, none, edit seen, is_reached)
}

inline fn SegmentTree.last_in(self, from: Int, to: Int, is_reached: fn(Summary) -> Bool) -> Int? {
  require 0 <= from < to <= @leaves.size
  claim if @is_well_formed() and result is some(found) { from <= found < to }
  claim if @is_valid() and @suits_last(from, to, is_reached) {
    @is_last(result, from, to, is_reached)
  }

  proof if @is_valid() {
    @total_folds()
    if not @is_lazy { @eager_has_items(from, to) }
  }

  var seen = @algebra.identity
  if to - from == @leaves.size {
    if not call_test(is_reached, @total) { return none }
    return @last_inside(@levels.size, 0, from, to, none, seen, is_reached)
  }

  if @can_scan(from, to) {
    return @scan_backward(from, to, to, none, edit seen, is_reached)
  }

  @last_in_range(@levels.size, 0, from, to, none, edit seen, is_reached)
}

// Searches the part of a node that's in a range. They have to overlap.
fn SegmentTree.first_in_range(
  self,
  depth: Depth,
  index: Size,
  from: Int,
  to: Int,
  above: Update?,
  edit seen: Summary,
  is_reached: fn(Summary) -> Bool,
) -> Int? {
  spec entry = max(from, start_of(index, depth))
  spec exit = min(to, start_of(index + 1, depth))
  spec fits = @is_well_formed() and node_of(from, depth) <= index <= node_of(to - 1, depth)
  spec is_ready = fits
    and @is_valid()
    and identical(above, @algebra.owed(@levels, index, depth))
    and identical(old seen, @plain_fold(from, entry))
  spec is_due =
    is_ready and @suits_first(from, to, is_reached) and not @reaches(from, entry, is_reached)
  spec cuts_near = cuts_start(index, depth, from)
  spec cuts_far = @cuts_end(index, depth, to)

  require 0 <= from < to <= @leaves.size, depth <= @levels.size
  claim if is_ready and result is none { identical(seen, @plain_fold(from, exit)) }
  claim if is_due { @is_first(result, from, exit, is_reached) }
  claim before Algebra<Summary, Update>.call_apply(_, _, summary) {
    if fits and @algebra.stores_no_identity(@leaves, @levels) { not @algebra.is_identity(summary) }
  } except [is_reached]

  claim before call_test<Summary>(_, folded) {
    if is_ready { @is_forward_fold(folded, from, to) }
  } except [is_reached]

  claim if fits { left_the_tree never called } except [is_reached]
  claim if fits and result is some(found) { from <= found < to }
  claim if fits {
    descends = cuts_far or result is not none
    operations() <= search_calls(depth, cuts_near, descends)
      and tests() <= search_tests(depth, cuts_near, descends)
  } except [is_reached]

  claim if fits and depth == 0 and above is none {
    operations() <= to - from and tests() <= to - from
  } except [is_reached]

  decreases depth

  if depth == 0 {
    start = index * block_size
    end = min(to, start + block_size)
    proof if is_ready { @block_has_items(index, entry, exit) }
    return @scan_forward(max(from, start), end, from, above, edit seen, is_reached)
  }

  group = @levels[depth - 1].get(index) else left_the_tree()
  (first, last) = children_in_range(depth, index, from, to)
  for child in first..=last {
    spec at = min(max(from, start_of(child, depth - 1)), to)
    spec done = child - first

    invariant if is_ready { identical(seen, @plain_fold(from, at)) }
    invariant if is_due { not @reaches(from, at, is_reached) }

    // Each child so far was passed over, unless the search entered the nearest and climbed out.
    invariant if fits {
      if cuts_near and done > 0 {
        operations() <= 1 + climb_calls(depth - 1) + pass_calls * (done - 1)
          and tests() <= path_tests(depth - 1, block_size) + done - 1
      } else {
        operations() <= pass_calls * done and tests() <= done
      }
    }

    pending = group.pendings[slot(child)]
    if @is_covered(depth - 1, child, from, to) {
      proof if is_ready {
        @node_is_seen(child, depth - 1)
        @ranges_join(from, start_of(child, depth - 1), @end_of(child, depth - 1))
      }

      summary = with_pending(@algebra, above, group.summaries[slot(child)])
      extended = @algebra.call_combine(seen, summary)
      if call_test(is_reached, extended) {
        return @first_inside(
          depth - 1,
          child,
          from,
          to,
          under(@algebra, pending, above),
          seen,
          is_reached,
        )
      }

      seen = extended
    } else {
      below = under(@algebra, pending, above)

      found = @first_in_range(depth - 1, child, from, to, below, edit seen, is_reached)
      if found is not none { return found }
    }
  }

  none
}

fn SegmentTree.last_in_range(
  self,
  depth: Depth,
  index: Size,
  from: Int,
  to: Int,
  above: Update?,
  edit seen: Summary,
  is_reached: fn(Summary) -> Bool,
) -> Int? {
  spec entry = min(to, start_of(index + 1, depth))
  spec exit = max(from, start_of(index, depth))
  spec fits = @is_well_formed() and node_of(from, depth) <= index <= node_of(to - 1, depth)
  spec is_ready = fits
    and @is_valid()
    and identical(above, @algebra.owed(@levels, index, depth))
    and identical(old seen, @plain_fold(entry, to))
  spec is_due =
    is_ready and @suits_last(from, to, is_reached) and not @reaches(entry, to, is_reached)
  spec cuts_near = @cuts_end(index, depth, to)
  spec cuts_far = cuts_start(index, depth, from)

  require 0 <= from < to <= @leaves.size, depth <= @levels.size
  claim if is_ready and result is none { identical(seen, @plain_fold(exit, to)) }
  claim if is_due { @is_last(result, exit, to, is_reached) }
  claim before Algebra<Summary, Update>.call_apply(_, _, summary) {
    if fits and @algebra.stores_no_identity(@leaves, @levels) { not @algebra.is_identity(summary) }
  } except [is_reached]

  claim before call_test<Summary>(_, folded) {
    if is_ready { @is_backward_fold(folded, from, to) }
  } except [is_reached]

  claim if fits { left_the_tree never called } except [is_reached]
  claim if fits and result is some(found) { from <= found < to }
  claim if fits {
    descends = cuts_far or result is not none
    operations() <= search_calls(depth, cuts_near, descends)
      and tests() <= search_tests(depth, cuts_near, descends)
  } except [is_reached]

  claim if fits and depth == 0 and above is none {
    operations() <= to - from and tests() <= to - from
  } except [is_reached]

  decreases depth

  if depth == 0 {
    start = index * block_size
    end = min(to, start + block_size)
    proof if is_ready { @block_has_items(index, exit, entry) }
    return @scan_backward(max(from, start), end, to, above, edit seen, is_reached)
  }

  group = @levels[depth - 1].get(index) else left_the_tree()
  (first, last) = children_in_range(depth, index, from, to)
  for child in reverse first..=last {
    spec at = min(max(from, start_of(child + 1, depth - 1)), to)
    spec done = last - child

    invariant if is_ready { identical(seen, @plain_fold(at, to)) }
    invariant if is_due { not @reaches(at, to, is_reached) }

    // Each child so far was passed over, unless the search entered the nearest and climbed out.
    invariant if fits {
      if cuts_near and done > 0 {
        operations() <= 1 + climb_calls(depth - 1) + pass_calls * (done - 1)
          and tests() <= path_tests(depth - 1, block_size) + done - 1
      } else {
        operations() <= pass_calls * done and tests() <= done
      }
    }

    pending = group.pendings[slot(child)]
    if @is_covered(depth - 1, child, from, to) {
      proof if is_ready {
        @node_is_seen(child, depth - 1)
        @ranges_join(start_of(child, depth - 1), @end_of(child, depth - 1), to)
      }

      summary = with_pending(@algebra, above, group.summaries[slot(child)])
      extended = @algebra.call_combine(summary, seen)
      if call_test(is_reached, extended) {
        return @last_inside(
          depth - 1,
          child,
          from,
          to,
          under(@algebra, pending, above),
          seen,
          is_reached,
        )
      }

      seen = extended
    } else {
      below = under(@algebra, pending, above)

      found = @last_in_range(depth - 1, child, from, to, below, edit seen, is_reached)
      if found is not none { return found }
    }
  }

  none
}

// Searches a node whose items are known to make the test true. So if no earlier child or item
// does, the last one must.
fn SegmentTree.first_inside(
  self,
  depth: Depth,
  index: Size,
  from: Int,
  to: Int,
  take above: Update?,
  take seen: Summary,
  is_reached: fn(Summary) -> Bool,
) -> Int {
  spec fits = @is_well_formed() and @has_node(index, depth)
  spec is_ready = fits and @is_ready_for_first(index, depth, from, to, old above, old seen)
  spec is_due = is_ready and @has_first(index, depth, from, to, is_reached)

  require depth <= @levels.size
  claim if is_due { @is_first(result, from, to, is_reached) }
  claim before call_test<Summary>(_, folded) {
    if is_ready { @is_forward_fold(folded, from, to) }
  } except [is_reached]

  claim if fits { left_the_tree never called } except [is_reached]
  claim if fits {
    0 <= result < @leaves.size and node_of(result, depth) == index
  }

  claim operations() <= descent_calls(depth, block_size - 1) except [is_reached]
  claim tests() <= path_tests(depth, block_size - 1) except [is_reached]
  claim if fits and depth == 0 and old above is none {
    operations() < @leaves.size and tests() < @leaves.size
  } except [is_reached]

  var node = index
  for below in reverse 0..depth {
    invariant if fits {
      0 <= node <= node_of(@leaves.size - 1, below)
        and start_of(index, depth) <= start_of(node, below)
        and start_of(node + 1, below) <= start_of(index + 1, depth)
    }

    invariant if is_ready { @is_ready_for_first(node, below, from, to, above, seen) }
    invariant if is_due { @has_first(node, below, from, to, is_reached) }
    invariant operations() <= descent_calls(depth - below, 0)
      and tests() <= path_tests(depth - below, 0)
    invariant if depth == 0 { identical(above, old above) }

    group = @levels[below].get(node) else left_the_tree()
    k = @first_child(group, node, below, from, to, above, edit seen, is_reached)
    above = under(@algebra, group.pendings[k], above)
    node = node * group_size + k
  }

  start = node * block_size
  last = min(start + block_size, @leaves.size) - 1
  proof if is_ready { @block_has_items(node, start, last) }
  @scan_forward(start, last, from, above, edit seen, is_reached) else last
}

fn SegmentTree.last_inside(
  self,
  depth: Depth,
  index: Size,
  from: Int,
  to: Int,
  take above: Update?,
  take seen: Summary,
  is_reached: fn(Summary) -> Bool,
) -> Int {
  spec fits = @is_well_formed() and @has_node(index, depth)
  spec is_ready = fits and @is_ready_for_last(index, depth, from, to, old above, old seen)
  spec is_due = is_ready and @has_last(index, depth, from, to, is_reached)

  require depth <= @levels.size
  claim if is_due { @is_last(result, from, to, is_reached) }
  claim before call_test<Summary>(_, folded) {
    if is_ready { @is_backward_fold(folded, from, to) }
  } except [is_reached]

  claim if fits { left_the_tree never called } except [is_reached]
  claim if fits {
    0 <= result < @leaves.size and node_of(result, depth) == index
  }

  claim operations() <= descent_calls(depth, block_size - 1) except [is_reached]
  claim tests() <= path_tests(depth, block_size - 1) except [is_reached]
  claim if fits and depth == 0 and old above is none {
    operations() < @leaves.size and tests() < @leaves.size
  } except [is_reached]

  var node = index
  for below in reverse 0..depth {
    invariant if fits {
      0 <= node <= node_of(@leaves.size - 1, below)
        and start_of(index, depth) <= start_of(node, below)
        and start_of(node + 1, below) <= start_of(index + 1, depth)
    }

    invariant if is_ready { @is_ready_for_last(node, below, from, to, above, seen) }
    invariant if is_due { @has_last(node, below, from, to, is_reached) }
    invariant operations() <= descent_calls(depth - below, 0)
      and tests() <= path_tests(depth - below, 0)
    invariant if depth == 0 { identical(above, old above) }

    group = @levels[below].get(node) else left_the_tree()
    k = @last_child(group, node, below, from, to, above, edit seen, is_reached)
    above = under(@algebra, group.pendings[k], above)
    node = node * group_size + k
  }

  start = node * block_size
  end = min(start + block_size, @leaves.size)
  proof if is_ready { @block_has_items(node, start + 1, end) }
  @scan_backward(start + 1, end, to, above, edit seen, is_reached) else start
}

// Returns the first child that makes the test true, and adds those before it to `seen`.
inline fn SegmentTree.first_child(
  self,
  group: Group<Summary, Update>,
  index: Int,
  depth: Int,
  from: Int,
  to: Int,
  above: Update?,
  edit seen: Summary,
  is_reached: fn(Summary) -> Bool,
) -> Int {
  spec first = index * group_size
  spec fits = @is_group(group, index, depth)
  spec is_ready = fits and @is_ready_for_first(index, depth + 1, from, to, above, old seen)
  spec is_due = is_ready and @has_first(index, depth + 1, from, to, is_reached)

  claim if fits { 0 <= result < group.size }
  claim if is_ready {
    identical(seen, @plain_fold(from, start_of(first + result, depth)))
  }

  claim if is_due { @has_first(first + result, depth, from, to, is_reached) }
  claim before call_test<Summary>(_, folded) {
    if is_ready { @is_forward_fold(folded, from, to) }
  } except [is_reached]

  claim operations() <= choose_child_calls and tests() <= choose_child_tests except [is_reached]

  // Each branch gets its own inlined loop, which then needn't test `above` for every child.
  var k = 0
  if above is some(update) {
    k = @count_unreached(group, index, depth, from, to, above, seen, is_reached)

    // `befores[0]` is the identity, which mustn't be updated.
    extended = @algebra.call_combine(seen, @algebra.call_apply(update, group.befores[max(k, 1)]))
    seen = [seen, extended][Int(k > 0)]
  } else {
    k = @count_unreached(group, index, depth, from, to, above, seen, is_reached)
    seen = @algebra.call_combine(seen, group.befores[k])
  }

  proof if is_ready { @befores_are_seen(index, depth, k, from) }
  k
}

// Counts the children that leave the test false. It tries them all, since a branch to stop at the
// right one would usually be mispredicted.
inline fn SegmentTree.count_unreached(
  self,
  group: Group<Summary, Update>,
  _index: Int,
  _depth: Int,
  _from: Int,
  _to: Int,
  above: Update?,
  seen: Summary,
  is_reached: fn(Summary) -> Bool,
) -> Int {
  spec first = _index * group_size
  spec fits = @is_group(group, _index, _depth)
  spec is_ready = fits and @is_ready_for_first(_index, _depth + 1, _from, _to, above, seen)
  spec is_due = is_ready and @has_first(_index, _depth + 1, _from, _to, is_reached)

  claim 0 <= result < max(group.size, 1)
  claim if is_due {
    @has_counted_forward(first + result, first + group.size, _depth, _from, is_reached)
  }

  claim before call_test<Summary>(_, folded) {
    if is_ready { @is_forward_fold(folded, _from, _to) }
  } except [is_reached]

  claim operations() <= pass_calls * (group_size - 1) except [is_reached]
  claim tests() <= choose_child_tests except [is_reached]

  var k = 0
  for j in 1..group.size {
    // Each child adds at most one to the count.
    invariant 0 <= k < j
    invariant if is_due {
      @has_counted_forward(first + k, first + j, _depth, _from, is_reached)
    }

    proof if is_ready { @befores_are_seen(_index, _depth, j, _from) }
    proof if is_due {
      @stays_reached_forward(
        _from,
        _to,
        is_reached,
        start_of(first + k + 1, _depth),
        start_of(first + j, _depth),
      )
    }

    // `with_pending` would copy the summary.
    extended = if above is some(update) {
      @algebra.call_combine(seen, @algebra.call_apply(update, group.befores[j]))
    } else {
      @algebra.call_combine(seen, group.befores[j])
    }

    k += Int(not call_test(is_reached, extended))
  }

  k
}

// Returns the last child that makes the test true, and adds those after it to `seen`. A group only
// stores the folds from its start, so this has to work out those from its end.
inline fn SegmentTree.last_child(
  self,
  group: Group<Summary, Update>,
  _index: Int,
  _depth: Int,
  _from: Int,
  _to: Int,
  above: Update?,
  edit seen: Summary,
  is_reached: fn(Summary) -> Bool,
) -> Int {
  spec first = _index * group_size
  spec fits = @is_group(group, _index, _depth)
  spec is_ready = fits and @is_ready_for_last(_index, _depth + 1, _from, _to, above, old seen)
  spec is_due = is_ready and @has_last(_index, _depth + 1, _from, _to, is_reached)

  claim if fits { 0 <= result < group.size }
  claim if is_ready {
    identical(seen, @plain_fold(@end_of(first + result, _depth), _to))
  }

  claim if is_due { @has_last(first + result, _depth, _from, _to, is_reached) }
  claim before call_test<Summary>(_, folded) {
    if is_ready { @is_backward_fold(folded, _from, _to) }
  } except [is_reached]

  claim operations() <= choose_child_calls and tests() <= choose_child_tests except [is_reached]

  prove if fits {
    @end_of(first + group.size - 1, _depth) == @end_of(_index, _depth + 1)
  }

  var k = Int(group.size) - 1, afters = [seen; group_size]
  for j in reverse 1..group.size {
    invariant j - 1 <= k < group.size
    invariant if is_ready {
      identical(seen, @plain_fold(@end_of(first + j - 1, _depth), _to))
        and every child in j - 1..group.size {
          identical(afters[child], @plain_fold(@end_of(first + child, _depth), _to))
        }
    }

    invariant if is_due {
      @has_counted_backward(first + k, first + j - 2, _depth, _to, is_reached)
    }

    invariant operations() <= pass_calls * (group.size - j) and tests() <= group.size - j

    proof if is_ready {
      @node_is_seen(first + j, _depth)
      @ranges_join(start_of(first + j, _depth), @end_of(first + j, _depth), _to)
    }

    proof if is_due {
      @stays_reached_backward(
        _from,
        _to,
        is_reached,
        start_of(first + k, _depth),
        start_of(first + j, _depth),
      )
    }

    seen = @algebra.call_combine(with_pending(@algebra, above, group.summaries[j]), seen)
    afters[j - 1] = seen
    k -= Int(not call_test(is_reached, seen))
  }

  seen = copy afters.get(k) else left_the_tree()
  k
}

inline fn SegmentTree.scan_forward(
  self,
  start: Int,
  end: Int,
  _from: Int,
  above: Update?,
  edit seen: Summary,
  is_reached: fn(Summary) -> Bool,
) -> Int? {
  spec is_ready = @algebra.is_lawful()
    and 0 <= _from <= start
    and @are_items(start, end, above)
    and identical(old seen, @plain_fold(_from, start))
  spec is_due = is_ready and not @reaches(_from, start, is_reached)

  claim if 0 <= start <= end <= @leaves.size { left_the_tree never called } except [is_reached]
  claim if result is some(found) { start <= found < end }
  claim if is_ready and result is none { identical(seen, @plain_fold(_from, end)) }
  claim if is_due { @is_first(result, _from, end, is_reached) }
  claim before call_test<Summary>(_, folded) {
    if is_ready { @is_forward_fold(folded, _from, end) }
  } except [is_reached]

  claim operations() <= scan_calls(above, end - start) except [is_reached]
  claim tests() <= end - start except [is_reached]

  run = @leaves.slice(start, end) else left_the_tree()
  for k, item in run {
    invariant if is_ready { identical(seen, @plain_fold(_from, start + k)) }
    invariant if is_due { not @reaches(_from, start + k, is_reached) }
    invariant operations() <= scan_calls(above, k) and tests() <= k

    proof if is_ready { @ranges_join(_from, start + k, start + k + 1) }
    seen = @algebra.call_combine(seen, with_pending(@algebra, above, item))
    if call_test(is_reached, seen) { return start + k }
  }

  none
}

inline fn SegmentTree.scan_backward(
  self,
  start: Int,
  end: Int,
  _to: Int,
  above: Update?,
  edit seen: Summary,
  is_reached: fn(Summary) -> Bool,
) -> Int? {
  spec is_ready = @algebra.is_lawful()
    and end <= _to <= @leaves.size
    and @are_items(start, end, above)
    and identical(old seen, @plain_fold(end, _to))
  spec is_due = is_ready and not @reaches(end, _to, is_reached)

  claim if 0 <= start <= end <= @leaves.size { left_the_tree never called } except [is_reached]
  claim if result is some(found) { start <= found < end }
  claim if is_ready and result is none { identical(seen, @plain_fold(start, _to)) }
  claim if is_due { @is_last(result, start, _to, is_reached) }
  claim before call_test<Summary>(_, folded) {
    if is_ready { @is_backward_fold(folded, start, _to) }
  } except [is_reached]

  claim operations() <= scan_calls(above, end - start) except [is_reached]
  claim tests() <= end - start except [is_reached]

  run = @leaves.slice(start, end) else left_the_tree()
  for k, item in reverse run {
    invariant if is_ready { identical(seen, @plain_fold(start + k, _to)) }
    invariant if is_due { not @reaches(start + k, _to, is_reached) }
    invariant operations() <= scan_calls(above, end - start - k) and tests() <= end - start - k

    proof if is_ready { @ranges_join(start + k, start + k + 1, _to) }
    seen = @algebra.call_combine(with_pending(@algebra, above, item), seen)
    if call_test(is_reached, seen) { return start + k }
  }

  none
}

// Returns the first of a group's children that overlaps a range, and the last.
inline fn children_in_range(depth: Depth, index: Size, from: Size, to: Size) -> (Int, Int) {
  require depth > 0

  first = max(index * group_size, ancestor(from, depth - 1))
  last = min((index + 1) * group_size - 1, ancestor(to - 1, depth - 1))
  (first, last)
}

// Whether all of a node's items are in a range.
fn SegmentTree.is_covered(self, depth: Depth, index: Int, from: Size, to: Size) -> Bool {
  ancestor(from - 1, depth) < index and (index < ancestor(to, depth) or to == @leaves.size)
}

// A search's only way to panic. Having a name lets the claims say that a well-formed tree never
// gets here, which the prover can't show of a plain guard inside a recursion.
fn left_the_tree() -> never {
  panic("a search only visits nodes and items that the tree has")
}

// The rest of this file defines the words that the claims use. None of it is compiled.

// Whether a group is the one at that place in a well-formed tree.
spec fn SegmentTree.is_group(self, group: Group<Summary, Update>, index: Int, depth: Int) -> Bool {
  @is_well_formed()
    and depth >= 0
    and @has_node(index, depth + 1)
    and identical(group, @levels[depth][index])
}

// Whether a node has items before a range's start.
spec fn cuts_start(index: Int, depth: Int, from: Int) -> Bool { index <= node_of(from - 1, depth) }

// Whether it has items past a range's end.
spec fn SegmentTree.cuts_end(self, index: Int, depth: Int, to: Int) -> Bool {
  node_of(to, depth) <= index and to < @leaves.size
}
