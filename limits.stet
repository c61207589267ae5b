// The limits on calls, worked out from the widths of a block and a group. The helpers' claims use
// these, and the lemma at the end takes them to the table in README.md. None of this is compiled.
//
// A name that ends in `_calls` counts calls of the algebra, and one in `_tests` a search's tests.

part of segment_tree

// It takes one `combine` fewer to fold some summaries than there are of them.
const block_fold_calls = block_size - 1
const group_fold_calls = group_size - 1

// Updating a child takes an `apply` for its summary and a `compose` for its pending update.
const child_update_calls = 2
const push_down_calls = child_update_calls * group_size

// Folds

// One path folds part of a block. At each level it applies what's pending, and adds a `befores`.
spec fn fold_start_calls(levels: Int) -> Int { block_fold_calls + 2 * levels }

// Two paths do that, except that the left one has no `befores`, and folds its later siblings.
spec fn fold_range_calls(levels: Int) -> Int {
  2 * block_fold_calls + (2 + 1 + group_fold_calls) * levels
}

// Updates

// While both paths are in one group, it's pushed down, and the children between them are updated.
const open_one_group_calls = push_down_calls + child_update_calls * (group_size - 2)

// Once they've parted, each has a group, and updates the children to one side of it.
const open_two_groups_calls = 2 * (push_down_calls + child_update_calls * (group_size - 1))

// The top level has just one group.
spec fn open_paths_calls(levels: Int) -> Int {
  if levels <= 0 { 0 } else { open_one_group_calls + open_two_groups_calls * (levels - 1) }
}

// With no new update, the paths only push down, and nothing is pending above the top level.
spec fn clear_paths_calls(levels: Int) -> Int { 2 * push_down_calls * max(levels - 1, 0) }

// One `compose`, and then an `apply` and a `combine` for each item.
const update_block_calls = 1 + 2 * block_size

// On the way back up, each of the two paths folds a group at each level.
spec fn carry_up_calls(levels: Int) -> Int { 2 * group_fold_calls * levels }

// An `apply` for each item of a short range, which overlaps at most three blocks.
spec fn update_eagerly_calls(levels: Int) -> Int {
  short_range + 3 * block_fold_calls + carry_up_calls(levels)
}

const update_all_calls = push_down_calls + group_fold_calls

spec fn update_lazily_calls(levels: Int) -> Int {
  open_paths_calls(levels) + 2 * update_block_calls + carry_up_calls(levels)
}

// Runs

// An `apply` for each item, and a `compose` at each level for each block. A full block has an item
// to charge each of those to, which leaves the blocks at the two ends.
spec fn read_calls(levels: Int, count: Int) -> Int { 2 * count + 2 * levels }

// The end blocks' items that are outside the range get what was pending on them.
spec fn settle_ends_calls(levels: Int) -> Int {
  if levels <= 0 { 0 } else { clear_paths_calls(levels) + 2 * (block_size - 1) }
}

// How many items and nodes outside a range are below those that are rebuilt. At each end, that's
// all but one of a block's items, and all but one of a group's children at each level.
spec fn overhang(levels: Int) -> Int { 2 * (block_size - 1) + 2 * (group_size - 1) * levels }

// Rebuilding folds those and the range's items into one.
spec fn rebuild_calls(levels: Int, count: Int) -> Int { count + overhang(levels) - 1 }

// The calls that it takes to fold some nodes at one depth.
spec fn fold_nodes_calls(depth: Int, count: Int) -> Int {
  if depth == 0 { block_fold_calls * count } else { group_fold_calls * count }
}

// Searches

// Passing over an item or a child takes an `apply`, a `combine` and a test.
const pass_calls = 2

// A scan needs no `apply` if nothing is pending above it.
spec fn scan_calls<U: Owned + Copy>(above: U?, count: Int) -> Int {
  if above is none { count } else { pass_calls * count }
}

// Choosing a child passes over all but one, and may then fold those before the chosen one again.
const choose_child_calls = pass_calls * group_size
const choose_child_tests = group_size - 1

// A descent chooses a child at each level, and composes its pending update. It ends by passing over
// some of a block's items.
spec fn descent_calls(depth: Int, items: Int) -> Int {
  (choose_child_calls + 1) * depth + pass_calls * items
}

// A climb starts inside a block. At each level it composes the pending update of the child that it
// came from, and passes over the others.
spec fn climb_calls(depth: Int) -> Int {
  (1 + pass_calls * (group_size - 1)) * depth + pass_calls * (block_size - 1)
}

// Either path tests all but one child at each level, and then some of a block's items.
spec fn path_tests(depth: Int, items: Int) -> Int { (group_size - 1) * depth + items }

// A search of a node may climb from a place inside it, and may descend to its answer or to the
// range's other end. If it does both, it climbs out of one child and descends into another.
spec fn search_calls(depth: Int, climbs: Bool, descends: Bool) -> Int {
  if not climbs {
    descent_calls(depth, block_size)
  } else if not descends {
    climb_calls(depth)
  } else {
    climb_calls(depth - 1) + pass_calls * (group_size - 1) + descent_calls(depth - 1, block_size)
  }
}

spec fn search_tests(depth: Int, climbs: Bool, descends: Bool) -> Int {
  if climbs and descends {
    2 * path_tests(depth - 1, block_size) + group_size - 1
  } else {
    path_tests(depth, block_size)
  }
}

// The table

// Each method's limit in README.md, where h is the height of a binary tree. The blocks are worth
// four of that tree's levels and each of ours is worth three, though the top one may have just two
// children, as `levels_are_few` shows. So a limit of 74 for each level comes to 25 for each of h.
//
// A tree with no levels has at most one block, and its helpers' limits go by its size instead. The
// other methods add these up: a preview is three folds and three more calls, a `set` replaces one
// item, and a rewrite is a read and a replacement.
pub proof fn limits_give_the_table(levels: Int, h: Int, k: Int) {
  require levels > 0, h > block_bits + group_bits * (levels - 1), k > 0

  // read
  claim read_calls(levels, k) == 2 * k + 2 * levels <= 2 * k + h

  // fold
  claim fold_start_calls(levels) == 2 * levels + 15 <= 4 * h + 20
  claim fold_range_calls(levels) == 10 * levels + 30 <= 4 * h + 20

  // update
  claim update_eagerly_calls(levels) == 14 * levels + 77 <= 25 * h + 1
  claim update_all_calls == 23 <= 25 * h + 1
  claim update_lazily_calls(levels) == 74 * levels + 34 <= 25 * h + 1

  // replace
  claim settle_ends_calls(levels) + rebuild_calls(levels, k) == k + 46 * levels + 27 <= k + 16 * h

  // find_first and find_last
  claim search_calls(levels, true, true) == 32 * levels + 44 <= 11 * h + 22
  claim search_tests(levels, true, true) == 14 * levels + 25 <= 5 * h + 15
}
