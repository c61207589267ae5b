// Claims about the package that don't belong on any one of its functions.
import ./segment_tree { Algebra, Outcome, SegmentTree, Verdict, height, operations }

// The tree's answers rest on no law that the checker doesn't try.
pub proof fn checker_tries_every_law(algebra: Algebra<Int, Int>) {
  require every a: Int {
    every b: Int {
      every c: Int {
        every u: Int {
          every v: Int { algebra.is_lawful_on([a, b, c], [u, v]) }
        }
      }
    }
  }

  claim algebra.is_lawful()
}

// And the checker asks for no law that the tree doesn't.
pub proof fn lawful_algebra_passes(algebra: Algebra<Int, Int>, summaries: [Int], updates: [Int]) {
  require algebra.is_lawful()
  claim algebra.check_laws(summaries, updates) is none
}

// A preview gives what really making the update and then folding gives.
pub fn preview_comes_true(
  edit tree: SegmentTree<Int, Int>,
  update_from: Int,
  update_to: Int,
  update: Int,
  from: Int,
  to: Int,
) -> Bool {
  proved require tree.is_valid()
  proved require 0 <= update_from <= update_to <= tree.size(), 0 <= from <= to <= tree.size()
  claim succeeds and result

  previewed = tree.preview(update_from, update_to, update, from, to)
  tree.update(update_from, update_to, update)
  tree.fold(from, to) == previewed
}

// These calls never panic on a well-formed tree, so none of the guards that remain in them can
// fail. The claims can't be on the methods, which would need a `proved require` for each caller to
// prove. The searches make theirs by way of `left_the_tree`.

pub fn get_never_panics(tree: SegmentTree<Int, Int>, index: Int) -> Int? {
  proved require tree.is_well_formed()
  claim never panics

  tree.get(index)
}

pub fn fold_never_panics(tree: SegmentTree<Int, Int>, from: Int, to: Int) -> Int {
  proved require tree.is_well_formed()
  claim never panics

  tree.fold(from, to)
}

pub fn update_never_panics(edit tree: SegmentTree<Int, Int>, from: Int, to: Int, update: Int) {
  proved require tree.is_well_formed()
  claim never panics

  tree.update(from, to, update)
}

pub fn preview_never_panics(
  tree: SegmentTree<Int, Int>,
  update_from: Int,
  update_to: Int,
  update: Int,
  from: Int,
  to: Int,
) -> Int {
  proved require tree.is_well_formed()
  claim never panics

  tree.preview(update_from, update_to, update, from, to)
}

pub fn read_never_panics(tree: SegmentTree<Int, Int>, from: Int, to: Int) -> List<Int> {
  proved require tree.is_well_formed()
  claim never panics

  tree.read(from, to)
}

pub fn replace_never_panics(edit tree: SegmentTree<Int, Int>, from: Int, run: [Int]) {
  proved require tree.is_well_formed()
  claim never panics

  tree.replace(from, run)
}

pub fn set_never_panics(edit tree: SegmentTree<Int, Int>, index: Int, item: Int) {
  proved require tree.is_well_formed()
  claim never panics

  tree.set(index, item)
}

// Each position is asked about once, so a list of verdicts can stand for any function that returns.
pub fn rewrite_never_panics(
  edit tree: SegmentTree<Int, Int>,
  from: Int,
  to: Int,
  verdicts: [Verdict<Int>],
) -> Outcome {
  proved require tree.is_well_formed()
  claim never panics

  tree.rewrite(from, to, (index, _) => verdicts.get(index) else :decline)
}

// README.md's worked example of a limit on calls.
pub fn a_million_items_are_cheap(
  tree: SegmentTree<Int, Int>,
  update_from: Int,
  update_to: Int,
  update: Int,
  from: Int,
  to: Int,
) -> Int {
  proved require tree.is_well_formed(), tree.size() == 1_000_000
  claim operations() <= 303

  // The table's limit is 12h + 63.
  prove height(1_000_000) == 20
  tree.preview(update_from, update_to, update, from, to)
}
