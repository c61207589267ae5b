// These calls never panic on a well-formed tree, so none of the guards that remain in them can
// fail. The claims can't be on the methods, which would need a `proved require` for each caller to
// prove. The searches make theirs by way of `left_the_tree`.
import ./segment_tree { SegmentTree }

pub fn get_never_panics(tree: SegmentTree<Int, Int>, index: Int) -> Int? {
  proved require tree.is_well_formed()
  claim never panics

  tree.get(index)
}

pub fn fold_never_panics(tree: SegmentTree<Int, Int>, from: Int, to: Int) -> Int {
  proved require tree.is_well_formed()
  claim never panics

  tree.fold(from, to)
}

pub fn update_never_panics(edit tree: SegmentTree<Int, Int>, from: Int, to: Int, update: Int) {
  proved require tree.is_well_formed()
  claim never panics

  tree.update(from, to, update)
}
