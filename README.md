# segment_tree

A lazy segment tree: a fixed-length sequence with logarithmic range updates, range folds and threshold searches, over your own summary and update types.
