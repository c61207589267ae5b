// The caller's functions, and the laws that they have to obey.

part of segment_tree

// What a tree needs to know about its summaries and updates. The laws are:
// - Identity: combine(identity, a) and combine(a, identity) are both a.
// - Associativity: combine(combine(a, b), c) is combine(a, combine(b, c)).
// - Distribution: apply(u, combine(a, b)) is combine(apply(u, a), apply(u, b)).
// - Composition: apply(compose(u, v), a) is apply(v, apply(u, a)).
pub data Algebra<Summary: Owned + Copy, Update: Owned + Copy> {
  // The summary of no items.
  identity: Summary,
  // Summarizes two adjacent runs of items.
  combine: fn(left: Summary, right: Summary) -> Summary,
  // Returns one update that acts like the earlier one and then the later one.
  compose: fn(earlier: Update, later: Update) -> Update,
  // Returns what a run's summary becomes when each of its items is updated.
  apply: fn(update: Update, summary: Summary) -> Summary,
}
