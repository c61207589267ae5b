// The caller's functions, and the laws that they have to obey.

part of segment_tree

// What a tree needs to know about its summaries and updates. The laws are:
// - Identity: combine(identity, a) and combine(a, identity) are both a.
// - Associativity: combine(combine(a, b), c) is combine(a, combine(b, c)).
// - Distribution: apply(u, combine(a, b)) is combine(apply(u, a), apply(u, b)).
// - Composition: apply(compose(u, v), a) is apply(v, apply(u, a)).
pub data Algebra<Summary: Owned + Copy, Update: Owned + Copy> {
  // The summary of no items.
  identity: Summary,
  // Summarizes two adjacent runs of items.
  combine: fn(left: Summary, right: Summary) -> Summary,
  // Returns one update that acts like the earlier one and then the later one.
  compose: fn(earlier: Update, later: Update) -> Update,
  // Returns what a run's summary becomes when each of its items is updated.
  apply: fn(update: Update, summary: Summary) -> Summary,
}

// The tree calls the three functions only through these, so that claims can count the calls.

fn Algebra.call_combine(self, left: Summary, right: Summary) -> Summary { @combine(left, right) }
fn Algebra.call_compose(self, earlier: Update, later: Update) -> Update { @compose(earlier, later) }
fn Algebra.call_apply(self, update: Update, summary: Summary) -> Summary { @apply(update, summary) }

// A search calls its test only through this.
inline fn call_test<S: Owned + Copy>(is_reached: fn(S) -> Bool, folded: S) -> Bool {
  is_reached(folded)
}

// And a rewrite calls its function only through this.
inline fn call_decide<S: Owned + Copy>(
  decide: fn(Int, S) -> Verdict<S>,
  index: Int,
  item: S,
) -> Verdict<S> {
  decide(index, item)
}

// The rest of this file defines the words that the claims use. None of it is compiled.

// Whether the laws hold of all values.
pub spec fn Algebra.is_lawful(self) -> Bool {
  @has_identity() and @is_associative() and @distributes() and @composes()
}

spec fn Algebra.has_identity(self) -> Bool {
  every a: Summary {
    identical(@combine(@identity, a), a) and identical(@combine(a, @identity), a)
  }
}

spec fn Algebra.is_associative(self) -> Bool {
  every a: Summary {
    every b: Summary {
      every c: Summary {
        identical(@combine(@combine(a, b), c), @combine(a, @combine(b, c)))
      }
    }
  }
}

spec fn Algebra.distributes(self) -> Bool {
  every u: Update {
    every a: Summary {
      every b: Summary {
        identical(@apply(u, @combine(a, b)), @combine(@apply(u, a), @apply(u, b)))
      }
    }
  }
}

spec fn Algebra.composes(self) -> Bool {
  every u: Update {
    every v: Update {
      every a: Summary {
        identical(@apply(@compose(u, v), a), @apply(v, @apply(u, a)))
      }
    }
  }
}

pub spec fn Algebra.is_identity(self, summary: Summary) -> Bool { identical(summary, @identity) }

pub spec fn Algebra.has_no_identity(self, items: [Summary]) -> Bool {
  every item in items { not @is_identity(item) }
}

// Whether the identity always means "no items", as none does in an optional summary. This is about
// every value of the type, so a summary that counts its items usually fails it: no rows with a
// height of 5 and no rows with a height of -5 combine to the identity.
pub spec fn Algebra.shows_emptiness(self) -> Bool {
  every a: Summary {
    every b: Summary {
      @is_identity(@combine(a, b)) == (@is_identity(a) and @is_identity(b))
    } and every u: Update { @is_identity(@apply(u, a)) == @is_identity(a) }
  }
}

// The fold of a plain array, one item at a time from the left.
pub spec fn Algebra.plain_fold(self, items: [Summary]) -> Summary {
  if items.size == 0 { return @identity }
  @combine(@plain_fold(items[..items.size - 1]), items[items.size - 1])
}

// Whether `updated` is what a plain array becomes when each item of a range gets an update.
pub spec fn Algebra.is_plain_update(
  self,
  items: [Summary],
  from: Int,
  to: Int,
  update: Update,
  updated: [Summary],
) -> Bool {
  updated.size == items.size and every index, item in items {
    identical(updated[index], if from <= index < to { @apply(update, item) } else { item })
  }
}

// That array itself, for a preview, which has no updated tree to name.
pub spec fn Algebra.plain_update(
  self,
  items: [Summary],
  from: Int,
  to: Int,
  update: Update,
) -> [Summary] {
  claim @is_plain_update(items, from, to, update, result)

  List.filled_by(items.size, index => if from <= index < to {
    @apply(update, items[index])
  } else {
    items[index]
  })
}

// Whether `replaced` is what a plain array becomes when a run is written over it from a position.
pub spec fn is_plain_replacement<S: Exact>(items: [S], from: Int, run: [S], replaced: [S]) -> Bool {
  replaced.size == items.size and every index, item in replaced {
    identical(item, if from <= index < from + run.size { run[index - from] } else { items[index] })
  }
}

// How many times the function that makes the claim has called the algebra's functions.
internal spec fn operations() -> Int {
  Algebra.call_combine.calls.size + Algebra.call_compose.calls.size + Algebra.call_apply.calls.size
}

// How many times it has called a search's test.
spec fn tests() -> Int { call_test.calls.size }

// How many times it has called a rewrite's function.
spec fn decisions() -> Int { call_decide.calls.size }

// The logarithm to base 2, rounded up, which is the height of a tree of that many items.
pub spec fn height(size: Int) -> Int {
  decreases max(size, 0)
  claim result >= 0

  if size <= 1 { 0 } else { 1 + height((size + 1) / 2) }
}

// Every limit is in terms of `height`, so a slip in it would loosen them all.
pub proof fn height_is_logarithm(size: Size) {
  require size > 1
  decreases size
  claim 2.pow(height(size) - 1) < size <= 2.pow(height(size))

  if size > 2 { height_is_logarithm((size + 1) / 2) }
}
