// Tries the laws on the caller's samples. Passing says nothing about any other values.

part of segment_tree

// A law, with the samples that it was tried on. Algebra has the laws in full.
pub type Trial<Summary: Owned + Copy, Update: Owned + Copy> =
  | left_identity(Summary)
  | right_identity(Summary)
  | associativity(Summary, Summary, Summary)
  | distribution(Update, Summary, Summary)
  | composition(Update, Update, Summary)
  // The identity, on what the update makes of the summary.
  | left_identity_after(Update, Summary)
  | right_identity_after(Update, Summary)

// A trial in which the two sides of the law came out different.
pub data Counterexample<Summary: Owned + Copy, Update: Owned + Copy> {
  trial: Trial<Summary, Update>,
  left: Summary,
  right: Summary,
}

Counterexample<Summary: Owned + Copy + Shown, Update: Owned + Copy + Shown> is Shown {
  fn text(self) -> Text {
    (left_side, right_side) = match @trial {
      :left_identity(a) => ("combine(identity, {a})", "the sample")
      :right_identity(a) => ("combine({a}, identity)", "the sample")
      :associativity(a, b, c) =>
        ("combine(combine({a}, {b}), {c})", "combine({a}, combine({b}, {c}))")
      :distribution(u, a, b) =>
        ("apply({u}, combine({a}, {b}))", "combine(apply({u}, {a}), apply({u}, {b}))")
      :composition(u, v, a) => ("apply(compose({u}, {v}), {a})", "apply({v}, apply({u}, {a}))")
      :left_identity_after(u, a) => ("combine(identity, apply({u}, {a}))", "apply({u}, {a})")
      :right_identity_after(u, a) => ("combine(apply({u}, {a}), identity)", "apply({u}, {a})")
    }

    "{left_side} is {@left}, but {right_side} is {@right}"
  }
}

// Tries each law on every choice of samples, with repeats, and then the identity on what each
// update makes of each summary. It returns the first counterexample, and takes time that's cubic in
// the number of samples. Every summary is updated, so leave out the identity unless it can be an
// item.
pub fn Algebra.check_laws<Summary: Owned + Copy + Equal, Update: Owned + Copy>(
  self,
  summaries: [Summary],
  updates: [Update],
) -> Counterexample<Summary, Update>? {
  claim (result is none) == @is_lawful_on(summaries, updates)
  claim if result is some(found) { @is_broken_by(found) }
  claim if result is some(found) { found.trial.is_drawn_from(summaries, updates) }
  claim if result is some(found) { @keeps_laws_before(found.trial, summaries, updates) }

  @check_identity(summaries)
    else @check_associativity(summaries)
    else @check_distribution(summaries, updates)
    else @check_composition(summaries, updates)
    else @check_identity_after(summaries, updates)
}

fn Algebra.check_identity<Summary: Owned + Copy + Equal, Update: Owned + Copy>(
  self,
  summaries: [Summary],
) -> Counterexample<Summary, Update>? {
  claim (result is none) == @has_identity_on(summaries)
  claim if result is some(found) {
    @is_broken_by(found)
      and found.trial is :left_identity(_) | :right_identity(_)
      and found.trial.is_drawn_from(summaries, [])
  }

  for a in summaries {
    before = @combine(@identity, a)
    if before != a {
      return Counterexample { trial: :left_identity(a), left: before, right: a }
    }

    behind = @combine(a, @identity)
    if behind != a {
      return Counterexample { trial: :right_identity(a), left: behind, right: a }
    }
  }

  none
}

fn Algebra.check_associativity<Summary: Owned + Copy + Equal, Update: Owned + Copy>(
  self,
  summaries: [Summary],
) -> Counterexample<Summary, Update>? {
  claim (result is none) == @is_associative_on(summaries, summaries, summaries)
  claim if result is some(found) {
    @is_broken_by(found)
      and found.trial is :associativity(_, _, _)
      and found.trial.is_drawn_from(summaries, [])
  }

  for a in summaries {
    for b in summaries {
      for c in summaries {
        left = @combine(@combine(a, b), c)
        right = @combine(a, @combine(b, c))
        if left != right {
          return Counterexample { trial: :associativity(a, b, c), left, right }
        }
      }
    }
  }

  none
}

fn Algebra.check_distribution<Summary: Owned + Copy + Equal, Update: Owned + Copy>(
  self,
  summaries: [Summary],
  updates: [Update],
) -> Counterexample<Summary, Update>? {
  claim (result is none) == @distributes_on(updates, summaries, summaries)
  claim if result is some(found) {
    @is_broken_by(found)
      and found.trial is :distribution(_, _, _)
      and found.trial.is_drawn_from(summaries, updates)
  }

  for u in updates {
    for a in summaries {
      for b in summaries {
        left = @apply(u, @combine(a, b))
        right = @combine(@apply(u, a), @apply(u, b))
        if left != right {
          return Counterexample { trial: :distribution(u, a, b), left, right }
        }
      }
    }
  }

  none
}

fn Algebra.check_composition<Summary: Owned + Copy + Equal, Update: Owned + Copy>(
  self,
  summaries: [Summary],
  updates: [Update],
) -> Counterexample<Summary, Update>? {
  claim (result is none) == @composes_on(updates, updates, summaries)
  claim if result is some(found) {
    @is_broken_by(found)
      and found.trial is :composition(_, _, _)
      and found.trial.is_drawn_from(summaries, updates)
  }

  for u in updates {
    for v in updates {
      for a in summaries {
        left = @apply(@compose(u, v), a)
        right = @apply(v, @apply(u, a))
        if left != right {
          return Counterexample { trial: :composition(u, v, a), left, right }
        }
      }
    }
  }

  none
}

fn Algebra.check_identity_after<Summary: Owned + Copy + Equal, Update: Owned + Copy>(
  self,
  summaries: [Summary],
  updates: [Update],
) -> Counterexample<Summary, Update>? {
  claim (result is none) == @has_identity_after(updates, summaries)
  claim if result is some(found) {
    @is_broken_by(found)
      and found.trial is :left_identity_after(_, _) | :right_identity_after(_, _)
      and found.trial.is_drawn_from(summaries, updates)
  }

  for u in updates {
    for a in summaries {
      updated = @apply(u, a)
      before = @combine(@identity, updated)
      if before != updated {
        return Counterexample { trial: :left_identity_after(u, a), left: before, right: updated }
      }

      behind = @combine(updated, @identity)
      if behind != updated {
        return Counterexample { trial: :right_identity_after(u, a), left: behind, right: updated }
      }
    }
  }

  none
}

// Which way a search's fold grows: `forward` for find_first, and `backward` for find_last.
pub type Direction = forward | backward

// A search's test was true of `reached`, and false of `extended`, which is that run of items with
// `added` at its growing end.
pub data Relapse<Summary: Owned + Copy> { reached: Summary, added: Summary, extended: Summary }

Relapse<Summary: Owned + Copy + Shown> is Shown {
  fn text(self) -> Text {
    "the test is true of {@reached}, but adding {@added} gives {@extended}, of which it's false"
  }
}

// Tries whether a search's test stays true once it's true, on every pair of samples, and returns
// the first pair for which it doesn't.
pub fn Algebra.check_search_test(
  self,
  summaries: [Summary],
  direction: Direction,
  is_reached: fn(Summary) -> Bool,
) -> Relapse<Summary>? {
  claim (result is none) == every a in summaries {
    every b in summaries {
      if is_reached(a) {
        is_reached(if direction == :forward { @combine(a, b) } else { @combine(b, a) })
      }
    }
  }

  claim if result is some(Relapse { reached, added, extended }) {
    is_sample(reached, summaries)
      and is_sample(added, summaries)
      and is_reached(reached)
      and not is_reached(extended)
      and identical(
        extended,
        if direction == :forward { @combine(reached, added) } else { @combine(added, reached) },
      )
  }

  for reached in summaries {
    if not is_reached(reached) { continue }
    for added in summaries {
      extended = match direction {
        :forward => @combine(reached, added)
        :backward => @combine(added, reached)
      }

      if not is_reached(extended) { return Relapse { reached, added, extended } }
    }
  }

  none
}

// The rest of this file defines the words that the claims use. None of it is compiled.

// Whether every law holds of every choice of samples, and the identity holds of each updated one.
pub spec fn Algebra.is_lawful_on<Summary: Owned + Copy + Equal, Update: Owned + Copy>(
  self,
  summaries: [Summary],
  updates: [Update],
) -> Bool {
  @has_identity_on(summaries)
    and @is_associative_on(summaries, summaries, summaries)
    and @distributes_on(updates, summaries, summaries)
    and @composes_on(updates, updates, summaries)
    and @has_identity_after(updates, summaries)
}

spec fn Algebra.has_identity_on<Summary: Owned + Copy + Equal, Update: Owned + Copy>(
  self,
  summaries: [Summary],
) -> Bool {
  every a in summaries { @combine(@identity, a) == a and @combine(a, @identity) == a }
}

spec fn Algebra.is_associative_on<Summary: Owned + Copy + Equal, Update: Owned + Copy>(
  self,
  firsts: [Summary],
  seconds: [Summary],
  thirds: [Summary],
) -> Bool {
  every a in firsts {
    every b in seconds {
      every c in thirds { @combine(@combine(a, b), c) == @combine(a, @combine(b, c)) }
    }
  }
}

spec fn Algebra.distributes_on<Summary: Owned + Copy + Equal, Update: Owned + Copy>(
  self,
  firsts: [Update],
  seconds: [Summary],
  thirds: [Summary],
) -> Bool {
  every u in firsts {
    every a in seconds {
      every b in thirds {
        @apply(u, @combine(a, b)) == @combine(@apply(u, a), @apply(u, b))
      }
    }
  }
}

spec fn Algebra.composes_on<Summary: Owned + Copy + Equal, Update: Owned + Copy>(
  self,
  firsts: [Update],
  seconds: [Update],
  thirds: [Summary],
) -> Bool {
  every u in firsts {
    every v in seconds {
      every a in thirds { @apply(@compose(u, v), a) == @apply(v, @apply(u, a)) }
    }
  }
}

spec fn Algebra.has_identity_after<Summary: Owned + Copy + Equal, Update: Owned + Copy>(
  self,
  updates: [Update],
  summaries: [Summary],
) -> Bool {
  every u in updates {
    every a in summaries {
      @combine(@identity, @apply(u, a)) == @apply(u, a)
        and @combine(@apply(u, a), @identity) == @apply(u, a)
    }
  }
}

// Whether a counterexample holds the two sides of its law, and they differ.
pub spec fn Algebra.is_broken_by<Summary: Owned + Copy + Equal, Update: Owned + Copy>(
  self,
  found: Counterexample<Summary, Update>,
) -> Bool {
  sides = match found.trial {
    :left_identity(a) => (@combine(@identity, a), a)
    :right_identity(a) => (@combine(a, @identity), a)
    :associativity(a, b, c) => (@combine(@combine(a, b), c), @combine(a, @combine(b, c)))
    :distribution(u, a, b) => (@apply(u, @combine(a, b)), @combine(@apply(u, a), @apply(u, b)))
    :composition(u, v, a) => (@apply(@compose(u, v), a), @apply(v, @apply(u, a)))
    :left_identity_after(u, a) => (@combine(@identity, @apply(u, a)), @apply(u, a))
    :right_identity_after(u, a) => (@combine(@apply(u, a), @identity), @apply(u, a))
  }

  identical((found.left, found.right), sides) and found.left != found.right
}

// Whether each of a trial's values is one of the samples.
pub spec fn Trial.is_drawn_from(self, summaries: [Summary], updates: [Update]) -> Bool {
  match self {
    :left_identity(a) | :right_identity(a) => is_sample(a, summaries)
    :associativity(a, b, c) =>
      is_sample(a, summaries) and is_sample(b, summaries) and is_sample(c, summaries)
    :distribution(u, a, b) =>
      is_sample(u, updates) and is_sample(a, summaries) and is_sample(b, summaries)
    :composition(u, v, a) =>
      is_sample(u, updates) and is_sample(v, updates) and is_sample(a, summaries)
    :left_identity_after(u, a) | :right_identity_after(u, a) =>
      is_sample(u, updates) and is_sample(a, summaries)
  }
}

pub spec fn is_sample<T: Owned + Copy>(value: T, samples: [T]) -> Bool {
  any sample in samples { identical(sample, value) }
}

// Whether the samples pass each law that comes before a trial's.
pub spec fn Algebra.keeps_laws_before<Summary: Owned + Copy + Equal, Update: Owned + Copy>(
  self,
  trial: Trial<Summary, Update>,
  summaries: [Summary],
  updates: [Update],
) -> Bool {
  match trial {
    :left_identity(_) | :right_identity(_) => true
    :associativity(_, _, _) => @has_identity_on(summaries)
    :distribution(_, _, _) => @is_lawful_on(summaries, [])
    :composition(_, _, _) =>
      @is_lawful_on(summaries, []) and @distributes_on(updates, summaries, summaries)
    :left_identity_after(_, _) | :right_identity_after(_, _) => @is_lawful_on(summaries, [])
      and @distributes_on(updates, summaries, summaries)
      and @composes_on(updates, updates, summaries)
  }
}
