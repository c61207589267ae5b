// Most of these tests break one part of a lawful algebra.
import segment_tree { Algebra, Counterexample, Relapse, SegmentTree }
import ./fixtures/peaks
import ./fixtures/sums { plus, times }
import ./fixtures/words

fn distance(left: Int, right: Int) -> Int { (left - right).abs() }
fn first(left: Int, _right: Int) -> Int { left }
fn second(_left: Int, right: Int) -> Int { right }

test "lawful functions pass, even if nothing commutes" {
  expect sums.algebra().check_laws([-3, 0, 1, 7], [-1, 0, 2]) is none
  expect words.algebra().check_laws([[], ["a"], ["b", "c"]], ["", "x", "y"]) is none
}

test "an identity that fails on either side is found" {
  on_left = try Algebra { ..sums.algebra(), combine: first }.check_laws([0, 4], [])
  expect on_left == Counterexample { trial: :left_identity(4), left: 0, right: 4 }
  expect "{on_left}" == "combine(identity, 4) is 0, but the sample is 4"

  on_right = try Algebra { ..sums.algebra(), combine: second }.check_laws([0, 4], [])
  expect on_right == Counterexample { trial: :right_identity(4), left: 0, right: 4 }
  expect "{on_right}" == "combine(4, identity) is 0, but the sample is 4"
}

fn lower(left: Int, right: Int) -> Int { min(left, right) }

test "an identity that only fails on an updated sample is found" {
  below = try peaks.algebra(0).check_laws([0, 3, 8], [-2, 5])
  expect below == Counterexample { trial: :left_identity_after(-2, 0), left: 0, right: -2 }
  expect "{below}" == "combine(identity, apply(-2, 0)) is 0, but apply(-2, 0) is -2"
  expect peaks.algebra().check_laws([0, 3, 8], [-2, 5]) is none

  above = try Algebra { ..peaks.algebra(100), combine: lower }.check_laws([40, 90], [20])
  expect above == Counterexample { trial: :left_identity_after(20, 90), left: 100, right: 110 }
  expect "{above}" == "combine(identity, apply(20, 90)) is 100, but apply(20, 90) is 110"
}

fn latest(left: Int, right: Int) -> Int {
  if right != 0 { right } else { max(left, 0) }
}

test "an identity that only fails on the right of an updated sample is found" {
  found = try Algebra { ..sums.algebra(), combine: latest }.check_laws([1], [-1])
  expect found == Counterexample { trial: :right_identity_after(-1, 1), left: 0, right: -1 }
  expect "{found}" == "combine(apply(-1, 1), identity) is 0, but apply(-1, 1) is -1"
}

test "the identity is tried one update deep, and no further" {
  expect peaks.algebra(0).check_laws([3, 8], [-2, 5]) is none
}

test "every law is tried on the samples themselves before the identity is tried on updated ones" {
  identity = try peaks.algebra(0).check_laws([0, 3, 8, -2], [-2, 5])
  expect "{identity}" == "combine(identity, -2) is 0, but the sample is -2"

  setting = Algebra { ..peaks.algebra(0), compose: first, apply: first }
  composition = try setting.check_laws([1, 2], [-7, 4])
  expect "{composition}" == "apply(compose(-7, 4), 1) is -7, but apply(4, apply(-7, 1)) is 4"
}

test "an identity among the samples is updated like any other" {
  found = try Algebra { ..sums.algebra(), compose: plus, apply: plus }.check_laws([0], [5])
  expect "{found}" == "apply(5, combine(0, 0)) is 5, but combine(apply(5, 0), apply(5, 0)) is 10"
}

// With so few values, an update often takes a sample past the identity.
type Small = Int where -4 <= it <= 4
type Samples = List<Small> where it.size <= 4

test "if the samples pass, a tree of them is right after any one of the updates" (
  identity: Small,
  summaries: Samples,
  updates: Samples,
) {
  algebra = if each(true, false) {
    peaks.algebra(identity)
  } else {
    Algebra { ..peaks.algebra(identity), combine: lower }
  }

  if algebra.check_laws(summaries, updates) is not none { return }
  for item in summaries {
    for update in updates {
      var days = SegmentTree.new(algebra, List.filled(365, Int(item)))
      days.update(0, 365, update)
      for (from, to) in [(0, 5), (1, 5), (100, 365), (0, 365)] {
        expect days.fold(from, to) == item + update
      }
    }
  }
}

// A maximum whose identity, -100, fails on the left of some values and on the right of others.
fn flawed(left: Int, right: Int, on_left: Samples, on_right: Samples) -> Int {
  if left == -100 and on_left.any(value => value == right) { return -100 }
  if right == -100 and on_right.any(value => value == left) { return -100 }
  max(left, right)
}

// What the checker should say of that maximum, or "" if it should pass.
fn first_flaw(summaries: Samples, updates: Samples, on_left: Samples, on_right: Samples) -> Text {
  var tried: List<(Int, Text, Text)> = summaries.map(a => (Int(a), "{a}", "the sample"))
  for u in updates {
    for a in summaries { tried.push((a + u, "apply({u}, {a})", "apply({u}, {a})")) }
  }

  for (value, term, name) in tried {
    if on_left.any(flaw => flaw == value) {
      return "combine(identity, {term}) is -100, but {name} is {value}"
    }

    if on_right.any(flaw => flaw == value) {
      return "combine({term}, identity) is -100, but {name} is {value}"
    }
  }

  ""
}

test "the identity is tried by update, then by summary, then on the left and the right" (
  summaries: Samples,
  updates: Samples,
  on_left: Samples,
  on_right: Samples,
) {
  algebra = Algebra { ..peaks.algebra(-100), combine: flawed(_, _, on_left, on_right) }
  message = if algebra.check_laws(summaries, updates) is some(found) { "{found}" } else { "" }
  expect message == first_flaw(summaries, updates, on_left, on_right)
}

test "combining that isn't associative is found" {
  found = try Algebra { ..sums.algebra(), combine: distance }.check_laws([1, 2], [])
  expect found == Counterexample { trial: :associativity(1, 1, 2), left: 2, right: 0 }
  expect "{found}" == "combine(combine(1, 1), 2) is 2, but combine(1, combine(1, 2)) is 0"
}

// Adding to each item of a sum needs a summary that counts its items.
test "an update that doesn't distribute is found" {
  found = try Algebra { ..sums.algebra(), compose: plus, apply: plus }.check_laws([1, 2], [0, 5])
  expect found == Counterexample { trial: :distribution(5, 1, 1), left: 7, right: 12 }
  expect "{found}" == "apply(5, combine(1, 1)) is 7, but combine(apply(5, 1), apply(5, 1)) is 12"
}

test "a composed update that doesn't act like its parts is found" {
  found = try Algebra { ..sums.algebra(), compose: plus }.check_laws([1], [2, 3])
  expect found == Counterexample { trial: :composition(2, 3, 1), left: 5, right: 6 }
  expect "{found}" == "apply(compose(2, 3), 1) is 5, but apply(3, apply(2, 1)) is 6"
}

fn backward(earlier: Text, later: Text) -> Text { later + earlier }

test "updates that are composed in the wrong order are found" {
  found = try Algebra { ..words.algebra(), compose: backward }.check_laws([["a"]], ["x", "y"])
  expect found.trial == :composition("x", "y", ["a"])
  expect found.left == ["ayx"] and found.right == ["axy"]
}

fn either(left: Int?, right: Int?) -> Int? { left else right }

test "a counterexample of optionals can be printed by its parts" {
  broken = Algebra { ..peaks.of_optionals(), combine: either, compose: times }
  found = try broken.check_laws([some(3)], [2, 5])
  expect "{found.trial}: {[found.left, found.right]}"
    == "composition(2, 5, some(3)): [some(13), some(10)]"
}

test "passing says nothing beyond the samples" {
  broken = Algebra { ..sums.algebra(), compose: plus }
  expect broken.check_laws([1, 5], [2]) is none
  expect broken.check_laws([], []) is none
}

test "rounding counts as a difference" {
  found = try sums.of_floats().check_laws([0.1, 0.2, 0.3], [])
  expect found.trial is :associativity(_, _, _)
}

test "a NaN counts as a difference" {
  found = try sums.of_floats().check_laws([1.0, 0.0 / 0.0], [2.0])
  expect "{found}" == "combine(identity, NaN) is NaN, but the sample is NaN"
}

test "a threshold on a sum stays true only if no item is negative" {
  expect sums.algebra().check_search_test([0, 3, 12], each(:forward, :backward), sum => sum > 10)
    is none

  found = try sums.algebra().check_search_test([0, -3, 12], :forward, sum => sum > 10)
  expect found == Relapse { reached: 12, added: -3, extended: 9 }
  expect "{found}" == "the test is true of 12, but adding -3 gives 9, of which it's false"
}

test "a backward search's test gets the first relapse, in the order of the samples" {
  found = try sums.algebra().check_search_test([4, 11, -1, 12, -5], :backward, sum => sum > 10)
  expect "{found}" == "the test is true of 11, but adding -1 gives 10, of which it's false"
}

test "a test can suit one direction and not the other" {
  algebra = words.algebra()
  samples = words.items(["a", "b"])
  expect algebra.check_search_test(samples, :forward, run => run[0] == "a") is none

  found = try algebra.check_search_test(samples, :backward, run => run[0] == "a")
  expect found.extended == ["b", "a"]
}
