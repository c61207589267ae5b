# segment_tree

A lazy segment tree: a fixed-length sequence with logarithmic range updates, range folds and threshold searches, over your own summary and update types. It comes with a checker for the laws that those have to obey.

Add it to your project with `stet add PATH_TO_THIS_FOLDER acme/segment_tree`, under any scope that you like.

```stet
import acme/segment_tree { Algebra, SegmentTree }

fn higher(left: Int, right: Int) -> Int { max(left, right) }
fn plus(a: Int, b: Int) -> Int { a + b }

fn main() {
  // A summary is the highest load of a run of days, and an update is a load to add to each day.
  loads = Algebra { identity: Int.min_value(), combine: higher, compose: plus, apply: plus }
  if loads.check_laws([0, 3, 8], [-2, 5]) is some(counterexample) { panic("{counterexample}") }

  var days = SegmentTree.new(loads, List.filled(30, 0))
  days.update(3, 10, 4)
  days.update(8, 15, 7)
  Console.print("peak: {days.fold(0, 8)}")  // peak: 4

  if days.find_first(0, 30, peak => peak > 10) is some(day) {
    Console.print("over capacity on day {day}")  // over capacity on day 8
  }
}
```

## The tree
Each item is a summary of just itself. Positions start at 0, and a range includes `from` but not `to`.

| Call | What it does | Most calls of your algebra |
|-|-|-|
| `SegmentTree.new(algebra, items)` | Makes a tree of n items. | n |
| `size()` | Returns n. | |
| `get(index)` | Returns an item, or none if there's no such position. | 4h |
| `fold(from, to)` | Combines a range from left to right. An empty one gives the identity. | 4h |
| `update(from, to, update)` | Applies an update to each item of a range. | 14h + 2 |
| `find_first(from, to, test)` | Returns the first index for which `test(fold(from, index + 1))` is true, or none. | 11h + 2 |
| `find_last(from, to, test)` | Returns the last index for which `test(fold(index, to))` is true, or none. | 11h + 2 |

Here h is log2(n), rounded up. A range is valid if `0 <= from <= to <= size()`, and any other fails with `InvalidRange`. Only `update` changes the tree. With a million items and sums of Ints, an update, a fold or a search takes about a microsecond.

## The laws
An `Algebra` holds an identity and three named functions: `combine(left, right)`, `compose(earlier, later)` and `apply(update, summary)`.

| Law | This | Has to equal |
|-|-|-|
| Identity | `combine(identity, a)` and `combine(a, identity)` | `a` |
| Associativity | `combine(combine(a, b), c)` | `combine(a, combine(b, c))` |
| Distribution | `apply(u, combine(a, b))` | `combine(apply(u, a), apply(u, b))` |
| Composition | `apply(compose(u, v), a)` | `apply(v, apply(u, a))` |

Nothing has to commute, and you don't need an update that does nothing. If an update's effect depends on the length of a run, as adding to each item of a sum does, keep a count in the summary. A search's test has to stay true once it turns true, as the fold grows.

The tree doesn't check any of that, and gives wrong answers if it's false. So try it on samples:
- `algebra.check_laws(summaries, updates)` tries each law on every choice of samples, in cubic time. It returns none, or a `Counterexample` with the law, the samples and both sides' values. It compares with `==`, so a float's rounding counts as a difference.
- `algebra.check_search_test(summaries, direction, test)` tries every pair of samples. It returns none, or a `Relapse` in which adding a sample made the test false again. The direction is `:forward` for `find_first`, and `:backward` for `find_last`.

**Passing proves nothing beyond those samples.**

## Demos
demo/ is a project to start from. bookings.stet finds the first day over capacity, table_view.stet resizes rows and finds the one at a scroll offset, and large.stet times a million items. From this folder:

    cp -r demo ../tree_demo && package=$PWD && cd ../tree_demo
    stet add "$package" acme/segment_tree
    stet build table_view.stet -o table_view && ./table_view

## What's proved
For any functions that obey the laws on all values:
- After any updates, `get` and `fold` give what a plain array would, element by element.
- If a search's test stays true along the range, the search gives the place where a plain scan would stop, and none only if there isn't one.
- A search calls your algebra no more often than the table says.

For any functions at all:
- A range is refused exactly when it's invalid, and a refused update changes nothing.
- The other calls keep to the table's counts.
- The checkers return none exactly when the samples pass, and what they return really does break its law.

The counts are of the three helpers through which the tree calls your algebra. The proofs are checked with Int as the summary and update types, and with unknown functions that are taken to return. They say nothing about a function that panics, as `+` does when it overflows. A claim in your program that relies on them is proved again for your functions, and is refused if those could panic.

## What's only tested
- Other types, by comparing the tree with a plain array: lists of words under generated steps, and a million sums.
- That a search calls its test at most 4h + 1 times, and that the tree never applies an update to an identity of its own.
- Which counterexample comes first, and the wording of messages.

The tree's own indexes and arithmetic are checked at run time where they aren't proved.
