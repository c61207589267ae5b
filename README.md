# segment_tree

This package keeps a sequence of fixed length, in which you can update a range, fold a range or search for a threshold in logarithmic time. A booking system can add load to a span of days and find the first day over capacity. A table view can resize runs of rows and find the row at a scroll offset. You bring your own types and functions, and a checker tries them against the laws that they have to obey.

## A first program
Run `stet add PATH_TO_THIS_FOLDER acme/segment_tree` in your project, with any scope in place of `acme`.

A *summary* describes a run of items, and each item is a summary of just itself. An *update* changes each item of a range. An `Algebra` holds the summary of no items, called the *identity*, and three named functions: `combine(left, right)` joins two summaries, `compose(earlier, later)` joins two updates, and `apply(update, summary)` updates a summary.

```stet
import acme/segment_tree { Algebra, SegmentTree }

fn higher(left: Int, right: Int) -> Int { max(left, right) }
fn plus(a: Int, b: Int) -> Int { a + b }

fn main() {
  // A summary is the highest load of a run of days, and an update is a load to add to each day.
  loads = Algebra { identity: Int.min_value(), combine: higher, compose: plus, apply: plus }
  if loads.check_laws([0, 3, 8], [-2, 5]) is some(counterexample) { panic("{counterexample}") }

  var days = SegmentTree.new(loads, List.filled(30, 0))
  days.update(3, 10, 4)
  days.update(8, 15, 7)
  Console.print("peak: {days.fold(0, 8)}")

  if days.find_first(0, 30, peak => peak > 10) is some(day) {
    Console.print("over capacity on day {day}")
  }

  // Try 3 more on days 5..12, and then book them only if every day has room.
  Console.print("the peak would be {days.preview(5, 12, 3, 0, 30)}")
  outcome = days.rewrite(5, 12, (_, load) => if load + 3 > 10 { :decline } else { :put(load + 3) })
  match outcome {
    :rewritten => Console.print("booked")
    :declined_at(day) => Console.print("no room on day {day}: {days.read(5, 12)}")
  }
}
```

It prints:

```text
peak: 4
over capacity on day 8
the peak would be 14
no room on day 8: [4, 4, 4, 11, 11, 7, 7]
```

demo/ is a project to start from. Its bookings.stet and table_view.stet are the two uses above. From this folder:

    cp -r demo ../tree_demo && package=$PWD && cd ../tree_demo
    stet add "$package" acme/segment_tree
    stet build table_view.stet -o table_view && ./table_view

## The calls
Positions start at 0, and a range includes `from` but not `to`. A range is valid if `0 <= from <= to <= size()`, and any other fails with `InvalidRange`.

| Call | What it does | Most calls of your algebra |
|-|-|-|
| `SegmentTree.new(algebra, items)` | Makes a tree of n items. It keeps the list, or a copy if you still use it. | n |
| `size()` | Returns n. | |
| `get(index)` | Returns an item, or none if there's no such position. | h |
| `read(from, to)` | Returns a range's items as a list. | 2k + h |
| `fold(from, to)` | Combines a range from left to right. An empty one gives the identity. | 4h + 20 |
| `update(from, to, update)` | Applies an update to each item of a range. | 25h + 1 |
| `preview(update_from, update_to, update, from, to)` | Returns what `fold(from, to)` would give after an update, without making it. The ranges needn't overlap. | 12h + 63 |
| `replace(from, run)` | Puts a list's items at consecutive positions, starting at `from`. | k + 16h |
| `set(index, item)` | Replaces one item, as a list of one would. | 16h + 1 |
| `rewrite(from, to, decide)` | Replaces each item of a range with what your function gives, or changes nothing if it declines. | 3k + 17h |
| `find_first(from, to, test)` | Returns the first index for which `test(fold(from, index + 1))` is true, or none. | 11h + 22 |
| `find_last(from, to, test)` | Returns the last index for which `test(fold(index, to))` is true, or none. | 11h + 22 |

Here h is log2(n), rounded up, and k is the number of items in the range. So on a tree of a million items, a preview makes at most 303 calls. A search also calls its test at most 5h + 15 times.

Only `update`, `replace`, `set` and `rewrite` change the tree. An item that you put in gets every later update that covers it, and no earlier one. A replacement's range ends at `from + run.size`, and if that's too large for an Int, the refusal gives the largest Int as its end.

A rewrite copies its whole range first, so it takes time and memory for all k items even if it's declined early. Then it calls `decide(index, item)` with each position in the whole sequence and the item that's there. Your function can be a closure, and needn't obey any law. It returns `:put(new_item)` or `:decline`, so with optional items, `:put(none)` isn't declining.

The compiler enforces three rules for you: a rewrite's function can't read the tree, a search's test can't edit it, and neither can fail.

## The laws
The tree doesn't check these laws, and gives wrong answers if they're broken.

| Law | This | Has to equal |
|-|-|-|
| Identity | `combine(identity, a)` and `combine(a, identity)` | `a` |
| Associativity | `combine(combine(a, b), c)` | `combine(a, combine(b, c))` |
| Distribution | `apply(u, combine(a, b))` | `combine(apply(u, a), apply(u, b))` |
| Composition | `apply(compose(u, v), a)` | `apply(v, apply(u, a))` |

A search's test also has to stay true once it turns true, as the fold grows, or the search can miss its answer. Nothing has to commute, and you don't need an update that does nothing. If an update's effect depends on a run's length, as adding to each item of a sum does, keep a count in the summary. Sums of floats round, so they aren't lawful, and even a preview can differ from the real update in its last digits.

### Checking them
- `algebra.check_laws(summaries, updates)` tries each law, in the table's order, on every choice of samples, in cubic time. Last, it tries the identity on what each update makes of each summary. It returns none, or the first `Counterexample`, which has the law, the samples and both sides' values. It compares with `==`, so rounding counts as a difference, and so does any NaN.
- `algebra.check_search_test(summaries, direction, test)` tries every pair of samples. It returns none, or a `Relapse` in which adding a sample made the test false again. Use `:forward` for `find_first`, and `:backward` for `find_last`.

**Passing proves nothing beyond your samples,** so include each kind of summary that your items can reach, such as a negative one. With the updates -2 and 5, `check_laws` refuses 0 as the identity of a maximum on the summaries 0, 3 and 8. But it passes on 3 and 8, which take two updates to get below 0.

Leave the identity out of the samples unless it can be an item, since every sample is updated. In the program above, adding -2 to the lowest Int would overflow and panic.

If your summary or update is an optional, `"{found}"` won't compile. Print its parts instead, as in `"{found.trial}: {[found.left, found.right]}"`.

### Values that a plain loop would never make
The tree combines the whole sequence, even if you only fold parts of it, and may compose any number of updates in a row. A tree of up to 32 items never composes, so test a larger one.
- **Leave room in your types.** Doubling a run of zeros 63 times is fine on an array, but the composed factor overflows an Int, and your `compose` panics.
- **A composed update that overflows a float gives wrong answers silently.** Doubling those zeros 1,024 times makes some answers NaN. Have `compose` panic if its result isn't finite. To drop the composed updates before then, make a new tree from `read(0, size())`.
- **The time is only logarithmic if a composed update stays about as cheap as a single one.** If `compose` joins lists of steps, each update is slower than the last. Merge them into one step of a fixed size.

## Speed
With a million items and sums of Ints, an update, a fold or a search takes 0.2 to 0.4 µs (demo/large.stet). A preview costs at most three folds, one `apply` and two `combine`s, however long its ranges are. Replacing or reading them all takes less time than making a list and a new tree, and rewriting them takes about one and a half times as long (demo/measure_load.stet).

| Load | Each step | Time | Memory |
|-|-|-|-|
| demo/calendar_load.stet: 3 million bookings on 3,650 days | An update, a search, perhaps an undo, and a fold | 0.26 s | 0.5 MB |
| demo/table_load.stet: a million rounds on a million rows | An update, a search, two folds and a `get` | 0.5 s | 19 MB |

A tree whose updates have all been of up to 32 items is about twice as fast on ranges that short. One longer update ends that for good, and no other call does.

The items are kept in blocks of 16, under nodes of 8 children. That takes more calls than a binary tree, which pays if your functions are cheap. With summaries that allocate, it was about 15% slower.

## What's proved
The proofs have four limits:
- They take your functions to return, so they say nothing about one that can panic, as `+` does when it overflows. The answers of the program above, and of the booking and table demos, are only tested.
- They take your functions to have no effects, such as editing a captured variable. A rewrite asks about each position just once, so its rules carry over to a function with effects, except as listed under "What's only tested".
- They're checked with Int as the summary and update types.
- The rules about calls of your functions are proved of five helpers that make those calls.

If your functions obey the laws on all values, it's proved that:
- A new tree stands for the array that it was given. `update`, `replace` and `set` change that array just as a plain loop would, and `get`, `read` and `fold` give what it would.
- A rewrite gives your function that array's items, and changes none outside its range. It puts in exactly the items that your function gives, or reports the first position that it declines.
- A preview gives exactly what making the update and then folding would give.
- If a search's test stays true along the range, the search gives the place where a plain scan would stop, and none only if there isn't one.
- A search only tests folds of one or more of its range's items, from the end that it starts at, so it never tests an empty fold.
- The tree never applies an update to an identity of its own, provided that the identity always means "no items", as none does in an optional summary. That is, it's never an item, and `combine` and `apply` return it exactly when every summary that they're given is the identity.

Even if your functions break the laws, it's proved that:
- A range is refused exactly when it's invalid. A refused call runs none of your functions and changes nothing. A refused preview gives the range to update if that's invalid, and otherwise the range to fold.
- A rewrite calls your function once for each position, from left to right, and never after it declines. A declined rewrite changes nothing.
- No call changes the size or the algebra, and `get` returns none exactly when there's no such position. No preview changes the tree, since the compiler only lets it read.
- A search's answer is none or inside its range, even if its test doesn't stay true.
- Each call keeps to the limits under "The calls".
- Each of the tree's calls ends, and doesn't panic, so no tree that `new` made reaches the twelve guards and one `panic` that `stet add` reports. That leaves out running out of stack in a search, which recurses once for each level.
- The checkers return none exactly when the samples pass. What they return is made of your samples, and really does break its law. `check_laws` reports the first law that's broken.
- `check_laws` tries exactly the laws that the tree's answers rest on. Lawful functions pass on any samples, and others fail on some.

## What's only tested
- The tree has no way to call your functions but those five helpers. test/counted.sh reads the code for others, and two tests count the calls that arrive.
- Other types agree with a plain array. The tests use up to 40 words and 8,193 hashes under generated steps, and a million sums.
- No update is applied to the identity of other algebras, such as a maximum whose identity is the lowest Int. A summary that counts its items usually falls here too, since its type has values such as no rows with a height of 5.
- A search keeps its rules if its test has effects. A rewrite whose function has effects puts in the right items, and reports a decline. That it leaves the tree valid is proved for just one such function, in demo/dike.stet.
- A replacement or a rewrite leaves a tree as fast on short ranges as it was.
- A preview is quick, which demo/large.stet measures. No limit on its time or memory is proved.
- The tests also check which counterexample of a law comes first, the numbers in an `InvalidRange` other than a preview's, and the wording of messages.

## If you write claims
Your claims can rely on what's proved above, which is then proved again for your types and functions. They can't rely on what's only tested, or name the helpers whose calls are counted. The package's claims start from three conditions. `new` establishes them and each method keeps them, except that putting in the identity as an item ends the last.

| Condition | `new` gives it | It's needed for |
|-|-|-|
| `tree.is_well_formed()` | Always | The limits on calls, that a search stays in its range, and that a call doesn't panic |
| `tree.is_valid()` | If `algebra.is_lawful()` | The answers, which are stated in terms of `tree.items()` and `tree.plain_fold(from, to)` |
| `tree.shows_emptiness()` | If also `algebra.shows_emptiness()`, and no item is the identity | That no update is applied to the identity |

demo/dike.stet shows how to rely on the answers. If your functions could panic, expect a claim about an answer to be refused. You can still rely on the size and on which ranges are refused, as demo/ledger.stet does, though that can take a few minutes to prove the first time.

`stet prove -v` calls some of the package's claims weak, because it can't try laws about all values on sample trees. The proofs do refuse a method that skips its work.
