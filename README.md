# segment_tree

A lazy segment tree: a fixed-length sequence with logarithmic range updates, range folds and threshold searches, over your own summary and update types. It comes with a checker for the laws that those have to obey.

Add it to your project with `stet add PATH_TO_THIS_FOLDER acme/segment_tree`, under any scope that you like.

```stet
import acme/segment_tree { Algebra, SegmentTree }

fn higher(left: Int, right: Int) -> Int { max(left, right) }
fn plus(a: Int, b: Int) -> Int { a + b }

fn main() {
  // A summary is the highest load of a run of days, and an update is a load to add to each day.
  loads = Algebra { identity: Int.min_value(), combine: higher, compose: plus, apply: plus }
  if loads.check_laws([0, 3, 8], [-2, 5]) is some(counterexample) { panic("{counterexample}") }

  var days = SegmentTree.new(loads, List.filled(30, 0))
  days.update(3, 10, 4)
  days.update(8, 15, 7)
  Console.print("peak: {days.fold(0, 8)}")  // peak: 4

  if days.find_first(0, 30, peak => peak > 10) is some(day) {
    Console.print("over capacity on day {day}")  // over capacity on day 8
  }
}
```

## The tree
Each item is a summary of just itself. Positions start at 0, and a range includes `from` but not `to`.

| Call | What it does | Most calls of your algebra |
|-|-|-|
| `SegmentTree.new(algebra, items)` | Makes a tree of n items. It keeps the list, or a copy if you still use it. | n |
| `size()` | Returns n. | |
| `get(index)` | Returns an item, or none if there's no such position. | h |
| `read(from, to)` | Returns a range's items as a list, in order. | 2k + h |
| `fold(from, to)` | Combines a range from left to right. An empty one gives the identity. | 4h + 20 |
| `update(from, to, update)` | Applies an update to each item of a range. | 25h + 1 |
| `preview(update_from, update_to, update, from, to)` | Returns what `fold(from, to)` would give after an update, without making it. | 12h + 63 |
| `replace(from, run)` | Puts a list's items at consecutive positions, starting at `from`. | k + 16h |
| `set(index, item)` | Replaces one item, as a list of one would. | 16h + 1 |
| `rewrite(from, to, decide)` | Replaces each item of a range with what your function gives, or changes nothing if it declines. | 3k + 17h |
| `find_first(from, to, test)` | Returns the first index for which `test(fold(from, index + 1))` is true, or none. | 11h + 22 |
| `find_last(from, to, test)` | Returns the last index for which `test(fold(index, to))` is true, or none. | 11h + 22 |

Here h is log2(n), rounded up, and k is the number of items in the range. A range is valid if `0 <= from <= to <= size()`, and any other fails with `InvalidRange` before any function of yours is called. A replacement's range ends at `from + run.size`. If that's too large for an Int, the refusal gives the largest Int as its end. Only `update`, `replace`, `set` and `rewrite` change the tree. An item that you put in gets every later update that covers it, and no earlier one.

### Previewing
A preview takes the arguments of an `update`, and then those of a `fold`. The two ranges needn't be the same, or overlap. If both are invalid, the refusal gives the range to update.

```stet
if days.preview(5, 12, 3, 0, days.size()) > 10 { Console.print("a day would be over capacity") }
```

The previewed update comes after every change that you've really made. A preview only reads the tree, so it works on one that you can't edit, and has no effect on a later call. It costs at most three folds, one `apply` and two `combine`s, however long its ranges are. For a million items, the limit is 303 calls.

### Rewriting
`decide(index, item)` is given a position in the whole sequence and the item that's there, and returns `:put(new_item)` or `:decline`. So if your items are optional, `:put(none)` isn't declining. It needn't obey any law, and can be a closure. It's called once for each position, from left to right, until it declines.

```stet
outcome = days.rewrite(5, 12, (_, load) => if load + 3 > 10 { :decline } else { :put(load + 3) })
match outcome {
  :rewritten => Console.print("booked")
  :declined_at(day) => Console.print("no room on day {day}")  // No day has changed.
}
```

A rewrite works on a copy of its range, so it takes time and memory for all k items even if it's declined early.

## Speed
The items are kept in blocks of 16, under a tree with 8 children to a node. With a million items and sums of Ints, an update, a fold or a search of a random range takes 0.2 to 0.4 µs, and a preview that needs all three of its folds takes about three times as long as one.

| Load | Each step | Time | Memory |
|-|-|-|-|
| demo/calendar_load.stet: 3 million bookings on 3,650 days | An update, a search, perhaps an undo, and a fold | 0.26 s | 0.5 MB |
| demo/table_load.stet: a million rounds on a million rows | An update, a search, two folds and a `get` | 0.5 s | 19 MB |

- A tree whose updates have all been of up to 32 items is about twice as fast on ranges that short. One longer update ends that for good, but a preview, a replacement or a rewrite of any length doesn't.
- Replacing or reading a million rows takes less time than making a list and a new tree of them, and rewriting them takes about one and a half times as long (demo/measure_load.stet).
- Wide nodes trade more calls of your algebra for fewer cache misses and mispredicted branches. That pays if the functions are cheap. With summaries that allocate, it was about 15% slower than a binary tree.

## The laws
An `Algebra` holds an identity and three named functions: `combine(left, right)`, `compose(earlier, later)` and `apply(update, summary)`.

| Law | This | Has to equal |
|-|-|-|
| Identity | `combine(identity, a)` and `combine(a, identity)` | `a` |
| Associativity | `combine(combine(a, b), c)` | `combine(a, combine(b, c))` |
| Distribution | `apply(u, combine(a, b))` | `combine(apply(u, a), apply(u, b))` |
| Composition | `apply(compose(u, v), a)` | `apply(v, apply(u, a))` |

Nothing has to commute, and you don't need an update that does nothing. If an update's effect depends on the length of a run, as adding to each item of a sum does, keep a count in the summary. A search's test has to stay true once it turns true, as the fold grows.

Your functions also get values that a plain loop would never make. The tree combines the whole sequence, even if you only fold parts of it, and may compose any number of updates in a row. A tree of up to 32 items never composes, so try a larger one.
- **Leave room in your types.** Doubling a run of zeros 63 times is fine on an array, but the composed factor overflows an Int, and your `compose` panics.
- **A composed update that overflows a float gives wrong answers silently.** Doubling those zeros 1,024 times makes the factor infinite, and some answers NaN. Have `compose` panic if its result isn't finite. To drop the composed updates before they get that large, make a new tree from `read(0, size())`.
- **The time is only logarithmic if a composed update stays about as small and cheap as a single one.** If `compose` joins lists of steps, each update is slower than the last. Merge the steps into one of a fixed size, such as a total to add.

The tree doesn't check the laws or the test, and gives wrong answers if they're broken. So try them on samples:
- `algebra.check_laws(summaries, updates)` tries each law on every choice of samples, in cubic time. Last, it tries the identity, on both sides, on what each update makes of each summary. It returns none, or a `Counterexample` with the law, the samples and both sides' values. It compares with `==`, so a float's rounding counts as a difference, and so does any NaN.
- `algebra.check_search_test(summaries, direction, test)` tries every pair of samples. It returns none, or a `Relapse` in which adding a sample made the test false again. The direction is `:forward` for `find_first`, and `:backward` for `find_last`.

`check_laws` treats every sample summary as something that your items could be, and applies updates to it. So leave the identity out of the samples unless it can be an item. In the first example, adding -2 to the lowest Int would overflow and panic.

Stet can't interpolate a bare optional, so `"{found}"` won't compile if a type that it holds is one, as in demo/bookings.stet. Print its parts instead, as in `"{found.trial}: {[found.left, found.right]}"`.

**Passing proves nothing beyond those samples.** `check_laws` tries the identity one update deep and no further, and the other laws only on the samples themselves. With the updates -2 and 5, it refuses 0 as the identity of a maximum on the summaries 0, 3 and 8, but passes it on 3 and 8, which take two updates to get below 0. So include each kind of summary that your items can reach, such as a negative one.

## Demos
demo/ is a project to start from. bookings.stet makes bookings that need no undoing and finds the first day over capacity. table_view.stet resizes rows, finds the one at a scroll offset, measures a screenful and previews a resize. large.stet times a million items, and the three loads above print their own times. dike.stet and ledger.stet rest claims of their own on the package's. From this folder:

    cp -r demo ../tree_demo && package=$PWD && cd ../tree_demo
    stet add "$package" acme/segment_tree
    stet build table_view.stet -o table_view && ./table_view

## What's proved
All of the proofs have these limits:
- They take your functions to return. So they say nothing about one that can panic, as `+` does when it overflows. That includes the example above and the booking and table demos, whose answers are only tested.
- They take your functions to have no effects, such as editing a captured variable. For a search whose test has effects, the rules are only tested here. A rewrite asks about each position just once, so its rules carry over to a function with effects, except where one says otherwise.
- They're checked with Int as the summary and update types.
- The tree calls your functions through five helpers, and each rule about those calls is proved of the helpers. That it has no other way to call them is only tested.

If your functions obey the laws on all values (sums of floats don't, since they round):
- A new tree stands for the array that it was given, and an update changes that array just as a plain loop over the range would.
- `replace` and `set` put exactly your items into that array, and leave the rest as they were.
- A rewrite gives your function that array's items, and changes none outside its range. If your function has no effects, the rewrite puts in exactly the items that it gives, or reports the first position that it declines.
- `get`, `read` and `fold` give what that array would, element by element.
- A preview gives exactly what making the update and then folding would give.
- If a search's test stays true along the range, the search gives the place where a plain scan would stop, and none only if there isn't one.
- A search only tries its test on the fold of one or more of its range's items, from the end that it starts at. So it never tests an empty fold.
- The tree never applies an update to an identity of its own. This is only proved if the identity always means "no items", as none does in an optional summary. That is, you never put it in as an item, and `combine` and `apply` return it exactly when every summary that they're given is the identity. A summary that counts its items usually isn't covered, since its type has values such as no rows with a height of 5.

Even if your functions break the laws:
- A range is refused exactly when it's invalid. A refused call changes nothing, and nor does a rewrite that's declined.
- A call that's refused runs none of your functions.
- A refused preview gives the range to update if that's invalid, and otherwise the range to fold. No preview changes the tree, since the compiler only lets it read.
- A rewrite calls your function once for each position, from left to right, and never after it declines.
- No call changes the size or the algebra, and `get` returns none exactly when there's no such position.
- A search's answer is inside its range, even if its test doesn't stay true.
- Each call keeps to the table's count, and a search calls its test at most 5h + 15 times.
- Each of the tree's calls ends, and doesn't panic. That leaves out running out of stack in a search, which recurses once for each level of the tree.
- The checkers return none exactly when the samples pass. What they return is made of your samples, and really does break its law. `check_laws` reports the first law in the table that your samples break. If they break none, it gives a counterexample exactly when a sample update takes a sample summary to where the identity fails.
- `check_laws` tries exactly the laws that the tree's answers rest on. Lawful functions pass on any samples, and others fail on some.

`stet prove -v` calls some of these claims weak, because it can't try laws about all values on sample trees. The proofs do refuse a method that skips its work.

`stet add` reports twelve guards and one call of `panic`. No tree that `new` made can fail those guards or reach that call, and that's proved.

### Relying on them
A claim in your program that relies on the package's is proved again for your types and functions. The claims start from three conditions, which `new` establishes and each method keeps, except that putting in the identity as an item ends the last:

| Condition | `new` gives it | It's needed for |
|-|-|-|
| `tree.is_well_formed()` | Always | The counts, that a search stays in its range, and that a call doesn't panic |
| `tree.is_valid()` | If `algebra.is_lawful()` | The answers, which are stated in terms of `tree.items()` and `tree.plain_fold(from, to)` |
| `tree.shows_emptiness()` | If also `algebra.shows_emptiness()`, and no item is the identity | That no update is applied to the identity |

demo/dike.stet shows how to rely on the answers. If your functions could panic, expect a claim about an answer to be refused. You can still rely on the size and on which ranges are refused, as demo/ledger.stet does, though that can take a few minutes to prove the first time. Your own claims can't name the helpers that the counts are of.

## What's only tested
A claim in your program can't rely on any of these.
- That the tree calls your functions only through those five helpers. test/counted.sh reads the code for other uses of them, and two tests count the calls that arrive.
- Other types, by comparing the tree with a plain array: lists of up to 40 words and hashes of up to 8,193 items under generated steps, and a million sums.
- That no update is applied to the identity of other algebras, such as a maximum whose identity is the lowest Int, or a summary that counts its items.
- Which items a rewrite puts in, and whether it reports a decline, if your function has effects. The tree stays valid even then, which demo/dike.stet proves for one such function.
- Which place a search finds, if its test has effects.
- That a replacement or a rewrite leaves a tree as fast on short ranges as it was.
- How long a preview takes, which demo/large.stet measures. Only its limit on calls is proved, and not one on its time or memory.
- Which counterexample of a law comes first, the numbers in an `InvalidRange` other than a preview's, and the wording of messages.
