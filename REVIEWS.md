# Reviews

## 2027-01-07, at 6c11f40
**No bug found.**

### What I tried
All of it was from a separate project that imports the package.
- Every method against a plain array, in random order, on each size from 0 to 299 and beside the sizes where the tree gains a level, up to 4,194,305. The eight algebras had optional and doubly optional values (with `none` as a real update), Bools, an update with no fields, texts, hashes that don't commute, exact floats and functions with bound arguments. Most had many ties, or the identity as an item.
- Ranges from the lowest Int to the highest, on 0, 1 and 40 items. Each was accepted or refused as the README says.
- 700,000 searches whose test answers at random. None panicked, left its range or passed the limit on calls of its test.
- Times on 1,000 and 2 million items, also with texts, a frozen tree and a function that holds a large table. No short call copies the tree: the slowest took 15 µs. Summaries of 32 KB work too.
- The README's three samples, and the checkers on no samples and on broken laws.

### Known gaps, for the owner to decide
README.md or NOTES.md names each of these, so I don't count them as bugs. The worst is first.
1. **With floats, a composed update that overflows gives a wrong answer and no panic.** Take sums of F64s, with updates that multiply. Double all of 100 zeros 1,024 times. An array holds zeros, but `get(5)` and `fold(1, 99)` give NaN, while `fold(0, 100)` gives 0. `check_laws([0.0, 1.0, 3.0], [2.0, 0.5])` passes. The README's warning only shows an Int, which panics.
2. **Small updates add up until `compose` panics.** Take a peak of Ints, with a u8 as the load to add. Adding 1 to all of 365 days panics the 256th time, though each load fits easily. On 31 days, 300 such updates work, so a small trial doesn't show it.
3. **With floats, a preview can differ from the real update in its last digits.** Take 1,000 rows of height 20.1. A preview of growing 100..200 by 0.1 gives a total of 20109.999999999996, and making that update gives 20110. So a preview that just fits under a limit may not fit once it's made.
4. **A test that doesn't stay true can miss without warning.** On the sums 5, -5, 0, a search for a total over 3 gives 0 in 0..2, but none in 0..3. `check_search_test` does catch it on the samples 5 and -5.
5. **A rewrite that's declined at once still pays for its whole range.** On a million items, it takes 1.7 ms.

### What's called proved
The claims say what the README's rules do, apart from these, which README.md now states.
- The proofs take your functions to have no effects. The README said so only of a rewrite's items, and called a search's rules proved "for any functions at all". For a test with effects, the package only tests them, though my importer could prove that such a search stays in its range. That a rewrite with effects keeps the tree valid is proved for one function, in demo/dike.stet.
- Every rule about calls of your functions is proved of the five helpers, and not just the counts.
- Floats that round aren't lawful, so no proof about an answer covers them.
- No claim or test checks that a refused `fold` or `update` calls none of your functions (rule 4 of NOTES.md). It's true today. But in a scratch copy I put a call before each one's range check, and its claims were still proved. The other methods that refuse a range do claim it.

## 2027-01-07, at 7f54e5e
**No bug found.** This review looks where the one above didn't, and doesn't check again what's called proved.

### What I tried
All of it was from a separate project that imports the package.
- Every method against a plain array, in 540,000 random steps on up to 8,193 items. The six algebras had Maps, frozen Sets, Boxes, byte arrays, i128s, Durations and a recursive update. The searches' tests and the rewrites' functions had effects. Copies of the tree were kept along the way and swapped back in, and none disturbed another.
- A shorter run of that as a `--dev` build, as JavaScript and as Wasm. All were right. Repeating it natively 40 times took no more memory than doing it once.
- Functions that panic on a value that they shouldn't get. `combine` only ever got neighboring runs, in order. With seats limited to 0..10, and updates that went right to those limits, no summary left that range in 500,000 steps.
- A tree in a Map, a List, an optional and a shared type, and calls whose arguments or test read the same tree. On a million items, none copies it. The compiler refuses a search's test that edits the tree, a rewrite's function that so much as reads it, and either one if it can fail.
- Summaries of up to 1 MB, or 512 KB in a task and 128 KB in Wasm. None ran out of stack.
- `stet release` of a program that uses the package, and slow/overflow.sh. Both pass.

### More known gaps, for the owner to decide
README.md touches on each of these, so I don't count them as bugs. The worst is first.
1. **The checker can pass a common mistake, on the README's own samples.** Take the README's first example, with 0 as the identity in place of the lowest Int. `check_laws([0, 3, 8], [-2, 5])` passes, though one of those updates takes one of those summaries to -2, where the identity fails. Add -2 to all of 365 zeros. Then `fold(1, 5)` gives -2, but `fold(0, 5)` and `fold(0, 365)` give 0. A negative summary among the samples does catch it.
2. **If composed updates grow, the time is quadratic in the number of updates.** Take a peak of Ints, with a list of steps as the update, and a `compose` that joins two lists. It passes the checker, and the answers are right. But adding 1 to all of 365 days takes 0.09 s for 10,000 updates, 12 s for 100,000 and 64 s for 200,000, which an array does in 0.02 s. The limits on calls still hold. The README says that any number of updates may be composed, but only warns of overflow.
3. **The checker can panic where it might have reported.** With the README's first example, `check_laws([0, 3, Int.min_value()], [-2, 5])` overflows in `plus`. So a user who adds the identity to the samples gets a panic, from functions that work in a tree.
4. **One update of 33 items slows short calls for good.** On 3,650 days, 3 million rounds of a short update, a fold and a search take 0.36 s, and 0.81 s after one `update(0, 33, 1)`.
