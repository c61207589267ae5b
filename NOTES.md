# Notes

## Open questions about the spec
- The spec doesn't say which way a search runs. Both are offered: from the start of a range, and from its end.
- The spec doesn't say whether an empty range is invalid. Here it's valid.
- The spec doesn't say what happens if a user's function overflows on a value that only the tree makes, such as many updates composed into one. Here its panic reaches the caller, even where a plain array would have had an answer. The alternative is a `compose` that may refuse, which would give up the logarithmic limit for those updates.

## Rules that must always hold
1. If my functions obey the laws, I get the same answers as I would from a plain array, element by element.
2. The tree needs no law that the spec doesn't list. Nothing has to commute, and I don't need an update that does nothing.
3. A search gives me the first place where my test turns true, and finds nothing only if there is none.
4. An invalid range is refused and changes nothing, and a valid one is never refused.
5. An update, a fold or a search calls my functions only logarithmically many times.
6. If my samples break a law, the checker tells me, and what it shows me really does break that law.

## Other rules that a user would notice
- A search never tries its test on an empty fold. So a test that's always true finds the nearest item of the range, and a search of an empty range finds nothing.
- A search may try its test on folds that go past its answer, though never past its range. If the test doesn't stay true, the answer is none or some index of the range.
- A sequence may have no items. Its only valid range is 0..0.
- `check_laws` tries identity, associativity, distribution and composition in that order, and returns the first counterexample. It doesn't add the identity to the samples.
