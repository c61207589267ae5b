# Notes

## Open questions about the spec
None.

## Rules that must always hold
1. If my functions obey the laws, I get the same answers as I would from a plain array, element by element. So a search finds the first place where my test turns true, and finds nothing only if there is none. A preview gives what making the update and then folding would. An item that I put in is exactly what I get back: no earlier update touches it, every later one that covers it does, and no item outside the range changes.
2. The tree needs no law that the spec doesn't list. Nothing has to commute, and I don't need an update that does nothing.
3. An invalid range is refused before any function of mine is called, and changes nothing. A valid one is never refused, and an empty one is valid. If both of a preview's ranges are invalid, the refusal gives the range to update.
4. An update, a fold, a preview or a search calls my functions only logarithmically many times, and a preview's time and memory are logarithmic too. A read, a replacement or a rewrite may also call my algebra four times for each item of its range, and its time and memory go by the range.
5. A rewrite changes its whole range or nothing. It calls my function once for each position, from left to right, and never again once it declines.
6. A preview changes nothing, not even how fast the tree is.
7. The tree never applies an update to an identity of its own. The items that I put in later count as mine.
8. If my samples break a law, or a sample update takes a sample summary to where the identity fails, the checker tells me. What it shows me is made of my samples, and really does break that law. Lawful functions pass on any samples.

## Other rules that a user would notice
- A test that's always true finds the nearest item of the range, and a search of an empty range finds nothing.
- A search may try its test on folds that go past its answer, though never past its range.
- A preview checks both of its ranges, even if one is empty or they don't overlap.
- A sequence may have no items. Its only valid range is 0..0.
- When `check_laws` tries the identity on updated samples, it takes the updates in order, for each one the summaries in order, and the left side before the right. It never adds the identity to the samples.
