# Reviews

## 2027-01-06: the whole package, after trimming was added
**No bug was found.**

Everything was tried from another project that had added the package:
- README.md's three examples, which print what they say.
- 1,500 random sequences of up to 20,000 records with many ties, in an optimized build, against answers worked out from plain lists: sorts, extremes, groups, runs, checking every element, and trimming to limits on both sides of the size. The functions included ones that answer at random, fail partway, return NaNs or borrow from the element.
- Saving and loading: bytes that are cut short or damaged, JSON with repeated, missing or extra members, bytes as elements, optionals, NaNs, verdicts inside verdicts, and trees up to 299 deep. Nothing gave an empty sequence, group or rejection.
- More ways to empty a sequence, by patterns, `take` and its stand-in. None compiles.
- Borrowed, ranged, uncopyable and must-finish elements, constants, and a program that must not panic and passes functions that have effects and fail.
- Time on a million Ints and a million texts. Each call took under half a second. Of those set against a list's, only `chunks_by` with a million runs (10 times as long, as README.md explains) and printing (3 times) took over about twice as long.

### For the owner to decide
None of these breaks a rule, but each could hurt a user.
1. **A trimmed sequence keeps the original's memory.** Keeping the first five of each of 200 series of a million Ints holds 1.5 GB, where copies of those five take 13 MB. A list's `truncate` does the same, and README.md compares trimming to that, but doesn't mention memory. Should trimming give the memory back, or README.md warn of it?
2. **Trimming a sequence that a function only reads copies all of it.** `fn top(xs: NonEmpty<Text>) -> NonEmpty<Text> { xs.trimmed_to(5) }` takes 35 ms on a million texts, where copying the first five takes 0.002 ms, and the compiler gives no warning. README.md says that the copy is made "if you use that again", which a reader may not take to cover a parameter without `take`. Should it say so?
3. **README.md's way to get the top few goes wrong on a series with a gap.** For 1, NaN, 9, 2, `sorted_with((a, b) => a > b).trimmed_to(2)` gives `[1, NaN]`. A list sorts the same way, and README.md warns of NaNs in another section. `sorted_by(x => -x).trimmed_to(2)` gives `[9, 2]`. Should the example use that?
4. **A limit of 0 or less keeps one.** A rejection with "a", "b", "c", trimmed to 0, has "a" and 2 left out, so a program with no lines left shows one too many. This is the open question in NOTES.md.

These gaps were seen to be as README.md says, and the owner has already settled them: printing cuts a record off at 1,000 bytes, a rejection whose problems are optionals is logged by its name alone, and a loop that gives the running verdict second takes 1.7 s for 100,000 problems. Reducing texts with `a + b` is as slow as README.md warns (1.2 s for 100,000 words), as it would be in a loop over a list.
