# Reviews

## 2027-01-06: the whole package, after trimming was added
**No bug was found.**

Everything was tried from another project that had added the package:
- README.md's three examples, which print what they say.
- 1,500 random sequences of up to 20,000 records with many ties, in an optimized build, against answers worked out from plain lists: sorts, extremes, groups, runs, checking every element, and trimming to limits on both sides of the size. The functions included ones that answer at random, fail partway, return NaNs or borrow from the element.
- Saving and loading: bytes that are cut short or damaged, JSON with repeated, missing or extra members, bytes as elements, optionals, NaNs, verdicts inside verdicts, and trees up to 299 deep. Nothing gave an empty sequence, group or rejection.
- More ways to empty a sequence, by patterns, `take` and its stand-in. None compiles.
- Borrowed, ranged, uncopyable and must-finish elements, constants, and a program that must not panic and passes functions that have effects and fail.
- Time on a million Ints and a million texts. Each call took under half a second. Of those set against a list's, only `chunks_by` with a million runs (10 times as long, as README.md explains) and printing (3 times) took over about twice as long.

### For the owner to decide
None of these breaks a rule, but each could hurt a user.
1. **A trimmed sequence keeps the original's memory.** Keeping the first five of each of 200 series of a million Ints holds 1.5 GB, where copies of those five take 13 MB. A list's `truncate` does the same, and README.md compares trimming to that, but doesn't mention memory. Should trimming give the memory back, or README.md warn of it?
2. **Trimming a sequence that a function only reads copies all of it.** `fn top(xs: NonEmpty<Text>) -> NonEmpty<Text> { xs.trimmed_to(5) }` takes 35 ms on a million texts, where copying the first five takes 0.002 ms, and the compiler gives no warning. README.md says that the copy is made "if you use that again", which a reader may not take to cover a parameter without `take`. Should it say so?
3. **README.md's way to get the top few goes wrong on a series with a gap.** For 1, NaN, 9, 2, `sorted_with((a, b) => a > b).trimmed_to(2)` gives `[1, NaN]`. A list sorts the same way, and README.md warns of NaNs in another section. `sorted_by(x => -x).trimmed_to(2)` gives `[9, 2]`. Should the example use that?
4. **A limit of 0 or less keeps one.** A rejection with "a", "b", "c", trimmed to 0, has "a" and 2 left out, so a program with no lines left shows one too many. This is the open question in NOTES.md.

These gaps were seen to be as README.md says, and the owner has already settled them: printing cuts a record off at 1,000 bytes, a rejection whose problems are optionals is logged by its name alone, and a loop that gives the running verdict second takes 1.7 s for 100,000 problems. Reducing texts with `a + b` is as slow as README.md warns (1.2 s for 100,000 words), as it would be in a loop over a list.

## 2027-01-06: other builds, saved data that changes, and calls that overlap
**One bug was found.**

This review looked where the one above didn't. The package's tests pass as JavaScript, as Wasm and optimized (130 of the 132 can run there), and test/large.stet passes as JavaScript. The rest was tried from another project that had added the package:
- Saving trees, timed against lists in each kind of build.
- Loading a record's old version from a sequence, a group, a verdict and a rejection, in JSON and bytes. Each is upgraded as in a list. Strict JSON, the paths in its errors, and the package's types as saved Map keys and Set items are right too.
- Calls that read the sequence that they change, such as `xs.push(xs.head())` and `xs = xs.concat(xs.reversed())`, tasks that read one sequence at once, and a key that panics. Development, optimized and JavaScript builds agree.
- Printing text that isn't ASCII, Decimals, Maps, and the package's types inside each other, which is as README.md says.
- Loops that keep a sequence or a verdict in a field, a Map or a closure, and grouping and sorting by large keys.

A store's rows and SQL rows that hold these types compile, but weren't run. Nothing was tried in a browser.

### Bug: saving a tree of sequences runs out of memory in JavaScript, where lists don't
**Input.** Run this with `stet run FILE --release --js`:
```stet
import json { Json }
import acme/nonempty { NonEmpty }

data Post is Json { text: Text, replies: NonEmpty<Post>? = none }

fn main() {
  var post = Post { text: "last" }
  for _ in 0..100 {
    others = List.filled_by(20_000, i => Post { text: "reply number {i}" })
    post = Post { text: "reply", replies: NonEmpty(post, others) }
  }

  Console.print("{json.encode_deep(post).size}")
}
```
**The right answer** is 58891915, at about a list's cost. SPEC.md asks for "comparable cost", rule 4 in NOTES.md says the same, and README.md says "Costs are a list's" and lists no such difference. With `List<Post>?` for the replies, JavaScript saves it in 2 s and 790 MB.

**What it did.** Node aborted at 4.2 GB, with "JavaScript heap out of memory". So did a `--lib js` build. Time and memory grow with the tree's size times its depth, so smaller trees suffer too, and so do development builds:

| Levels × replies | JSON | Build | Sequences | Lists |
|-|-|-|-|-|
| 20 × 5,000 | 3 MB | JavaScript | 120 ms, 145 MB | 52 ms, 88 MB |
| 100 × 1,000 | 3 MB | JavaScript | 420 ms, 338 MB | 53 ms, 89 MB |
| 100 × 1,000 | 3 MB | development | 240 ms, 366 MB | 6 ms, 13 MB |
| 100 × 10,000 | 29 MB | development | 2.9 s, 4.3 GB | 52 ms, 114 MB |

Saving as bytes grows in the same way. A tree of groups is worse: 500,000 texts under 40 levels take 5.9 s and 3.2 GB in JavaScript, against 0.4 s and 253 MB with lists. Optimized native and Wasm builds cost what lists do.

### For the owner to decide
None of these gives a wrong answer, but each could hurt a user, and README.md doesn't mention them.
1. **A harmless change to a saved element's type stops the user's build.** Run `stet accept` on `data Saved is Bytes { items: NonEmpty<Item> }`, and then give Item a field with a default, or a new case. The build fails with `old-bytes`: "The code that reads or writes `NonEmpty` has changed". With a List or a Deque it passes. Saved JSON, a group's members and a verdict's problems are refused too. The old data does load, but at each such change the user has to vouch for this package's code, by the `stet accept … NonEmpty:same` that the error prints. That doesn't hide a harmful change, such as a narrower field. Should this be mended, or listed as a difference from a list?
2. **A loop can take minutes even with the running verdict first.** That happens if the verdict is in a field and the function that builds can fail, as in `@total = Verdict.combine2(@total, check(age), sum)` where `sum` fails on overflow. With every third row rejected, 100,000 rows take 39 s in a development build, and 300,000 take 100 s in JavaScript. A local `var` takes 6 ms and 58 ms, and an optimized native build is fast either way. The compiler does warn (`repeated-copy`), but its fix is to edit in place, and no call combines verdicts in place. Should README.md's advice on loops name this case?
3. **A user's tests can't have sequences or rejections generated.** `test "…" (xs: NonEmpty<Int>)` isn't run, and a `Verdict<Int, Int>` parameter is never rejected, so such a test covers passed verdicts alone. `stet test` says so in both cases. Should README.md say to take a head and a list instead?
4. **An `export fn` can't take or return a sequence or a verdict,** or a `data` record that holds one (`not-exportable`). That keeps another language from making an empty one. Should README.md list it as a difference from a list?
