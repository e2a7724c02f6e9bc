# nonempty
Sequences that always hold at least one element, so that the head, the maximum and a reduction always have an answer. Use one for the errors behind a rejection, or for a series that must have a range. The elements can be of any type, though [a few calls ask more of them](#where-it-differs-from-a-list). The package also has [verdicts](#verdicts), which check a whole form and report every problem at once.

Add it to a Stet program with `stet add PATH/TO/nonempty acme/nonempty`, using any scope in place of `acme`. It needs no grants.

```stet
import acme/nonempty { NonEmpty }

fn main() {
  scores = NonEmpty(3, [1, 2])  // A head, and any others.
  Console.print("{scores.head()} {scores.max()} {scores.reduce((a, b) => a + b)}")  // 3 3 6
  Console.print("{scores.map(n => n * 10).concat(NonEmpty(5)).sorted()}")  // [5, 10, 20, 30]

  // A filter may leave nothing, so it returns a List. Converting is the one place to handle that.
  if NonEmpty.from_list(scores.filter(n => n > 1)) is some(high) {
    Console.print("{high.min()}")  // 2
  }

  for group in scores.group_by(n => n % 2).items {
    Console.print("{group.key}: {group.members}")  // 1: [3, 1], and then 0: [2]
  }
}
```

demo/main.stet is a longer example, which validates a form and scales a chart.

## The calls
| To | Call | It returns |
|-|-|-|
| Make one | `NonEmpty(head)`, `NonEmpty(head, tail)` | a NonEmpty |
| Convert a list | `NonEmpty.from_list(list)` | a NonEmpty, or none if the list is empty |
| Convert back | `into_list()` | a List |
| Read it | `head()`, `last()` | an element |
| | `size()`, `get(index)`, `tail()` | an Int, an optional element, a slice |
| Find an extreme | `min()`, `min_by(key)`, `min_with(before)`, and the same for `max` | an element, which is the first of any that tie by key or comparison |
| Reduce from the left | `reduce(combine)`, or `into_reduced(combine)` if elements can't be copied | an element |
| Transform | `map(f)`, `flat_map(f)`, `reversed()` | a NonEmpty |
| Sort, stably | `sorted()`, `sorted_by(key)`, `sorted_with(before)` | a NonEmpty |
| Sort in place, into the same order | `sort()`, `sort_by(key)`, `sort_with(before)` | nothing |
| Concatenate | `concat(other)` | a NonEmpty |
| Grow in place | `push(item)`, `append(list)` | nothing |
| [Keep the first few](#keeping-just-the-first-few) | `trimmed_to(limit)` | a NonEmpty |
| Group | `group_by(key)` | a NonEmpty of `Group { key, members }`, whose members are a NonEmpty |
| Split into runs | `chunks_by(key)` | a NonEmpty of NonEmptys |
| Filter | `filter(keep)` | a List |

- **For anything else, use `items`,** which is the list itself, read-only: `for x in xs.items`, `xs.items[2]`, `xs.items.sum()`. A call that could empty it, such as `xs.items.pop()`, doesn't compile.
- **Elements can be changed in place,** as in `xs.head() = 5` or `xs.max_by(key).count += 1`.
- **A comparison `before(a, b)` has to be false for a tie,** so write it with `<` or `>`.
- **A function that you pass may fail or have effects.** It gets the calls that a list would make. At its first failure the call stops, and passes the failure on. A sort in place then leaves the sequence as it was.
- **A sequence compares, is logged and is saved as its list is,** apart from the differences below and under [Saving](#saving). JSON and the other formats refuse to read an empty one.
- **A group is saved as a pair of its key and its members,** as in `[[1,[3,1]],[0,[2]]]`. That goes for a text key too, where JSON would write a list's groups as an object. A group with no members is refused.
- **NaNs are treated as in a list.** `min` and `max` return a NaN if there is one, and `sort`, `sort_by`, `sorted` and `sorted_by` put them last. To get the range of a series with gaps, use `min_by(x => x)` and `max_by(x => x)`, which skip them. `<` isn't a valid comparison among NaNs, so with one, `sort_with` and `sorted_with` may leave even the other numbers out of order, and `min_with` and `max_with` may return it.
- **Costs are a list's,** since a sequence is one. Conversions take constant time. They, `concat`, `reversed`, `trimmed_to`, `sorted`, `sorted_by`, `sorted_with`, `chunks_by` and `into_reduced` use up their input, and copy it first only if you use it again or don't own it. Saving a tree that isn't frozen [is an exception](#saving).
- **To reduce many texts to one, append to the result so far:** `reduce((take a, b) => { a += b; a })`, or use `items.join("")`. With `a + b` or `"{a}{b}"`, each step copies all the text so far, so 400,000 short words take about 25 seconds and not 2 ms.

## Where it differs from a list
In each case, `xs.items` or `xs.into_list()` gives you the list's behavior.
- **`"{xs}"` writes the elements as a log does, which can lose text.** A text, a record or a case is cut off at 1,000 bytes. Quotes, backslashes and control characters are written like `\x22`. A Char, a float as large as 1e21 or a type's own text may be in double quotes.
- **A sequence prints only if its element would by itself,** which rules out optionals, byte lists and Urls. The same goes for a group's key. A failure that holds such a sequence still compiles, but is logged by its name alone, with none of its fields.
- **`chunks_by` moves each run into a sequence of its own,** where a list lends it. That takes one allocation for each run, but the memory that an element owns, such as a text's, isn't touched.
- **A sequence of borrows, such as Strs, can't be saved.** Nor can a group whose key is one, so have the key return a Text, as in `group_by(word => Text(word.first_bytes(1)))`.
- **Values that must be finished can't be reduced, trimmed or split into runs.** As in a list, they're sorted in place, by `sort_by` or `sort_with`.

## Saving
Stet sees inside a sequence as it does a list. So it refuses the same mistakes, such as encoding a Confidential value, and counts nothing more as saved. A schema shows a sequence as a list of its elements, and you can prove that your own comes back from JSON, as in `claim json.try_decode<NonEmpty<Int>>(json.encode(xs)) == xs`.

**To save a tree, in any format, put each of its sequences, groups and verdicts in a `Frozen`,** as in `replies: Frozen<NonEmpty<Post>>?`. The text and bytes are the same, and saving then costs about what it does with lists, in every kind of build. A format copies a sequence to save it, so without `Frozen`, a development or JavaScript build copies the tree again at each level: 100 levels of 1,000 replies take 375 MB, against 17 MB when they're frozen and 13 MB with lists. Optimized native and Wasm builds leave the copies out.

### Changing a saved element
With a list, giving a saved element a new field with a default, or a new case, just builds. With a sequence, a group or a verdict's problems, the build is refused with `old-bytes`, since Stet takes any change to the element as a change to this package's code. Vouch for that code, and commit saved/. The errors print the command, with your program's file and one or both of these words:
```sh
stet accept from_deps/acme_nonempty/nonempty.NonEmpty:same from_deps/acme_nonempty/nonempty.Group:same
```
That's safe when the package itself hasn't changed, and your change is one that a list allows (`stet doc SCHEMAS`). Your element is still checked afterwards, so a new field with no default, a changed default or a dropped case is refused even then. But don't vouch for a narrower key in a group, such as a u8 for an Int, which gets through.

### Moving from an earlier release
Everything that you saved is read as it was, and is written with the same text and bytes. There's nothing to run unless you recorded your saved types under the last release, which is the one with json_lines.stet. If you did, update the package, **change nothing else,** run this at your project's top, and commit saved/:
```sh
stet accept $(stet accept 2>&1 | grep -oE '[^ ]+(:same|nonempty\.Contents:lost)' | sort -u)
```
That gives one `stet accept` two kinds of word from its own errors. The `:same` words vouch for the package's types and for yours that hold them, so a harmful change that you made at the same time could get through. `Contents:lost` drops a name that the last release recorded, and loses no data. Don't use any other `:lost` that the errors offer. Back up a server's store first, since your older build won't open it afterwards.

The last release also let through what a list doesn't. If you saved JSON under it, keep that text readable like this:
- **If a record with no line is now refused under a `casing`,** give it a plain `is Json` before you run the command. Its names were saved as they're declared, so with a `casing` of its own they wouldn't be found.
- **If an `upgrade` is now refused because it "would never be called",** delete it and its `version` before you run the command. Your text was saved without versions, so if you added `is_saved`, even your newest records would be upgraded.

As with a list, changes to the elements of JSON that isn't marked as saved are no longer checked.

## Verdicts
A `Verdict<T, P>` is either `:passed(value)` or `:rejected(problems)`, where the problems are a `NonEmpty<P>` of a type that you choose. Write a check for each field, and combine them.

```stet
import acme/nonempty { NonEmpty, Verdict }

data Form { name: Text, age: Text }
data Person { name: Text, age: Int }

fn check_name(name: Str) -> Verdict<Text, Text> {
  if name.is_blank() { Verdict.reject("name is missing") } else { :passed(name) }
}

fn check_number(age: Str) -> Verdict<Int, Text> {
  if age.to_int() is some(years) { :passed(years) } else { Verdict.reject("age is not a number") }
}

fn check_adult(age: Int) -> Verdict<Int, Text> {
  if age >= 18 { :passed(age) } else { Verdict.reject("age is under 18") }
}

fn check_form(form: Form) -> Verdict<Person, Text> {
  Verdict.combine2(
    check_name(form.name),
    check_number(form.age).and_then(check_adult),  // This step needs the one before it to pass.
    (name, age) => Person { name, age },
  )
}

fn main() {
  match check_form(Form { name: "", age: "17" }) {
    :passed(person) => Console.print("Welcome, {person.name}.")
    :rejected(problems) => Console.print("{problems}")  // ["name is missing", "age is under 18"]
  }

  rows = NonEmpty(Form { name: "Ann", age: "30" }, [Form { name: "Bo", age: "x" }])
  people = rows.check_each((form, row) => check_form(form).map_problems(problem => (row, problem)))
  Console.print("{people}")  // rejected([(1, "age is not a number")])
}
```

| To | Call | It returns |
|-|-|-|
| Make one | `:passed(value)`, `Verdict.reject(problem)`, `:rejected(problems)` | a Verdict |
| | `Verdict.pass_unless(value, list)` | one that passes if the list of problems is empty |
| | `Verdict.attempt(() => …)` | one with the function's result, or its failure as the one problem |
| Combine fields | `Verdict.combine2(first, second, build)`, up to `combine6` | one with what `build` makes of the values, or else all the problems, in order |
| Take a further step | `map(f)`, `and_then(check)` | one with the step's result, or else the same problems |
| Check every element | `sequence.check_each((item, position) => …)` | one with a NonEmpty of the values, or else all the problems, in order |
| | `Verdict.check_each(list, (item, position) => …)` | the same, with a List of the values |
| Relabel the problems | `map_problems(f)` | a Verdict |
| [Keep the first few problems](#keeping-just-the-first-few) | `trimmed_to(limit)` | a Verdict, and the number of problems that were left out |
| Get the value | `into_value()` | the value, or it fails with `Rejection { problems }` |

- **For more than six fields, combine them in parts,** and then combine those. Problems are never nested, and equal ones are all kept.
- **Only `attempt` turns a failure into a problem.** If a function that you pass to any other call fails, the call stops and passes the failure on.
- **In a loop, give the running verdict first:** `running = Verdict.combine2(running, next, …)`. In a local variable, that takes time in step with the number of problems, but [in a field it may not](#a-running-verdict-in-a-field). The other way round, each rejection moves all the problems so far, so 100,000 of them take over a second and not 1 ms.
- **Values and problems needn't be copyable.** The calls use up a verdict and hand its value or problems to your function, and copy them only if you use that verdict again. They can't be values that must be finished, and `into_value` needs problems that aren't borrows, so Texts and not Strs.
- **Verdicts compare with `==`, and print within [a sequence's limits](#where-it-differs-from-a-list),** which apply to the value too. So one whose value is an optional or `()` doesn't print. A `Rejection` is logged with all its problems if they print, as texts and `data` records do, and otherwise by its name alone.
- **They're saved as JSON and as bytes.** In JSON that's `{"passed":4}` or `{"rejected":["a","b"]}`. A rejection with no problems is refused.

### A running verdict in a field
`@total = Verdict.combine2(@total, row, sum)` is slow if `sum` can fail. The field has to survive that failure, so development and JavaScript builds copy all its problems for every row, and 100,000 rows take over half a minute. The same goes for any verdict that outlives a failure, such as an `edit` parameter. Stet warns of it with `repeated-copy`. Add to a rejection in place instead:

```stet
import acme/nonempty { Verdict }

data Overflow {}
data Report { total: Verdict<Int, Int> = :passed(0) }

fn sum(a: Int, b: Int) -> Int { a.checked_add(b) else fail Overflow {} }

fn Report.add(edit self, take row: Verdict<Int, Int>) {
  if edit @total is :rejected(problems) {
    if take row is :rejected(more) { problems.append(more.into_list()) }
  } else {
    // This only copies the sum so far, which is kept if adding to it fails.
    @total = Verdict.combine2(copy @total, row, sum)
  }
}

fn main() {
  var report = Report {}
  for row in 1..=7 { report.add(if row % 3 == 0 { Verdict.reject(row) } else { :passed(row) }) }
  Console.print("{report.total}")  // rejected([3, 6])
}
```

## Keeping just the first few
`trimmed_to(limit)` keeps a sequence's first elements, or a verdict's first problems, in their order. The limit is any Int, and one beyond what's there keeps everything.

```stet
import acme/nonempty { NonEmpty, Verdict }

fn check_age(age: Int, row: Int) -> Verdict<Int, Text> {
  if age >= 18 { :passed(age) } else { Verdict.reject("row {row}: age is under 18") }
}

fn main() {
  Console.print("{NonEmpty(4, [-3, 9, 17, 12]).trimmed_to(3).max()}")  // 9

  series = NonEmpty(1.0, [0.0 / 0.0, 9.0, 2.0])  // The NaN is a gap.
  Console.print("{series.sorted_by(x => -x).trimmed_to(2)}")  // [9, 2]

  (shown, left_out) = NonEmpty(7, [30, 12, 9, 15]).check_each(check_age).trimmed_to(2)
  if shown is :rejected(problems) {
    for problem in problems.items { Console.print(problem) }  // Rows 0 and 2.
    if left_out > 0 { Console.print("and {left_out.with_commas()} more") }  // and 2 more
  }
}
```

- **For the top few of a series, sort by `-x`,** which puts its gaps last. So you only get a gap if there are too few numbers. Don't use `sorted_with((a, b) => a > b)`, which a NaN can make lose the largest. Keep that for what has no NaNs, such as texts, or Ints that may be too low to negate.
- **A limit of 0 or less keeps one,** since a sequence is never empty and a rejection always has a problem. The number left out counts the rest. If you may have no room even for one, test for that before you show it.
- **A verdict that passed keeps its whole value,** and has 0 left out.
- **A trimmed sequence or rejection keeps the room that the original had,** as a list does after `truncate`. So the first five of 200 series of 500,000 numbers hold 780 MB, where copies of those five take 4 MB.
- **Trimming uses up the original, and copies all of it first if it can't.** That's if you use it again, or only read it, as with a parameter that doesn't say `take`. There may be no warning, even for a million texts.

To get a small sequence with neither cost, copy just the elements that you want. If you only need to read them, `xs.items.first_items(5)` copies nothing.

```stet
import acme/nonempty { NonEmpty }

fn first_five<T: Copy>(xs: NonEmpty<T>) -> NonEmpty<T> {
  NonEmpty<T>.new(xs.head(), xs.tail().first_items(4))
}

fn main() {
  Console.print("{first_five(NonEmpty(0, [1, 2, 3, 4, 5, 6]))}")  // [0, 1, 2, 3, 4]
}
```

## What's proved
Each list links to a file of proofs. To find a line's proof, look there for the heading that's in bold here.

For sequences ([proved/sequences.stet](proved/sequences.stet)):
- **Never empty.** No call makes an empty sequence or an empty group. No call, on a sequence or a verdict, panics or runs forever, unless a function that you passed does or memory runs out.
- **Converting.** `from_list` refuses only the empty list, and converting back gives the same elements in the same order.
- **Agreeing with a list.** `head`, `last`, `get`, `tail`, `size`, `min`, `max`, `min_by`, `max_by`, `map`, `flat_map`, `filter`, `reversed`, `push`, `append`, `concat` and `chunks_by` give what a list would.
- **Extremes by a comparison.** Given a valid comparison, `min_with` returns a smallest element and `max_with` a largest, and it's the first of any that tie.
- **Concatenating.** It doesn't matter how you bracket a concatenation.
- **Reducing.** `reduce` and `into_reduced` combine the elements from the left.
- **Trimming.** You get the first elements in order, up to the limit, or just the head if the limit is 0 or less.
- **Sorting.** A sort keeps every element. Given a valid comparison and no NaNs, it puts them in order, and keeps ties as they were.
- **A sort that fails.** A sort in place never loses or repeats an element, even if your function fails. When `sort_by` fails, nothing has moved.
- **Groups.** `group_by` has one group for each key that occurs, which holds just the elements with that key, in their order. The groups are in the order in which their keys first appear.
- **Runs.** The runs from `chunks_by` hold every element, in order.

For verdicts ([proved/verdicts.stet](proved/verdicts.stet)):
- **Combining.** Combining fields or checking every element passes just when every part did, and then has their values, or what your function builds from them. Otherwise it has every part's problems, each once and in order. It doesn't matter how three fields are bracketed.
- **Further steps.** `map` and `and_then` give your function's result for a value, and keep a rejection's problems. `map_problems` transforms each problem in order, and keeps a value.
- **Trimming.** A rejection stays one, with its first problems in order, up to the limit, or just the first if the limit is 0 or less. Those kept and the number left out add up to the problems that there were. A verdict that passed is unchanged, with 0 left out.
- **Making and unwrapping.** `reject`, `pass_unless`, `attempt` and `into_value` keep the value, or else every problem, in order.

For saving and loading ([proved/saving.stet](proved/saving.stet)):
- **Any format.** A sequence hands a format, such as JSON, all its elements in order, and a group hands it its key too. Each keeps all that the format reads back, and refuses it only if there are no elements.
- **Sequences.** A sequence of Ints comes back equal from JSON and from bytes.
- **Groups.** Groups of Ints or of texts come back equal from bytes.
- **Verdicts.** A verdict on an Int or an optional Int, with texts as its problems, comes back equal from JSON and from bytes.

For memory, with Ints as the elements ([proved/memory.stet](proved/memory.stet)):
- **Reading.** Reading an element, finding an extreme and `reduce` allocate nothing.
- **Using up.** Converting, `into_reduced`, `reversed` and trimming allocate nothing, provided that you own the original and don't use it again.

Those two rules are checked in this package's own build, with simple functions, and not in your program or in JavaScript. They say nothing about time.

All the proofs rely on what Stet claims of its own lists, Maps and formats, and they have two more limits ([proved/coverage.stet](proved/coverage.stet)):
- **Types.** The rules for sequences are proved for Int elements and keys, and most of them for texts and floats too. Count on Ints alone for `head`, `last`, `get`, the extremes by key or comparison, bracketing a concatenation, ties in a sort by key, and a sort whose function fails. `group_by` isn't proved for floats. The rules for verdicts are proved for Int values, with texts as the problems.
- **Your functions.** What a call returns is proved for any function that has no effects and doesn't fail. The rules for a sort in place and for `attempt` also cover one that fails.

## What's checked as your program is built or runs
- The compiler refuses code outside the package that could empty `items`, or make a rejection with no problem. test/never_empty.sh tries the ways to do that, from another project.
- A call that uses up a sequence or a verdict accepts elements, values and problems that can't be copied, so the compiler wouldn't let it copy one.
- That a sequence has an element, and so that a rejection has a problem, is part of its type. Wherever your build can't prove that for your own types and functions, it's checked at run time.

## What's only tested
- Other element types: records, optionals, borrows, and values that can't be copied or must be finished.
- Where a sort puts NaNs.
- Which calls a function gets when it has effects or fails, and what's returned then. tests/callbacks.tests and tests/sorting.tests compare each operation that takes a function with a list's, and have it fail at each call in turn. That includes that nothing has moved when `sort_with` fails. For verdicts, tests/verdicts.tests checks that a check is called once for each element, that no step is called after a rejection, and that a failure is passed on.
- Comparing, printing, logging, changing an element in place, and saving as JSON or bytes, apart from what's proved above. No other format is tried. test/public_types.sh checks that another project can print and save each public type, and that a store whose rows hold them builds.
- That Stet sees inside a sequence. test/json_refusals.sh tries six uses of JSON on six kinds of element, and expects the errors and saved types that lists get. test/json_programs.sh builds, releases and proves some such programs, and tests/saving.tests checks the shape that a schema is made from.
- Time. On a million elements, test/large.stet allows each operation on a sequence four times as long as a list takes for the same job. The elements are nearly always Ints, and for `chunks_by` the list's runs are copied too. It also allows `chunks_by`, `concat`, `reversed`, `sorted_by` and `sorted_with` four times as long on rows of 5,000 bytes as on rows of 50. It allows `check_each`, `map_problems`, `combine2` in a loop and a verdict's `trimmed_to` four times as long as doing the job by hand. It allows half a second to reject every other one of a million numbers, or to reject every third and keep the first 20.
- The cost of saving a frozen tree, as JSON and as bytes. tests/frozen_trees.tests allows one of any shape to allocate what lists do, and two copies of the tree. test/frozen_tree_memory.sh allows one of up to 100,000 posts twice the memory of lists, in a development build and in Node.
- Changes to a saved element. test/changed_element.sh takes the step above from this page, and checks that old data then loads, and that a harmful change is still refused.
- Moving from the last release. test/earlier_release.sh takes that step from this page too, and checks the same for data and saved types that the last release wrote.
- This page's advice. test/readme_advice.sh takes the code from here, and tries the top two on series with gaps. It allows a running verdict in a field a second for 300,000 rows, and the first five of 200 long series 50 MB.
