# nonempty
This Stet package has sequences that always hold at least one element, so the head, the maximum and a reduction always have an answer. Use one for the errors behind a rejection, or for a series that must have a range. The package also has verdicts, which check a whole form and report every problem at once.

Everyday use comes first here, and then [what's proved](#whats-proved). You'll only need the rest if you have [large data](#working-with-large-data) or [change what you've saved](#changing-what-youve-saved).

## Getting started
Run `stet add PATH/TO/nonempty acme/nonempty` in your project. You can use any scope in place of `acme`, and the package needs no grants. Then save this program as main.stet, and run it with `stet run main.stet`.

```stet
import acme/nonempty { NonEmpty }

fn main() {
  scores = NonEmpty(3, [1, 2])  // A head, and any others.
  Console.print("{scores.head()} {scores.max()} {scores.reduce((a, b) => a + b)}")  // Prints: 3 3 6
  Console.print("{scores.map(n => n * 10).concat(NonEmpty(5)).sorted()}")  // Prints: [5, 10, 20, 30]

  // A filter may leave nothing, so it returns a List. Converting is the one place to handle that.
  if NonEmpty.from_list(scores.filter(n => n > 1)) is some(high) {
    Console.print("{high.min()}")  // Prints: 2
  }

  for group in scores.group_by(n => n % 2).items {
    Console.print("{group.key} has {group.members}")
    // Prints: 1 has [3, 1]
    // Prints: 0 has [2]
  }
}
```

[demo/main.stet](demo/main.stet) is a longer example, which validates a form and scales a chart.

## Sequences
A `NonEmpty<T>` is a list that can't be empty, and its elements can be of any type. Its calls give what a list's would, at about the same cost.

| To | Call | It returns |
|-|-|-|
| Make one | `NonEmpty(head)`, `NonEmpty(head, tail)` | a NonEmpty |
| Convert a list | `NonEmpty.from_list(list)` | a NonEmpty, or none if the list is empty |
| Convert back | `into_list()` | a List |
| Read it | `head()`, `last()` | an element |
| | `size()`, `get(index)`, `tail()` | an Int, an optional element, a slice |
| Find an extreme | `min()`, `min_by(key)`, `min_with(before)`, and the same for `max` | an element, which is the first of any that tie by key or comparison |
| Reduce from the left | `reduce(combine)`, or `into_reduced(combine)` if elements can't be copied | an element |
| Transform | `map(f)`, `flat_map(f)`, `reversed()` | a NonEmpty |
| Sort, stably | `sorted()`, `sorted_by(key)`, `sorted_with(before)` | a NonEmpty |
| Sort in place, into the same order | `sort()`, `sort_by(key)`, `sort_with(before)` | nothing |
| Concatenate | `concat(other)` | a NonEmpty |
| Grow in place | `push(item)`, `append(list)` | nothing |
| [Keep the first few](#keeping-just-the-first-few) | `trimmed_to(limit)` | a NonEmpty |
| Group | `group_by(key)` | a NonEmpty of `Group { key, members }`, whose members are a NonEmpty |
| Split into runs | `chunks_by(key)` | a NonEmpty of NonEmptys |
| Filter | `filter(keep)` | a List |

- **For anything else, use `items`,** which is the list itself and is read-only, as in `for x in xs.items`, `xs.items[2]` or `xs.items.sum()`.
- **Elements can be changed in place,** as in `xs.head() = 5` or `xs.max_by(key).count += 1`.
- **Some calls use up their input.** They are the conversions, which take constant time, and `concat`, `reversed`, `trimmed_to`, `sorted`, `sorted_by`, `sorted_with`, `chunks_by` and `into_reduced`. If you use the input again, or only read it, as with a parameter that doesn't say `take`, all of it is copied first. There may be no warning of that.
- **A function that you pass may fail or have effects.** It gets the calls that a list would make. At its first failure the call stops, and passes the failure on. A sort in place then leaves the sequence as it was.
- **A comparison `before(a, b)` has to be false for a tie,** so write it with `<` or `>`.
- **NaNs are treated as in a list.** `min` and `max` return a NaN if there is one, so for the range of a series with gaps, use `min_by(x => x)` and `max_by(x => x)`, which skip them. `sort`, `sort_by`, `sorted` and `sorted_by` put them last. With a NaN, `<` and `>` aren't valid comparisons, so `sort_with` and `sorted_with` may leave even the other numbers out of order, and `min_with` and `max_with` may return the NaN.

## Verdicts
A `Verdict<T, P>` is either `:passed(value)` or `:rejected(problems)`, where the problems are a `NonEmpty<P>` of a type that you choose. Write a check for each field, and combine them.

```stet
import acme/nonempty { NonEmpty, Verdict }

data Form { name: Text, age: Text }
data Person { name: Text, age: Int }

fn check_name(name: Str) -> Verdict<Text, Text> {
  if name.is_blank() { Verdict.reject("name is missing") } else { :passed(name) }
}

fn check_number(age: Str) -> Verdict<Int, Text> {
  if age.to_int() is some(years) { :passed(years) } else { Verdict.reject("age is not a number") }
}

fn check_adult(age: Int) -> Verdict<Int, Text> {
  if age >= 18 { :passed(age) } else { Verdict.reject("age is under 18") }
}

fn check_form(form: Form) -> Verdict<Person, Text> {
  Verdict.combine2(
    check_name(form.name),
    check_number(form.age).and_then(check_adult),  // This step needs the one before it to pass.
    (name, age) => Person { name, age },
  )
}

fn main() {
  match check_form(Form { name: "", age: "17" }) {
    :passed(person) => Console.print("Welcome, {person.name}.")
    :rejected(problems) => Console.print("{problems}")  // Prints: ["name is missing", "age is under 18"]
  }

  rows = NonEmpty(Form { name: "Ann", age: "30" }, [Form { name: "Bo", age: "x" }])
  people = rows.check_each((form, row) => check_form(form).map_problems(problem => (row, problem)))
  Console.print("{people}")  // Prints: rejected([(1, "age is not a number")])
}
```

| To | Call | It returns |
|-|-|-|
| Make one | `:passed(value)`, `Verdict.reject(problem)`, `:rejected(problems)` | a Verdict |
| | `Verdict.pass_unless(value, list)` | one that passes if the list of problems is empty |
| | `Verdict.attempt(() => …)` | one with the function's result, or its failure as the one problem |
| Combine fields | `Verdict.combine2(first, second, build)`, up to `combine6` | one with what `build` makes of the values, or else all the problems, in order |
| Take a further step | `map(f)`, `and_then(check)` | one with the step's result, or else the same problems |
| Check every element | `sequence.check_each((item, position) => …)` | one with a NonEmpty of the values, or else all the problems, in order |
| | `Verdict.check_each(list, (item, position) => …)` | the same, with a List of the values |
| Relabel the problems | `map_problems(f)` | a Verdict |
| [Keep the first few problems](#keeping-just-the-first-few) | `trimmed_to(limit)` | a Verdict, and the number of problems that were left out |
| Get the value | `into_value()` | the value, or it fails with `Rejection { problems }` |

- **For more than six fields, combine them in parts,** and then combine those. Problems are never nested, and equal ones are all kept.
- **Only `attempt` turns a failure into a problem.** If a function that you pass to any other call fails, the call stops and passes the failure on.
- **In a loop, give the running verdict first,** as in `running = Verdict.combine2(running, next, …)`. The other way round, each rejection moves all the problems so far. A running verdict that isn't a local variable [needs more care](#a-running-verdict-in-a-field).
- **Values and problems needn't be copyable.** The calls use up a verdict and hand its value or problems to your function, and copy them only if you use that verdict again. They can't be values that must be finished, and `into_value` needs problems that aren't borrows, so use Texts and not Strs.

## Keeping just the first few
`trimmed_to(limit)` keeps a sequence's first elements, or a verdict's first problems, in their order. The limit is any Int, and one beyond what's there keeps everything. The result doesn't remember the limit, so it can grow again.

```stet
import acme/nonempty { NonEmpty, Verdict }

fn check_age(age: Int, row: Int) -> Verdict<Int, Text> {
  if age >= 18 { :passed(age) } else { Verdict.reject("row {row}: age is under 18") }
}

fn main() {
  Console.print("{NonEmpty(4, [-3, 9, 17, 12]).trimmed_to(3).max()}")  // Prints: 9

  series = NonEmpty(1.0, [0.0 / 0.0, 9.0, 2.0])  // The NaN is a gap.
  Console.print("{series.sorted_by(x => -x).trimmed_to(2)}")  // Prints: [9, 2]

  (shown, left_out) = NonEmpty(7, [30, 12, 9, 15]).check_each(check_age).trimmed_to(2)
  if shown is :rejected(problems) {
    for problem in problems.items { Console.print(problem) }
    // Prints: row 0: age is under 18
    // Prints: row 2: age is under 18

    if left_out > 0 { Console.print("and {left_out.with_commas()} more") }  // Prints: and 2 more
  }
}
```

- **For the top few of a series, sort by `-x`,** which puts its gaps last, so you only get a gap if there are too few numbers. Keep `sorted_with((a, b) => a > b)` for what has no NaNs, such as texts, or Ints that may be too low to negate.
- **A limit of 0 or less keeps one,** since a sequence is never empty and a rejection always has a problem. The number left out counts the rest. If you may have no room even for one, test for that before you show it.
- **A verdict that passed keeps its whole value,** and has 0 left out.

## Printing and saving
Sequences, groups and verdicts can be compared with `==`, printed, logged, saved as JSON or bytes, and kept in a store's rows. Sequences are also ordered as lists are.
- **A sequence is saved as its list is,** as in `[3,1,2]`, and a schema shows it as a list of its elements.
- **A group is saved as a pair of its key and its members,** as in `[1,[3,1]]`. That goes for a text key too, where JSON would write a list's groups as an object.
- **A verdict is saved as its case,** as in `{"passed":4}` or `{"rejected":["a","b"]}`.

Every format refuses to load an empty sequence, a group with no members or a rejection with no problems.

Stet sees inside a sequence as it does a list. So it refuses the same mistakes, such as encoding a Confidential value, and counts nothing more as saved. You can also prove that your own sequence comes back, as in `claim json.try_decode<NonEmpty<Int>>(json.encode(xs)) == xs`.

## Where it differs from a list
Where you need a list's behavior, use `xs.items` or `xs.into_list()`.
- **`"{xs}"` writes the elements as a log does, which can lose text.** A text, a record or a case is cut off at 1,000 bytes. Quotes, backslashes and control characters are written like `\x22`. A Char, a float as large as 1e21 or a type's own text may be in double quotes. A verdict's value and problems are written in the same way.
- **A sequence prints only if its element would by itself,** which rules out optionals, `()`, byte lists and Urls. The same goes for a group's key, and for a verdict's value and problems. A `Rejection`, or any other failure, is logged by its name alone if it holds a sequence that doesn't print.
- **A sequence of borrows, such as Strs, can't be saved.** Nor can a group whose key is one, so have the key return a Text, as in `group_by(word => Text(word.first_bytes(1)))`.
- **Your tests can't have a sequence or a rejection generated.** A test with a `NonEmpty` parameter isn't run, and a `Verdict` parameter is never rejected. Take a head and a list instead, as in `test "…" (head: Int, tail: List<Int>)`, and make `NonEmpty(head, tail)` or `:rejected(NonEmpty(head, tail))` in the test.
- **An `export fn` can't take or return a sequence or a verdict,** or a `data` record that holds one. Take a List and call `NonEmpty.from_list`, and return `xs.into_list()`. For a verdict, use a variant of your own, such as `pub type Outcome = passed(Int) | rejected(List<Text>)`, and convert it with a `match`.
- **Values that must be finished can't be reduced, trimmed or split into runs.** As in a list, they're sorted in place, by `sort_by` or `sort_with`.
- **`chunks_by` moves each run into a sequence of its own,** where a list lends it. That takes one allocation for each run, but the memory that an element owns, such as a text's, isn't touched.
- **Two jobs take an extra step:** [saving a tree](#saving-a-tree) and [changing a saved element](#changing-a-saved-element).

## What's proved
Each list links to a file of proofs. To find a line's proof, look there for the heading that's in bold here.

For sequences ([proved/sequences.stet](proved/sequences.stet)):
- **Never empty.** No call makes an empty sequence or an empty group. No call, on a sequence or a verdict, panics or runs forever, unless a function that you passed does or memory runs out.
- **Converting.** `from_list` refuses only the empty list, and converting back gives the same elements in the same order.
- **Agreeing with a list.** `head`, `last`, `get`, `tail`, `size`, `min`, `max`, `min_by`, `max_by`, `map`, `flat_map`, `filter`, `reversed`, `push`, `append`, `concat` and `chunks_by` give what a list would.
- **Extremes by a comparison.** Given a valid comparison, `min_with` returns a smallest element and `max_with` a largest, and it's the first of any that tie.
- **Concatenating.** It doesn't matter how you bracket a concatenation.
- **Reducing.** `reduce` and `into_reduced` combine the elements from the left.
- **Trimming.** A sequence keeps its first elements, as [described above](#keeping-just-the-first-few), for every limit.
- **Sorting.** A sort keeps every element. Given a valid comparison and no NaNs, it puts them in order, and keeps ties as they were.
- **A sort that fails.** A sort in place never loses or repeats an element, even if your function fails. When `sort_by` fails, nothing has moved.
- **Groups.** `group_by` has one group for each key that occurs, which holds just the elements with that key, in their order. The groups are in the order in which their keys first appear.
- **Runs.** The runs from `chunks_by` hold every element, in order.

For verdicts ([proved/verdicts.stet](proved/verdicts.stet)):
- **Combining.** Combining fields or checking every element passes just when every part did, and then has their values, or what your function builds from them. Otherwise it has every part's problems, each once and in order. It doesn't matter how three fields are bracketed.
- **Further steps.** `map` and `and_then` give your function's result for a value, and keep a rejection's problems. `map_problems` transforms each problem in order, and keeps a value.
- **Trimming.** A verdict keeps its value or its first problems, as described above. Those kept and the number left out add up to the problems that there were.
- **Making and unwrapping.** `reject`, `pass_unless`, `attempt` and `into_value` keep the value, or else every problem, in order.

For saving and loading ([proved/saving.stet](proved/saving.stet)):
- **Any format.** A sequence hands a format, such as JSON, all its elements in order, and a group hands it its key too. Each keeps all that the format reads back, and refuses it only if there are no elements.
- **Sequences.** A sequence of Ints comes back equal from JSON and from bytes.
- **Groups.** Groups of Ints or of texts come back equal from bytes.
- **Verdicts.** A verdict on an Int or an optional Int, with texts as its problems, comes back equal from JSON and from bytes.

For memory, with Ints as the elements ([proved/memory.stet](proved/memory.stet)):
- **Reading.** Reading an element, finding an extreme and `reduce` allocate nothing.
- **Using up.** Converting, `into_reduced`, `reversed` and trimming allocate nothing, provided that you own the original and don't use it again.

Those two rules are checked in this package's own build, with simple functions, and not in your program or in JavaScript. They say nothing about time.

All the proofs rely on what Stet claims of its own lists, Maps and formats, and they have two more limits ([proved/coverage.stet](proved/coverage.stet)):
- **Types.** The rules for sequences are proved for Int elements and keys, and most of them for texts and floats too. Count on Ints alone for `head`, `last`, `get`, the extremes by key or comparison, bracketing a concatenation, ties in a sort by key, and a sort whose function fails. `group_by` isn't proved for floats. The rules for verdicts are proved for Int values, with texts as the problems.
- **Your functions.** What a call returns is proved for any function that has no effects and doesn't fail. The rules for a sort in place and for `attempt` also cover one that fails.

## What's checked as your program is built or runs
- The compiler refuses code outside the package that could empty a sequence, such as `xs.items.pop()`, or make a rejection with no problem.
- A call that uses up a sequence or a verdict accepts elements, values and problems that can't be copied, so the compiler wouldn't let it copy one.
- That a sequence has an element is part of its type. Wherever your build can't prove that for your own types and functions, it's checked at run time.

## What's only tested
- The calls work on records, optionals, borrows, and values that can't be copied or must be finished.
- A function that has effects or fails gets the right calls, and its failure is passed on.
- A sort puts NaNs last, and nothing has moved when `sort_with` fails.
- Comparing, printing, logging and changing an element in place work as this page says.
- So do saving and loading, beyond what's proved above, and old versions of records are upgraded. No format is tried but JSON and bytes, and a store's rows are only compiled.
- Stet allows and refuses the same uses of JSON as with a list.
- On large inputs, the calls take about as long as a list's, and saving a frozen tree takes about as much memory.
- This page's programs print what their comments say, and the code and commands below do their jobs.

`stet test --scripts` runs these. Each file in tests/ and test/ is named for its subject, and the shell scripts work from a new project that has added the package.

## Working with large data
### Reducing many texts
With `a + b` or `"{a}{b}"`, each step of a reduction copies all the text so far. Append to it instead, with `reduce((take a, b) => { a += b; a })`, or use `items.join("")`.

### Copying the first few of many
A trimmed sequence or rejection keeps the room that the original had, as a list does after `truncate`, and trimming copies all of an original that it can't use up. To avoid both costs, copy just the elements that you want. If you only need to read them, `xs.items.first_items(5)` copies nothing.

```stet
import acme/nonempty { NonEmpty }

fn first_five<T: Copy>(xs: NonEmpty<T>) -> NonEmpty<T> {
  NonEmpty<T>.new(xs.head(), xs.tail().first_items(4))
}

fn main() {
  Console.print("{first_five(NonEmpty(0, [1, 2, 3, 4, 5, 6]))}")  // Prints: [0, 1, 2, 3, 4]
}
```

### A running verdict in a field
`@total = Verdict.combine2(@total, row, sum)` is slow if `sum` can fail. The field has to survive that failure, so development and JavaScript builds copy all its problems for every row, and 100,000 rows take over half a minute. The same goes for any verdict that outlives a failure, such as an `edit` parameter. Stet warns of it with `repeated-copy`. Add to a rejection in place instead:

```stet
import acme/nonempty { Verdict }

data Overflow {}
data Report { total: Verdict<Int, Int> = :passed(0) }

fn sum(a: Int, b: Int) -> Int { a.checked_add(b) else fail Overflow {} }

fn Report.add(edit self, take row: Verdict<Int, Int>) {
  if edit @total is :rejected(problems) {
    if take row is :rejected(more) { problems.append(more.into_list()) }
  } else {
    // This only copies the sum so far, which is kept if adding to it fails.
    @total = Verdict.combine2(copy @total, row, sum)
  }
}

fn main() {
  var report = Report {}
  for row in 1..=7 { report.add(if row % 3 == 0 { Verdict.reject(row) } else { :passed(row) }) }
  Console.print("{report.total}")  // Prints: rejected([3, 6])
}
```

### Saving a tree
To save a tree, in any format, put each of its sequences, groups and verdicts in a `Frozen`, as in `replies: Frozen<NonEmpty<Post>>?`. The text and bytes are the same, and saving then costs about what it does with lists, in every kind of build. Without `Frozen`, a development or JavaScript build copies the tree again at each level, so a deep one can run out of memory. Optimized native and Wasm builds leave those copies out.

## Changing what you've saved
### Changing a saved element
With a list, you can give a saved element a new case, or a new field with a default, and just build. With a sequence, a group or a verdict's problems, the build is refused with `old-bytes`, since Stet takes any change to the element as a change to this package's code. Run the command that the errors print, which vouches that the code is the same, and commit saved/. It has your program's file and one or both of these words:
```sh
stet accept from_deps/acme_nonempty/nonempty.NonEmpty:same from_deps/acme_nonempty/nonempty.Group:same
```
That's safe when the package itself hasn't changed, and your change is one that a list allows (`stet doc SCHEMAS`). Your element is still checked afterwards, so a new field with no default, a changed default or a dropped case is refused even then. But don't vouch for a narrower key in a group, such as a u8 for an Int, which gets through.

### Moving from the release with json_lines.stet
Whatever you saved under an earlier release is read as it was, and is written with the same text and bytes. Only one release needs a step, which is the one that has the file json_lines.stet (look under deps/ before you update). If you recorded your saved types under it, do this:
1. Back up any server's store, since your older build won't open it afterwards.
2. Update the package. **Change nothing else** but what the next step asks, since a harmful change that you made at the same time could get through.
3. If you saved JSON, mend these two mistakes, which that release let through. Don't follow the compiler's hints for them.
   - If a record with no `is Json` line is now refused under a `casing`, give it a plain `is Json`. Its names were saved as they're declared, so with a `casing` of its own they wouldn't be found.
   - If an `upgrade` is now refused because it "would never be called", delete it and its `version`. Your text was saved without versions, so if you added `is_saved`, even your newest records would be upgraded.
4. Run the command below at your project's top, and commit saved/.

```sh
stet accept $(stet accept 2>&1 | grep -oE '[^ ]+(:same|nonempty\.Contents:lost)' | sort -u)
```

The command gives `stet accept` two kinds of word from its own errors. The `:same` words vouch for the package's types and for yours that hold them. `Contents:lost` drops a name that only that release recorded, and loses no data. Don't use any other `:lost` that the errors offer.

After the move, Stet no longer checks changes to the elements of JSON that isn't marked as saved, just as with a list.
