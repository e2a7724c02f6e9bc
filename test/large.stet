// Checks the calls' answers and times on large inputs, in three ways:
// - against a list, or a loop that's written by hand, on a million elements
// - against the same call on smaller elements, since moving one shouldn't depend on its size
// - against a fixed limit, for rejecting many of a million numbers
import nonempty { NonEmpty, Verdict }

const element_count = 1_000_000

// An operation may take this many times as long as what it's compared with. In a development build,
// building a sequence by concat takes about twice as long as a list, and the others less.
const max_slowdown = 4

const fixed_limit = 500ms

// A busy machine only ever adds time, so each side is judged by its fastest round. The first rounds
// always run, since one slow start by the list would excuse a slow sequence.
const min_rounds = 3
const max_rounds = 30

data WrongAnswer { operation: Text }
data TooSlow { operation: Text, time: Duration, baseline: Text, baseline_time: Duration }
data OverTimeLimit { operation: Text, time: Duration }

fn timed<R>(work: fn() -> R) -> (R, Duration) {
  start = Clock.monotonic()
  answer = work()
  (answer, Clock.monotonic() - start)
}

// Runs rounds until the operation is close enough to its baseline. Each round is given its number,
// and returns the operation's time and the baseline's.
fn compare_times<E>(
  operation: Str,
  baseline: Str,
  run_round: fn(Int) -> (Duration, Duration) fails E,
) fails E | TooSlow {
  var time = 1h, baseline_time = 1h
  for round in 1..=max_rounds {
    (round_time, round_baseline_time) = run_round(round)
    time = min(time, round_time)
    baseline_time = min(baseline_time, round_baseline_time)
    if round >= min_rounds and time <= baseline_time * max_slowdown {
      Console.print("{operation}: {time}, against {baseline_time} for {baseline}")
      return
    }
  }

  fail TooSlow { operation, time, baseline, baseline_time }
}

// ---- Against a list ----

fn scattered(seed: Int) -> NonEmpty<Int> {
  list = List.filled_by(element_count, index => (seed + index) * 7919 % 100_003)
  NonEmpty.from_list(list) else panic("the list was just filled")
}

fn compare<R: Equal>(
  operation: Str,
  on_sequence: fn(NonEmpty<Int>) -> R,
  on_list: fn(List<Int>) -> R,
) {
  compare_times(operation, "a list", round => {
    // Each round has other numbers, or an optimized build would do the work once, before the loop.
    numbers = scattered(round)
    (expected, list_time) = timed(() => on_list(numbers.items))
    (answer, sequence_time) = timed(() => on_sequence(numbers))
    if answer != expected { fail WrongAnswer { operation } }
    (sequence_time, list_time)
  })
}

fn has_lower_key(a: Int, b: Int) -> Bool { a % 999 < b % 999 }

fn mixed(total: Int, number: Int) -> Int { total *% 31 +% number }

// A list has no reduce, min_with or max_with, so those are set against this loop.
fn folded(list: [Int], step: fn(Int, Int) -> Int) -> Int {
  var total = list[0]
  for number in list[1..] { total = step(total, number) }
  total
}

// `text + more` would build a new text each time, however it was called.
fn appended(take text: Text, more: Str) -> Text {
  text += more
  text
}

fn compare_building() {
  compare(
    "push and concat",
    numbers => {
      var built = NonEmpty(0)
      for number in numbers.items {
        built.push(number)
        built = built.concat(NonEmpty(number))
      }

      built.into_list()
    },
    list => {
      var built: List<Int> = [0]
      for number in list {
        built.push(number)
        built.append([number])
      }

      built
    },
  )

  compare(
    "append",
    numbers => {
      var built = NonEmpty(0)
      for number in numbers.items { built.append([number, number]) }
      built.into_list()
    },
    list => {
      var built: List<Int> = [0]
      for number in list { built.append([number, number]) }
      built
    },
  )

  compare("new", numbers => NonEmpty(0, numbers.items).into_list(), list => [0] + list)

  // A conversion takes constant time, so these take as long as they do with a lone element.
  compare(
    "from_list and into_list",
    numbers => converted_often(numbers.items),
    list => converted_often([list[0]]) + list[1..],
  )
}

fn converted_often(take list: List<Int>) -> List<Int> {
  for _ in 0..element_count { list = NonEmpty.from_list(list)?.into_list() else [] }
  list
}

fn compare_reading() {
  compare(
    "head, last, size, tail and get",
    numbers => numbers.items.map(
      n => (numbers.head(), numbers.last(), numbers.size(), numbers.tail().get(n), numbers.get(n))
    ),
    list => list.map(n => (list[0], list[list.size - 1], list.size, list[1..].get(n), list.get(n))),
  )
}

fn compare_extremes() {
  compare("min", numbers => some(numbers.min()), list => list.min())
  compare("max", numbers => some(numbers.max()), list => list.max())
  compare(
    "min_by",
    numbers => numbers.min_by(n => n % 999),
    list => list.min_by(n => n % 999) else -1,
  )

  compare(
    "max_by",
    numbers => numbers.max_by(n => n % 999),
    list => list.max_by(n => n % 999) else -1,
  )

  compare(
    "min_with",
    numbers => numbers.min_with(has_lower_key),
    list => folded(list, (best, n) => if has_lower_key(n, best) { n } else { best }),
  )

  compare(
    "max_with",
    numbers => numbers.max_with(has_lower_key),
    list => folded(list, (best, n) => if has_lower_key(best, n) { n } else { best }),
  )
}

fn compare_reducing() {
  compare("reduce", numbers => numbers.reduce(mixed), list => folded(list, mixed))

  // These would be quadratic if the text so far were copied at each step.
  words = scattered(0).map(n => "{n}")
  compare("reduce of texts", _ => words.reduce(appended), _ => words.items.join(""))

  // Each side makes the words that it uses up.
  compare(
    "into_reduced",
    numbers => numbers.map(n => "{n}").into_reduced(appended),
    list => list.map(n => "{n}").join(""),
  )
}

fn compare_transforming() {
  compare("map", numbers => numbers.map(n => n / 2).into_list(), list => list.map(n => n / 2))
  compare(
    "filter",
    numbers => numbers.filter(n => n % 2 == 0),
    list => list.filter(n => n % 2 == 0),
  )

  compare(
    "flat_map",
    numbers => numbers.flat_map(n => NonEmpty(n, [n / 2])).into_list(),
    list => list.flat_map(n => [n, n / 2]),
  )

  compare("reversed", numbers => numbers.reversed().into_list(), list => list.reversed())
  compare("sorted", numbers => numbers.sorted().into_list(), list => list.sorted())
  compare(
    "sorted_by",
    numbers => numbers.sorted_by(n => n % 999).into_list(),
    list => list.sorted_by(n => n % 999),
  )

  compare(
    "sorted_with",
    numbers => numbers.sorted_with(has_lower_key).into_list(),
    list => {
      var sorted = list
      sorted.sort_with(has_lower_key)
      sorted
    },
  )
}

fn compare_sorting_in_place() {
  compare(
    "sort, sort_by and sort_with",
    numbers => {
      var sorted = numbers
      sorted.sort()
      sorted.sort_by(n => n % 998)
      sorted.sort_with(has_lower_key)
      sorted.into_list()
    },
    list => {
      var sorted = list
      sorted.sort()
      sorted.sort_by(n => n % 998)
      sorted.sort_with(has_lower_key)
      sorted
    },
  )
}

type Divisor = Int where it > 0

fn compare_grouping() {
  for keys in [Divisor(1), 100_003] {
    compare(
      "group_by with {keys.with_noun("key", "keys")}",
      numbers => numbers
        .group_by(n => n % keys).items
        .map(group => (group.key, group.members.size())),
      list => list.group_by(n => n % keys).map((key, members) => (key, members.size)),
    )
  }

  // A list lends its runs, but a sequence has to own its elements, so the list's are copied too.
  for width in [Divisor(1), 50_000] {
    compare(
      "chunks_by with {width.with_noun("number", "numbers")} to a key",
      numbers => numbers.chunks_by(n => n / width).items.map(run => run.size()),
      list => list.chunks_by(n => n / width).map(run => run.list()).map(run => run.size),
    )
  }
}

fn check_even(number: Int) -> Verdict<Int, Int> {
  if number % 2 == 1 { Verdict.reject(number) } else { :passed(number) }
}

// The calls on verdicts are set against this loop, which is what a user would write without them.
fn checked_by_hand(list: [Int], check: fn(Int) -> Verdict<Int, Int>) -> Verdict<List<Int>, Int> {
  var values = List<Int>(), problems = List<Int>()
  for number in list {
    match check(number) {
      :passed(value) => values.push(value)
      :rejected(found) => problems.extend(found.items)
    }
  }

  Verdict.pass_unless(values, problems)
}

// This would be quadratic if the values or the problems so far were copied at each step.
fn checked_one_at_a_time(
  list: [Int],
  check: fn(Int) -> Verdict<Int, Int>,
) -> Verdict<List<Int>, Int> {
  var running = Verdict<List<Int>, Int>.passed([])
  for number in list {
    running = Verdict.combine2(running, check(number), (values, value) => {
      values.push(value)
      values
    })
  }

  running
}

fn compare_checking(outcome: Str, check: pure fn(Int) -> Verdict<Int, Int>) {
  compare(
    "check_each of a sequence, {outcome}",
    numbers => numbers.check_each((n, _) => check(n)).map(values => values.into_list()),
    list => checked_by_hand(list, check),
  )

  compare(
    "check_each of a list, {outcome}",
    numbers => Verdict.check_each(numbers.items, (n, _) => check(n)),
    list => checked_by_hand(list, check),
  )

  compare(
    "combine2 onto a running verdict, {outcome}",
    numbers => checked_one_at_a_time(numbers.items, check),
    list => checked_by_hand(list, check),
  )
}

fn compare_relabelling() {
  // Each side makes the problems that it relabels.
  compare(
    "map_problems",
    numbers => Verdict<Int, Int>.rejected(numbers.map(n => n / 2)).map_problems(n => (7, n)),
    list => Verdict.pass_unless(0, list.map(n => n / 2).map(n => (7, n))),
  )
}

// Trimming one element at a time would be quadratic if those that are kept were copied or moved.
fn compare_trimming() {
  compare(
    "trimmed_to of a sequence",
    numbers => {
      var kept = numbers, total = 0
      for limit in reverse 20..element_count {
        kept = kept.trimmed_to(limit)
        total = mixed(total, kept.last())
      }

      (kept.into_list(), total)
    },
    list => {
      var kept = list, total = 0
      for limit in reverse 20..element_count {
        kept.truncate(limit)
        total = mixed(total, kept[kept.size - 1])
      }

      (kept, total)
    },
  )

  // Each side makes the problems that it trims.
  compare(
    "trimmed_to of a verdict",
    numbers => Verdict<Int, Text>.rejected(numbers.map(n => "{n}")).trimmed_to(20),
    list => {
      var problems: List<Text> = list.map(n => "{n}")
      problems.truncate(20)
      (Verdict.pass_unless(0, problems), element_count - 20)
    },
  )
}

// ---- Against smaller elements ----

data Row { number: Int, text: Text }

// Times one call on new rows, each ten of which share a number. The time leaves out making the
// rows, and also freeing them, as long as the call's result holds them all.
fn time_on_rows<R>(
  row_count: Size,
  text_size: Size,
  call: fn(take NonEmpty<Row>) -> R,
) -> (R, Duration) {
  list = List.filled_by(row_count, index => Row { number: index / 10, text: "x".repeat(text_size) })

  // The closure takes the rows out of this optional, since it would copy any that it only read.
  var rows = NonEmpty.from_list(list)
  timed(() => call(rows.take() else panic("the list was just filled")))
}

fn compare_element_sizes<R>(
  operation: Str,
  row_count: Size,
  call: fn(take NonEmpty<Row>) -> R,
  is_right: fn(R) -> Bool,
) {
  compare_times("{operation} on large rows", "small rows", _ => {
    (small_answer, small_time) = time_on_rows(row_count, 50, call)
    (large_answer, large_time) = time_on_rows(row_count, 5_000, call)
    if not is_right(small_answer) or not is_right(large_answer) { fail WrongAnswer { operation } }
    (large_time, small_time)
  })
}

fn compare_moving() {
  compare_element_sizes(
    "chunks_by",
    200_000,
    (take rows) => rows.chunks_by(row => row.number),
    runs => runs.size() == 20_000 and runs.items.all(run => run.size() == 10),
  )

  // These get fewer rows, since making large ones is slow.
  compare_element_sizes(
    "concat, reversed and the sorts",
    20_000,
    (take rows) => rows.concat(NonEmpty(Row { number: -1, text: "" }))
      .reversed()
      .sorted_by(row => row.number)
      .sorted_with((a, b) => a.number > b.number),
    rows => rows.size() == 20_001 and rows.last().number == -1,
  )
}

// ---- Against a fixed limit ----

// The work gets the numbers below a million, in order.
fn check_within_limit<R: Equal>(operation: Str, expected: R, work: fn(NonEmpty<Int>) -> R) {
  numbers = NonEmpty(0, List.filled_by(element_count - 1, index => index + 1))
  var time = 1h
  for _ in 0..min_rounds {
    (answer, round_time) = timed(() => work(numbers))
    if answer != expected { fail WrongAnswer { operation } }
    time = min(time, round_time)
  }

  if time > fixed_limit { fail OverTimeLimit { operation, time } }
  Console.print("{operation}: {time}, against a limit of {fixed_limit}")
}

// The running verdict comes after fields that passed, and goes through a further step.
fn checked_as_six_fields(list: [Int]) -> Verdict<Int, Int> {
  zero = check_even(0)
  var running = zero
  for number in list {
    running = Verdict
      .combine6(zero, zero, running, zero, check_even(number), zero, (_, _, _, _, n, _) => n)
      .and_then(check_even)
      .map(n => n / 2)
  }

  running
}

fn reject_odd_numbers<T: Equal>(operation: Str, work: fn(NonEmpty<Int>) -> Verdict<T, Int>) {
  odd_numbers = NonEmpty(1, List.filled_by(element_count / 2 - 1, index => index * 2 + 3))
  check_within_limit(operation, Verdict<T, Int>.rejected(odd_numbers), work)
}

// Rejects each multiple of 3, and keeps the first 20.
fn trim_a_large_rejection() {
  kept = Verdict.pass_unless(List<Int>(), List.filled_by(20, index => index * 3))
  check_within_limit("check_each and trimmed_to", (kept, 333_314), numbers => {
    verdict = Verdict.check_each(numbers.items, (n, _) => {
      if n % 3 == 0 { Verdict<Int, Int>.reject(n) } else { :passed(n) }
    })

    verdict.trimmed_to(20)
  })
}

fn main() {
  compare_building()
  compare_reading()
  compare_extremes()
  compare_reducing()
  compare_transforming()
  compare_sorting_in_place()
  compare_grouping()
  compare_checking("with half rejected", check_even)
  compare_checking("with all passed", number => check_even(number - number % 2))
  compare_relabelling()
  compare_trimming()

  compare_moving()

  reject_odd_numbers("check_each", numbers => numbers.check_each((n, _) => check_even(n)))
  reject_odd_numbers("combine2", numbers => checked_one_at_a_time(numbers.items, check_even))
  reject_odd_numbers("combine6", numbers => checked_as_six_fields(numbers.items))
  trim_a_large_rejection()
}
