// Runs each operation on a million elements, and checks its answer and its time against a list's.
import nonempty { NonEmpty }

const element_count = 1_000_000

data WrongAnswer { operation: Text }
data TooSlow { operation: Text }

fn compare<R: Equal>(operation: Str, on_sequence: fn() -> R, on_list: fn() -> R) {
  start = Clock.monotonic()
  expected = on_list()
  middle = Clock.monotonic()
  answer = on_sequence()
  sequence_time = Clock.monotonic() - middle
  list_time = middle - start
  Console.print("{operation}: {sequence_time}, against a list's {list_time}")

  if answer != expected { fail WrongAnswer { operation } }

  // This leaves room for a busy machine. Quadratic work would take minutes at this size.
  if sequence_time > list_time * 10 + 2s { fail TooSlow { operation } }
}

fn scattered(index: Int) -> Int { index * 7919 % 100_003 }

// `text + more` would build a new text each time, however it was called.
fn appended(take text: Text, more: Str) -> Text {
  text += more
  text
}

fn compare_building(list: List<Int>) {
  compare(
    "push and concat",
    () => {
      var built = NonEmpty(0)
      for number in list {
        built.push(number)
        built = built.concat(NonEmpty(number))
      }

      built.into_list()
    },
    () => {
      var built: List<Int> = [0]
      for number in list {
        built.push(number)
        built.append([number])
      }

      built
    },
  )

  compare(
    "from_list and into_list",
    () => {
      var moved = list
      for _ in 0..element_count { moved = NonEmpty.from_list(moved)?.into_list() else [] }
      moved
    },
    () => list,
  )
}

fn compare_reducing(numbers: NonEmpty<Int>, list: List<Int>) {
  compare("min", () => some(numbers.min()), () => list.min())
  compare("max_by", () => numbers.max_by(n => n % 999), () => list.max_by(n => n % 999) else -1)
  compare("max_with", () => some(numbers.max_with((a, b) => a < b)), () => list.max())
  compare("reduce", () => some(numbers.reduce((a, b) => max(a, b))), () => list.max())

  // These would be quadratic if the text so far were copied at each step.
  words = numbers.map(n => "{n}")
  compare("reduce of texts", () => words.reduce(appended), () => words.items.join(""))
  compare("into_reduced", () => words.into_reduced(appended), () => words.items.join(""))
}

fn compare_transforming(numbers: NonEmpty<Int>, list: List<Int>) {
  compare("map", () => numbers.map(n => n / 2).into_list(), () => list.map(n => n / 2))
  compare("filter", () => numbers.filter(n => n % 2 == 0), () => list.filter(n => n % 2 == 0))
  compare(
    "flat_map",
    () => numbers.flat_map(n => NonEmpty(n, [n / 2])).into_list(),
    () => list.flat_map(n => [n, n / 2]),
  )

  compare("reversed", () => numbers.reversed().into_list(), () => list.reversed())
  compare("sorted", () => numbers.sorted().into_list(), () => list.sorted())
  compare(
    "sorted_by",
    () => numbers.sorted_by(n => n % 999).into_list(),
    () => list.sorted_by(n => n % 999),
  )

  compare(
    "sorted_with",
    () => numbers.sorted_with((a, b) => a % 999 < b % 999).into_list(),
    () => {
      var sorted = list
      sorted.sort_with((a, b) => a % 999 < b % 999)
      sorted
    },
  )
}

fn compare_grouping(numbers: NonEmpty<Int>, list: List<Int>) {
  for keys in [1, 100_003] {
    compare(
      "group_by with {keys.with_noun("key", "keys")}",
      () => numbers.group_by(n => n % keys).items.map(group => (group.key, group.members.size())),
      () => list.group_by(n => n % keys).map((key, members) => (key, members.size)),
    )
  }

  compare(
    "chunks_by",
    () => numbers.chunks_by(n => n / 50_000).items.map(run => run.size()),
    () => list.chunks_by(n => n / 50_000).map(run => run.size),
  )
}

fn main() {
  list = List.filled_by(element_count, scattered)
  numbers = NonEmpty.from_list(list) else panic("the list was just filled")
  compare_building(list)
  compare_reducing(numbers, list)
  compare_transforming(numbers, list)
  compare_grouping(numbers, list)
}
