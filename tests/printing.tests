// How sequences, groups and verdicts are printed and logged.
import nonempty { NonEmpty, Rejection, Verdict }
import system { FakeLog }
import ./helpers { Checked, HeadAndTail, sequence_of }

fn logged<T: Shown>(value: T) -> Text {
  line: LogLine = "got {value}"
  line
}

test "a sequence prints as a list" {
  expect "{NonEmpty(1, [2])}" == "[1, 2]"
  expect "{NonEmpty("a", ["b"])}" == `["a", "b"]`
  expect "{NonEmpty(NonEmpty(1), [NonEmpty(2, [3])])}" == "[[1], [2, 3]]"
}

test "any sequence of numbers prints as its list does" (parts: HeadAndTail<u8>) {
  numbers = sequence_of(parts)
  expect "{numbers.map(Int)}" == "{numbers.items.map(Int)}"
}

// README.md lists these differences from a list.
test "an ordinary string has the elements as a log writes them, unless it's given the items" {
  quote = NonEmpty(`"`)
  expect "{quote}" == `["\x22"]` and "{quote.items}" == `["\""]`

  lines = NonEmpty("a\\b\n")
  expect "{lines}" == `["a\x5cb\x0a"]` and "{lines.items}" == `["a\\b\n"]`

  huge = NonEmpty(1e21)
  expect "{huge}" == `["1e+21"]` and "{huge.items}" == "[1e+21]"

  letter = NonEmpty<Char>.new('a')
  expect "{letter}" == `["a"]` and "{letter.items}" == "['a']"

  long = NonEmpty("x".repeat(1001))
  expect "{long}" == "[\"{"x".repeat(1000)}...\"]" and "{long.items}" == "[\"{long.head()}\"]"
}

data Problem { field: Text }
data Rejected { problems: NonEmpty<Problem> }

test "a failure that holds a sequence is logged by its parts" with Log = FakeLog.new() {
  rejected = Rejected { problems: NonEmpty(Problem { field: "name" }) }
  Log.line("error: {rejected}")
  expect Log.lines == [`error: Rejected { problems: [Problem { field: "name" }] }`]
}

test "a sequence is logged as its list is" (
  texts: HeadAndTail<Text>,
  letters: HeadAndTail<HeadAndTail<Char>>,
) {
  words = sequence_of(texts)
  rows = sequence_of(letters).map(row => sequence_of(row))
  problems = words.map(field => Problem { field })
  expect logged(words) == logged(words.items) and logged(problems) == logged(problems.items)
  expect logged(rows) == logged(rows.items.map(row => row.items))
}

test "a long sequence is logged whole" {
  expect logged(NonEmpty(7, List.filled(999, 7))) == "got [{"7, ".repeat(999)}7]"
}

test "an element can't start a new line of a log" {
  expect logged(NonEmpty("a\nerror: \"b\"")) == `got ["a\x0aerror: \x22b\x22"]`
}

// Stet prints this by its parts.
data PlainGroup<K, T> { key: K, members: List<T> }

fn check_logged_as_records<K: Key + Copy + Shown>(keys: NonEmpty<K>) {
  groups = keys.group_by(key => key)
  records = groups.items.map(group => PlainGroup { key: group.key, members: group.members.items })
  expect logged(groups) == logged(records).replace("PlainGroup", "Group")
}

test "a group is logged as a record is" {
  check_logged_as_records(NonEmpty("name", ["", "a\nerror: \"b\"", "name"]))
  check_logged_as_records(NonEmpty(1, [-1, 1]))
  check_logged_as_records(NonEmpty(true, [false]))
  check_logged_as_records(NonEmpty<Char>.new('a', ['\n']))
  check_logged_as_records(NonEmpty((1, "a")))
  check_logged_as_records(NonEmpty(Problem { field: "name" }))
}

test "a verdict prints its value or its problems" {
  expect "{Checked<Int>.passed(4)}" == "passed(4)"
  expect "{Checked<Text>.passed("Ann")}" == `passed("Ann")`
  expect "{Checked<Int>.rejected(NonEmpty("a", ["b"]))}" == `rejected(["a", "b"])`
}

data Place { row: Int, name: Text }

fn check_logged_as_in_a_list<T: Copy + Shown>(head: T, tail: List<T>) {
  items = NonEmpty<T>.new(head, tail)
  listed = logged(items.items).trim_prefix("got ")
  expect logged(Verdict<Int, T>.rejected(items)) == "got rejected({listed})"

  alone = logged(items.items[..1]).trim_prefix("got [").trim_suffix("]")
  expect logged(Checked<T>.passed(head)) == "got passed({alone})"
}

test "a value and problems are logged as a list's elements are" (
  numbers: (Int, List<Int>),
  texts: (Text, List<Text>),
  places: (Place, List<Place>),
) {
  check_logged_as_in_a_list(numbers.0, numbers.1)
  check_logged_as_in_a_list(texts.0, texts.1)
  check_logged_as_in_a_list(places.0, places.1)
}

test "a rejection and its failure are logged with every problem, however many" {
  problems = NonEmpty<Text>.new("is missing", List.filled(999, Text("is missing")))
  listed = "[{`"is missing", `.repeat(999)}\"is missing\"]"
  expect logged(Checked<Int>.rejected(problems)) == "got rejected({listed})"
  expect logged(Rejection { problems }) == "got Rejection \{ problems: {listed} }"
}
