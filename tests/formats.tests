// Sequences as values that are compared, printed and saved, seen as a user sees them.
import bytes { Bytes }
import format
import json { Json }
import nonempty { NonEmpty }
import system { FakeLog }

test "sequences compare and print as their lists do" (a: NonEmpty<u8>, b: NonEmpty<u8>) {
  expect (a == b) == (a.items == b.items) and (a < b) == (a.items < b.items)
  expect "{a.map(Int)}" == "{a.items.map(Int)}"
}

test "a sequence prints as a list" {
  expect "{NonEmpty(1, [2])}" == "[1, 2]"
  expect "{NonEmpty("a", ["b"])}" == `["a", "b"]`
  expect "{NonEmpty(NonEmpty(1), [NonEmpty(2, [3])])}" == "[[1], [2, 3]]"
}

data Problem { field: Text }
data Rejected { problems: NonEmpty<Problem> }

test "a failure that holds a sequence is logged by its parts" with Log = FakeLog.new() {
  rejected = Rejected { problems: NonEmpty(Problem { field: "name" }) }
  Log.line("error: {rejected}")
  expect Log.lines == [`error: Rejected { problems: [Problem { field: "name" }] }`]
}

fn logged<T: Shown>(value: T) -> Text {
  line: LogLine = "got {value}"
  line
}

test "a sequence is logged as its list is" (words: NonEmpty<Text>, rows: NonEmpty<NonEmpty<Char>>) {
  problems = words.map(field => Problem { field })
  expect logged(words) == logged(words.items) and logged(problems) == logged(problems.items)
  expect logged(rows) == logged(rows.items.map(row => row.items))
}

// Stet prints this by its parts.
data Group<K, T> { key: K, members: List<T> }

fn check_logged_as_records<K: Key + Copy + Shown>(keys: NonEmpty<K>) {
  groups = keys.group_by(key => key)
  records = groups.items.map(group => Group { key: group.key, members: group.members.items })
  expect logged(groups) == logged(records)
}

test "a group is logged as a record is" {
  check_logged_as_records(NonEmpty("name", ["", "a\nerror: \"b\"", "name"]))
  check_logged_as_records(NonEmpty(1, [-1, 1]))
  check_logged_as_records(NonEmpty(true, [false]))
  check_logged_as_records(NonEmpty<Char>.new('a', ['\n']))
  check_logged_as_records(NonEmpty((1, "a")))
  check_logged_as_records(NonEmpty(Problem { field: "name" }))
}

test "a long sequence is logged whole" {
  expect logged(NonEmpty(7, List.filled(999, 7))) == "got [{"7, ".repeat(999)}7]"
}

test "an element can't start a new line of a log" {
  expect logged(NonEmpty("a\nerror: \"b\"")) == `got ["a\x0aerror: \x22b\x22"]`
}

// README.md lists these differences from a list.
test "an ordinary string has the elements as a log writes them, unless it's given the items" {
  quote = NonEmpty(`"`)
  expect "{quote}" == `["\x22"]` and "{quote.items}" == `["\""]`

  lines = NonEmpty("a\\b\n")
  expect "{lines}" == `["a\x5cb\x0a"]` and "{lines.items}" == `["a\\b\n"]`

  huge = NonEmpty(1e21)
  expect "{huge}" == `["1e+21"]` and "{huge.items}" == "[1e+21]"

  letter = NonEmpty<Char>.new('a')
  expect "{letter}" == `["a"]` and "{letter.items}" == "['a']"

  long = NonEmpty("x".repeat(1001))
  expect "{long}" == "[\"{"x".repeat(1000)}...\"]" and "{long.items}" == "[\"{long.head()}\"]"
}

test "a sequence can be a key" {
  paths = Set.of([NonEmpty(1, [2]), NonEmpty(1), NonEmpty(1, [2])])
  expect paths.size == 2 and paths.has(NonEmpty(1))
}

data Series is Json, Bytes { points: NonEmpty<Int> }
data PlainSeries is Json, Bytes { points: List<Int> }

test "JSON holds a sequence as an array" {
  series = Series { points: NonEmpty(1, [2]) }
  expect json.encode(series) == `{"points":[1,2]}`
  expect json.decode<Series>(`{"points":[1,2]}`) == series
}

test "JSON can't bring in an empty sequence" {
  expect json.try_decode<Series>(each(`{"points":[]}`, `{"points":null}`, `{}`)) is none

  message = "{json.decode<Series>(`{"points":[]}`)}" catch problem { "{problem}" }
  expect message.contains("must have at least one element")
}

test "a sequence is saved as its list is" (points: NonEmpty<Int>) {
  series = Series { points }
  plain = PlainSeries { points: points.items }
  expect json.encode(series) == json.encode(plain) and bytes.encode(series) == bytes.encode(plain)
  expect json.decode<Series>(json.encode(plain)) == series
}

data Grid is Json { rows: NonEmpty<NonEmpty<Int>> }

test "JSON can't bring in an empty sequence inside another" {
  expect json.decode<Grid>(`{"rows":[[1],[2]]}`).rows == NonEmpty(NonEmpty(1), [NonEmpty(2)])
  expect json.try_decode<Grid>(`{"rows":[[1],[]]}`) is none
}

test "bytes are read as a sequence exactly when they hold an element" (points: List<Int>) {
  read_back = bytes.try_decode<Series>(bytes.encode(PlainSeries { points }))
  expect read_back?.points == NonEmpty.from_list(points)
}

fn shape_of<T: Json>() -> format.Shape { format.layout<T, json.Format>.shape() }

// A sequence is a list with a test, which is that it isn't empty.
fn checked_list_of<T: Json>() -> format.Shape { :checked(Box.of(shape_of<List<T>>()), none) }

test "a schema shows a sequence as a list of its elements, and a group as a pair" {
  expect shape_of<NonEmpty<Int>>() == checked_list_of<Int>()
  expect shape_of<NonEmpty<Series>>() == checked_list_of<Series>()

  pair = format.Shape.tuple([:text, checked_list_of<Int>()])
  expect shape_of<nonempty.Group<Text, Int>>() == :checked(Box.of(pair), none)
}
