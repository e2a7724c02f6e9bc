// What each type is saved as, in JSON and in bytes, and that it's read back from that. The errors
// for bad input are in refusals.tests.
import bytes { Bytes }
import format
import json { Json }
import nonempty { Group, NonEmpty, Rejection, Verdict }
import ./helpers { Checked, HeadAndTail, sequence_of }
import ./saving_helpers { Groups, Loose, Post, Series, error_from }

fn check_saved<T: Equal + Owned + Json + Bytes<bytes.Anywhere>>(value: T, expected_json: Str) {
  expect json.encode(value) == expected_json
  expect json.decode<T>(expected_json) == value
  expect bytes.try_decode<T>(bytes.encode(value)) == value
}

// ---- Sequences ----

data PlainSeries is Json, Bytes { points: List<Int> }

test "JSON holds a sequence as an array" {
  series = Series { points: NonEmpty(1, [2]) }
  expect json.encode(series) == `{"points":[1,2]}`
  expect json.decode<Series>(`{"points":[1,2]}`) == series
}

test "an element that is none is saved as null, and counts as an element" {
  check_saved(NonEmpty<Int?>.new(none, [2]), "[null,2]")
  check_saved(NonEmpty<Int?>.new(none), "[null]")
}

test "a sequence is saved as its list is" (parts: HeadAndTail<Int>) {
  points = sequence_of(parts)
  series = Series { points }
  plain = PlainSeries { points: points.items }
  expect json.encode(series) == json.encode(plain) and bytes.encode(series) == bytes.encode(plain)
  expect json.decode<Series>(json.encode(plain)) == series
}

test "bytes are read as a sequence exactly when they hold an element" (points: List<Int>) {
  read_back = bytes.try_decode<Series>(bytes.encode(PlainSeries { points }))
  expect read_back?.points == NonEmpty.from_list(points)
}

test "a tree loads, and is saved as the same text" {
  text = `{"text":"a","replies":[{"text":"b"}]}`
  expect json.encode_deep(json.decode<Post>(text)) == text
}

// ---- Groups ----

test "groups are saved as pairs of a key and its members" {
  groups = NonEmpty(3, [1, 2]).group_by(number => number % 2)
  expect json.encode(groups) == "[[1,[3,1]],[0,[2]]]"
  expect json.decode<Groups<Int, Int>>(json.encode(groups)) == groups
  expect bytes.try_decode<Groups<Int, Int>>(bytes.encode(groups)) == groups
}

// A list's groups are a Map, which JSON would write as an object.
test "groups are saved as pairs even if their keys are texts" {
  groups = NonEmpty<Text>.new("to", ["be", "the"]).group_by(word => Text(word.first_bytes(1)))
  expect json.encode(groups) == `[["t",["to","the"]],["b",["be"]]]`
  expect json.decode<Groups<Text, Text>>(json.encode(groups)) == groups
  expect bytes.try_decode<Groups<Text, Text>>(bytes.encode(groups)) == groups
}

// A group has to be written just as this is. Unlike a group, it may have no members.
type Pairs<K, T> = List<(K, List<T>)>

// Returns the groups that these pairs stand for, or none if that would leave anything empty.
fn groups_of<K: Copy, T: Copy>(pairs: Pairs<K, T>) -> Groups<K, T>? {
  var groups = List<Group<K, T>>()
  for (key, members) in pairs {
    groups.push(Group { key, members: try NonEmpty.from_list(members) })
  }

  NonEmpty.from_list(groups)
}

fn check_saved_as_pairs<K: Equal + Copy + Owned + Json + Bytes<bytes.Anywhere>>(
  pairs: Pairs<K, Text>,
) {
  expected = groups_of(pairs)
  expect json.try_decode<Groups<K, Text>>(json.encode(pairs)) == expected
  expect bytes.try_decode<Groups<K, Text>>(bytes.encode(pairs)) == expected
  if expected is some(groups) {
    expect json.encode(groups) == json.encode(pairs) and bytes.encode(groups) == bytes.encode(pairs)
  }
}

data Place is Json, Bytes { row: Int, name: Text }
type Shape is Json, Bytes = dot | line(Int)

test "pairs are read as groups unless something is empty, and are written back the same" (
  pairs: Pairs<Int, Text>,
) {
  check_saved_as_pairs(pairs)
}

test "a group is saved as a pair whatever its key" (
  keys: (Text, u8, Bool, Char, Int?, List<u8>, Place, Shape),
  members: List<Text>,
) {
  (text, byte, flag, letter, optional, blob, place, shape) = keys
  check_saved_as_pairs([(text, members)])
  check_saved_as_pairs([(byte, members)])
  check_saved_as_pairs([(flag, members)])
  check_saved_as_pairs([(letter, members)])
  check_saved_as_pairs([(optional, members)])
  check_saved_as_pairs([(blob, members)])
  check_saved_as_pairs([(place, members)])
  check_saved_as_pairs([(shape, members)])
  check_saved_as_pairs([(keys, members)])
}

// ---- Verdicts ----

test "a verdict is saved as its case and what that holds" {
  check_saved(Checked<Int>.passed(4), `{"passed":4}`)
  check_saved(Checked<Int>.rejected(NonEmpty("a", ["b"])), `{"rejected":["a","b"]}`)
  check_saved(Checked<Int?>.passed(none), `{"passed":null}`)
  check_saved(Checked<()>.passed(()), `{"passed":[]}`)
  check_saved(Verdict<Int, Int?>.reject(none), `{"rejected":[null]}`)
  check_saved(Verdict<Int, (Int, Text)>.reject((0, "a")), `{"rejected":[[0,"a"]]}`)
  check_saved(Checked<Checked<Int>>.passed(Verdict.reject("a")), `{"passed":{"rejected":["a"]}}`)
}

data Cell { row: Int, name: Text }
data Report is Json, Bytes { verdicts: NonEmpty<Verdict<Cell, Cell>> }

test "a verdict is saved inside a record, and holds records that have no format of their own" {
  cell = Cell { row: 1, name: "a" }
  check_saved(
    Report { verdicts: NonEmpty(:passed(cell), [Verdict.reject(cell)]) },
    `{"verdicts":[{"passed":{"row":1,"name":"a"}},{"rejected":[{"row":1,"name":"a"}]}]}`,
  )
}

// Returns the verdict that this stands for, or none if that would be a rejection with no problem.
fn verdict_of<T: Copy>(loose: Loose<T>) -> Checked<T>? {
  match loose {
    :passed(value) => :passed(value)
    :rejected(problems) => :rejected(try NonEmpty.from_list(problems))
  }
}

fn check_read_back<T: Equal + Copy + Owned + Json + Bytes<bytes.Anywhere>>(loose: Loose<T>) {
  expected = verdict_of(loose)
  expect json.try_decode<Checked<T>>(json.encode(loose)) == expected
  expect bytes.try_decode<Checked<T>>(bytes.encode(loose)) == expected
  if expected is some(verdict) {
    expect json.encode(verdict) == json.encode(loose)
    expect bytes.encode(verdict) == bytes.encode(loose)
  }
}

test "any verdict is read back as it was written, unless it has no problem" (
  number: Loose<Int>,
  optional: Loose<Int?>,
) {
  check_read_back(number)
  check_read_back(optional)
}

test "the failure is saved with its problems" {
  check_saved(Rejection { problems: NonEmpty(1, [2]) }, `{"problems":[1,2]}`)
}

// ---- Other places where a list could be ----

type To<Many> = one(Text) | many(Many)

To<Many: Json> is Json { tag = :untagged }

test "a variant with no tag holds a text or a sequence" {
  text = each(`"ann"`, `["ann","bo"]`)
  expect json.encode(json.decode<To<NonEmpty<Text>>>(text)) == text
  expect error_from<To<NonEmpty<Text>>>("[]") == "must have at least one element"
}

test "a variant with no tag holds a text or a group" {
  text = each(`"ann"`, `[1,["ann","bo"]]`)
  expect json.encode(json.decode<To<Group<Int, Text>>>(text)) == text
  expect error_from<To<Group<Int, Text>>>("[1,[]]") == `"[1]": must have at least one element`
}

data CodedSeries is format.Coded { points: NonEmpty<Int> }

test "a record that holds a sequence opts in to every format at once" {
  series = CodedSeries { points: NonEmpty(3, [1, 2]) }
  expect json.encode(series) == `{"points":[3,1,2]}`
  expect bytes.try_decode<CodedSeries>(bytes.encode(series)) == series
}

data SavedPost { text: Text, replies: NonEmpty<(Text, SavedPost)>? = none }

SavedPost is Json { is_saved = true }

test "a tree's own sequence of authors and saved posts is a whole JSON text" {
  replies = NonEmpty<(Text, SavedPost)>.new(("ann", SavedPost { text: "hi" }))
  text = `[["ann",{"text":"hi"}]]`
  expect json.encode_deep(replies) == text
  expect json.decode<NonEmpty<(Text, SavedPost)>>(text) == replies
}

fn shape_of<T: Json>() -> format.Shape { format.layout<T, json.Format>.shape() }

// A sequence is a list with a test, which is that it isn't empty.
fn checked_list_of<T: Json>() -> format.Shape { :checked(Box.of(shape_of<List<T>>()), none) }

test "a schema shows a sequence as a list of its elements, and a group as a pair" {
  expect shape_of<NonEmpty<Int>>() == checked_list_of<Int>()
  expect shape_of<NonEmpty<Series>>() == checked_list_of<Series>()

  pair = format.Shape.tuple([:text, checked_list_of<Int>()])
  expect shape_of<Group<Text, Int>>() == :checked(Box.of(pair), none)
}
