// Sequences as values that are compared, printed and saved, seen as a user sees them.
import bytes { Bytes }
import json { Json }
import nonempty { NonEmpty }

test "sequences compare and print as their lists do" (a: NonEmpty<u8>, b: NonEmpty<u8>) {
  expect (a == b) == (a.items == b.items) and (a < b) == (a.items < b.items)
  expect "{a.map(Int)}" == "{a.items.map(Int)}"
}

test "a sequence prints as a list" {
  expect "{NonEmpty(1, [2])}" == "[1, 2]"
  expect "{NonEmpty("a", ["b"])}" == `["a", "b"]`
  expect "{NonEmpty(NonEmpty(1), [NonEmpty(2, [3])])}" == "[[1], [2, 3]]"
}

test "a sequence can be a key" {
  paths = Set.of([NonEmpty(1, [2]), NonEmpty(1), NonEmpty(1, [2])])
  expect paths.size == 2 and paths.has(NonEmpty(1))
}

data Series is Json, Bytes { points: NonEmpty<Int> }
data PlainSeries is Bytes { points: List<Int> }

test "JSON holds a sequence as an array" {
  series = Series { points: NonEmpty(1, [2]) }
  expect json.encode(series) == `{"points":[1,2]}`
  expect json.decode<Series>(`{"points":[1,2]}`) == series
}

test "JSON can't bring in an empty sequence" {
  expect json.try_decode<Series>(each(`{"points":[]}`, `{"points":null}`, `{}`)) is none

  message = "{json.decode<Series>(`{"points":[]}`)}" catch problem { "{problem}" }
  expect message.contains("must have at least one element")
}

test "bytes are read as a sequence exactly when they hold an element" (points: List<Int>) {
  read_back = bytes.try_decode<Series>(bytes.encode(PlainSeries { points }))
  expect read_back?.points == NonEmpty.from_list(points)
}
