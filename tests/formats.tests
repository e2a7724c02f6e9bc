// Sequences as they're saved and loaded.
import bytes { Bytes }
import format
import json { Json }
import nonempty { NonEmpty }

data Series is Json, Bytes { points: NonEmpty<Int> }
data PlainSeries is Json, Bytes { points: List<Int> }

test "JSON holds a sequence as an array" {
  series = Series { points: NonEmpty(1, [2]) }
  expect json.encode(series) == `{"points":[1,2]}`
  expect json.decode<Series>(`{"points":[1,2]}`) == series
}

test "JSON can't bring in an empty sequence" {
  expect json.try_decode<Series>(each(`{"points":[]}`, `{"points":null}`, `{}`)) is none

  message = "{json.decode<Series>(`{"points":[]}`)}" catch problem { "{problem}" }
  expect message.contains("must have at least one element")
}

test "a sequence is saved as its list is" (points: NonEmpty<Int>) {
  series = Series { points }
  plain = PlainSeries { points: points.items }
  expect json.encode(series) == json.encode(plain) and bytes.encode(series) == bytes.encode(plain)
  expect json.decode<Series>(json.encode(plain)) == series
}

data Grid is Json { rows: NonEmpty<NonEmpty<Int>> }

test "JSON can't bring in an empty sequence inside another" {
  expect json.decode<Grid>(`{"rows":[[1],[2]]}`).rows == NonEmpty(NonEmpty(1), [NonEmpty(2)])
  expect json.try_decode<Grid>(`{"rows":[[1],[]]}`) is none
}

test "bytes are read as a sequence exactly when they hold an element" (points: List<Int>) {
  read_back = bytes.try_decode<Series>(bytes.encode(PlainSeries { points }))
  expect read_back?.points == NonEmpty.from_list(points)
}

fn shape_of<T: Json>() -> format.Shape { format.layout<T, json.Format>.shape() }

// A sequence is a list with a test, which is that it isn't empty.
fn checked_list_of<T: Json>() -> format.Shape { :checked(Box.of(shape_of<List<T>>()), none) }

test "a schema shows a sequence as a list of its elements, and a group as a pair" {
  expect shape_of<NonEmpty<Int>>() == checked_list_of<Int>()
  expect shape_of<NonEmpty<Series>>() == checked_list_of<Series>()

  pair = format.Shape.tuple([:text, checked_list_of<Int>()])
  expect shape_of<nonempty.Group<Text, Int>>() == :checked(Box.of(pair), none)
}
