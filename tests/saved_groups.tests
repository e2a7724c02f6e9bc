// Groups as they're saved and loaded, seen as a user sees them.
import bytes { Bytes }
import json { Json }
import nonempty { Group, NonEmpty }

type Groups<K, T> = NonEmpty<Group<K, T>>

test "groups are saved as pairs of a key and its members" {
  groups = NonEmpty(3, [1, 2]).group_by(number => number % 2)
  expect json.encode(groups) == "[[1,[3,1]],[0,[2]]]"
  expect json.decode<Groups<Int, Int>>(json.encode(groups)) == groups
  expect bytes.try_decode<Groups<Int, Int>>(bytes.encode(groups)) == groups
}

// A list's groups are a Map, which JSON would write as an object.
test "groups are saved as pairs even if their keys are texts" {
  groups = NonEmpty<Text>.new("to", ["be", "the"]).group_by(word => Text(word.first_bytes(1)))
  expect json.encode(groups) == `[["t",["to","the"]],["b",["be"]]]`
  expect json.decode<Groups<Text, Text>>(json.encode(groups)) == groups
  expect bytes.try_decode<Groups<Text, Text>>(bytes.encode(groups)) == groups
}

test "a group with no members is refused, and so is a sequence of no groups" {
  saved = each("[[1,[3]],[0,[]]]", "[]")
  message = "{json.decode<Groups<Int, Int>>(saved)}" catch problem { "{problem}" }
  expect message.contains("must have at least one element")
}
