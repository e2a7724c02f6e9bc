// Groups as they're saved and loaded, seen as a user sees them.
import bytes { Bytes }
import json { Json }
import nonempty { Group, NonEmpty }

type Groups<K, T> = NonEmpty<Group<K, T>>

test "groups are saved as pairs of a key and its members" {
  groups = NonEmpty(3, [1, 2]).group_by(number => number % 2)
  expect json.encode(groups) == "[[1,[3,1]],[0,[2]]]"
  expect json.decode<Groups<Int, Int>>(json.encode(groups)) == groups
  expect bytes.try_decode<Groups<Int, Int>>(bytes.encode(groups)) == groups
}

// A list's groups are a Map, which JSON would write as an object.
test "groups are saved as pairs even if their keys are texts" {
  groups = NonEmpty<Text>.new("to", ["be", "the"]).group_by(word => Text(word.first_bytes(1)))
  expect json.encode(groups) == `[["t",["to","the"]],["b",["be"]]]`
  expect json.decode<Groups<Text, Text>>(json.encode(groups)) == groups
  expect bytes.try_decode<Groups<Text, Text>>(bytes.encode(groups)) == groups
}

test "a group with no members is refused, and so is a sequence of no groups" {
  saved = each("[[1,[3]],[0,[]]]", "[]")
  message = "{json.decode<Groups<Int, Int>>(saved)}" catch problem { "{problem}" }
  expect message.contains("must have at least one element")
}

// A group has to be written just as this is. Unlike a group, it may have no members.
type Pairs<K, T> = List<(K, List<T>)>

// Returns the groups that these pairs stand for, or none if that would leave anything empty.
fn groups_of<K: Copy, T: Copy>(pairs: Pairs<K, T>) -> Groups<K, T>? {
  var groups = List<Group<K, T>>()
  for (key, members) in pairs {
    groups.push(Group { key, members: try NonEmpty.from_list(members) })
  }

  NonEmpty.from_list(groups)
}

fn check_saved_as_pairs<K: Equal + Copy + Owned + Json + Bytes<bytes.Anywhere>>(
  pairs: Pairs<K, Text>,
) {
  expected = groups_of(pairs)
  expect json.try_decode<Groups<K, Text>>(json.encode(pairs)) == expected
  expect bytes.try_decode<Groups<K, Text>>(bytes.encode(pairs)) == expected
  if expected is some(groups) {
    expect json.encode(groups) == json.encode(pairs) and bytes.encode(groups) == bytes.encode(pairs)
  }
}

data Place is Json, Bytes { row: Int, name: Text }
type Shape is Json, Bytes = dot | line(Int)

test "pairs are read as groups unless something is empty, and are written back the same" (
  pairs: Pairs<Int, Text>,
) {
  check_saved_as_pairs(pairs)
}

test "a group is saved as a pair whatever its key" (
  keys: (Text, u8, Bool, Char, Int?, List<u8>, Place, Shape),
  members: List<Text>,
) {
  (text, byte, flag, letter, optional, blob, place, shape) = keys
  check_saved_as_pairs([(text, members)])
  check_saved_as_pairs([(byte, members)])
  check_saved_as_pairs([(flag, members)])
  check_saved_as_pairs([(letter, members)])
  check_saved_as_pairs([(optional, members)])
  check_saved_as_pairs([(blob, members)])
  check_saved_as_pairs([(place, members)])
  check_saved_as_pairs([(shape, members)])
  check_saved_as_pairs([(keys, members)])
}
