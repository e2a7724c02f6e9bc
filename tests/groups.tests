// Grouping by a key, and splitting into runs.
import json
import nonempty { NonEmpty }
import ./helpers { Card, HeadAndTail, Rank, sequence_of }

test "groups are in the order in which their keys first appear" {
  groups = NonEmpty("pear", ["fig", "plum", "apple", "yam"]).group_by(word => word.size)
  expect groups.map(group => group.key).items == [4, 3, 5]
  expect groups.map(group => group.members.items.join(" ")).items
    == ["pear plum", "fig yam", "apple"]
}

test "each card is in the one group for its rank" (parts: HeadAndTail<Card>) {
  cards = sequence_of(parts)
  var ranks = List<Int>()
  for card in cards.items { ranks.push_unique(card.rank) }

  groups = cards.group_by(card => Int(card.rank))
  expect groups.map(group => group.key).items == ranks
  for group in groups.items {
    expect group.members.items == cards.items.filter(card => card.rank == group.key)
  }
}

test "group_by has the entries of a list's, in their order" (parts: HeadAndTail<Text>) {
  words = sequence_of(parts)
  groups = words.group_by(word => word.first_bytes(1))
  entries = words.items.group_by(word => word.first_bytes(1)).into_list()
  expect groups.map(group => (group.key, group.members.items)).items == entries
}

test "a group's members are changed in place, and the original keeps its own" {
  numbers = NonEmpty(3, [1, 2])
  var groups = numbers.group_by(number => number % 2)
  groups.head().members.sort()
  groups.last().members.push(8)
  expect json.encode(groups) == "[[1,[1,3]],[0,[2,8]]]" and numbers.items == [3, 1, 2]
}

test "runs are as long as they can be, and join up to the whole" (parts: HeadAndTail<Card>) {
  cards = sequence_of(parts)
  runs = cards.chunks_by(card => card.rank)
  expect runs.flat_map(run => run) == cards
  for index, run in runs.items {
    expect run.items.all(card => card.rank == run.head().rank)
    if runs.get(index + 1) is some(next) { expect next.head().rank != run.head().rank }
  }
}

test "a key that isn't equal to itself makes runs of one" {
  nan = 0.0 / 0.0
  expect NonEmpty(nan, [nan, 1.0, 1.0]).chunks_by(x => x).map(run => run.size()).items == [1, 1, 2]
}

test "a key that changes its mind loses nothing" (
  number_parts: HeadAndTail<u8>,
  key_parts: HeadAndTail<Rank>,
) {
  numbers = sequence_of(number_parts)
  keys = sequence_of(key_parts)
  var calls = 0
  groups = numbers.group_by(_ => {
    calls += 1
    keys.items[calls % keys.size()]
  })

  runs = numbers.chunks_by(_ => {
    calls += 1
    keys.items[calls % keys.size()]
  })

  expect groups.flat_map(group => group.members).sorted() == numbers.sorted()
  expect runs.flat_map(run => run) == numbers
}
