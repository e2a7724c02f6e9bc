// The calls in nonempty.stet, apart from sorting and trimming. Those and the package's other
// subjects each have a file in tests/.
import ./tests/helpers { Card, has_lower_rank }

test "a sequence is made from a head and a tail" {
  numbers = NonEmpty(1, [2, 3])
  expect numbers.items == [1, 2, 3] and numbers.size() == 3
  expect numbers.head() == 1 and numbers.tail() == [2, 3] and numbers.last() == 3
}

test "a lone element is both the head and the last" {
  lone = NonEmpty("only")
  expect lone.head() == "only" and lone.last() == "only" and lone.tail().is_empty()
}

test "only an empty list is refused, and any other comes back as it was" (list: List<Text>) {
  match NonEmpty.from_list(list) {
    none => expect list.is_empty()
    some(sequence) => expect not list.is_empty() and sequence.into_list() == list
  }
}

test "get finds nothing outside the sequence" {
  numbers = NonEmpty(1, [2])
  expect numbers.get(0) == 1 and numbers.get(1) == 2
  expect numbers.get(each(-1, 2, Int.min_value(), Int.max_value())) is none
}

test "elements are changed in place, and an earlier copy keeps its own" {
  var numbers = NonEmpty(1, [2, 3])
  before = numbers
  numbers.head() = 10
  if edit numbers.get(1) is some(number) { number = 20 }
  numbers.last() *= 10
  expect numbers == NonEmpty(10, [20, 30]) and before == NonEmpty(1, [2, 3])
}

test "min and max bound every element" (numbers: NonEmpty<Int>) {
  expect numbers.items.has(numbers.min()) and numbers.items.has(numbers.max())
  expect numbers.items.all(number => numbers.min() <= number <= numbers.max())
}

test "of the elements that tie for an extreme, the first is returned" (cards: NonEmpty<Card>) {
  lowest = cards.items.first_where(card => cards.items.all(other => card.rank <= other.rank))
  highest = cards.items.first_where(card => cards.items.all(other => card.rank >= other.rank))
  expect lowest == cards.min_by(card => card.rank) and lowest == cards.min_with(has_lower_rank)
  expect highest == cards.max_by(card => card.rank) and highest == cards.max_with(has_lower_rank)
}

test "a NaN is the answer of min and max, and is skipped as a key" {
  nan = 0.0 / 0.0
  readings = NonEmpty(nan, [2.0, nan, 1.0])
  expect readings.min().is_nan() and readings.max().is_nan()
  expect readings.min_by(x => x) == 1.0 and readings.max_by(x => x) == 2.0

  only_nans = NonEmpty(nan, [nan])
  expect only_nans.min_by(x => x).is_nan() and only_nans.max_by(x => x).is_nan()
}

test "an extreme is changed in place" {
  var numbers = NonEmpty(5, [9, 1])
  numbers.max_by(number => number) = 0
  numbers.max_with((a, b) => a < b) += 1
  expect numbers.items == [6, 0, 1]

  numbers.min_by(number => number) = 7
  numbers.min_with((a, b) => a < b) += 1
  expect numbers.items == [6, 7, 2]
}

test "reduce works from the left" {
  letters = NonEmpty<Text>.new("a", ["b", "c", "d"])
  expect letters.reduce((left, right) => "({left} {right})") == "(((a b) c) d)"
  expect letters.into_reduced((left, right) => "({left} {right})") == "(((a b) c) d)"
  expect NonEmpty(10, [3, 2]).reduce((left, right) => left - right) == 5
}

test "a lone element is reduced without a call" {
  expect NonEmpty(7).reduce((_, _) => panic("nothing to combine")) == 7
  expect NonEmpty(7).into_reduced((_, _) => panic("nothing to combine")) == 7
}

test "reduce sees each element once, in order" (lists: NonEmpty<List<u8>>) {
  expect lists.reduce((left, right) => left + right) == lists.items.flatten()
  expect lists.into_reduced((left, right) => left + right) == lists.items.flatten()
}

test "map calls its function once for each element, in order" (numbers: NonEmpty<Int>) {
  var seen = List<Int>()
  labels = numbers.map(number => {
    seen.push(number)
    "#{number}"
  })

  expect labels.items == numbers.items.map(number => "#{number}") and seen == numbers.items
}

test "filter returns an ordinary list, which may be empty" {
  numbers = NonEmpty(1, [2, 3])
  expect numbers.filter(number => number != 2) == [1, 3]
  expect numbers.filter(number => number > 3).is_empty()
}

test "push and append add at the end" {
  var numbers = NonEmpty(1)
  numbers.push(2)
  numbers.append([])
  numbers.append([3, 4])
  expect numbers.items == [1, 2, 3, 4]
}

test "concat is associative" (a: NonEmpty<Text>, b: NonEmpty<Text>, c: NonEmpty<Text>) {
  expect a.concat(b).concat(c) == a.concat(b.concat(c))
  expect a.concat(b).concat(c).items == a.items + b.items + c.items
}

test "a sequence is concatenated with itself" {
  numbers = NonEmpty(1, [2])
  expect numbers.concat(numbers).items == [1, 2, 1, 2] and numbers.items == [1, 2]
}

test "flat_map concatenates its results in order" {
  expect NonEmpty(1, [2]).flat_map(number => NonEmpty(number, [-number])).items == [1, -1, 2, -2]
  expect NonEmpty(NonEmpty(1), [NonEmpty(2, [3])]).flat_map(inner => inner).items == [1, 2, 3]
}

test "reversed goes from last to first" {
  expect NonEmpty(1, [2, 3]).reversed().items == [3, 2, 1] and NonEmpty(1).reversed().items == [1]
}
