test "a sequence is made from a head and a tail" {
  numbers = NonEmpty(1, [2, 3])
  expect numbers.items == [1, 2, 3] and numbers.size() == 3
  expect numbers.head() == 1 and numbers.tail() == [2, 3] and numbers.last() == 3
}

test "a lone element is both the head and the last" {
  lone = NonEmpty("only")
  expect lone.head() == "only" and lone.last() == "only" and lone.tail().is_empty()
}

test "only an empty list is refused, and any other comes back as it was" (list: List<Text>) {
  match NonEmpty.from_list(list) {
    none => expect list.is_empty()
    some(sequence) => expect not list.is_empty() and sequence.into_list() == list
  }
}

test "get finds nothing outside the sequence" {
  numbers = NonEmpty(1, [2])
  expect numbers.get(0) == 1 and numbers.get(1) == 2
  expect numbers.get(each(-1, 2, Int.min_value(), Int.max_value())) is none
}

test "elements are changed in place, and an earlier copy keeps its own" {
  var numbers = NonEmpty(1, [2, 3])
  before = numbers
  numbers.head() = 10
  if edit numbers.get(1) is some(number) { number = 20 }
  numbers.last() *= 10
  expect numbers == NonEmpty(10, [20, 30]) and before == NonEmpty(1, [2, 3])
}
