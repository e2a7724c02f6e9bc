// Keeping just the first few, seen as a user sees it.
import nonempty { NonEmpty }

test "a series is trimmed to its first elements, and is whole if it's used again" {
  series = NonEmpty(4, [-3, 9, 17, 12])
  expect series.trimmed_to(3).items == [4, -3, 9] and series.trimmed_to(3).max() == 9
  expect series.sorted_with((a, b) => a > b).trimmed_to(2).items == [17, 12]
  expect series.trimmed_to(each(5, 9, Int.max_value())) == series
  expect series.items == [4, -3, 9, 17, 12]
}

test "a sequence keeps each element whose position is below the limit" (
  head: Text,
  tail: List<Text>,
) {
  words = NonEmpty(head, tail)
  for limit in 1..=words.size() + 1 {
    var expected = List<Text>()
    for position, word in words.items {
      if position < limit { expected.push(word) }
    }

    expect words.trimmed_to(limit).items == expected
  }
}

test "a limit of 0 or less still keeps the head" {
  limit = each(0, -1, Int.min_value())
  expect NonEmpty(4, [-3, 9]).trimmed_to(limit).items == [4]
  expect NonEmpty(4).trimmed_to(limit).items == [4]
}

test "equal elements each count, and a trimmed sequence can grow again" {
  expect NonEmpty(7, [7, 7, 8]).trimmed_to(2).concat(NonEmpty(9)).items == [7, 7, 9]
}

unique type Voucher { cents: Int }

fn three_vouchers() -> NonEmpty<Voucher> { NonEmpty(1, [2, 3]).map(cents => Voucher { cents }) }

test "elements that can't be copied are trimmed" {
  expect three_vouchers().trimmed_to(2).items.map(voucher => voucher.cents) == [1, 2]
}

test "borrowed elements are trimmed" {
  line: Text = "to be or not"
  words = try NonEmpty.from_list(line.words().list())
  expect words.trimmed_to(2).items == ["to", "be"]
}
