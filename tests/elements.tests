// The package is for any element type, so these try the awkward ones, as a user would.
import nonempty { NonEmpty }
import ./helpers { Hold, Voucher, release_all, vouchers }

test "elements may be borrowed" {
  line: Text = "to be or not"
  words = try NonEmpty.from_list(line.words().list())
  expect words.max() == "to" and words.max_by(word => word.size) == "not"
  expect words.sorted().items == ["be", "not", "or", "to"]
  expect words.group_by(word => word.size).head().members.items == ["to", "be", "or"]
  expect words.reduce((left, right) => min(left, right)) == "be"
}

test "an element that is none still counts as one" {
  gaps = NonEmpty<Int?>.new(none, [2])
  expect gaps.size() == 2 and gaps.head() is none
  expect gaps.get(0) is some(none) and gaps.get(2) is none
  expect gaps.min_by(gap => gap else 0) is none and gaps.max_by(gap => gap else 0) == 2
  expect gaps.reduce((left, right) => left else right) == 2
}

test "elements that have no order can still be compared for equality" {
  expect NonEmpty(Set.of([1, 2])) == NonEmpty(Set.of([2, 1]))
}

test "elements needn't be copyable" {
  wallet = vouchers(NonEmpty(300, [100])).concat(vouchers(NonEmpty(200)))
  expect wallet.max_by(voucher => voucher.cents).cents == 300

  ordered = wallet.sorted_by(voucher => voucher.cents).reversed()
  expect ordered.map(voucher => voucher.cents).items == [300, 200, 100]
  expect ordered.into_reduced((a, b) => Voucher(a.cents + b.cents)).cents == 600
}

test "elements that can't be copied are split into runs" {
  runs = vouchers(NonEmpty(100, [100, 200, 100])).chunks_by(voucher => voucher.cents)
  expect runs.items.map(run => run.items.map(voucher => voucher.cents))
    == [[100, 100], [200], [100]]
}

test "a sequence that's used again is unchanged by a split" {
  words = NonEmpty<Text>.new("ant", ["bee", "wasp", "fly"])
  runs = words.chunks_by(word => word.size)
  expect runs.items.map(run => run.items.join(" ")) == ["ant bee", "wasp", "fly"]
  expect words.items == ["ant", "bee", "wasp", "fly"]
}

test "a split's key may borrow from the element, or read the sequence" {
  words = NonEmpty<Text>.new("ant", ["ape", "bee", "ant"])
  by_letter = words.chunks_by(word => word.first_bytes(1))
  expect by_letter.items.map(run => run.items.join(" ")) == ["ant ape", "bee", "ant"]

  by_head = words.chunks_by(word => word == words.head())
  expect by_head.items.map(run => run.items.join(" ")) == ["ant", "ape bee", "ant"]
}

test "elements may be ones that must be finished" {
  var holds = NonEmpty(Hold(1, "Ann"))
  holds.push(Hold(2, "Bo"))
  all = holds.concat(NonEmpty(Hold(3, "Cy")))
  expect release_all(all.reversed().into_list()) == ["Cy", "Bo", "Ann"]
}
