// Keeping just the first few, seen as a user sees it.
import json
import nonempty { NonEmpty, Rejection, Verdict }
import ./helpers { Checked, Voucher, vouchers }

test "a series is trimmed to its first elements, and is whole if it's used again" {
  series = NonEmpty(4, [-3, 9, 17, 12])
  expect series.trimmed_to(3).items == [4, -3, 9] and series.trimmed_to(3).max() == 9
  expect series.sorted_with((a, b) => a > b).trimmed_to(2).items == [17, 12]
  expect series.trimmed_to(each(5, 9, Int.max_value())) == series
  expect series.items == [4, -3, 9, 17, 12]
}

test "a sequence keeps each element whose position is below the limit" (
  head: Text,
  tail: List<Text>,
) {
  words = NonEmpty(head, tail)
  for limit in 1..=words.size() + 1 {
    var expected = List<Text>()
    for position, word in words.items {
      if position < limit { expected.push(word) }
    }

    expect words.trimmed_to(limit).items == expected
  }
}

test "a limit of 0 or less still keeps the head" {
  limit = each(0, -1, Int.min_value())
  expect NonEmpty(4, [-3, 9]).trimmed_to(limit).items == [4]
  expect NonEmpty(4).trimmed_to(limit).items == [4]
}

test "equal elements each count, and a trimmed sequence can grow again" {
  expect NonEmpty(7, [7, 7, 8]).trimmed_to(2).concat(NonEmpty(9)).items == [7, 7, 9]
}

fn three_vouchers() -> NonEmpty<Voucher> { vouchers(NonEmpty(1, [2, 3])) }

test "elements that can't be copied are trimmed" {
  expect three_vouchers().trimmed_to(2).items.map(voucher => voucher.cents) == [1, 2]
}

test "borrowed elements are trimmed" {
  line: Text = "to be or not"
  words = try NonEmpty.from_list(line.words().list())
  expect words.trimmed_to(2).items == ["to", "be"]
}

fn four_problems() -> Checked<Int> { :rejected(NonEmpty("a", ["b", "a", "c"])) }

test "a rejection keeps its first problems, and the rest are counted" {
  (three, left_out) = four_problems().trimmed_to(3)
  expect json.encode(three) == `{"rejected":["a","b","a"]}` and left_out == 1
  expect four_problems().trimmed_to(1) == (Checked<Int>.reject("a"), 3)
}

test "a limit beyond the problems keeps them all" {
  verdict = four_problems()
  expect verdict.trimmed_to(each(4, 1_000, Int.max_value())) == (verdict, 0)
}

test "a rejection trimmed to 0 or less is still rejected, with its first problem" {
  limit = each(0, -1, Int.min_value())
  expect four_problems().trimmed_to(limit) == (Checked<Int>.reject("a"), 3)
  expect Checked<Int>.reject("a").trimmed_to(limit) == (Checked<Int>.reject("a"), 0)
}

test "a trimmed verdict doesn't remember its limit" {
  (two, _) = four_problems().trimmed_to(2)
  expect Verdict.combine2(two, Checked<Int>.reject("z"), (a, _) => a)
    == :rejected(NonEmpty("a", ["b", "z"]))
}

test "a second trimming counts only the problems that it leaves out" {
  (three, first_left_out) = Checked<Int>.rejected(NonEmpty("a", ["b", "c", "d", "e"])).trimmed_to(3)
  (two, then_left_out) = three.trimmed_to(2)
  expect first_left_out == 2 and then_left_out == 1

  answer = "{two.into_value()}" catch failure { "{failure}" }
  expect answer == `Rejection { problems: ["a", "b"] }`
}

test "a verdict that passed keeps its whole value, whatever the limit" {
  verdict = Verdict<NonEmpty<Int>, Text>.passed(NonEmpty(1, [2, 3]))
  (kept, left_out) = verdict.trimmed_to(each(2, 0, -1, 1_000))
  expect kept == :passed(NonEmpty(1, [2, 3])) and left_out == 0
}

test "the problems kept are the first, and with those left out they add up" (
  head: Text,
  tail: List<Text>,
) {
  problems = NonEmpty(head, tail)
  verdict = Checked<Int>.rejected(problems)
  for limit in -1..=problems.size() + 1 {
    (trimmed, left_out) = verdict.trimmed_to(limit)
    :rejected(kept) = trimmed else panic("a rejection stays one")
    expect kept.items == problems.items[..kept.size()]
    expect kept.size() + left_out == problems.size()
    if 1 <= limit <= problems.size() { expect kept.size() == limit }
  }

  expect verdict == :rejected(problems)
}

test "a verdict is trimmed though its problems can't be copied" {
  (kept, left_out) = Verdict<Int, Voucher>.rejected(three_vouchers()).trimmed_to(2)
  expect kept.map_problems(voucher => voucher.cents) == :rejected(NonEmpty(1, [2]))
  expect left_out == 1
}

test "a verdict is trimmed though its value can't be copied" {
  (kept, left_out) = Verdict<NonEmpty<Voucher>, Text>.passed(three_vouchers()).trimmed_to(2)
  expect kept.into_value().items.map(voucher => voucher.cents) == [1, 2, 3] and left_out == 0
}

test "a verdict is trimmed though its problems are borrowed" {
  line: Text = "to be or not"
  (kept, left_out) = Verdict.pass_unless(0, line.words().list()).trimmed_to(1)
  expect kept is :rejected(words) and words.items == ["to"] and left_out == 3
}

test "a third of a million problems are trimmed to twenty" {
  verdict = Verdict.check_each(List.filled_by(1_000_000, index => index), (number, _) => {
    if number % 3 == 0 { Verdict<Int, Int>.reject(number) } else { :passed(number) }
  })

  (kept, left_out) = verdict.trimmed_to(20)
  expect kept is :rejected(problems) and problems.items == List.filled_by(20, index => index * 3)
  expect left_out == 333_314
}
