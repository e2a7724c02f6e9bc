// Making verdicts and combining them, seen as a user sees them.
import nonempty { NonEmpty, Rejection, Verdict }
import ./helpers { Checked, Voucher, vouchers }

// Returns a verdict's problems, of which one that passed has none.
fn problems_in<T, P: Copy>(verdict: Verdict<T, P>) -> List<P> {
  match verdict {
    :passed(_) => []
    :rejected(problems) => problems.items
  }
}

test "a verdict is made from a value, one problem or a sequence of them" {
  expect Checked<Int>.passed(4) is :passed(4)
  expect problems_in(Checked<Int>.reject("a")) == ["a"]
  expect problems_in(Checked<Int>.rejected(NonEmpty("a", ["b", "a"]))) == ["a", "b", "a"]
}

test "a value passes just when its list of problems is empty" (value: Int, problems: List<Text>) {
  verdict = Verdict.pass_unless(value, problems)
  expect (verdict == :passed(value)) == problems.is_empty()
  expect problems_in(verdict) == problems
}

data NotANumber { text: Text }
data DatabaseDown {}

fn read_number(text: Str) -> Int { text.to_int() else fail NotANumber { text } }

test "an attempt passes with its result, or has its failure as the one problem" {
  expect Verdict.attempt(() => read_number("-3")) == :passed(-3)
  expect problems_in(Verdict.attempt(() => read_number("x"))) == [NotANumber { text: "x" }]
}

test "an attempt calls its function once, and catches each type of failure" {
  text = each("x", "0")
  var calls = 0
  verdict = Verdict.attempt(() => {
    calls += 1
    if read_number(text) == 0 { fail DatabaseDown {} }
  })

  :rejected(problems) = verdict else panic("both texts fail")
  expect calls == 1 and problems.size() == 1
  expect (problems.head() is DatabaseDown(_)) == (text == "0")
}

test "asking for the value gives it, or one failure with every problem" (
  head: Text,
  tail: List<Text>,
) {
  problems = NonEmpty(head, tail)
  expect Checked<Int>.passed(4).into_value() == 4
  expect Checked<Int>.rejected(problems).into_value() fails Rejection { problems }
}

test "a passed value is transformed, or given to a further check" {
  four = Checked<Int>.passed(4)
  expect four.map(number => "{number}!") == :passed("4!")
  expect four.and_then(number => Checked<Bool>.passed(number > 0)) == :passed(true)
  expect problems_in(four.and_then(number => Checked<Bool>.reject("not {number}"))) == ["not 4"]
}

test "after a rejection no further step is called, and the problems stay" (
  head: Text,
  tail: List<Text>,
) {
  problems = NonEmpty(head, tail)
  rejected = Checked<Int>.rejected(problems)
  var calls = 0
  expect rejected.map(_ => {
    calls += 1
    true
  }) == :rejected(problems)

  expect rejected.and_then(_ => {
    calls += 1
    Checked<Bool>.reject("b")
  }) == :rejected(problems)

  expect calls == 0
}

test "relabelling transforms each problem once and in order, and leaves a value alone" (
  problems: List<Text>,
) {
  var seen = List<Text>()
  verdict = Verdict.pass_unless(4, problems).map_problems(problem => {
    seen.push(problem)
    (7, problem)
  })

  expect verdict == Verdict.pass_unless(4, problems.map(problem => (7, problem)))
  expect seen == problems
}

fn look_up(_: Int) -> Int { fail DatabaseDown {} }

test "a failure in a further step is passed on" {
  four = Checked<Int>.passed(4)
  expect four.map(look_up) fails DatabaseDown {}
  expect four.and_then(number => Checked<Int>.passed(look_up(number))) fails DatabaseDown {}
}

test "relabelling stops at a failure, and passes it on" {
  failing = each(1..=3)
  var seen = List<Int>()
  expect Verdict.pass_unless("value", [1, 2, 3]).map_problems(problem => {
    seen.push(problem)
    if problem == failing { look_up(problem) } else { problem }
  }) fails DatabaseDown {}

  expect seen == [1, 2, 3][..failing]
}

test "a value that can't be copied goes through each step" {
  verdict = Verdict.pass_unless(Voucher(100), List<Voucher>())
    .map(voucher => (voucher, 2))
    .and_then(pair => Verdict<Voucher, Voucher>.passed(take pair.0))
    .map_problems(problem => problem.cents)
  expect verdict.into_value().cents == 100
}

test "a problem that can't be copied is relabelled, and then held by a failure" {
  verdict = Verdict<Int, Voucher>.reject(Voucher(100)).map_problems(voucher => (7, voucher))
  cents = verdict.into_value() catch Rejection(rejection) { rejection.problems.head().1.cents }
  expect cents == 100
}

test "a verdict that's used again is unchanged" {
  passed = Checked<Text>.passed("a")
  rejected = Checked<Text>.reject("b")
  expect passed.map(value => {
    value += "!"
    value
  }) == :passed("a!")

  expect rejected.map_problems(problem => {
    problem += "!"
    problem
  }) == Verdict.reject("b!")

  expect passed == :passed("a") and rejected == Verdict.reject("b")
}

// Combines two to six fields by the call for that many. Each call of `build` is given the values.
fn combined<E>(
  fields: [Checked<Int>],
  build: fn(take List<Int>) -> List<Int> fails E,
) -> Checked<List<Int>> fails E {
  match fields {
    [u, v] => Verdict.combine2(u, v, (a, b) => build([a, b]))
    [u, v, w] => Verdict.combine3(u, v, w, (a, b, c) => build([a, b, c]))
    [u, v, w, x] => Verdict.combine4(u, v, w, x, (a, b, c, d) => build([a, b, c, d]))
    [u, v, w, x, y] => Verdict.combine5(u, v, w, x, y, (a, b, c, d, e) => build([a, b, c, d, e]))
    [u, v, w, x, y, z] => {
      Verdict.combine6(u, v, w, x, y, z, (a, b, c, d, e, f) => build([a, b, c, d, e, f]))
    }
    else => panic("there are two to six fields")
  }
}

// Tries each of no problem, one that other parts may have too, and two of this part's own.
fn some_problems(part: Int) -> List<Text> {
  match each(0..3) {
    0 => []
    1 => ["same"]
    else => ["first of {part}", "second of {part}"]
  }
}

test "fields pass only if all did, and otherwise give every problem in order" {
  problems = List.filled_by(each(2..=6), some_problems)
  values = List.filled_by(problems.size, at => at * 10)
  fields = List.filled_by(problems.size, at => Verdict.pass_unless(values[at], problems[at]))
  var calls = 0
  verdict = combined(fields, given => {
    calls += 1
    given
  })

  if problems.all(list => list.is_empty()) {
    expect verdict == :passed(values) and calls == 1
  } else {
    expect problems_in(verdict) == problems.flatten() and calls == 0
  }
}

test "a failure in building the value is passed on" {
  fields = List.filled(each(2..=6), Checked<Int>.passed(4))
  expect combined(fields, values => values.map(look_up)) fails DatabaseDown {}
}

test "six values of six types reach the function that builds, though one can't be copied" {
  verdict = Verdict.combine6(
    Checked<Int>.passed(1),
    Checked<Text>.passed("two"),
    Checked<Bool>.passed(true),
    Checked<F64>.passed(4.5),
    Checked<List<Int>>.passed([5]),
    Checked<Voucher>.passed(Voucher(6)),
    (a, b, c, d, e, f) => (a, b, c, d, e, f),
  )

  (number, text, flag, float, list, voucher) = verdict.into_value()
  expect number == 1 and text == "two" and flag and float == 4.5 and list == [5]
  expect voucher.cents == 6
}

test "six fields give the same problems at once as in two parts" {
  first = Checked<Int>.passed(1)
  second = Checked<Text>.reject("a")
  third = Checked<Bool>.passed(true)
  fourth = Checked<F64>.passed(4.5)
  fifth = Checked<Voucher>.passed(Voucher(5))
  sixth = Checked<List<Int>>.rejected(NonEmpty("b", ["a"]))
  verdict = if each(true, false) {
    Verdict.combine6(first, second, third, fourth, fifth, sixth, (_, _, _, _, _, _) => 0)
  } else {
    Verdict.combine2(
      Verdict.combine3(first, second, third, (_, _, _) => 0),
      Verdict.combine3(fourth, fifth, sixth, (_, _, _) => 0),
      (_, _) => 0,
    )
  }

  expect problems_in(verdict) == ["a", "b", "a"]
}

fn sum_of_seven(fields: [Checked<Int>]) -> Checked<Int> {
  [t, u, v, w, x, y, z] = fields else panic("there are seven fields")
  six = Verdict.combine6(t, u, v, w, x, y, (a, b, c, d, e, f) => a + b + c + d + e + f)
  Verdict.combine2(six, z, (sum, g) => sum + g)
}

test "seven fields are combined as six and then one more" {
  var fields = [1, 2, 3, 4, 5, 6, 7].map(number => Checked<Int>.passed(number))
  expect sum_of_seven(fields) == :passed(28)

  fields[0] = Verdict.reject("a")
  fields[5] = Verdict.reject("b")
  fields[6] = Verdict.reject("a")
  expect problems_in(sum_of_seven(fields)) == ["a", "b", "a"]
}

test "problems that can't be copied are combined" {
  verdict = Verdict.combine3(
    Verdict<Int, Voucher>.reject(Voucher(1)),
    Verdict<Int, Voucher>.passed(2),
    Verdict<Int, Voucher>.reject(Voucher(3)),
    (a, b, c) => a + b + c,
  )

  expect problems_in(verdict.map_problems(voucher => voucher.cents)) == [1, 3]
}

test "each element is checked by attempting to read a number" {
  numbers =
    NonEmpty("4", ["-3", "9"]).check_each((text, _) => Verdict.attempt(() => read_number(text)))
  expect numbers == :passed(NonEmpty(4, [-3, 9])) and numbers.into_value().max() == 9

  lone = NonEmpty("x").check_each((text, _) => Verdict.attempt(() => read_number(text)))
  expect problems_in(lone) == [NotANumber { text: "x" }]
}

test "an empty list passes with an empty list, and the check isn't called" {
  var calls = 0
  verdict = Verdict.check_each(List<Text>(), (text, _) => {
    calls += 1
    Verdict.attempt(() => read_number(text))
  })

  expect verdict == :passed([]) and calls == 0
}

// Tries each of the call for an ordinary list and the one for a sequence.
fn checked_either_way<Item: Copy, E>(
  items: NonEmpty<Item>,
  check: fn(Item, Int) -> Checked<Int> fails E,
) -> Checked<List<Int>> fails E {
  if each(true, false) {
    Verdict.check_each(items.items, check)
  } else {
    items.check_each(check).map(values => values.into_list())
  }
}

test "every element is checked once and in order, and all the values or problems are kept" {
  // Each element is the problems that its check finds.
  rows: NonEmpty<List<Text>> = try NonEmpty.from_list(List.filled_by(each(1..=4), some_problems))
  var calls = List<(List<Text>, Int)>()
  verdict = checked_either_way(rows, (row, position) => {
    calls.push((row, position))
    Verdict.pass_unless(position * 10, row)
  })

  expect calls == List.filled_by(rows.size(), at => (rows.items[at], at))
  if rows.items.all(row => row.is_empty()) {
    expect verdict == :passed(List.filled_by(rows.size(), at => at * 10))
  } else {
    expect problems_in(verdict) == rows.items.flatten()
  }
}

test "a check's failure is passed on, even after a rejection, and no more is checked" {
  var checked = List<Int>()
  expect checked_either_way(NonEmpty(1, [2, 3, 4]), (number, _) => {
    checked.push(number)
    if number == 3 { fail DatabaseDown {} }
    if number == 1 { Verdict.reject("is 1") } else { :passed(number) }
  }) fails DatabaseDown {}

  expect checked == [1, 2, 3]
}

test "checking needn't copy an element, a value or a problem" {
  wallet = vouchers(NonEmpty(1, [2, 3]))
  doubled = wallet.check_each((voucher, _) => {
    Verdict.pass_unless(Voucher(voucher.cents * 2), List<Voucher>())
  })

  expect doubled.into_value().items.map(voucher => voucher.cents) == [2, 4, 6]

  refused = wallet.check_each((_, cents) => Verdict<Voucher, Voucher>.reject(Voucher(cents)))
  expect problems_in(refused.map_problems(voucher => voucher.cents)) == [0, 1, 2]
}

fn check_not_blank(line: Str) -> Verdict<Str, Str> {
  if line.is_blank() { Verdict.reject(line) } else { :passed(line.trim()) }
}

test "values and problems may borrow from the elements" {
  lines = NonEmpty<Text>.new(" a", ["b "])
  expect lines.check_each((line, _) => check_not_blank(line)) == :passed(NonEmpty("a", ["b"]))

  gaps: List<Text> = [" ", "a", ""]
  expect problems_in(Verdict.check_each(gaps, (line, _) => check_not_blank(line))) == [" ", ""]
}
