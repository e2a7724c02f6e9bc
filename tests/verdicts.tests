// Making verdicts and combining them, seen as a user sees them.
import nonempty { NonEmpty, Rejection, Verdict }

type Checked<T> = Verdict<T, Text>

// Returns a verdict's problems, of which one that passed has none.
fn problems_in<T, P: Copy>(verdict: Verdict<T, P>) -> List<P> {
  match verdict {
    :passed(_) => []
    :rejected(problems) => problems.items
  }
}

test "a verdict is made from a value, one problem or a sequence of them" {
  expect Checked<Int>.passed(4) is :passed(4)
  expect problems_in(Checked<Int>.reject("a")) == ["a"]
  expect problems_in(Checked<Int>.rejected(NonEmpty("a", ["b", "a"]))) == ["a", "b", "a"]
}

test "a value passes just when its list of problems is empty" (value: Int, problems: List<Text>) {
  verdict = Verdict.pass_unless(value, problems)
  expect (verdict == :passed(value)) == problems.is_empty()
  expect problems_in(verdict) == problems
}

test "verdicts are equal if they hold equal values, or equal problems in the same order" {
  verdicts: List<Checked<Text>> = [
    :passed("a"),
    :passed("b"),
    Verdict.reject("a"),
    :rejected(NonEmpty("a", ["b"])),
    :rejected(NonEmpty("b", ["a"])),
  ]

  left = each(0..verdicts.size)
  right = each(0..verdicts.size)
  expect (verdicts[left] == verdicts[right]) == (left == right)
}

data NotANumber { text: Text }
data DatabaseDown {}

fn read_number(text: Str) -> Int { text.to_int() else fail NotANumber { text } }

test "an attempt passes with its result, or has its failure as the one problem" {
  expect Verdict.attempt(() => read_number("-3")) == :passed(-3)
  expect problems_in(Verdict.attempt(() => read_number("x"))) == [NotANumber { text: "x" }]
}

test "an attempt calls its function once, and catches each type of failure" {
  text = each("x", "0")
  var calls = 0
  verdict = Verdict.attempt(() => {
    calls += 1
    if read_number(text) == 0 { fail DatabaseDown {} }
  })

  :rejected(problems) = verdict else panic("both texts fail")
  expect calls == 1 and problems.size() == 1
  expect (problems.head() is DatabaseDown(_)) == (text == "0")
}

test "asking for the value gives it, or one failure with every problem" (problems: NonEmpty<Text>) {
  expect Checked<Int>.passed(4).into_value() == 4
  expect Checked<Int>.rejected(problems).into_value() fails Rejection { problems }
}

test "a passed value is transformed, or given to a further check" {
  four = Checked<Int>.passed(4)
  expect four.map(number => "{number}!") == :passed("4!")
  expect four.and_then(number => Checked<Bool>.passed(number > 0)) == :passed(true)
  expect problems_in(four.and_then(number => Checked<Bool>.reject("not {number}"))) == ["not 4"]
}

test "after a rejection no further step is called, and the problems stay" (
  problems: NonEmpty<Text>,
) {
  rejected = Checked<Int>.rejected(problems)
  var calls = 0
  expect rejected.map(_ => {
    calls += 1
    true
  }) == :rejected(problems)

  expect rejected.and_then(_ => {
    calls += 1
    Checked<Bool>.reject("b")
  }) == :rejected(problems)

  expect calls == 0
}

test "relabelling transforms each problem once and in order, and leaves a value alone" (
  problems: List<Text>,
) {
  var seen = List<Text>()
  verdict = Verdict.pass_unless(4, problems).map_problems(problem => {
    seen.push(problem)
    (7, problem)
  })

  expect verdict == Verdict.pass_unless(4, problems.map(problem => (7, problem)))
  expect seen == problems
}

fn look_up(_: Int) -> Int { fail DatabaseDown {} }

test "a failure in a further step is passed on" {
  four = Checked<Int>.passed(4)
  expect four.map(look_up) fails DatabaseDown {}
  expect four.and_then(number => Checked<Int>.passed(look_up(number))) fails DatabaseDown {}
}

test "relabelling stops at a failure, and passes it on" {
  failing = each(1..=3)
  var seen = List<Int>()
  expect Verdict.pass_unless("value", [1, 2, 3]).map_problems(problem => {
    seen.push(problem)
    if problem == failing { look_up(problem) } else { problem }
  }) fails DatabaseDown {}

  expect seen == [1, 2, 3][..failing]
}

unique type Voucher { cents: Int }

test "a value that can't be copied goes through each step" {
  verdict = Verdict.pass_unless(Voucher { cents: 100 }, List<Voucher>())
    .map(voucher => (voucher, 2))
    .and_then(pair => Verdict<Voucher, Voucher>.passed(take pair.0))
    .map_problems(problem => problem.cents)
  expect verdict.into_value().cents == 100
}

test "a problem that can't be copied is relabelled, and then held by a failure" {
  verdict =
    Verdict<Int, Voucher>.reject(Voucher { cents: 100 }).map_problems(voucher => (7, voucher))
  cents = verdict.into_value() catch Rejection(rejection) { rejection.problems.head().1.cents }
  expect cents == 100
}

test "a verdict that's used again is unchanged" {
  passed = Checked<Text>.passed("a")
  rejected = Checked<Text>.reject("b")
  expect passed.map(value => {
    value += "!"
    value
  }) == :passed("a!")

  expect rejected.map_problems(problem => {
    problem += "!"
    problem
  }) == Verdict.reject("b!")

  expect passed == :passed("a") and rejected == Verdict.reject("b")
}
