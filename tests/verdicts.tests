// Making verdicts and combining them, seen as a user sees them.
import nonempty { NonEmpty, Rejection, Verdict }

type Checked<T> = Verdict<T, Text>

// Returns a verdict's problems, of which one that passed has none.
fn problems_in<T, P: Copy>(verdict: Verdict<T, P>) -> List<P> {
  match verdict {
    :passed(_) => []
    :rejected(problems) => problems.items
  }
}

test "a verdict is made from a value, one problem or a sequence of them" {
  expect Checked<Int>.passed(4) is :passed(4)
  expect problems_in(Checked<Int>.reject("a")) == ["a"]
  expect problems_in(Checked<Int>.rejected(NonEmpty("a", ["b", "a"]))) == ["a", "b", "a"]
}

test "a value passes just when its list of problems is empty" (value: Int, problems: List<Text>) {
  verdict = Verdict.pass_unless(value, problems)
  expect (verdict == :passed(value)) == problems.is_empty()
  expect problems_in(verdict) == problems
}

test "verdicts are equal if they hold equal values, or equal problems in the same order" {
  verdicts: List<Checked<Text>> = [
    :passed("a"),
    :passed("b"),
    Verdict.reject("a"),
    :rejected(NonEmpty("a", ["b"])),
    :rejected(NonEmpty("b", ["a"])),
  ]

  left = each(0..verdicts.size)
  right = each(0..verdicts.size)
  expect (verdicts[left] == verdicts[right]) == (left == right)
}

data NotANumber { text: Text }
data DatabaseDown {}

fn read_number(text: Str) -> Int { text.to_int() else fail NotANumber { text } }

test "an attempt passes with its result, or has its failure as the one problem" {
  expect Verdict.attempt(() => read_number("-3")) == :passed(-3)
  expect problems_in(Verdict.attempt(() => read_number("x"))) == [NotANumber { text: "x" }]
}

test "an attempt calls its function once, and catches each type of failure" {
  text = each("x", "0")
  var calls = 0
  verdict = Verdict.attempt(() => {
    calls += 1
    if read_number(text) == 0 { fail DatabaseDown {} }
  })

  :rejected(problems) = verdict else panic("both texts fail")
  expect calls == 1 and problems.size() == 1
  expect (problems.head() is DatabaseDown(_)) == (text == "0")
}

test "asking for the value gives it, or one failure with every problem" (problems: NonEmpty<Text>) {
  expect Checked<Int>.passed(4).into_value() == 4
  expect Checked<Int>.rejected(problems).into_value() fails Rejection { problems }
}
