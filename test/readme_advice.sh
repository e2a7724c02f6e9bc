#!/bin/sh
# Takes the code that README.md advises for the top two, for a running verdict in a field and for
# the first five, and checks its answers and its costs on other inputs.
. test/helpers.sh

top_two=$(readme_block '{series.sorted' | sed -n 's/.*"{\(.*sorted.*trimmed_to(2)\)}".*/\1/p')
[ -n "$top_two" ] || stop "README.md doesn't show how to get the top two."

cat > top.tests <<END
import acme/nonempty { NonEmpty }

fn top_two(take series: NonEmpty<F64>) -> List<F64> { $top_two.into_list() }

test "a gap doesn't hide the largest" {
  gap = 0.0 / 0.0
  expect top_two(NonEmpty(1.0, [gap, 9.0, 2.0])) == [9.0, 2.0]
  expect top_two(NonEmpty(gap, [2.0, 9.0, 1.0])) == [9.0, 2.0]
  expect top_two(NonEmpty(4.0, [-3.0, 9.0, 17.0, 12.0])) == [17.0, 12.0]
}

test "no number that's left out is larger than one that's kept" (head: F64?, tail: List<F64?>) {
  series = NonEmpty(head, tail).map(point => point else (0.0 / 0.0))
  numbers = series.filter(x => not x.is_nan())
  top = top_two(series).filter(x => not x.is_nan())
  expect top == numbers.sorted().reversed().first_items(2)
}
END
stet test top.tests

# Writes the example that has the given text to a file, without its main, so that it can get another.
example() {
  readme_block "$1" > example.txt
  sed '/^fn main/,/^}/d' example.txt > "$2"
}

example 'fn Report.add(' report.stet
cat >> report.stet <<'END'

data WrongProblems {}
data TooSlow { time: Duration }

fn main() {
  var report = Report {}
  start = Clock.monotonic()
  for row in 0..300_000 {
    report.add(if row % 3 == 0 { Verdict.reject(row) } else { :passed(row) })
    time = Clock.monotonic() - start
    if time > 1s { fail TooSlow { time } }
  }

  multiples = List.filled_by(100_000, index => index * 3)
  if report.total != Verdict.pass_unless(0, multiples) { fail WrongProblems {} }
}

test "a report holds what combining each row would" (rows: List<(u8, List<Int>)>) {
  var report = Report {}, running = report.total
  for (value, problems) in rows {
    row = Verdict.pass_unless(Int(value), problems)
    report.add(row)
    running = Verdict.combine2(running, row, sum)
    expect report.total == running
  }
}

test "a sum that fails leaves the report as it was" {
  var report = Report {}
  report.add(:passed(Int.max_value()))
  expect report.add(:passed(1)) fails Overflow {}
  expect report.total == :passed(Int.max_value())
}
END
stet test report.stet
stet run report.stet

example 'fn first_five<' first.stet
cat >> first.stet <<'END'

fn main() {
  var kept = List<NonEmpty<Int>>()
  for _ in 0..200 {
    kept.push(first_five(NonEmpty(0, List.filled_by(499_999, index => index + 1))))
  }

  if not kept.all(five => five.items == [0, 1, 2, 3, 4]) { panic("those aren't the first five") }
}
END
cat > first.tests <<'END'
import sim

test "the first five are those that trimming gives" (head: Text, tail: List<Text>) {
  texts = NonEmpty(head, tail)
  expect first_five(texts) == texts.trimmed_to(5)
}

fn bytes_for_first_five(count: Size) -> Int {
  texts = NonEmpty("first", List.filled(count, Text("x".repeat(50))))
  sim.bytes_allocated(() => { _ = first_five(texts) })
}

test "taking the first five costs no more for a long sequence" {
  expect bytes_for_first_five(100_000) == bytes_for_first_five(5)
}
END
stet test first.tests

measured true || skip "Measuring memory needs GNU time."
stet build first.stet --dev -o first
measured ./first
[ "$(cat peak.txt)" -lt 50000 ] || stop "The first five of 200 series took $(cat peak.txt) KB."
