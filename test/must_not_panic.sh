#!/bin/sh
# Checks that a user's program that must not panic can pass any function or limit. Stet proves the
# package's guards again for those, so the package's own proofs can't show this.
. test/helpers.sh

# A split that left a guard for some keys would stop this program from building.
cat > strict.stet <<'END'
must not panic

import acme/nonempty { NonEmpty }

fn main() {
  numbers = NonEmpty(1, [Env.args().size])
  runs = numbers.chunks_by(number => {
    Log.line("asked about {number}")
    number > Random.below(2)
  })

  Log.line("{runs}")
}
END
quietly stet prove strict.stet || stop "A program that must not panic can't split by any key."

# The same goes for the calls that make a sequence from what a user's function returns.
cat > strict.stet <<'END'
must not panic

import acme/nonempty { NonEmpty, Verdict }

data DatabaseDown {}

fn look_up(number: Int) -> Int {
  Log.line("asked about {number}")
  if Random.below(9) == 0 { fail DatabaseDown {} }
  Random.below(2)
}

fn main() {
  rows = NonEmpty(1, [Env.args().size]).check_each((number, row) => {
    if look_up(number) == 0 { Verdict<Int, Int>.reject(row) } else { :passed(number) }
  })

  attempted = Verdict.attempt(() => look_up(0)).map_problems(_ => 0)
  both = Verdict.combine2(rows.map_problems(look_up), attempted, (numbers, _) => numbers.max())
  Log.line("{both.into_value()}")
}
END
quietly stet prove strict.stet || stop "A program that must not panic can't use any check."

# A limit may be any number that a program works out, with nothing to prove about it.
cat > strict.stet <<'END'
must not panic

import acme/nonempty { NonEmpty, Verdict }

fn main() {
  lines_left = 2 - Env.args().size
  numbers = NonEmpty(1, [2, 3])
  (shown, left_out) = Verdict<Int, Int>.rejected(numbers).trimmed_to(lines_left)
  Log.line("{numbers.trimmed_to(lines_left).max()} {shown} {left_out}")
}
END
quietly stet prove strict.stet || stop "A program that must not panic can't trim to any limit."
