// Laws about verdicts. A call's own claims are at the top of its body, in verdict.stet. Those rely
// on `problems_of`, so the first law here checks that, and the others are stated without it.

part of proved

pub proof fn a_rejection_has_its_problems(value: Int, problems: NonEmpty<Text>) {
  claim problems_of(Checked.passed(value)).size == 0
  claim problems_of(Checked.rejected(problems)) == problems.items and problems.items.size > 0
}

// ---- Combining ----
// The claims of `combine2` to `combine6`, and of `check_each`, give the values and the problems.

pub fn fields_pass_only_if_all_did(fields: [Checked; 6]) -> [Checked; 5] {
  claim every at, verdict in result {
    (verdict is :passed(_)) == every field in fields[..at + 2] { field is :passed(_) }
  }

  [u, v, w, x, y, z] = fields
  [
    Verdict.combine2(u, v, (_, _) => 0),
    Verdict.combine3(u, v, w, (_, _, _) => 0),
    Verdict.combine4(u, v, w, x, (_, _, _, _) => 0),
    Verdict.combine5(u, v, w, x, y, (_, _, _, _, _) => 0),
    Verdict.combine6(u, v, w, x, y, z, (_, _, _, _, _, _) => 0),
  ]
}

pub fn no_bad_element_gets_through(
  numbers: NonEmpty<Int>,
  check: fn(Int, Int) -> Checked,
) -> Verdict<NonEmpty<Int>, Text> {
  claim (result is :passed(_))
    == every at, number in numbers.items { check(number, at) is :passed(_) }

  numbers.check_each(check)
}

pub proof fn bracketing_makes_no_difference(u: Checked, v: Checked, w: Checked) {
  spec at_once = Verdict.combine3(u, v, w, (a, b, c) => (a, b, c))
  spec left = Verdict.combine2(u, v, (a, b) => (a, b))
  spec right = Verdict.combine2(v, w, (b, c) => (b, c))

  claim Verdict.combine2(left, w, ((a, b), c) => (a, b, c)) == at_once
  claim Verdict.combine2(u, right, (a, (b, c)) => (a, b, c)) == at_once
}

// ---- Further steps ----
// See the claims of `map`, `and_then` and `map_problems`.

// ---- Trimming ----
// How many problems are kept is a claim of `Verdict.trimmed_to`.

// Whatever the limit, trimming lets no bad form through, and no problem goes unseen and uncounted.
pub fn trimming_hides_no_rejection(verdict: Checked, limit: Int) -> (Checked, Int) {
  claim match verdict {
    :passed(_) => result == (verdict, 0)
    :rejected(all) => result.0 is :rejected(kept)
      and result.1 >= 0
      and kept.items.size + result.1 == all.items.size
      and every at, problem in kept.items { problem == all.items[at] }
  }

  verdict.trimmed_to(limit)
}

// ---- Making and unwrapping ----
// See the claims of `reject`, `pass_unless`, `attempt` and `into_value`.
