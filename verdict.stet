// Verdicts, for checking a whole form and reporting every problem at once.

part of nonempty

// The outcome of a check, which is either a value or at least one problem. Match on it to tell
// which. Its calls use it up, so no value or problem is copied unless the caller uses it again.
pub type Verdict<T, P> = passed(T) | rejected(NonEmpty<P>)

// Makes a verdict that's rejected with one problem.
pub fn Verdict.reject(take problem: P) -> Verdict<T, P> { :rejected(NonEmpty(problem)) }

// Makes a verdict that passes with `value` if there are no problems, and is otherwise rejected with
// them all. This takes constant time.
pub fn Verdict.pass_unless(take value: T, take problems: List<P>) -> Verdict<T, P> {
  match NonEmpty.from_list(problems) {
    none => :passed(value)
    some(found) => :rejected(found)
  }
}

// Calls `f`, and passes with its result, or else is rejected with its failure as the one problem.
// No other call turns a failure into a problem.
pub fn Verdict.attempt(f: fn() -> T fails P) -> Verdict<T, P> {
  :passed(f() catch failure { return Verdict.reject(failure) })
}

// The failure from asking a rejected verdict for its value.
pub data Rejection<P> { problems: NonEmpty<P> }

// Returns the value if the verdict passed, and otherwise fails with all its problems.
pub fn Verdict.into_value<T, P: Owned>(take self) -> T fails Rejection<P> {
  match take self {
    :passed(value) => value
    :rejected(problems) => fail Rejection { problems }
  }
}

// Transforms the value if the verdict passed. Otherwise `f` isn't called, and the problems stay.
pub fn Verdict.map<T, P, U, E>(take self, f: fn(take T) -> U fails E) -> Verdict<U, P> fails E {
  match take self {
    :passed(value) => :passed(f(value))
    :rejected(problems) => :rejected(problems)
  }
}

// Gives the value to a further check if the verdict passed, and returns that check's verdict.
// Otherwise `check` isn't called, and the problems stay.
pub fn Verdict.and_then<T, P, U, E>(
  take self,
  check: fn(take T) -> Verdict<U, P> fails E,
) -> Verdict<U, P> fails E {
  match take self {
    :passed(value) => check(value)
    :rejected(problems) => :rejected(problems)
  }
}

// Transforms each problem in order, as when adding a row number. A passed verdict stays as it is.
pub fn Verdict.map_problems<T, P, Q, E>(take self, f: fn(take P) -> Q fails E) -> Verdict<T, Q>
    fails E {
  match take self {
    :passed(value) => :passed(value)
    :rejected(problems) => :rejected(problems.into_mapped(f))
  }
}

// Like `map`, but hands each element over to `f`.
fn NonEmpty.into_mapped<T, U, E>(take self, f: fn(take T) -> U fails E) -> NonEmpty<U> fails E {
  var mapped = List<U>()
  mapped.reserve_exact(@items.size)
  for item in take @into_list() { mapped.push(f(item)) }

  NonEmpty { items: mapped }
}
