// Verdicts, for checking a whole form and reporting every problem at once.

part of nonempty

// The outcome of a check, which is either a value or at least one problem. Match on it to tell
// which. Its calls use it up, so no value or problem is copied unless the caller uses it again.
pub type Verdict<T, P> = passed(T) | rejected(NonEmpty<P>)

// Makes a verdict that's rejected with one problem.
pub fn Verdict.reject(take problem: P) -> Verdict<T, P> { :rejected(NonEmpty(problem)) }

// Makes a verdict that passes with `value` if there are no problems, and is otherwise rejected with
// them all. This takes constant time.
pub fn Verdict.pass_unless(take value: T, take problems: List<P>) -> Verdict<T, P> {
  match NonEmpty.from_list(problems) {
    none => :passed(value)
    some(found) => :rejected(found)
  }
}

// Calls `f`, and passes with its result, or else is rejected with its failure as the one problem.
// No other call turns a failure into a problem.
pub fn Verdict.attempt(f: fn() -> T fails P) -> Verdict<T, P> {
  :passed(f() catch failure { return Verdict.reject(failure) })
}

// The failure from asking a rejected verdict for its value.
pub data Rejection<P> { problems: NonEmpty<P> }

// Returns the value if the verdict passed, and otherwise fails with all its problems.
pub fn Verdict.into_value<T, P: Owned>(take self) -> T fails Rejection<P> {
  match take self {
    :passed(value) => value
    :rejected(problems) => fail Rejection { problems }
  }
}
