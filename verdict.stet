// Verdicts, for checking a whole form and reporting every problem at once.

part of nonempty

// The outcome of a check, which is either a value or at least one problem. Match on it to tell
// which. Its calls use it up, so no value or problem is copied unless the caller uses it again.
pub type Verdict<T, P> = passed(T) | rejected(NonEmpty<P>)

// Stet doesn't print an installed package's variant by its parts if it holds a collection.
Verdict<T: Shown, P: Shown> is Shown {
  fn text(self) -> LogLine {
    match self {
      :passed(value) => {
        quoted: LogLine = "{value}"  // At the start of a line, even a plain word is quoted.
        "passed({quoted})"
      }
      :rejected(problems) => "rejected({problems})"
    }
  }
}

// A verdict is saved as any variant is, and its sequence of problems refuses to be read empty.
Verdict<T: Json, P: Json + Copy + Owned> is Json
Verdict<T: Bytes<For>, P: Bytes<For> + Copy + Owned> is Bytes

// Makes a verdict that's rejected with one problem.
pub fn Verdict.reject(take problem: P) -> Verdict<T, P> {
  claim identical(problems_of(result), [old problem])

  :rejected(NonEmpty(problem))
}

// Makes a verdict that passes with `value` if there are no problems, and is otherwise rejected with
// them all. This takes constant time.
pub fn Verdict.pass_unless(take value: T, take problems: List<P>) -> Verdict<T, P> {
  claim identical(problems_of(result), old problems)
  claim if result is :passed(kept) { identical(kept, old value) }

  match NonEmpty.from_list(problems) {
    none => :passed(value)
    some(found) => :rejected(found)
  }
}

// Calls `f`, and passes with its result, or else is rejected with its failure as the one problem.
// No other call turns a failure into a problem.
pub fn Verdict.attempt(f: fn() -> T fails P) -> Verdict<T, P> {
  claim match result {
    :passed(value) => f() succeeds and identical(value, f())
    :rejected(problems) => f() fails failure and identical(problems.items, [failure])
  }

  :passed(f() catch failure { return Verdict.reject(failure) })
}

// The failure from asking a rejected verdict for its value.
pub data Rejection<P> { problems: NonEmpty<P> }

// Without this, another project would log the failure by its name alone.
Rejection<P: Shown> is Shown {
  fn text(self) -> LogLine { "Rejection \{ problems: {@problems} }" }
}

Rejection<P: Json + Copy + Owned> is Json
Rejection<P: Bytes<For> + Copy + Owned> is Bytes

// Returns the value if the verdict passed, and otherwise fails with all its problems.
pub fn Verdict.into_value<T, P: Owned>(take self) -> T fails Rejection<P> {
  claim match old self {
    :passed(value) => succeeds and identical(result, value)
    :rejected(problems) => fails rejection and identical(rejection.problems, problems)
  }

  match take self {
    :passed(value) => value
    :rejected(problems) => fail Rejection { problems }
  }
}

// Transforms the value if the verdict passed. Otherwise `f` isn't called, and the problems stay.
pub fn Verdict.map<T, P, U, E>(take self, f: fn(take T) -> U fails E) -> Verdict<U, P> fails E {
  claim match old self {
    :passed(value) => if succeeds { identical(result, :passed(f(value))) }
    :rejected(problems) => succeeds and identical(result, :rejected(problems))
  }

  match take self {
    :passed(value) => :passed(f(value))
    :rejected(problems) => :rejected(problems)
  }
}

// Gives the value to a further check if the verdict passed, and returns that check's verdict.
// Otherwise `check` isn't called, and the problems stay.
pub fn Verdict.and_then<T, P, U, E>(
  take self,
  check: fn(take T) -> Verdict<U, P> fails E,
) -> Verdict<U, P> fails E {
  claim match old self {
    :passed(value) => if succeeds { identical(result, check(value)) }
    :rejected(problems) => succeeds and identical(result, :rejected(problems))
  }

  match take self {
    :passed(value) => check(value)
    :rejected(problems) => :rejected(problems)
  }
}

// Transforms each problem in order, as when adding a row number. A passed verdict stays as it is.
pub fn Verdict.map_problems<T, P, Q, E>(take self, f: fn(take P) -> Q fails E) -> Verdict<T, Q>
    fails E {
  claim match old self {
    :passed(value) => succeeds and identical(result, :passed(value))
    :rejected(problems) => if succeeds { identical(problems_of(result), problems.items.map(f)) }
  }

  match take self {
    :passed(value) => :passed(value)
    :rejected(problems) => :rejected(problems.into_mapped(f))
  }
}

// Like `map`, but hands each element over to `f`.
fn NonEmpty.into_mapped<T, U, E>(take self, f: fn(take T) -> U fails E) -> NonEmpty<U> fails E {
  claim if succeeds { identical(result.items, (old @items).map(f)) }

  var mapped = List<U>()
  mapped.reserve_exact(@items.size)
  for item in take @into_list() { mapped.push(f(item)) }

  NonEmpty { items: mapped }
}

// Returns the verdict with just its first problems, up to `limit`, and the number that were left
// out. A rejection keeps its first problem even if the limit is 0 or less, since it always has one.
// A passed verdict stays as it is.
pub fn Verdict.trimmed_to(take self, limit: Int) -> (Verdict<T, P>, Int) {
  claim match old self {
    :passed(value) => identical(result.0, :passed(value))
    :rejected(problems) => if limit >= 1 {
      identical(problems_of(result.0), problems.items.first_items(limit))
    } else {
      identical(problems_of(result.0), [problems.items[0]])
    }
  }

  claim problems_of(result.0).size + result.1 == problems_of(old self).size

  match take self {
    :passed(value) => (:passed(value), 0)
    :rejected(problems) => {
      total = problems.size()
      kept = problems.trimmed_to(limit)
      left_out = total - kept.size()
      (:rejected(kept), left_out)
    }
  }
}

// Combines two fields. If both passed, `build` makes the value from theirs. Otherwise it isn't
// called, and the result has all their problems, in the order that the verdicts are given.
//
// To combine verdicts in a loop, give the running one first, so that its problems stay in place.
// If it's in a field and `build` can fail, they're copied each time. README.md shows what to do.
pub fn Verdict.combine2<T, P, V1, V2, E>(
  take first: Verdict<V1, P>,
  take second: Verdict<V2, P>,
  build: fn(take V1, take V2) -> T fails E,
) -> Verdict<T, P> fails E {
  spec all = problems_of(old first) + problems_of(old second)

  claim if succeeds { identical(problems_of(result), all) } else { all.size == 0 }
  claim if succeeds and result is :passed(value) {
    old first is :passed(a) and old second is :passed(b) and identical(value, build(a, b))
  }

  match take (first, second) {
    (:passed(a), :passed(b)) => :passed(build(a, b))
    (:passed(_), :rejected(problems)) => :rejected(problems)
    (:rejected(problems), :passed(_)) => :rejected(problems)
    (:rejected(earlier), :rejected(later)) => :rejected(earlier.concat(later))
  }
}

// Like `combine2`, for three fields.
pub fn Verdict.combine3<T, P, V1, V2, V3, E>(
  take first: Verdict<V1, P>,
  take second: Verdict<V2, P>,
  take third: Verdict<V3, P>,
  build: fn(take V1, take V2, take V3) -> T fails E,
) -> Verdict<T, P> fails E {
  spec all = problems_of(old first) + problems_of(old second) + problems_of(old third)

  claim if succeeds { identical(problems_of(result), all) } else { all.size == 0 }
  claim if succeeds and result is :passed(value) {
    old first is :passed(a)
      and old second is :passed(b)
      and old third is :passed(c)
      and identical(value, build(a, b, c))
  }

  Verdict.combine2(first.paired(second), third, (pair, c) => { build(take pair.0, take pair.1, c) })
}

// Like `combine2`, for four fields.
pub fn Verdict.combine4<T, P, V1, V2, V3, V4, E>(
  take first: Verdict<V1, P>,
  take second: Verdict<V2, P>,
  take third: Verdict<V3, P>,
  take fourth: Verdict<V4, P>,
  build: fn(take V1, take V2, take V3, take V4) -> T fails E,
) -> Verdict<T, P> fails E {
  spec all = problems_of(old first)
    + problems_of(old second)
    + problems_of(old third)
    + problems_of(old fourth)

  claim if succeeds { identical(problems_of(result), all) } else { all.size == 0 }
  claim if succeeds and result is :passed(value) {
    old first is :passed(a)
      and old second is :passed(b)
      and old third is :passed(c)
      and old fourth is :passed(d)
      and identical(value, build(a, b, c, d))
  }

  Verdict.combine3(first.paired(second), third, fourth, (pair, c, d) => {
    build(take pair.0, take pair.1, c, d)
  })
}

// Like `combine2`, for five fields.
pub fn Verdict.combine5<T, P, V1, V2, V3, V4, V5, E>(
  take first: Verdict<V1, P>,
  take second: Verdict<V2, P>,
  take third: Verdict<V3, P>,
  take fourth: Verdict<V4, P>,
  take fifth: Verdict<V5, P>,
  build: fn(take V1, take V2, take V3, take V4, take V5) -> T fails E,
) -> Verdict<T, P> fails E {
  spec all = problems_of(old first)
    + problems_of(old second)
    + problems_of(old third)
    + problems_of(old fourth)
    + problems_of(old fifth)

  claim if succeeds { identical(problems_of(result), all) } else { all.size == 0 }
  claim if succeeds and result is :passed(value) {
    old first is :passed(a)
      and old second is :passed(b)
      and old third is :passed(c)
      and old fourth is :passed(d)
      and old fifth is :passed(e)
      and identical(value, build(a, b, c, d, e))
  }

  Verdict.combine4(first.paired(second), third, fourth, fifth, (pair, c, d, e) => {
    build(take pair.0, take pair.1, c, d, e)
  })
}

// Like `combine2`, for six fields. A longer form is combined from parts.
pub fn Verdict.combine6<T, P, V1, V2, V3, V4, V5, V6, E>(
  take first: Verdict<V1, P>,
  take second: Verdict<V2, P>,
  take third: Verdict<V3, P>,
  take fourth: Verdict<V4, P>,
  take fifth: Verdict<V5, P>,
  take sixth: Verdict<V6, P>,
  build: fn(take V1, take V2, take V3, take V4, take V5, take V6) -> T fails E,
) -> Verdict<T, P> fails E {
  spec all = problems_of(old first)
    + problems_of(old second)
    + problems_of(old third)
    + problems_of(old fourth)
    + problems_of(old fifth)
    + problems_of(old sixth)

  claim if succeeds { identical(problems_of(result), all) } else { all.size == 0 }
  claim if succeeds and result is :passed(value) {
    old first is :passed(a)
      and old second is :passed(b)
      and old third is :passed(c)
      and old fourth is :passed(d)
      and old fifth is :passed(e)
      and old sixth is :passed(f)
      and identical(value, build(a, b, c, d, e, f))
  }

  Verdict.combine5(first.paired(second), third, fourth, fifth, sixth, (pair, c, d, e, f) => {
    build(take pair.0, take pair.1, c, d, e, f)
  })
}

fn Verdict.paired<T, P, U>(take self, take other: Verdict<U, P>) -> Verdict<(T, U), P> {
  Verdict.combine2(self, other, (a, b) => (a, b))
}

// Calls `check` with each element of an ordinary list and its position, in order, even after a
// rejection. The result has all the values, of which there may be none, or else all the problems.
pub fn Verdict.check_each<T, P, Item: Any, E>(
  items: [Item],
  check: fn(Item, Int) -> Verdict<T, P> fails E,
) -> Verdict<List<T>, P> fails E {
  claim if succeeds {
    identical(
      problems_of(result),
      range_list(0, items.size).flat_map(at => problems_of(check(items[at], at))),
    )
  }

  claim if succeeds and result is :passed(values) {
    values.size == items.size
      and every at, item in items { identical(check(item, at), :passed(values[at])) }
  }

  var values = List<T>(), problems = List<P>()
  for position, item in items {
    match take check(item, position) {
      :passed(value) => if problems.is_empty() { values.push(value) }
      :rejected(found) => problems.append(found.into_list())
    }
  }

  Verdict.pass_unless(values, problems)
}

// Like `Verdict.check_each`, but passes with a non-empty sequence of the values.
pub fn NonEmpty.check_each<T: Any, U, P, E>(
  self,
  check: fn(T, Int) -> Verdict<U, P> fails E,
) -> Verdict<NonEmpty<U>, P> fails E {
  claim if succeeds {
    identical(
      problems_of(result),
      range_list(0, @items.size).flat_map(at => problems_of(check(@items[at], at))),
    )
  }

  claim if succeeds and result is :passed(values) {
    values.items.size == @items.size
      and every at, item in @items { identical(check(item, at), :passed(values.items[at])) }
  }

  match take Verdict.check_each(@items, check) {
    :passed(values) => :passed(NonEmpty { items: values })
    :rejected(problems) => :rejected(problems)
  }
}

// A verdict's problems. There are none just when it passed, since a sequence is never empty.
pub spec fn problems_of<T, P>(verdict: Verdict<T, P>) -> [P] {
  match verdict {
    :passed(_) => []
    :rejected(problems) => problems.items
  }
}
