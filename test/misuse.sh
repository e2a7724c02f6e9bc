#!/bin/sh
# Adds the package to a new project, and checks that no way of emptying a sequence, or of making a
# rejection with no problem, compiles there. A .tests file can't do this, since it has to compile.
set -eu

package=$PWD
project=$(mktemp -d)
trap 'rm -rf "$project"' EXIT
cd "$project"
head -n 1 "$package/package.stet" > package.stet
stet add "$package" acme/nonempty

# Checks a program that has the given statement, and leaves the compiler's report in report.txt.
check() {
  cat > user.stet <<END
import acme/nonempty { NonEmpty, Rejection, Verdict }

pub fn drain(edit list: List<Int>) { list.clear() }

pub fn use(edit xs: NonEmpty<Int>, take owned: NonEmpty<Int>, edit list: List<Int>) {
  $1
  Console.print("{xs} {list}")
}
END
  stet check user.stet > report.txt 2>&1
}

stop() {
  echo "$1"
  cat report.txt
  exit 1
}

allowed() {
  check "$1" || stop "This should compile: $1"
}

# The error's code has to match, or a typo in the statement would pass for a refusal.
refused() {
  if check "$2"; then stop "This shouldn't compile: $2"; fi
  grep -q "^user.stet:6:[0-9]*: error: $1:" report.txt || stop "This should be a $1 error: $2"
}

allowed 'list = copy xs.items'
allowed 'xs.head() = xs.items[0] + xs.items.sum()'
allowed 'list = owned.into_list(); drain(edit list)'

# Shrinking the list in place.
refused private-field '_ = xs.items.pop()'
refused private-field '_ = xs.items.remove(0)'
refused private-field 'xs.items.clear()'
refused private-field 'xs.items.retain(n => n > 0)'
refused private-field 'drain(edit xs.items)'
refused private-field 'edit items = xs.items; items.clear()'

# Putting another list in its place.
refused private-field 'xs.items = list'
refused private-field 'swap(edit xs.items, edit list)'
refused private-field 'list = take owned.items'

# Building a sequence around a list that nothing has checked.
refused private-field 'xs = NonEmpty { items: list }'
refused private-field 'xs = NonEmpty { ..xs, items: list }'

# Emptying a group or a run.
refused private-field 'var groups = xs.group_by(n => n); groups.head().members.items.clear()'
refused private-field 'var runs = xs.chunks_by(n => n); runs.head().items.clear()'

# Passing off what may be empty as a sequence.
refused arg-count 'xs = NonEmpty()'
refused type-mismatch 'xs = NonEmpty.from_list(list)'
refused type-mismatch 'xs = xs.filter(n => n > 0)'
refused type-mismatch 'xs = xs.flat_map(_ => list)'

# Making a rejection with no problem, or emptying one.
rejected='var verdict = Verdict<Int, Int>.rejected(xs); if edit verdict is :rejected(problems)'
allowed "$rejected { problems.push(1) }; _ = verdict.into_value() catch _ { 0 }"
allowed 'xs = Rejection<Int> { problems: xs }.problems'
refused private-field "$rejected { problems.items.clear() }"
refused type-mismatch '_ = Verdict<Int, Int>.rejected(list)'
refused type-mismatch '_ = Rejection<Int> { problems: list }'
