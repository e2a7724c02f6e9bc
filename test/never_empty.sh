#!/bin/sh
# Checks that a user can't compile any way of emptying a sequence, or of making a rejection with no
# problem. A .tests file can't do this, since it has to compile.
. test/helpers.sh

# Writes a program that has the given statement on line 6.
write() {
  trying=$1
  cat > user.stet <<END
import acme/nonempty { NonEmpty, Rejection, Verdict }

pub fn drain(edit list: List<Int>) { list.clear() }

pub fn use(edit xs: NonEmpty<Int>, take owned: NonEmpty<Int>, edit list: List<Int>) {
  $1
  Console.print("{xs} {list}")
}
END
}

allowed() {
  write "$1"
  quietly stet check user.stet || stop "This should compile."
}

# Takes an error's code, and a statement that has to get that error.
forbidden() {
  write "$2"
  refused "^user.stet:6:[0-9]*: error: $1:" stet check user.stet
}

allowed 'list = copy xs.items'
allowed 'xs.head() = xs.items[0] + xs.items.sum()'
allowed 'list = owned.into_list(); drain(edit list)'

# Shrinking the list in place.
forbidden private-field '_ = xs.items.pop()'
forbidden private-field '_ = xs.items.remove(0)'
forbidden private-field 'xs.items.clear()'
forbidden private-field 'xs.items.retain(n => n > 0)'
forbidden private-field 'drain(edit xs.items)'
forbidden private-field 'edit items = xs.items; items.clear()'

# Putting another list in its place.
forbidden private-field 'xs.items = list'
forbidden private-field 'swap(edit xs.items, edit list)'
forbidden private-field 'list = take owned.items'

# Building a sequence around a list that nothing has checked.
forbidden private-field 'xs = NonEmpty { items: list }'
forbidden private-field 'xs = NonEmpty { ..xs, items: list }'

# Emptying a group or a run.
forbidden private-field 'var groups = xs.group_by(n => n); groups.head().members.items.clear()'
forbidden private-field 'var runs = xs.chunks_by(n => n); runs.head().items.clear()'

# Passing off what may be empty as a sequence.
forbidden arg-count 'xs = NonEmpty()'
forbidden type-mismatch 'xs = NonEmpty.from_list(list)'
forbidden type-mismatch 'xs = xs.filter(n => n > 0)'
forbidden type-mismatch 'xs = xs.flat_map(_ => list)'

# Making a rejection with no problem, or emptying one.
rejected='var verdict = Verdict<Int, Int>.rejected(xs); if edit verdict is :rejected(problems)'
allowed "$rejected { problems.push(1) }; _ = verdict.into_value() catch _ { 0 }"
allowed 'xs = Rejection<Int> { problems: xs }.problems'
forbidden private-field "$rejected { problems.items.clear() }"
forbidden type-mismatch '_ = Verdict<Int, Int>.rejected(list)'
forbidden type-mismatch '_ = Rejection<Int> { problems: list }'
