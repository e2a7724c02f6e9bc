#!/bin/sh
# Adds the package to a new project, and tries the ways that README.md advises, as they're written
# there.
set -eu

package=$PWD
project=$(mktemp -d)
trap 'rm -rf "$project"' EXIT
cd "$project"
head -n 1 "$package/package.stet" > package.stet
stet add "$package" acme/nonempty

stop() {
  echo "$1"
  exit 1
}

top_two=$(sed -n 's/.*"{\(.*sorted.*trimmed_to(2)\)}".*/\1/p' "$package/README.md")
[ -n "$top_two" ] || stop "README.md doesn't show how to get the top two."

cat > top.tests <<END
import acme/nonempty { NonEmpty }

fn top_two(take series: NonEmpty<F64>) -> List<F64> { $top_two.into_list() }

test "a gap doesn't hide the largest" {
  gap = 0.0 / 0.0
  expect top_two(NonEmpty(1.0, [gap, 9.0, 2.0])) == [9.0, 2.0]
  expect top_two(NonEmpty(gap, [2.0, 9.0, 1.0])) == [9.0, 2.0]
  expect top_two(NonEmpty(4.0, [-3.0, 9.0, 17.0, 12.0])) == [17.0, 12.0]
}

test "no number that's left out is larger than one that's kept" (head: F64?, tail: List<F64?>) {
  series = NonEmpty(head, tail).map(point => point else (0.0 / 0.0))
  numbers = series.filter(x => not x.is_nan())
  top = top_two(series).filter(x => not x.is_nan())
  expect top == numbers.sorted().reversed().first_items(2)
}
END
stet test top.tests
