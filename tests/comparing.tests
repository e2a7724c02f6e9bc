// Sequences and verdicts as values that are compared, ordered and used as keys.
import nonempty { NonEmpty, Verdict }
import ./helpers { Checked, HeadAndTail, sequence_of }

test "sequences compare as their lists do" (left: HeadAndTail<u8>, right: HeadAndTail<u8>) {
  a = sequence_of(left)
  b = sequence_of(right)
  expect (a == b) == (a.items == b.items) and (a < b) == (a.items < b.items)
}

test "a sequence of sequences is sorted, and has extremes" {
  rows = NonEmpty(NonEmpty(2), [NonEmpty(1, [5]), NonEmpty(1)])
  expect "{rows.sorted()}" == "[[1], [1, 5], [2]]"
  expect rows.min() == NonEmpty(1) and rows.max() == NonEmpty(2)
}

test "a sequence can be a key" {
  paths = Set.of([NonEmpty(1, [2]), NonEmpty(1), NonEmpty(1, [2])])
  expect paths.size == 2 and paths.has(NonEmpty(1))
}

test "verdicts are equal if they hold equal values, or equal problems in the same order" {
  verdicts: List<Checked<Text>> = [
    :passed("a"),
    :passed("b"),
    Verdict.reject("a"),
    :rejected(NonEmpty("a", ["b"])),
    :rejected(NonEmpty("b", ["a"])),
  ]

  left = each(0..verdicts.size)
  right = each(0..verdicts.size)
  expect (verdicts[left] == verdicts[right]) == (left == right)
}
