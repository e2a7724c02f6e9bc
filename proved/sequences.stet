// Laws about sequences. A call's own claims are at the top of its body, in nonempty.stet or
// group.stet.

part of proved

// ---- Never empty ----
// This is the `where` on NonEmpty, with `must not panic` and `must terminate`, in nonempty.stet.

// ---- Converting ----
// That only the empty list is refused is a claim of `from_list`.

pub proof fn a_list_comes_back_as_it_was(list: List<Int>) {
  require list.size > 0

  claim NonEmpty.from_list(list) is some(sequence) and sequence.into_list() == list
}

pub proof fn a_sequence_comes_back_as_it_was(sequence: NonEmpty<Int>) {
  claim NonEmpty.from_list(sequence.into_list()) == sequence
}

// ---- Agreeing with a list ----
// The calls that aren't here have this among their own claims.

// These three lend an element, so they can't have claims of their own.
pub proof fn elements_are_read_as_in_a_list(sequence: NonEmpty<Int>, index: Int) {
  claim sequence.items.first() == sequence.head()
  claim sequence.items.last() == sequence.last()
  claim sequence.items.get(index) == sequence.get(index)
}

pub proof fn min_and_max_bound_every_element(numbers: NonEmpty<Int>) {
  claim numbers.items.has(numbers.min()) and numbers.items.has(numbers.max())
  claim every number in numbers.items { numbers.min() <= number <= numbers.max() }
}

// These two are ordinary functions, since a lemma isn't told that a search by key returns.
pub fn smallest_by_key(numbers: NonEmpty<Int>, key: fn(Int) -> Int) -> Int {
  claim numbers.items.min_by(key) == result
  claim numbers.items.has(result) and every number in numbers.items { key(result) <= key(number) }

  numbers.min_by(key)
}

pub fn largest_by_key(numbers: NonEmpty<Int>, key: fn(Int) -> Int) -> Int {
  claim numbers.items.max_by(key) == result
  claim numbers.items.has(result) and every number in numbers.items { key(result) >= key(number) }

  numbers.max_by(key)
}

pub fn float_keys_are_searched_as_in_a_list(
  floats: NonEmpty<F64>,
  key: fn(F64) -> F64,
) -> (F64, F64) {
  claim identical(floats.items.min_by(key), some(result.0))
  claim identical(floats.items.max_by(key), some(result.1))

  (floats.min_by(key), floats.max_by(key))
}

// ---- Extremes by a comparison ----

pub proof fn nothing_lies_beyond_an_extreme(numbers: NonEmpty<Int>, before: fn(Int, Int) -> Bool) {
  require is_strict_weak_order(numbers.items, before)

  spec smallest = numbers.min_with(before)
  spec largest = numbers.max_with(before)

  claim numbers.items.has(smallest) and numbers.items.has(largest)
  claim every number in numbers.items {
    not before(number, smallest) and not before(largest, number)
  }
}

pub proof fn the_first_of_any_ties_is_the_extreme(
  numbers: NonEmpty<Int>,
  before: fn(Int, Int) -> Bool,
) {
  require is_strict_weak_order(numbers.items, before)

  spec smallest = numbers.min_with(before)
  spec largest = numbers.max_with(before)

  claim numbers.items.first_where(number => not before(smallest, number)) == smallest
  claim numbers.items.first_where(number => not before(number, largest)) == largest
}

// ---- Concatenating ----

pub proof fn concat_is_associative(a: NonEmpty<Int>, b: NonEmpty<Int>, c: NonEmpty<Int>) {
  claim a.concat(b).concat(c) == a.concat(b.concat(c))
}

// ---- Reducing ----
// See the claims of `reduce` and `into_reduced`.

// ---- Trimming ----
// See the claim of `NonEmpty.trimmed_to`.

// ---- Sorting ----
// The six sorts have claims of their own, and these add the order of ties in a sort by key.

// This isn't a claim of `sorted_by` itself, since a NaN key ties with every other and yet goes
// last.
pub fn sorting_by_key_is_stable(numbers: NonEmpty<Int>, key: fn(Int) -> Int) -> NonEmpty<Int> {
  claim result.items.sorted((a, b) => key(a) < key(b))
  claim keeps_ties(result.items, numbers.items, (a, b) => key(a) < key(b))

  numbers.sorted_by(key)
}

pub fn sorting_in_place_by_key_is_stable(edit numbers: NonEmpty<Int>, key: fn(Int) -> Int) {
  claim keeps_ties(numbers.items, old numbers.items, (a, b) => key(a) < key(b))

  numbers.sort_by(key)
}

// ---- A sort that fails ----
// That nothing moves when `sort_by` fails is its own claim.

// These give the sorts a function that may fail at any call, so that their claims cover that too.
pub fn a_key_that_fails_loses_nothing(
  edit numbers: NonEmpty<Int>,
  key: fn(Int) -> Int fails Refused,
) fails Refused {
  claim every number: Int {
    numbers.items.count(n => n == number) == (old numbers.items).count(n => n == number)
  }

  numbers.sort_by(key)
}

pub fn a_comparison_that_fails_loses_nothing(
  edit numbers: NonEmpty<Int>,
  before: fn(Int, Int) -> Bool fails Refused,
) fails Refused {
  claim every number: Int {
    numbers.items.count(n => n == number) == (old numbers.items).count(n => n == number)
  }

  numbers.sort_with(before)
}

// ---- Groups ----
// See the claims of `group_by`, in group.stet.

// ---- Runs ----

pub fn splitting_loses_nothing(numbers: NonEmpty<Int>, key: fn(Int) -> Int) -> List<List<Int>> {
  claim result.flat_map(run => run) == numbers.items
  claim every run in result { run.size > 0 }

  numbers.chunks_by(key).items.map(run => run.items)
}
