// Laws about several calls. This file is only here for its proofs, and users can't import it.
import bytes
import json
import ./nonempty { Group, NonEmpty, Verdict, problems_of }

pub proof fn a_list_comes_back_as_it_was(list: List<Int>) {
  require list.size > 0

  claim NonEmpty.from_list(list) is some(sequence) and sequence.into_list() == list
}

pub proof fn a_sequence_comes_back_as_it_was(sequence: NonEmpty<Int>) {
  claim NonEmpty.from_list(sequence.into_list()) == sequence
}

// These three lend an element, so they can't have claims of their own.
pub proof fn elements_are_read_as_in_a_list(sequence: NonEmpty<Int>, index: Int) {
  claim sequence.items.first() == sequence.head()
  claim sequence.items.last() == sequence.last()
  claim sequence.items.get(index) == sequence.get(index)
}

pub proof fn min_and_max_bound_every_element(numbers: NonEmpty<Int>) {
  claim numbers.items.has(numbers.min()) and numbers.items.has(numbers.max())
  claim every number in numbers.items { numbers.min() <= number <= numbers.max() }
}

// These two are ordinary functions, since a lemma isn't told that a search by key returns.
pub fn smallest_by_key(numbers: NonEmpty<Int>, key: fn(Int) -> Int) -> Int {
  claim numbers.items.min_by(key) == result
  claim numbers.items.has(result) and every number in numbers.items { key(result) <= key(number) }

  numbers.min_by(key)
}

pub fn largest_by_key(numbers: NonEmpty<Int>, key: fn(Int) -> Int) -> Int {
  claim numbers.items.max_by(key) == result
  claim numbers.items.has(result) and every number in numbers.items { key(result) >= key(number) }

  numbers.max_by(key)
}

pub proof fn nothing_lies_beyond_an_extreme(numbers: NonEmpty<Int>, before: fn(Int, Int) -> Bool) {
  require is_strict_weak_order(numbers.items, before)

  spec smallest = numbers.min_with(before)
  spec largest = numbers.max_with(before)

  claim numbers.items.has(smallest) and numbers.items.has(largest)
  claim every number in numbers.items {
    not before(number, smallest) and not before(largest, number)
  }
}

pub proof fn the_first_of_any_ties_is_the_extreme(
  numbers: NonEmpty<Int>,
  before: fn(Int, Int) -> Bool,
) {
  require is_strict_weak_order(numbers.items, before)

  spec smallest = numbers.min_with(before)
  spec largest = numbers.max_with(before)

  claim numbers.items.first_where(number => not before(smallest, number)) == smallest
  claim numbers.items.first_where(number => not before(number, largest)) == largest
}

pub proof fn concat_is_associative(a: NonEmpty<Int>, b: NonEmpty<Int>, c: NonEmpty<Int>) {
  claim a.concat(b).concat(c) == a.concat(b.concat(c))
}

// This isn't a claim of `sorted_by` itself, since a NaN key ties with every other and yet goes
// last.
pub fn sorting_by_key_is_stable(numbers: NonEmpty<Int>, key: fn(Int) -> Int) -> NonEmpty<Int> {
  claim result.items.sorted((a, b) => key(a) < key(b))
  claim keeps_ties(result.items, numbers.items, (a, b) => key(a) < key(b))

  numbers.sorted_by(key)
}

pub fn sorting_in_place_by_key_is_stable(edit numbers: NonEmpty<Int>, key: fn(Int) -> Int) {
  claim keeps_ties(numbers.items, old numbers.items, (a, b) => key(a) < key(b))

  numbers.sort_by(key)
}

pub data Refused {}

// These give the sorts a function that may fail at any call, so that their claims cover that too.
pub fn a_key_that_fails_loses_nothing(
  edit numbers: NonEmpty<Int>,
  key: fn(Int) -> Int fails Refused,
) fails Refused {
  claim every number: Int {
    numbers.items.count(n => n == number) == (old numbers.items).count(n => n == number)
  }

  numbers.sort_by(key)
}

pub fn a_comparison_that_fails_loses_nothing(
  edit numbers: NonEmpty<Int>,
  before: fn(Int, Int) -> Bool fails Refused,
) fails Refused {
  claim every number: Int {
    numbers.items.count(n => n == number) == (old numbers.items).count(n => n == number)
  }

  numbers.sort_with(before)
}

pub fn splitting_loses_nothing(numbers: NonEmpty<Int>, key: fn(Int) -> Int) -> List<List<Int>> {
  claim result.flat_map(run => run) == numbers.items
  claim every run in result { run.size > 0 }

  numbers.chunks_by(key).items.map(run => run.items)
}

pub proof fn a_saved_sequence_comes_back_as_it_was(numbers: NonEmpty<Int>) {
  claim bytes.try_decode<NonEmpty<Int>>(bytes.encode(numbers)) == numbers
  claim json.try_decode<NonEmpty<Int>>(json.encode(numbers)) == numbers
}

// JSON is only tested, since Stet's law for it doesn't cover one stand-in inside another.
pub proof fn saved_groups_come_back_as_they_were(
  by_number: NonEmpty<Group<Int, Int>>,
  by_text: NonEmpty<Group<Text, Text>>,
) {
  claim bytes.try_decode<NonEmpty<Group<Int, Int>>>(bytes.encode(by_number)) == by_number
  claim bytes.try_decode<NonEmpty<Group<Text, Text>>>(bytes.encode(by_text)) == by_text
}

// A generic call is proved for the types that this package gives it. Ints that tie are identical,
// so they can't show which of them was chosen, or whether a sort is stable. Floats can, since 0.0
// ties with -0.0, and they also have NaNs. Texts own memory, and are compared byte by byte.
pub fn claims_hold_for_floats(
  floats: NonEmpty<F64>,
  key: fn(F64) -> F64,
  before: fn(F64, F64) -> Bool,
  combine: fn(take F64, F64) -> F64,
  limit: Int,
) {
  make_each_call(floats, key, before, combine, limit)
}

pub fn claims_hold_for_texts(
  texts: NonEmpty<Text>,
  key: fn(Text) -> Text,
  before: fn(Text, Text) -> Bool,
  combine: fn(take Text, Text) -> Text,
  limit: Int,
) {
  make_each_call(texts, key, before, combine, limit)

  // A float can't be a group's key.
  _ = Group<Text, Text>.from_stand_in(texts.group_by(key).head().stand_in())
}

fn make_each_call<T: Ordered + Copy + Owned>(
  sequence: NonEmpty<T>,
  key: fn(T) -> T,
  before: fn(T, T) -> Bool,
  combine: fn(take T, T) -> T,
  limit: Int,
) {
  _ = (NonEmpty.from_list(sequence.into_list()), sequence.size(), sequence.tail())
  _ = NonEmpty<T>.from_stand_in(sequence.stand_in())
  _ = (sequence.min(), sequence.max(), sequence.min_with(before), sequence.max_with(before))
  _ = (sequence.reduce(combine), sequence.into_reduced((take a, take b) => combine(a, b)))
  _ = (sequence.map(key), sequence.flat_map(item => NonEmpty(item, [key(item)])))
  _ = (sequence.filter(item => item < key(item)), sequence.chunks_by(key))
  _ = (sequence.sorted(), sequence.sorted_by(key), sequence.sorted_with(before))
  _ = sequence.trimmed_to(limit)

  var grown = sequence.concat(sequence.reversed())
  grown.push(sequence.head())
}

pub fn float_keys_are_searched_as_in_a_list(
  floats: NonEmpty<F64>,
  key: fn(F64) -> F64,
) -> (F64, F64) {
  claim identical(floats.items.min_by(key), some(result.0))
  claim identical(floats.items.max_by(key), some(result.1))

  (floats.min_by(key), floats.max_by(key))
}

// These calls never copy the list. The claims are here, and not on the calls themselves, since
// copying an element or calling a user's function may allocate.
pub fn reading_allocates_nothing(
  numbers: NonEmpty<Int>,
  index: Int,
) -> (Int, Int, Int, Int?, [Int]) {
  claim never allocates

  (numbers.size(), numbers.head(), numbers.last(), numbers.get(index), numbers.tail())
}

pub fn converting_allocates_nothing(take list: List<Int>) -> List<Int>? {
  claim never allocates

  sequence = try NonEmpty.from_list(list)
  sequence.into_list()
}

pub fn an_extreme_allocates_nothing(numbers: NonEmpty<Int>) -> [Int; 6] {
  claim never allocates

  [
    numbers.min(),
    numbers.max(),
    numbers.min_by(number => number / 2),
    numbers.max_by(number => number / 2),
    numbers.min_with((a, b) => a < b),
    numbers.max_with((a, b) => a < b),
  ]
}

pub fn reduce_allocates_nothing(numbers: NonEmpty<Int>) -> Int {
  claim never allocates

  numbers.reduce((a, b) => a +% b)
}

pub fn into_reduced_allocates_nothing(take numbers: NonEmpty<Int>) -> Int {
  claim never allocates

  numbers.into_reduced((a, b) => a +% b)
}

pub fn reversed_works_in_place(take numbers: NonEmpty<Int>) -> NonEmpty<Int> {
  claim never allocates

  numbers.reversed()
}

pub fn trimming_works_in_place(
  take numbers: NonEmpty<Int>,
  take verdict: Checked,
  limit: Int,
) -> (NonEmpty<Int>, (Checked, Int)) {
  claim never allocates

  (numbers.trimmed_to(limit), verdict.trimmed_to(limit))
}

// T isn't known to be copyable, so this only compiles if none of these calls copies an element.
// They're all the calls that use up a sequence.
pub fn rearranging_copies_no_element<T: Ordered>(
  take first: NonEmpty<T>,
  take second: NonEmpty<T>,
  key: fn(T) -> Int,
  before: fn(T, T) -> Bool,
  limit: Int,
) -> List<T> {
  ordered = first.concat(second).reversed().sorted().sorted_by(key).sorted_with(before)
  runs = ordered.trimmed_to(limit).chunks_by(key)
  runs.into_reduced((take left, take right) => left.concat(right)).into_list()
}

pub type Checked = Verdict<Int, Text>

// These rules are stated without `problems_of`, which the calls' own claims rely on.
pub fn fields_pass_only_if_all_did(fields: [Checked; 6]) -> [Checked; 5] {
  claim every at, verdict in result {
    (verdict is :passed(_)) == every field in fields[..at + 2] { field is :passed(_) }
  }

  [u, v, w, x, y, z] = fields
  [
    Verdict.combine2(u, v, (_, _) => 0),
    Verdict.combine3(u, v, w, (_, _, _) => 0),
    Verdict.combine4(u, v, w, x, (_, _, _, _) => 0),
    Verdict.combine5(u, v, w, x, y, (_, _, _, _, _) => 0),
    Verdict.combine6(u, v, w, x, y, z, (_, _, _, _, _, _) => 0),
  ]
}

pub fn no_bad_element_gets_through(
  numbers: NonEmpty<Int>,
  check: fn(Int, Int) -> Checked,
) -> Verdict<NonEmpty<Int>, Text> {
  claim (result is :passed(_))
    == every at, number in numbers.items { check(number, at) is :passed(_) }

  numbers.check_each(check)
}

// Whatever the limit, trimming lets no bad form through, and no problem goes unseen and uncounted.
pub fn trimming_hides_no_rejection(verdict: Checked, limit: Int) -> (Checked, Int) {
  claim match verdict {
    :passed(_) => result == (verdict, 0)
    :rejected(all) => result.0 is :rejected(kept)
      and result.1 >= 0
      and kept.items.size + result.1 == all.items.size
      and every at, problem in kept.items { problem == all.items[at] }
  }

  verdict.trimmed_to(limit)
}

pub proof fn a_rejection_has_its_problems(value: Int, problems: NonEmpty<Text>) {
  claim problems_of(Checked.passed(value)).size == 0
  claim problems_of(Checked.rejected(problems)) == problems.items and problems.items.size > 0
}

pub proof fn bracketing_makes_no_difference(u: Checked, v: Checked, w: Checked) {
  spec at_once = Verdict.combine3(u, v, w, (a, b, c) => (a, b, c))
  spec left = Verdict.combine2(u, v, (a, b) => (a, b))
  spec right = Verdict.combine2(v, w, (b, c) => (b, c))

  claim Verdict.combine2(left, w, ((a, b), c) => (a, b, c)) == at_once
  claim Verdict.combine2(u, right, (a, (b, c)) => (a, b, c)) == at_once
}

pub proof fn a_saved_verdict_comes_back_as_it_was(verdict: Checked, optional: Verdict<Int?, Text>) {
  claim bytes.try_decode<Checked>(bytes.encode(verdict)) == verdict
  claim bytes.try_decode<Verdict<Int?, Text>>(bytes.encode(optional)) == optional
  claim json.try_decode<Checked>(json.encode(verdict)) == verdict
  claim json.try_decode<Verdict<Int?, Text>>(json.encode(optional)) == optional
}

// These give each call on verdicts any function, which may fail, so that its claims cover them all.
pub fn claims_hold_for_any_step(
  verdict: Checked,
  work: fn() -> Int fails Refused,
  transform: fn(take Int) -> Int fails Refused,
  check: fn(take Int) -> Checked fails Refused,
  relabel: fn(take Text) -> (Int, Text) fails Refused,
) {
  _ = (Verdict.attempt(work), Checked.reject("a"), verdict.into_value())
  _ = (verdict.map(transform), verdict.and_then(check), verdict.map_problems(relabel))
}

pub fn claims_hold_for_any_fields(
  fields: [Checked; 6],
  build2: fn(take Int, take Int) -> Int fails Refused,
  build3: fn(take Int, take Int, take Int) -> Int fails Refused,
  build4: fn(take Int, take Int, take Int, take Int) -> Int fails Refused,
  build5: fn(take Int, take Int, take Int, take Int, take Int) -> Int fails Refused,
  build6: fn(take Int, take Int, take Int, take Int, take Int, take Int) -> Int fails Refused,
) {
  [u, v, w, x, y, z] = fields
  _ = (Verdict.combine2(u, v, build2), Verdict.combine3(u, v, w, build3))
  _ = (Verdict.combine4(u, v, w, x, build4), Verdict.combine5(u, v, w, x, y, build5))
  _ = Verdict.combine6(u, v, w, x, y, z, build6)
}

pub fn claims_hold_for_any_check(
  numbers: NonEmpty<Int>,
  check: fn(Int, Int) -> Checked fails Refused,
) {
  _ = numbers.check_each(check)
}
