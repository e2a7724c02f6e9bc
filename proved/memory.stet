// Claims about memory. They're here, and not on the calls themselves, since copying an element or
// calling a user's function may allocate.

part of proved

// ---- Reading ----

pub fn reading_allocates_nothing(
  numbers: NonEmpty<Int>,
  index: Int,
) -> (Int, Int, Int, Int?, [Int]) {
  claim never allocates

  (numbers.size(), numbers.head(), numbers.last(), numbers.get(index), numbers.tail())
}

pub fn an_extreme_allocates_nothing(numbers: NonEmpty<Int>) -> [Int; 6] {
  claim never allocates

  [
    numbers.min(),
    numbers.max(),
    numbers.min_by(number => number / 2),
    numbers.max_by(number => number / 2),
    numbers.min_with((a, b) => a < b),
    numbers.max_with((a, b) => a < b),
  ]
}

pub fn reduce_allocates_nothing(numbers: NonEmpty<Int>) -> Int {
  claim never allocates

  numbers.reduce((a, b) => a +% b)
}

// ---- Using up ----

pub fn converting_allocates_nothing(take list: List<Int>) -> List<Int>? {
  claim never allocates

  sequence = try NonEmpty.from_list(list)
  sequence.into_list()
}

pub fn into_reduced_allocates_nothing(take numbers: NonEmpty<Int>) -> Int {
  claim never allocates

  numbers.into_reduced((a, b) => a +% b)
}

pub fn reversed_works_in_place(take numbers: NonEmpty<Int>) -> NonEmpty<Int> {
  claim never allocates

  numbers.reversed()
}

pub fn trimming_works_in_place(
  take numbers: NonEmpty<Int>,
  take verdict: Checked,
  limit: Int,
) -> (NonEmpty<Int>, (Checked, Int)) {
  claim never allocates

  (numbers.trimmed_to(limit), verdict.trimmed_to(limit))
}

// ---- No copies ----

// T isn't known to be copyable, so this only compiles if none of these calls copies an element.
// They're all the calls that use up a sequence.
pub fn rearranging_copies_no_element<T: Ordered>(
  take first: NonEmpty<T>,
  take second: NonEmpty<T>,
  key: fn(T) -> Int,
  before: fn(T, T) -> Bool,
  limit: Int,
) -> List<T> {
  ordered = first.concat(second).reversed().sorted().sorted_by(key).sorted_with(before)
  runs = ordered.trimmed_to(limit).chunks_by(key)
  runs.into_reduced((take left, take right) => left.concat(right)).into_list()
}
