// These functions claim nothing themselves. A generic call's claims are proved for the types and
// functions that this package gives it, so these give the calls more of both.

part of proved

// ---- Types ----

// Ints that tie are identical, so they can't show which of them was chosen, or whether a sort is
// stable. Floats can, since 0.0 ties with -0.0, and they also have NaNs.
pub fn claims_hold_for_floats(
  floats: NonEmpty<F64>,
  key: fn(F64) -> F64,
  before: fn(F64, F64) -> Bool,
  combine: fn(take F64, F64) -> F64,
  limit: Int,
) {
  make_each_call(floats, key, before, combine, limit)
}

// Texts own memory, and are compared byte by byte.
pub fn claims_hold_for_texts(
  texts: NonEmpty<Text>,
  key: fn(Text) -> Text,
  before: fn(Text, Text) -> Bool,
  combine: fn(take Text, Text) -> Text,
  limit: Int,
) {
  make_each_call(texts, key, before, combine, limit)

  // A float can't be a group's key.
  _ = Group<Text, Text>.from_stand_in(texts.group_by(key).head().stand_in())
}

fn make_each_call<T: Ordered + Copy + Owned>(
  sequence: NonEmpty<T>,
  key: fn(T) -> T,
  before: fn(T, T) -> Bool,
  combine: fn(take T, T) -> T,
  limit: Int,
) {
  _ = (NonEmpty.from_list(sequence.into_list()), sequence.size(), sequence.tail())
  _ = NonEmpty<T>.from_stand_in(sequence.stand_in())
  _ = (sequence.min(), sequence.max(), sequence.min_with(before), sequence.max_with(before))
  _ = (sequence.reduce(combine), sequence.into_reduced((take a, take b) => combine(a, b)))
  _ = (sequence.map(key), sequence.flat_map(item => NonEmpty(item, [key(item)])))
  _ = (sequence.filter(item => item < key(item)), sequence.chunks_by(key))
  _ = (sequence.sorted(), sequence.sorted_by(key), sequence.sorted_with(before))
  _ = sequence.trimmed_to(limit)

  var grown = sequence.concat(sequence.reversed())
  grown.push(sequence.head())
}

// ---- Your functions ----

// These give each call on verdicts any function, which may fail, so that its claims cover them all.
pub fn claims_hold_for_any_step(
  verdict: Checked,
  work: fn() -> Int fails Refused,
  transform: fn(take Int) -> Int fails Refused,
  check: fn(take Int) -> Checked fails Refused,
  relabel: fn(take Text) -> (Int, Text) fails Refused,
) {
  _ = (Verdict.attempt(work), Checked.reject("a"), verdict.into_value())
  _ = (verdict.map(transform), verdict.and_then(check), verdict.map_problems(relabel))
}

pub fn claims_hold_for_any_fields(
  fields: [Checked; 6],
  build2: fn(take Int, take Int) -> Int fails Refused,
  build3: fn(take Int, take Int, take Int) -> Int fails Refused,
  build4: fn(take Int, take Int, take Int, take Int) -> Int fails Refused,
  build5: fn(take Int, take Int, take Int, take Int, take Int) -> Int fails Refused,
  build6: fn(take Int, take Int, take Int, take Int, take Int, take Int) -> Int fails Refused,
) {
  [u, v, w, x, y, z] = fields
  _ = (Verdict.combine2(u, v, build2), Verdict.combine3(u, v, w, build3))
  _ = (Verdict.combine4(u, v, w, x, build4), Verdict.combine5(u, v, w, x, y, build5))
  _ = Verdict.combine6(u, v, w, x, y, z, build6)
}

pub fn claims_hold_for_any_check(
  numbers: NonEmpty<Int>,
  check: fn(Int, Int) -> Checked fails Refused,
) {
  _ = numbers.check_each(check)
}
