// Laws about saving and loading.

part of proved

// ---- Any format ----
// See the claims of `stand_in` and `from_stand_in`, for NonEmpty and for Group.

// ---- Sequences ----

pub proof fn a_saved_sequence_comes_back_as_it_was(numbers: NonEmpty<Int>) {
  claim bytes.try_decode<NonEmpty<Int>>(bytes.encode(numbers)) == numbers
  claim json.try_decode<NonEmpty<Int>>(json.encode(numbers)) == numbers
}

// ---- Groups ----

// JSON is only tested, since Stet's law for it doesn't cover one stand-in inside another.
pub proof fn saved_groups_come_back_as_they_were(
  by_number: NonEmpty<Group<Int, Int>>,
  by_text: NonEmpty<Group<Text, Text>>,
) {
  claim bytes.try_decode<NonEmpty<Group<Int, Int>>>(bytes.encode(by_number)) == by_number
  claim bytes.try_decode<NonEmpty<Group<Text, Text>>>(bytes.encode(by_text)) == by_text
}

// ---- Verdicts ----

pub proof fn a_saved_verdict_comes_back_as_it_was(verdict: Checked, optional: Verdict<Int?, Text>) {
  claim bytes.try_decode<Checked>(bytes.encode(verdict)) == verdict
  claim bytes.try_decode<Verdict<Int?, Text>>(bytes.encode(optional)) == optional
  claim json.try_decode<Checked>(json.encode(verdict)) == verdict
  claim json.try_decode<Verdict<Int?, Text>>(json.encode(optional)) == optional
}
