// Verdicts as they're saved and loaded.
import bytes { Bytes }
import json { Json }
import nonempty { NonEmpty, Rejection, Verdict }
import ./helpers { Checked }

data Place { row: Int, name: Text }

fn check_saved<T: Equal + Owned + Json + Bytes<bytes.Anywhere>>(value: T, expected_json: Str) {
  expect json.encode(value) == expected_json
  expect json.decode<T>(expected_json) == value
  expect bytes.try_decode<T>(bytes.encode(value)) == value
}

test "a verdict is saved as its case and what that holds" {
  check_saved(Checked<Int>.passed(4), `{"passed":4}`)
  check_saved(Checked<Int>.rejected(NonEmpty("a", ["b"])), `{"rejected":["a","b"]}`)
  check_saved(Checked<Int?>.passed(none), `{"passed":null}`)
  check_saved(Checked<()>.passed(()), `{"passed":[]}`)
  check_saved(Verdict<Int, Int?>.reject(none), `{"rejected":[null]}`)
  check_saved(Verdict<Int, (Int, Text)>.reject((0, "a")), `{"rejected":[[0,"a"]]}`)
  check_saved(Checked<Checked<Int>>.passed(Verdict.reject("a")), `{"passed":{"rejected":["a"]}}`)
}

data Report is Json, Bytes { verdicts: NonEmpty<Verdict<Place, Place>> }

test "a verdict is saved inside a record, and holds records that have no format of their own" {
  place = Place { row: 1, name: "a" }
  check_saved(
    Report { verdicts: NonEmpty(:passed(place), [Verdict.reject(place)]) },
    `{"verdicts":[{"passed":{"row":1,"name":"a"}},{"rejected":[{"row":1,"name":"a"}]}]}`,
  )
}

// A verdict has to be written just as this is. Unlike a verdict, it may have no problem.
type Loose<T> = passed(T) | rejected(List<Text>)

Loose<T: Json> is Json
Loose<T: Bytes<For>> is Bytes

// Returns the verdict that this stands for, or none if that would be a rejection with no problem.
fn verdict_of<T: Copy>(loose: Loose<T>) -> Checked<T>? {
  match loose {
    :passed(value) => :passed(value)
    :rejected(problems) => :rejected(try NonEmpty.from_list(problems))
  }
}

test "a rejection with no problems is refused" {
  message = "{json.decode<Checked<Int>>(`{"rejected":[]}`)}" catch problem { "{problem}" }
  expect message.contains("must have at least one element")
  expect bytes.try_decode<Checked<Int>>(bytes.encode(Loose<Int>.rejected([]))) is none
}

test "JSON that isn't just one of the two cases is refused, even if the value may be none" {
  saved = each(
    "\{}",
    "null",
    `"passed"`,
    `"rejected"`,
    `{"rejected":null}`,
    `{"passed":4,"rejected":["a"]}`,
    `{"rejected":["a"],"passed":4}`,
    `{"passed":4,"other":1}`,
  )

  expect json.try_decode<Checked<Int>>(saved) is none
  expect json.try_decode<Checked<Int?>>(saved) is none
}

fn check_read_back<T: Equal + Copy + Owned + Json + Bytes<bytes.Anywhere>>(loose: Loose<T>) {
  expected = verdict_of(loose)
  expect json.try_decode<Checked<T>>(json.encode(loose)) == expected
  expect bytes.try_decode<Checked<T>>(bytes.encode(loose)) == expected
  if expected is some(verdict) {
    expect json.encode(verdict) == json.encode(loose)
    expect bytes.encode(verdict) == bytes.encode(loose)
  }
}

test "any verdict is read back as it was written, unless it has no problem" (
  number: Loose<Int>,
  optional: Loose<Int?>,
) {
  check_read_back(number)
  check_read_back(optional)
}

test "the failure is saved with its problems, and is refused if it has none" {
  check_saved(Rejection { problems: NonEmpty(1, [2]) }, `{"problems":[1,2]}`)
  expect json.try_decode<Rejection<Int>>(each(`{"problems":[]}`, "\{}")) is none
}
