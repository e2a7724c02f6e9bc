// What's refused in loading or saving, because it's empty, malformed or too deep, and its error.
// What the compiler refuses is in test/json_refusals.sh.
import bytes
import json { Json }
import nonempty { Group, NonEmpty, Rejection }
import ./helpers { Checked }
import ./saving_helpers { Groups, Loose, Post, Series, error_from }

// ---- Empty ----

test "JSON can't bring in an empty sequence" {
  expect json.try_decode<Series>(each(`{"points":[]}`, `{"points":null}`, `{}`)) is none
  expect error_from<Series>(`{"points":[]}`).contains("must have at least one element")
}

data Grid is Json { rows: NonEmpty<NonEmpty<Int>> }

test "JSON can't bring in an empty sequence inside another" {
  expect json.decode<Grid>(`{"rows":[[1],[2]]}`).rows == NonEmpty(NonEmpty(1), [NonEmpty(2)])
  expect json.try_decode<Grid>(`{"rows":[[1],[]]}`) is none
}

test "an empty sequence is refused deep in a tree, with its path" {
  expect error_from<Post>(`{"text":"a","replies":[{"text":"b","replies":[]}]}`)
    == `"replies[0].replies": must have at least one element`
}

test "a group with no members is refused, and so is a sequence of no groups" {
  saved = each("[[1,[3]],[0,[]]]", "[]")
  expect error_from<Groups<Int, Int>>(saved).contains("must have at least one element")
}

test "a rejection with no problems is refused" {
  expect error_from<Checked<Int>>(`{"rejected":[]}`).contains("must have at least one element")
  expect bytes.try_decode<Checked<Int>>(bytes.encode(Loose<Int>.rejected([]))) is none
}

test "the failure is refused if it has no problems" {
  expect json.try_decode<Rejection<Int>>(each(`{"problems":[]}`, "\{}")) is none
}

// ---- Malformed ----

test "a group that isn't a pair gets the error that a pair would" {
  text = each("[]", "[1]", "[1,[2],3]", "\{}", "null", `["a",[2]]`, `[1,["a"]]`, "[1,2]", "[1,[2]")
  expect error_from<Group<Int, Int>>(text) == error_from<(Int, List<Int>)>(text)
  expect error_from<Group<Int, Int>>(text) != "no error"
}

test "JSON that isn't just one of the two cases is refused, even if the value may be none" {
  saved = each(
    "\{}",
    "null",
    `"passed"`,
    `"rejected"`,
    `{"rejected":null}`,
    `{"passed":4,"rejected":["a"]}`,
    `{"rejected":["a"],"passed":4}`,
    `{"passed":4,"other":1}`,
  )

  expect json.try_decode<Checked<Int>>(saved) is none
  expect json.try_decode<Checked<Int?>>(saved) is none
}

// ---- Too deep ----

data GroupChain is Json { next: Group<Int, GroupChain>? = none }
data ListChain is Json { next: (Int, List<ListChain>)? = none }

test "groups may nest as deeply as lists, and no deeper" {
  depth = each(255, 256, 100_000)
  text = "{`{"next":[1,[`.repeat(depth)}\{}{"]]}".repeat(depth)}"
  expect error_from<GroupChain>(text) == error_from<ListChain>(text)
  expect (error_from<GroupChain>(text) == "no error") == (depth == 255)
}

test "a tree that's too deep to load isn't saved" {
  var post = Post { text: "" }
  for _ in 0..255 { post = Post { text: "", replies: NonEmpty(post) } }
  expect json.decode<Post>(json.encode_deep(post)).replies is not none
  expect json.encode_deep(Post { text: "", replies: NonEmpty(post) }) fails TooDeep {}
}
