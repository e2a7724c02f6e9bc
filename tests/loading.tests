// What loading does beyond the values themselves: its errors, its limit on depth, and versions.
import bytes { Bytes }
import json { Json }
import nonempty { Group, NonEmpty, Verdict }

data Post is Json, Bytes { text: Text, replies: NonEmpty<Post>? = none }

fn error_from<T: Json + Owned>(text: Str) -> Text {
  _ = json.decode<T>(text) catch problem { return "{problem}" }
  "no error"
}

test "a tree loads, and is saved as the same text" {
  text = `{"text":"a","replies":[{"text":"b"}]}`
  expect json.encode_deep(json.decode<Post>(text)) == text
}

test "an empty sequence is refused deep in a tree, with its path" {
  expect error_from<Post>(`{"text":"a","replies":[{"text":"b","replies":[]}]}`)
    == `"replies[0].replies": must have at least one element`
}

test "a group that isn't a pair gets the error that a pair would" {
  text = each("[]", "[1]", "[1,[2],3]", "\{}", "null", `["a",[2]]`, `[1,["a"]]`, "[1,2]", "[1,[2]")
  expect error_from<Group<Int, Int>>(text) == error_from<(Int, List<Int>)>(text)
  expect error_from<Group<Int, Int>>(text) != "no error"
}

data GroupChain is Json { next: Group<Int, GroupChain>? = none }
data ListChain is Json { next: (Int, List<ListChain>)? = none }

test "groups may nest as deeply as lists, and no deeper" {
  depth = each(255, 256, 100_000)
  text = "{`{"next":[1,[`.repeat(depth)}\{}{"]]}".repeat(depth)}"
  expect error_from<GroupChain>(text) == error_from<ListChain>(text)
  expect (error_from<GroupChain>(text) == "no error") == (depth == 255)
}

test "a tree that's too deep to load isn't saved" {
  var post = Post { text: "" }
  for _ in 0..255 { post = Post { text: "", replies: NonEmpty(post) } }
  expect json.decode<Post>(json.encode_deep(post)).replies is not none
  expect json.encode_deep(Post { text: "", replies: NonEmpty(post) }) fails TooDeep {}
}

// The price is in cents, and was in dollars.
data Item { price: Int }
data ItemV1 { price: u32 }

Item is Json {
  version = 2

  fn upgrade(take old: ItemV1) -> Item { Item { price: Int(old.price) * 100 } }
}

ItemV1 is Json

data Stock<T> { held: T }

Stock<T: Json> is Json { is_saved = true }

// Loads an item of the first version from between two texts, and expects it to be upgraded.
fn check_upgraded<T: Json + Owned>(before: Str, after: Str) {
  loaded = json.decode<T>(before + `{"price":3}` + after)
  expect json.encode_deep(loaded) == before + `{"stet_version":2,"price":300}` + after
}

test "an old version of an element is upgraded" {
  check_upgraded<Stock<NonEmpty<Item>>>(`{"held":[`, "]}")
  check_upgraded<Stock<Group<Int, Item>>>(`{"held":[1,[`, "]]}")
  check_upgraded<Stock<Group<Item, Int>>>(`{"held":[`, ",[1]]}")
  check_upgraded<Stock<Verdict<Int, Item>>>(`{"held":{"rejected":[`, "]}}")
}

data Shelf { item: Item, shelves: NonEmpty<Shelf>? = none }

Shelf is Json { is_saved = true }

test "a sequence or a group of saved records has their versions, as a list does" {
  check_upgraded<NonEmpty<Stock<Item>>>(`[{"held":`, "}]")
  check_upgraded<NonEmpty<List<Stock<Item>>>>(`[[{"held":`, "}]]")
  check_upgraded<NonEmpty<NonEmpty<Stock<Item>?>>>(`[[{"held":`, "}]]")
  check_upgraded<Group<Int, Stock<Item>>>(`[1,[{"held":`, "}]]")
  check_upgraded<Group<Stock<Item>, Int>>(`[{"held":`, "},[1]]")
  check_upgraded<NonEmpty<Shelf>>(`[{"item":`, "}]")
  check_upgraded<NonEmpty<(Int, Shelf)>>(`[[1,{"item":`, "}]]")
}

data Aisle { item: Item, aisles: NonEmpty<(Int, Aisle)>? = none }

Aisle is Json { is_saved = true }

test "a tree's own sequence has the versions of the saved records that its elements wrap" {
  check_upgraded<NonEmpty<(Int, Aisle)>>(`[[1,{"item":`, "}]]")
  check_upgraded<Group<Int, (Int, Aisle)>>(`[1,[[1,{"item":`, "}]]]")
}

test "a sequence of records that aren't marked as saved has no versions" {
  expect json.encode(NonEmpty(Item { price: 3 })) == `[{"price":3}]`
}
