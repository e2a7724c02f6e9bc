// That a saved record's old versions are upgraded inside the package's types, as in a list.
import json { Json }
import nonempty { Group, NonEmpty, Verdict }

// The price is in cents, and was in dollars.
data Item { price: Int }
data ItemV1 { price: u32 }

Item is Json {
  version = 2

  fn upgrade(take old: ItemV1) -> Item { Item { price: Int(old.price) * 100 } }
}

ItemV1 is Json

data Stock<T> { held: T }

Stock<T: Json> is Json { is_saved = true }

// Loads an item of the first version from between two texts, and expects it to be upgraded.
fn check_upgraded<T: Json + Owned>(before: Str, after: Str) {
  loaded = json.decode<T>(before + `{"price":3}` + after)
  expect json.encode_deep(loaded) == before + `{"stet_version":2,"price":300}` + after
}

test "an old version of an element is upgraded" {
  check_upgraded<Stock<NonEmpty<Item>>>(`{"held":[`, "]}")
  check_upgraded<Stock<Group<Int, Item>>>(`{"held":[1,[`, "]]}")
  check_upgraded<Stock<Group<Item, Int>>>(`{"held":[`, ",[1]]}")
  check_upgraded<Stock<Verdict<Int, Item>>>(`{"held":{"rejected":[`, "]}}")
}

data Shelf { item: Item, shelves: NonEmpty<Shelf>? = none }

Shelf is Json { is_saved = true }

test "a sequence or a group of saved records has their versions, as a list does" {
  check_upgraded<NonEmpty<Stock<Item>>>(`[{"held":`, "}]")
  check_upgraded<NonEmpty<List<Stock<Item>>>>(`[[{"held":`, "}]]")
  check_upgraded<NonEmpty<NonEmpty<Stock<Item>?>>>(`[[{"held":`, "}]]")
  check_upgraded<Group<Int, Stock<Item>>>(`[1,[{"held":`, "}]]")
  check_upgraded<Group<Stock<Item>, Int>>(`[{"held":`, "},[1]]")
  check_upgraded<NonEmpty<Shelf>>(`[{"item":`, "}]")
  check_upgraded<NonEmpty<(Int, Shelf)>>(`[[1,{"item":`, "}]]")
}

data Aisle { item: Item, aisles: NonEmpty<(Int, Aisle)>? = none }

Aisle is Json { is_saved = true }

test "a tree's own sequence has the versions of the saved records that its elements wrap" {
  check_upgraded<NonEmpty<(Int, Aisle)>>(`[[1,{"item":`, "}]]")
  check_upgraded<Group<Int, (Int, Aisle)>>(`[1,[[1,{"item":`, "}]]]")
}

test "a sequence of records that aren't marked as saved has no versions" {
  expect json.encode(NonEmpty(Item { price: 3 })) == `[{"price":3}]`
}
