#!/bin/sh
# Checks that programs which use JSON are released and proved as they would be with lists. Those
# that have to be refused are in json_refusals.sh.
. test/helpers.sh

cat > holders.tests <<'END'
import acme/nonempty { Group, NonEmpty }
import bytes
import format
import json { Json }

type To<Many> = one(Text) | many(Many)

To<Many: Json> is Json { tag = :untagged }

fn saved_again<Many: Json + Owned>(text: Str) -> Text {
  json.encode(json.decode<To<Many>>(text) catch problem { return "{problem}" })
}

test "a variant with no tag holds a text or a sequence" {
  text = each(`"ann"`, `["ann","bo"]`)
  expect saved_again<NonEmpty<Text>>(text) == text
  expect saved_again<NonEmpty<Text>>("[]") == "must have at least one element"
}

test "a variant with no tag holds a text or a group" {
  text = each(`"ann"`, `[1,["ann","bo"]]`)
  expect saved_again<Group<Int, Text>>(text) == text
  expect saved_again<Group<Int, Text>>("[1,[]]") == `"[1]": must have at least one element`
}

data Series is format.Coded { points: NonEmpty<Int> }

test "a record that holds a sequence opts in to every format at once" {
  series = Series { points: NonEmpty(3, [1, 2]) }
  expect json.encode(series) == `{"points":[3,1,2]}`
  expect bytes.try_decode<Series>(bytes.encode(series)) == series
}

data Post { text: Text, replies: NonEmpty<(Text, Post)>? = none }

Post is Json { is_saved = true }

test "a tree's own sequence of authors and saved posts is a whole JSON text" {
  replies = NonEmpty<(Text, Post)>.new(("ann", Post { text: "hi" }))
  text = `[["ann",{"text":"hi"}]]`
  expect json.encode_deep(replies) == text
  expect json.decode<NonEmpty<(Text, Post)>>(text) == replies
}
END
quietly stet test holders.tests || stop "A sequence should fit where a list does."
rm holders.tests

# Writes a program that only reads an order, whose lines have the given fields.
write_request() {
  cat > src/main.stet <<END
import acme/nonempty { NonEmpty }
import json { Json }

data Line { $1 }
data Order is Json { lines: NonEmpty<Line> }

fn main() {
  Console.print(json.decode<Order>(\`{"lines":[{"sku":"a"}]}\`).lines.head().sku)
}
END
}

mkdir src
write_request 'sku: Text'
quietly stet release -o out/request && [ "$(out/request)" = a ] \
  || stop "A request should be released with no saved types to record."

# A project may run this for its other types, and it mustn't record the request.
stet accept
write_request 'sku: Text, count: Int'
quietly stet check || stop "A request should be free to gain a field."
rm -rf saved src

cat > user.stet <<'END'
import acme/nonempty { NonEmpty }
import json

pub proof fn my_sequence_comes_back(numbers: NonEmpty<Int>) {
  claim json.try_decode<NonEmpty<Int>>(json.encode(numbers)) == numbers
}
END
quietly stet prove user.stet || stop "A user should prove that a sequence comes back."
