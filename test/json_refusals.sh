#!/bin/sh
# Checks that the compiler refuses the same uses of JSON with a sequence or a group as with a list.
. test/helpers.sh

# First, some particular mistakes have to get particular errors.

# Takes a type, and part of the error from encoding it.
check_unsavable() {
  trying=$1
  cat > user.stet <<END
import acme/nonempty { Group, NonEmpty }
import json { Json }

pub data Unlined { count: Int }
pub data Post { replies: NonEmpty<(Int, Post)>? = none, group: Group<Int, (Int, Post)>? = none }
pub Post is Json { is_saved = true }

pub fn save(value: $1) -> Text { json.encode(value) }
END
  refused "$2" stet check user.stet
  trying=
}

for holder in 'NonEmpty<' 'Group<Int, '; do
  check_unsavable "${holder}Unlined>" "\`Unlined\` hasn't opted in"
  check_unsavable "${holder}Int??>" 'null would mean both'
  check_unsavable "${holder}Post>" 'This type is recursive'
done

cat > user.stet <<'END'
import acme/nonempty { NonEmpty }
import json { Json }

data Line { unit_price: Int }
data Order { order_lines: NonEmpty<Line> }

Order is Json { casing = :camel }

fn main() { Console.print(json.encode(Order { order_lines: NonEmpty(Line { unit_price: 3 }) })) }
END
refused 'error: refused: .*this holds a record that has no line' stet check user.stet

cat > user.stet <<'END'
import acme/nonempty { NonEmpty }
import format
import json { Json }

type Note { text: Text }

Note is format.Confidential

data Reply { note: Note, post: Post }
data Post is Json { replies: NonEmpty<Reply>? = none }

fn main() {
  reply = Reply { note: Note { text: "private" }, post: Post {} }
  Console.print(json.encode_deep(Post { replies: NonEmpty(reply) }))
}
END
refused 'error: refused: .*Confidential' stet check user.stet

# Then the compiler judges each way of using JSON on each kind of element. With a sequence or a
# group, it has to say just what it does with a list: the same errors, and the same answer to
# whether anything counts as saved.

# In these, HELD stands for the type that holds the Items.
elements='data Item { unit_price: Int }
data Item is Json { unit_price: Int }
type Item = Int??
type Item { text: Text }\nItem is format.Confidential
type Note { text: Text }\nNote is format.Confidential\ndata Item { note: Note, rest: Whole? = none }
data Post { replies: HELD? = none }\nPost is Json { is_saved = true }\ntype Item = (Text, Post)'

uses='type Whole = HELD
data Whole is Json { held: HELD }
data Whole is format.Coded { held: HELD }
data Whole { held: HELD }\nWhole is Json { is_saved = true }
data Whole { held: HELD }\nWhole is Json { casing = :camel }
type Whole = one(Text) | many(HELD)\nWhole is Json { tag = :untagged }'

# Prints what the compiler says of the program with the given holder, apart from where an error is.
judge() {
  cat > user.stet <<END
import acme/nonempty { Group, NonEmpty }
import format
import json { Json }

$(printf '%b\n' "$element" "$use" | sed "s/HELD/$1/")

fn main() { Console.print(json.encode_deep(json.decode<Whole>("{Env.args()[0]}"))) }
END
  rm -rf saved
  if ! quietly stet check user.stet; then
    sed -n 's/This is about `[^`]*`, inside `[^`]*`. //; s/^[^ ]* error: //p' report.txt | sort -u
  elif quietly stet accept user.stet; then
    if [ -d saved ]; then echo "It has saved types."; else echo "It has no saved types."; fi
  fi
}

# Takes one of the package's types, and the same thing made of a list.
compare() {
  said=$(judge "$1")
  expected=$(judge "$2")
  if [ -z "$expected" ] || [ "$said" != "$expected" ]; then
    printf '%b\n' "$element" "$use"
    printf '  With %s: %s\n' "$1" "$said" "$2" "$expected"
    status=1
  fi
}

# The loops split those two lists into lines.
set -f
IFS='
'
status=0
for element in $elements; do
  for use in $uses; do
    compare 'NonEmpty<Item>' 'List<Item>'
    compare 'Group<Int, Item>' '(Int, List<Item>)'
  done
done

exit $status
