#!/bin/sh
# Adds the package to a new project, and checks what a .tests file here can't. Stet prints a record
# by its parts only until its package is installed, and proves a guard again for a user's functions.
set -eu

package=$PWD
project=$(mktemp -d)
trap 'rm -rf "$project"' EXIT
cd "$project"
head -n 1 "$package/package.stet" > package.stet
stet add "$package" acme/nonempty

# A type that can't be printed hides every field of a failure that holds it, with no warning. So
# each public type has to be printable when what it holds is. It has to be saved too, as a list's
# results can be.
types=$(sed -nE 's/^pub (unique )?(type|data) ([A-Za-z0-9]+(<[^>]*>)?).*/\3/p' \
  "$package/nonempty.stet" "$package/verdict.stet" \
  | sed -E 's/([<,]) *[A-Z][^,>]*/\1Text/g')
[ -n "$types" ] || { echo "No public types were found."; exit 1; }

for type in $types; do
  cat > user.stet <<END
import acme/nonempty

pub fn log(value: nonempty.$type) { Log.line("got {value}") }
END
  stet check user.stet || { echo "A user can't print a $type."; exit 1; }

  cat > user.stet <<END
import acme/nonempty
import bytes { Bytes }
import json { Json }

pub data Saved is Json, Bytes { value: nonempty.$type }

pub fn through_json(saved: Saved) -> Saved? { json.try_decode<Saved>(json.encode(saved)) }
pub fn through_bytes(saved: Saved) -> Saved? { bytes.try_decode<Saved>(bytes.encode(saved)) }
END
  stet check user.stet || { echo "A user can't save a $type."; exit 1; }
done

cat > signup.stet <<'END'
import acme/nonempty { Group, NonEmpty }

data Problem { field: Text }
data Rejected { form: Text, problems: NonEmpty<Group<Text, Problem>> }

fn main() {
  problems = NonEmpty(Problem { field: "name" })
  fail Rejected { form: "signup", problems: problems.group_by(problem => problem.field) }
}
END

expected='error: Rejected { form: "signup", problems: [Group { key: "name", members: [Problem { field: "name" }] }] }'
logged=$(stet run signup.stet 2>&1 | grep '^error:' || true)
if [ "$logged" != "$expected" ]; then
  echo "A failure that holds groups should be logged in full, but the log has: $logged"
  exit 1
fi

cat > asking.stet <<'END'
import acme/nonempty { NonEmpty, Verdict }

fn main() {
  _ = Verdict<Int, Text>.rejected(NonEmpty("name is missing", ["age is under 18"])).into_value()
}
END

expected='error: Rejection { problems: ["name is missing", "age is under 18"] }'
logged=$(stet run asking.stet 2>&1 | grep '^error:' || true)
if [ "$logged" != "$expected" ]; then
  echo "A rejection that ends a program should be logged in full, but the log has: $logged"
  exit 1
fi

# A split that left a guard for some keys would stop this program from building.
cat > strict.stet <<'END'
must not panic

import acme/nonempty { NonEmpty }

fn main() {
  numbers = NonEmpty(1, [Env.args().size])
  runs = numbers.chunks_by(number => {
    Log.line("asked about {number}")
    number > Random.below(2)
  })

  Log.line("{runs}")
}
END
stet prove strict.stet || { echo "A program that must not panic can't split by any key."; exit 1; }

# The same goes for the calls that make a sequence from what a user's function returns.
cat > strict.stet <<'END'
must not panic

import acme/nonempty { NonEmpty, Verdict }

data DatabaseDown {}

fn look_up(number: Int) -> Int {
  Log.line("asked about {number}")
  if Random.below(9) == 0 { fail DatabaseDown {} }
  Random.below(2)
}

fn main() {
  rows = NonEmpty(1, [Env.args().size]).check_each((number, row) => {
    if look_up(number) == 0 { Verdict<Int, Int>.reject(row) } else { :passed(number) }
  })

  attempted = Verdict.attempt(() => look_up(0)).map_problems(_ => 0)
  both = Verdict.combine2(rows.map_problems(look_up), attempted, (numbers, _) => numbers.max())
  Log.line("{both.into_value()}")
}
END
stet prove strict.stet || { echo "A program that must not panic can't use any check."; exit 1; }

# A limit may be any number that a program works out, with nothing to prove about it.
cat > strict.stet <<'END'
must not panic

import acme/nonempty { NonEmpty, Verdict }

fn main() {
  lines_left = 2 - Env.args().size
  numbers = NonEmpty(1, [2, 3])
  (shown, left_out) = Verdict<Int, Int>.rejected(numbers).trimmed_to(lines_left)
  Log.line("{numbers.trimmed_to(lines_left).max()} {shown} {left_out}")
}
END
stet prove strict.stet || { echo "A program that must not panic can't trim to any limit."; exit 1; }

# What the compiler refuses to save in a list, it has to refuse in a sequence or a group.
# This takes a type, the function that saves it, and part of the error.
refused() {
  cat > user.stet <<END
import acme/nonempty { Group, NonEmpty }
import json { Json }

pub data Unlined { count: Int }
pub data Post { replies: NonEmpty<(Int, Post)>? = none, group: Group<Int, (Int, Post)>? = none }
pub Post is Json { is_saved = true }

pub fn save(value: $1) -> Text { json.$2(value) }
END
  stet check user.stet 2>&1 | grep -qF "$3" || { echo "Saving a $1 should get: $3"; exit 1; }
}

for holder in 'NonEmpty<' 'Group<Int, '; do
  refused "${holder}Unlined>" encode "\`Unlined\` hasn't opted in"
  refused "${holder}Int??>" encode 'null would mean both'
  refused "${holder}Post>" encode 'This type is recursive'
done

# A store refuses a row that holds a type whose bytes are written by hand.
cat > user.stet <<'END'
import acme/nonempty { Group, NonEmpty, Verdict }
import server/saved_state
import server/store

data Row { tags: NonEmpty<Text>, group: Group<Int, Text>, verdict: Verdict<Int, Text> }
type State { rows: store.Table<Int, Row> = store.Table() }

State is store.Tables

State is saved_state.Stored {
  fn rules(_before: State, _after: State, edit _tx: saved_state.Tx) {}
}

const database = saved_state.Database<State>.new()

fn main() {
  with saved_state.Store = database.open() { Console.print("{database.state().rows.has(1)}") }
}
END
stet check user.stet || { echo "A store's rows can't hold the package's types."; exit 1; }

# These tests make their own sequences, so they can also run where the package is installed.
for name in elements loading saved_groups signup trimming verdicts verdict_formats; do
  sed 's|^import nonempty|import acme/nonempty|' "$package/tests/$name.tests" > "$name.tests"
  stet test "$name.tests"
done
