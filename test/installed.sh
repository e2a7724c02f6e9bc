#!/bin/sh
# Adds the package to a new project, and checks what a .tests file here can't. Stet prints a record
# by its parts only until its package is installed, and proves a guard again for a user's functions.
. test/helpers.sh

# A type that can't be printed hides every field of a failure that holds it, with no warning. So
# each public type has to be printable when what it holds is. It has to be saved too, as a list's
# results can be.
types=$(sed -nE 's/^pub (unique )?(type|data) ([A-Za-z0-9]+(<[^>]*>)?).*/\3/p' \
  "$package/nonempty.stet" "$package/verdict.stet" \
  | sed -E 's/([<,]) *[A-Z][^,>]*/\1Text/g')
[ -n "$types" ] || stop "No public types were found."

for type in $types; do
  cat > user.stet <<END
import acme/nonempty

pub fn log(value: nonempty.$type) { Log.line("got {value}") }
END
  quietly stet check user.stet || stop "A user can't print a $type."

  cat > user.stet <<END
import acme/nonempty
import bytes { Bytes }
import json { Json }

pub data Saved is Json, Bytes { value: nonempty.$type }

pub fn through_json(saved: Saved) -> Saved? { json.try_decode<Saved>(json.encode(saved)) }
pub fn through_bytes(saved: Saved) -> Saved? { bytes.try_decode<Saved>(bytes.encode(saved)) }
END
  quietly stet check user.stet || stop "A user can't save a $type."
done

cat > signup.stet <<'END'
import acme/nonempty { Group, NonEmpty }

data Problem { field: Text }
data Rejected { form: Text, problems: NonEmpty<Group<Text, Problem>> }

fn main() {
  problems = NonEmpty(Problem { field: "name" })
  fail Rejected { form: "signup", problems: problems.group_by(problem => problem.field) }
}
END

expected='error: Rejected { form: "signup", problems: [Group { key: "name", members: [Problem { field: "name" }] }] }'
refused '^error:' stet run signup.stet
[ "$(grep '^error:' report.txt)" = "$expected" ] \
  || stop "A failure that holds groups should be logged in full."

cat > asking.stet <<'END'
import acme/nonempty { NonEmpty, Verdict }

fn main() {
  _ = Verdict<Int, Text>.rejected(NonEmpty("name is missing", ["age is under 18"])).into_value()
}
END

expected='error: Rejection { problems: ["name is missing", "age is under 18"] }'
refused '^error:' stet run asking.stet
[ "$(grep '^error:' report.txt)" = "$expected" ] \
  || stop "A rejection that ends a program should be logged in full."

# A split that left a guard for some keys would stop this program from building.
cat > strict.stet <<'END'
must not panic

import acme/nonempty { NonEmpty }

fn main() {
  numbers = NonEmpty(1, [Env.args().size])
  runs = numbers.chunks_by(number => {
    Log.line("asked about {number}")
    number > Random.below(2)
  })

  Log.line("{runs}")
}
END
quietly stet prove strict.stet || stop "A program that must not panic can't split by any key."

# The same goes for the calls that make a sequence from what a user's function returns.
cat > strict.stet <<'END'
must not panic

import acme/nonempty { NonEmpty, Verdict }

data DatabaseDown {}

fn look_up(number: Int) -> Int {
  Log.line("asked about {number}")
  if Random.below(9) == 0 { fail DatabaseDown {} }
  Random.below(2)
}

fn main() {
  rows = NonEmpty(1, [Env.args().size]).check_each((number, row) => {
    if look_up(number) == 0 { Verdict<Int, Int>.reject(row) } else { :passed(number) }
  })

  attempted = Verdict.attempt(() => look_up(0)).map_problems(_ => 0)
  both = Verdict.combine2(rows.map_problems(look_up), attempted, (numbers, _) => numbers.max())
  Log.line("{both.into_value()}")
}
END
quietly stet prove strict.stet || stop "A program that must not panic can't use any check."

# A limit may be any number that a program works out, with nothing to prove about it.
cat > strict.stet <<'END'
must not panic

import acme/nonempty { NonEmpty, Verdict }

fn main() {
  lines_left = 2 - Env.args().size
  numbers = NonEmpty(1, [2, 3])
  (shown, left_out) = Verdict<Int, Int>.rejected(numbers).trimmed_to(lines_left)
  Log.line("{numbers.trimmed_to(lines_left).max()} {shown} {left_out}")
}
END
quietly stet prove strict.stet || stop "A program that must not panic can't trim to any limit."

# What the compiler refuses to save in a list, it has to refuse in a sequence or a group.
# This takes a type, and part of the error.
check_unsavable() {
  trying=$1
  cat > user.stet <<END
import acme/nonempty { Group, NonEmpty }
import json { Json }

pub data Unlined { count: Int }
pub data Post { replies: NonEmpty<(Int, Post)>? = none, group: Group<Int, (Int, Post)>? = none }
pub Post is Json { is_saved = true }

pub fn save(value: $1) -> Text { json.encode(value) }
END
  refused "$2" stet check user.stet
  trying=
}

for holder in 'NonEmpty<' 'Group<Int, '; do
  check_unsavable "${holder}Unlined>" "\`Unlined\` hasn't opted in"
  check_unsavable "${holder}Int??>" 'null would mean both'
  check_unsavable "${holder}Post>" 'This type is recursive'
done

# A store refuses a row that holds a type whose bytes are written by hand.
cat > user.stet <<'END'
import acme/nonempty { Group, NonEmpty, Verdict }
import server/saved_state
import server/store

data Row { tags: NonEmpty<Text>, group: Group<Int, Text>, verdict: Verdict<Int, Text> }
type State { rows: store.Table<Int, Row> = store.Table() }

State is store.Tables

State is saved_state.Stored {
  fn rules(_before: State, _after: State, edit _tx: saved_state.Tx) {}
}

const database = saved_state.Database<State>.new()

fn main() {
  with saved_state.Store = database.open() { Console.print("{database.state().rows.has(1)}") }
}
END
quietly stet check user.stet || stop "A store's rows can't hold the package's types."

# These tests make their own sequences, so they can also run where the package is installed.
for name in elements loading saved_groups signup trimming verdicts verdict_formats; do
  sed 's|^import nonempty|import acme/nonempty|' "$package/tests/$name.tests" > "$name.tests"
  stet test "$name.tests"
done
