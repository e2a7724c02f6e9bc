#!/bin/sh
# Checks that a user can print, log and save the package's types, and keep them in a store's rows.
. test/helpers.sh

# A type that can't be printed hides every field of a failure that holds it, with no warning. So
# each public type has to be printable when what it holds is. It has to be saved too, as a list's
# results can be.
types=$(sed -nE 's/^pub (unique )?(type|data) ([A-Za-z0-9]+(<[^>]*>)?).*/\3/p' \
  $(grep -lE '^(pub module|part of nonempty)$' deps/acme.nonempty/*.stet) \
  | sed -E 's/([<,]) *[A-Z][^,>]*/\1Text/g')
[ -n "$types" ] || stop "No public types were found."

for type in $types; do
  cat > user.stet <<END
import acme/nonempty

pub fn log(value: nonempty.$type) { Log.line("got {value}") }
END
  quietly stet check user.stet || stop "A user can't print a $type."

  cat > user.stet <<END
import acme/nonempty
import bytes { Bytes }
import json { Json }

pub data Saved is Json, Bytes { value: nonempty.$type }

pub fn through_json(saved: Saved) -> Saved? { json.try_decode<Saved>(json.encode(saved)) }
pub fn through_bytes(saved: Saved) -> Saved? { bytes.try_decode<Saved>(bytes.encode(saved)) }
END
  quietly stet check user.stet || stop "A user can't save a $type."
done

# Takes a program that fails, and the line that it has to log.
check_logged() {
  refused '^error:' stet run "$1"
  [ "$(grep '^error:' report.txt)" = "$2" ] || stop "$1 should log its failure in full: $2"
}

cat > signup.stet <<'END'
import acme/nonempty { Group, NonEmpty }

data Problem { field: Text }
data Rejected { form: Text, problems: NonEmpty<Group<Text, Problem>> }

fn main() {
  problems = NonEmpty(Problem { field: "name" })
  fail Rejected { form: "signup", problems: problems.group_by(problem => problem.field) }
}
END
check_logged signup.stet 'error: Rejected { form: "signup", problems: [Group { key: "name", members: [Problem { field: "name" }] }] }'

cat > asking.stet <<'END'
import acme/nonempty { NonEmpty, Verdict }

fn main() {
  _ = Verdict<Int, Text>.rejected(NonEmpty("name is missing", ["age is under 18"])).into_value()
}
END
check_logged asking.stet 'error: Rejection { problems: ["name is missing", "age is under 18"] }'

# A store refuses a row that holds a type whose bytes are written by hand.
cat > user.stet <<'END'
import acme/nonempty { Group, NonEmpty, Verdict }
import server/saved_state
import server/store

data Row { tags: NonEmpty<Text>, group: Group<Int, Text>, verdict: Verdict<Int, Text> }
type State { rows: store.Table<Int, Row> = store.Table() }

State is store.Tables

State is saved_state.Stored {
  fn rules(_before: State, _after: State, edit _tx: saved_state.Tx) {}
}

const database = saved_state.Database<State>.new()

fn main() {
  with saved_state.Store = database.open() { Console.print("{database.state().rows.has(1)}") }
}
END
quietly stet check user.stet || stop "A store's rows can't hold the package's types."
