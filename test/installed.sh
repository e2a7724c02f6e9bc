#!/bin/sh
# Adds the package to a new project, and checks that its values can be printed there. A .tests file
# can't do this, since Stet prints a record by its parts only until its package is installed.
set -eu

package=$PWD
project=$(mktemp -d)
trap 'rm -rf "$project"' EXIT
cd "$project"
head -n 1 "$package/package.stet" > package.stet
stet add "$package" acme/nonempty

cat > signup.stet <<'END'
import acme/nonempty { Group, NonEmpty }

data Problem { field: Text }
data Rejected { form: Text, problems: NonEmpty<Group<Text, Problem>> }

fn main() {
  problems = NonEmpty(Problem { field: "name" })
  fail Rejected { form: "signup", problems: problems.group_by(problem => problem.field) }
}
END

expected='error: Rejected { form: "signup", problems: [Group { key: "name", members: [Problem { field: "name" }] }] }'
logged=$(stet run signup.stet 2>&1 | grep '^error:' || true)
if [ "$logged" != "$expected" ]; then
  echo "A failure that holds groups should be logged in full, but the log has: $logged"
  exit 1
fi
