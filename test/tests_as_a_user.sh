#!/bin/sh
# Runs tests from tests/ again in a user's project, since Stet treats an installed package
# differently. For one thing, it no longer prints the package's records by their parts.
. test/helpers.sh

for name in elements loading saved_groups signup trimming verdicts verdict_formats; do
  sed 's|^import nonempty|import acme/nonempty|' "$package/tests/$name.tests" > "$name.tests"
  stet test "$name.tests"
done
