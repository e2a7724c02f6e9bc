#!/bin/sh
# Runs everything in tests/ again in a user's project, since Stet treats an installed package
# differently. For one thing, it no longer prints the package's records by their parts.
. test/helpers.sh

mkdir tests
for file in "$package"/tests/*.tests; do
  sed 's|^import nonempty|import acme/nonempty|' "$file" > "tests/${file##*/}"
done

stet test tests
