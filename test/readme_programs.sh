#!/bin/sh
# Runs each program in README.md as it's shown. It has to print just the lines that its comments
# give after "Prints:", in their order.
. test/helpers.sh

for program in "$readme_blocks"/*.stet; do
  trying="The program at line $(basename "$program" .stet) of README.md"
  cp "$program" main.stet
  prints "$(sed -n 's|.*// Prints: ||p' main.stet)" stet run main.stet
done
