# Each shell script here begins with `. test/helpers.sh`, which leaves it in a new project that has
# added the package as acme/nonempty. This file has no #! line, so Stet doesn't run it by itself.
set -eu

package=$PWD
scratch=$(mktemp -d)
trap 'rm -rf "$scratch"' EXIT
mkdir "$scratch/project" "$scratch/readme"
cd "$scratch/project"
head -n 1 "$package/package.stet" > package.stet
stet add "$package" acme/nonempty

# Each of README.md's code blocks becomes a file that's named for its line, such as 12.stet or 90.sh.
readme_blocks=$scratch/readme
awk -v folder="$readme_blocks" '
  /^```/ { file = file ? "" : folder "/" NR "." substr($0, 4); next }
  file { print > file }
' "$package/README.md"

# The helpers leave a command's output here.
: > report.txt

# A script that tries many cases describes the current one here, so that `stop` can name it.
trying=

# Fails the script, with a message and the last command's output.
stop() {
  echo "${trying:+$trying: }$1" >&2
  cat report.txt >&2
  exit 1
}

# Ends a script that can't go on with this machine, and gives Stet the reason.
skip() {
  echo "$1" | tee "${SKIP_FILE:-/dev/null}"
  exit 0
}

# Runs a command with its output in report.txt, and returns its status.
quietly() {
  "$@" > report.txt 2>&1
}

# Takes a pattern and a command, which has to fail with output that matches. Without the pattern, a
# typo in the program would pass for a refusal.
refused() {
  pattern=$1
  shift
  if quietly "$@"; then stop "This should have been refused: $*"; fi
  grep -q "$pattern" report.txt || stop "The error should match: $pattern"
}

# Takes a text and a command, which has to succeed and print just that text.
prints() {
  wanted=$1
  shift
  printed=$("$@" 2> report.txt) || stop "This failed: $*"
  [ "$printed" = "$wanted" ] || stop "$* should print '$wanted', but printed '$printed'."
}

# Runs a command, and leaves its peak memory in peak.txt, in KB. This needs GNU time.
measured() {
  env time -f %M -o peak.txt "$@"
}

# Prints the one code block in README.md that has the given text.
readme_block() {
  block=$(grep -lF "$1" "$readme_blocks"/*) || stop "README.md has no code with: $1"
  [ -f "$block" ] || stop "README.md has several blocks of code with: $1"
  cat "$block"
}
