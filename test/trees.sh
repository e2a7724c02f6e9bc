#!/bin/sh
# Adds the package to a new project, and saves a large tree there, in the builds that make every
# copy that the code asks for: a development build, and an optimized one for Node.
set -eu

if ! env time -f '' node --version > /dev/null 2>&1; then
  echo "This needs Node and GNU time." | tee "${SKIP_FILE:-/dev/null}"
  exit 0
fi

package=$PWD
project=$(mktemp -d)
trap 'rm -rf "$project"' EXIT
cd "$project"
head -n 1 "$package/package.stet" > package.stet
stet add "$package" acme/nonempty

# Builds a program that saves 100 levels of posts, and prints the size. It's given a name, the type
# of a post's replies, the code that makes those from `level` and the list `posts`, and the format.
build() {
  cat > "$1.stet" <<END
import acme/nonempty { Group, NonEmpty }
import bytes { Bytes }
import json { Json }

data Post is Json, Bytes { text: Text, replies: $2? = none }

fn sequence(take posts: List<Post>) -> NonEmpty<Post> {
  NonEmpty.from_list(posts) else panic("there's a post")
}

fn json_size(post: Post) -> Int { json.encode_deep(post).size }

fn bytes_size(post: Post) -> Int {
  var saved = List<u8>()
  bytes.encode_deep_to(post, edit saved)
  saved.size
}

fn main() {
  width = Env.args()[0].to_int() else panic("the width is a number")
  var post = Post { text: "last" }
  for level in 0..100 {
    var posts = List.filled_by(width, i => Post { text: "reply number {i}" })
    posts.insert(0, post)
    post = Post { text: "reply", replies: $3 }
  }

  Console.print("{$4_size(post)}")
}
END
  stet build "$1.stet" --dev -o "$1" > report.txt 2>&1 || { cat report.txt; exit 1; }
  stet build "$1.stet" --js js > report.txt 2>&1 || { cat report.txt; exit 1; }
}

# Runs a command that has to print the given size, and prints its peak memory in KB.
peak() {
  expected=$1
  shift
  size=$(env time -f %M -o peak.txt "$@") || { echo "$* failed." >&2; exit 1; }
  [ "$size" = "$expected" ] || { echo "$* saved $size bytes, and not $expected." >&2; exit 1; }
  cat peak.txt
}

# Compares the memory of two programs that have to save the same size, in both builds.
compare() {
  for run in './%s' 'node js/%s.js'; do
    used=$(peak "$3" $(printf "$run" "$1") 1000)
    by_lists=$(peak "$3" $(printf "$run" "$2") 1000)
    echo "$(printf "$run" "$1"): $used KB, against $by_lists KB with lists"
    [ "$used" -le $((by_lists * 2)) ] || { echo "That's more than twice as much."; exit 1; }
  done
}

build lists 'List<Post>' 'posts' json
build sequences 'NonEmpty<Post>' 'sequence(posts)' json
compare sequences lists 2791915
peak 58891915 node js/sequences.js 20000

build pairs '(Int, List<Post>)' '(level, posts)' json
build groups 'Group<Int, Post>' 'Group { key: level, members: sequence(posts) }' json
compare groups pairs 2792405

# Bytes copy a sequence to save it, so README.md says to make that copy a shallow one.
build list_bytes 'List<Post>' 'posts' bytes
build frozen 'Frozen<NonEmpty<Post>>' 'Frozen.of(sequence(posts))' bytes
compare frozen list_bytes 1790411

build pair_bytes '(Int, List<Post>)' '(level, posts)' bytes
build frozen_groups 'Frozen<Group<Int, Post>>' \
  'Frozen.of(Group { key: level, members: sequence(posts) })' bytes
compare frozen_groups pair_bytes "$(./pair_bytes 1000)"
