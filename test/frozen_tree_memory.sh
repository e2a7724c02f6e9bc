#!/bin/sh
# Compares the memory that it takes to save a large frozen tree with what lists take, in the builds
# that make every copy that the code asks for: a development build, and an optimized one for Node.
. test/helpers.sh

quietly measured node --version || skip "This needs Node and GNU time."

# Builds a program that saves a tree of posts, and prints the size. It's given a name, the type of a
# post's replies, and the code that makes those from `level` and the list `posts`. The program's
# arguments are the format, the number of levels, and the number of replies in each.
build() {
  cat > "$1.stet" <<END
import acme/nonempty { Group, NonEmpty, Verdict }
import bytes { Bytes }
import json { Json }

data Post is Json, Bytes { text: Text, replies: $2? = none }
type Outcome = passed(Int) | rejected(List<Post>)

fn sequence(take posts: List<Post>) -> NonEmpty<Post> {
  NonEmpty.from_list(posts) else panic("there's a post")
}

fn saved_size(post: Post, format: Str) -> Int {
  if format == "json" { return json.encode_deep(post).size }

  var saved = List<u8>()
  bytes.encode_deep_to(post, edit saved)
  saved.size
}

fn main() {
  args = Env.args()
  depth = args[1].to_int() else panic("the depth is a number")
  width = args[2].to_int() else panic("the width is a number")
  var post = Post { text: "last" }
  for level in 0..depth {
    var posts = List.filled_by(width, i => Post { text: "reply number {i}" })
    posts.insert(0, post)
    post = Post { text: "reply", replies: $3 }
  }

  Console.print("{saved_size(post, "{args[0]}")}")
}
END
  quietly stet build "$1.stet" --dev -o "$1" || stop "$1.stet wasn't built."
  quietly stet build "$1.stet" --js js || stop "$1.stet wasn't built."
}

# Compares the memory of two programs, in both builds. It's given their names, their arguments, and
# the size that both have to save.
compare() {
  for run in './%s' 'node js/%s.js'; do
    prints "$4" measured $(printf "$run" "$1") $3
    used=$(cat peak.txt)
    prints "$4" measured $(printf "$run" "$2") $3
    by_lists=$(cat peak.txt)
    echo "$(printf "$run" "$1") $3: $used KB, against $by_lists KB with lists"
    [ "$used" -le $((by_lists * 2)) ] || stop "That's more than twice as much."
  done
}

build lists 'List<Post>' 'posts'
build sequences 'Frozen<NonEmpty<Post>>' 'Frozen.of(sequence(posts))'
compare sequences lists 'json 100 1000' 2791915
compare sequences lists 'bytes 100 1000' 1790411
prints 58891915 measured node js/sequences.js json 100 20000

build pairs '(Int, List<Post>)' '(level, posts)'
build groups 'Frozen<Group<Int, Post>>' 'Frozen.of(Group { key: level, members: sequence(posts) })'
compare groups pairs 'json 100 1000' 2792405
compare groups pairs 'bytes 100 1000' 1790687

# With a variant at each level, bytes allow 84 levels, whether it holds a list or a sequence.
build outcomes 'Outcome' 'Outcome.rejected(posts)'
build verdicts 'Frozen<Verdict<Int, Post>>' 'Frozen.of(Verdict<Int, Post>.rejected(sequence(posts)))'
compare verdicts outcomes 'json 100 1000' "$(./outcomes json 100 1000)"
compare verdicts outcomes 'bytes 84 1000' "$(./outcomes bytes 84 1000)"
