// Freezing a tree, as README.md advises, makes it cheap to save and doesn't change what's saved.
import bytes { Bytes }
import json { Json }
import nonempty { Group, NonEmpty, Rejection, Verdict }
import sim

fn bytes_of<T: Bytes<bytes.Anywhere>>(value: T) -> List<u8> {
  var saved = List<u8>()
  bytes.encode_deep_to(value, edit saved)
  saved
}

// Each case is a place where the package's types can hold a tree.
type Tree =
  | leaf(Text)
  | sequence(NonEmpty<Tree>)
  | members(Group<Int, Tree>)
  | key(Group<Tree, Int>)
  | value(Verdict<Tree, Int>)
  | problems(Verdict<Int, Tree>)
  | rejection(Rejection<Tree>)

Tree is Json, Bytes

// The same tree, frozen as README.md shows.
type FrozenTree =
  | leaf(Text)
  | sequence(Frozen<NonEmpty<FrozenTree>>)
  | members(Frozen<Group<Int, FrozenTree>>)
  | key(Frozen<Group<FrozenTree, Int>>)
  | value(Frozen<Verdict<FrozenTree, Int>>)
  | problems(Frozen<Verdict<Int, FrozenTree>>)
  | rejection(Frozen<Rejection<FrozenTree>>)

FrozenTree is Json, Bytes

// The same tree, made of lists.
type Plain =
  | leaf(Text)
  | sequence(List<Plain>)
  | members((Int, List<Plain>))
  | key((Plain, List<Int>))
  | value(Outcome)
  | problems(Outcome)
  | rejection(Problems)

Plain is Json, Bytes

type Outcome = passed(Plain) | rejected(List<Plain>)
data Problems { problems: List<Plain> }

type Level = sequence | members | key | value | problems | rejection
type Levels = List<(Level, List<Text>)> where it.size <= 50

// Each level holds the tree so far, and some leaves if it has room for them.
fn tree_of(levels: Levels) -> Tree {
  var tree = Tree.leaf("last")
  for (level, leaves) in levels {
    trees = NonEmpty(copy tree, leaves.map(text => Tree.leaf(text)))
    tree = match level {
      :sequence => :sequence(trees)
      :members => :members(Group { key: 1, members: trees })
      :key => :key(Group { key: tree, members: NonEmpty(1) })
      :value => :value(:passed(tree))
      :problems => :problems(:rejected(trees))
      :rejection => :rejection(Rejection { problems: trees })
    }
  }

  tree
}

test "a tree of any shape is saved as lists are, whether or not it's frozen" (levels: Levels) {
  tree = tree_of(levels)
  text = json.encode_deep(tree)
  plain = json.decode<Plain>(text)
  expect json.encode_deep(plain) == text and json.decode<Tree>(text) == tree

  frozen = json.decode<FrozenTree>(text)
  expect json.encode_deep(frozen) == text
  expect bytes_of(tree) == bytes_of(plain) and bytes_of(frozen) == bytes_of(plain)
}

test "saving a frozen tree copies it at most twice, however deep it is" (levels: Levels) {
  text = json.encode_deep(tree_of(levels))
  plain = json.decode<Plain>(text)
  frozen = json.decode<FrozenTree>(text)
  two_copies = 2 * sim.bytes_allocated(() => { _ = copy plain })
  expect sim.bytes_allocated(() => { _ = json.encode_deep(frozen) })
    <= sim.bytes_allocated(() => { _ = json.encode_deep(plain) }) + two_copies
  expect sim.bytes_allocated(() => { _ = bytes_of(frozen) })
    <= sim.bytes_allocated(() => { _ = bytes_of(plain) }) + two_copies
}

// The trees above are variants, up to 50 levels deep, and are never read from bytes. These add
// README.md's own shape, a record with an optional field, which is read from bytes at 100 levels.
data Post is Bytes { text: Text, replies: NonEmpty<Post>? = none }
data FrozenPost is Bytes { text: Text, replies: Frozen<NonEmpty<FrozenPost>>? = none }
data ListPost is Bytes { text: Text, replies: List<ListPost>? = none }

test "a tree has the same bytes with sequences, frozen sequences and lists" {
  var post = Post { text: "last" }
  for _ in 0..100 {
    others = List.filled_by(10, i => Post { text: "reply number {i}" })
    post = Post { text: "reply", replies: NonEmpty(post, others) }
  }

  saved = bytes_of(post)
  expect bytes.try_decode<Post>(saved) == post
  expect bytes.try_decode<FrozenPost>(saved) is some(frozen) and bytes_of(frozen) == saved
  expect bytes.try_decode<ListPost>(saved) is some(listed) and bytes_of(listed) == saved
}
