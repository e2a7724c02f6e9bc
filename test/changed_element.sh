#!/bin/sh
# Records a user's saved types, and then changes an element. After the step that README.md gives, a
# harmless change has to build and load old data, and a harmful one has to be refused.
. test/helpers.sh

step=$(readme_block 'nonempty.NonEmpty:same')

# Writes a program whose element is the given declaration. It prints its saved data in hex, or loads
# the hex that it's given and prints that.
write() {
  cat > user.stet <<END
import acme/nonempty { Group, NonEmpty, Verdict }
import codec
import $format

$1

data Saved { held: $holder }
Saved is $line

fn main() {
  if Env.args() is [hex] {
    saved = codec.from_hex("{hex}") else panic("that isn't hex")
    Console.print("{($format.try_decode<Saved>($loaded) else panic("it didn't load")).held}")
  } else {
    item = $2
    Console.print(codec.hex($format.encode(Saved { held: $value })))
  }
}
END
}

# Takes the element and a value of it, the element after a harmless change, how that old value then
# prints, and the element after a harmful change with a value of it.
check_changes() {
  trying="$format, $holder, $1"
  rm -rf saved before
  write "$1" "$2"
  quietly stet accept user.stet || stop "The saved types weren't recorded."
  old=$(stet run user.stet 2> report.txt) || stop "Nothing was saved."
  cp -R saved before

  write "$3" "$2"
  quietly stet accept user.stet $vouch || stop "A harmless change was refused: $3"
  quietly stet run user.stet -- "$old" || stop "Old data didn't load as: $3"
  grep -qF "[$4]" report.txt || stop "Old data should have loaded as $4."

  rm -rf saved
  mv before saved
  write "$5" "$6"
  refused 'error: old-bytes: .*`Item\.' stet accept user.stet $vouch
}

# Takes the type that holds the element, a value of it, and the types that the errors name.
check_holder() {
  holder=$1 value=$2
  vouch=$(echo "$step" | tr ' ' '\n' | grep -E "\.($3):same")
  check_changes 'data Item { name: Text }' 'Item { name: "a" }' \
    'data Item { name: Text, count: Int = 1 }' 'Item { name: "a", count: 1 }' \
    'data Item { name: Text, count: Int }' 'Item { name: "a", count: 1 }'
  check_changes 'type Item = a | b' 'Item.a' 'type Item = a | b | c' 'a' 'type Item = a | c' 'Item.a'
}

format=bytes line=bytes.Bytes loaded=saved
check_holder 'NonEmpty<Item>' 'NonEmpty(item)' NonEmpty
check_holder 'Group<Int, Item>' 'Group { key: 1, members: NonEmpty(item) }' 'NonEmpty|Group'
check_holder 'Verdict<Int, Item>' 'Verdict.reject(item)' NonEmpty

format=json line='json.Json { is_saved = true }' loaded='saved.utf8_lossy()'
check_holder 'NonEmpty<Item>' 'NonEmpty(item)' NonEmpty
check_holder 'Group<Int, Item>' 'Group { key: 1, members: NonEmpty(item) }' 'NonEmpty|Group'
check_holder 'Verdict<Int, Item>' 'Verdict.reject(item)' NonEmpty
