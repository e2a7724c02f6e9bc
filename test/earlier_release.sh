#!/bin/sh
# Moves a project here from the release that had json_lines.stet, by README.md's step. What it saved
# has to load as it was, and the step mustn't stop Stet from checking later changes to an element.
#
# test/earlier_release_saved is what `stet accept` wrote for this program under that release, and
# the texts in the program are what it saved there.
. test/helpers.sh

moving_step=$(readme_block 'Contents:lost')
changing_step=$(readme_block 'nonempty.NonEmpty:same')

# Writes the program, with the given fields in its item.
write() {
  cat > src/main.stet <<END
import acme/nonempty { Group, NonEmpty, Verdict }
import bytes { Bytes }
import codec
import json { Json }

data Item { $1 }
data Stock { items: NonEmpty<Item> }
data Report { group: Group<Int, Item>, verdict: Verdict<Int, Item> }
data Request is Json { names: NonEmpty<Text> }

Stock is Json, Bytes { is_saved = true }
Report is Json, Bytes { is_saved = true }

fn load<T: Json + Bytes<bytes.Anywhere> + Equal + Owned>(text: Str, hex: Str) -> T {
  value = json.decode<T>(text)
  saved = codec.from_hex(hex) else panic("that isn't hex")
  if bytes.try_decode<T>(saved) != value { panic("the bytes load as another value") }
  if json.encode(value) != text or bytes.encode(value) != saved { panic("it's saved differently") }
  value
}

fn main() {
  stock = load<Stock>(\`{"items":[{"name":"a"}]}\`, "81f609a101df304161")
  report = load<Report>(
    \`{"group":[1,[{"name":"b"}]],"verdict":{"rejected":[{"name":"c"}]}}\`,
    "823541d68b6201a101df304162c1389ea101df304163",
  )

  _ = json.decode<Request>(\`{"names":["d"]}\`)
  Console.print("{stock.items} {report.group.members} {report.verdict}")
}
END
}

mkdir src
write 'name: Text'
cp -R "$package/test/earlier_release_saved" saved

quietly sh -c "$moving_step" || stop "README.md's step was refused."
prints '[Item { name: "a" }] [Item { name: "b" }] rejected([Item { name: "c" }])' stet run

write 'name: Text, count: Int'
refused 'error: old-bytes: `Item.count` is new' sh -c "$changing_step"
refused 'error: old-bytes: `Item.count` is new' stet check

write 'name: Text, count: Int = 1'
quietly sh -c "$changing_step" || stop "A harmless change was refused."
