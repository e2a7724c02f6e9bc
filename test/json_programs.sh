#!/bin/sh
# Checks that programs which use JSON are released and proved as they would be with lists. Those
# that have to be refused are in json_refusals.sh.
. test/helpers.sh

# Writes a program that only reads an order, whose lines have the given fields.
write_request() {
  cat > src/main.stet <<END
import acme/nonempty { NonEmpty }
import json { Json }

data Line { $1 }
data Order is Json { lines: NonEmpty<Line> }

fn main() {
  Console.print(json.decode<Order>(\`{"lines":[{"sku":"a"}]}\`).lines.head().sku)
}
END
}

mkdir src
write_request 'sku: Text'
quietly stet release -o out/request && [ "$(out/request)" = a ] \
  || stop "A request should be released with no saved types to record."

# A project may run this for its other types, and it mustn't record the request.
stet accept
write_request 'sku: Text, count: Int'
quietly stet check || stop "A request should be free to gain a field."
rm -rf saved src

cat > user.stet <<'END'
import acme/nonempty { NonEmpty }
import json

pub proof fn my_sequence_comes_back(numbers: NonEmpty<Int>) {
  claim json.try_decode<NonEmpty<Int>>(json.encode(numbers)) == numbers
}
END
quietly stet prove user.stet || stop "A user should prove that a sequence comes back."
