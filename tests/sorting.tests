// Every sort, both those that return a sequence and those that work in place.
import nonempty { NonEmpty }
import ./helpers { Card, HeadAndTail, Hold, Refused, has_lower_rank, release_all, sequence_of }

// ---- Order and ties ----

test "sorted agrees with a list" (parts: HeadAndTail<Text>) {
  words = sequence_of(parts)
  expect words.sorted().items == words.items.sorted()
}

// A stable sort that makes no comparisons: it collects the cards of each rank in turn.
fn collected_by_rank(cards: [Card]) -> List<Card> {
  [0, 1, 2].flat_map(rank => cards.filter(card => card.rank == rank))
}

test "sorting keeps ties in their order" (parts: HeadAndTail<Card>) {
  cards = sequence_of(parts)
  expect cards.sorted_by(card => card.rank).items == collected_by_rank(cards.items)
  expect cards.sorted_with(has_lower_rank).items == collected_by_rank(cards.items)
}

// Short lists are sorted another way, and generated ones are mostly short.
test "a long sort keeps ties in their order" {
  list = List.filled_by(250, i => Card { rank: i * i / 7 % 3, label: u8(250 - i) })
  cards = try NonEmpty.from_list(list)
  expect cards.sorted_by(card => card.rank).items == collected_by_rank(list)
  expect cards.sorted_with(has_lower_rank).items == collected_by_rank(list)
}

test "a senseless comparison loses nothing" (
  number_parts: HeadAndTail<u8>,
  answer_parts: HeadAndTail<Bool>,
) {
  numbers = sequence_of(number_parts)
  answers = sequence_of(answer_parts)
  var calls = 0
  shuffled = numbers.sorted_with((_, _) => {
    calls += 1
    answers.items[calls % answers.size()]
  })

  expect shuffled.sorted() == numbers.sorted()
}

fn four_holds() -> NonEmpty<Hold> {
  var holds = NonEmpty(Hold(2, "Ann"))
  holds.push(Hold(1, "Bo"))
  holds.push(Hold(2, "Cy"))
  holds.push(Hold(1, "Di"))
  holds
}

test "values that must be finished are sorted in place by a key" {
  var holds = four_holds()
  holds.sort_by(hold => hold.seat)
  expect release_all(holds.into_list()) == ["Bo", "Di", "Ann", "Cy"]
}

test "values that must be finished are sorted in place by a comparison" {
  var holds = four_holds()
  holds.sort_with((a, b) => a.seat > b.seat)
  expect release_all(holds.into_list()) == ["Ann", "Cy", "Bo", "Di"]
}

// ---- NaNs ----

test "sorted puts a NaN last, and keeps the two zeros in their order" {
  readings = NonEmpty(0.0 / 0.0, [0.0, -0.0, -1.0]).sorted()
  expect readings.last().is_nan()
  expect readings.items[..3].map(x => x.bits()) == [-1.0, 0.0, -0.0].map(x => x.bits())
}

test "an element that holds a NaN goes last, even if it's smaller by its other parts" {
  pairs = NonEmpty((0, 0.0 / 0.0), [(1, 0.0)])
  expect pairs.head() < pairs.last()
  expect pairs.sorted().map(pair => pair.0).items == [1, 0]
}

// The proofs leave out where a sort puts NaNs. These few values often tie, and their bits differ.
type Reading = nan | negative_nan | zero | negative_zero | one

fn Reading.value(self) -> F64 {
  match self {
    :nan => F64.from_bits(0x7ff8_0000_0000_0000)
    :negative_nan => F64.from_bits(0xfff8_0000_0000_0000)
    :zero => 0.0
    :negative_zero => -0.0
    :one => 1.0
  }
}

// A stable sort that puts NaNs last, without sorting.
fn collected_by_value(floats: [F64]) -> List<F64> {
  floats.filter(x => x == 0.0) + floats.filter(x => x == 1.0) + floats.filter(x => x.is_nan())
}

test "a sort puts NaNs last, and keeps them and the zeros in order" (parts: HeadAndTail<Reading>) {
  readings = sequence_of(parts)

  // The longer ones are sorted another way.
  for repeats in [1, 30] {
    floats = NonEmpty(readings, List.filled(repeats - 1, readings))
      .flat_map(part => part.map(Reading.value))
    expected = collected_by_value(floats.items).map(x => x.bits())
    expect floats.sorted().items.map(x => x.bits()) == expected
    expect floats.sorted_by(x => x).items.map(x => x.bits()) == expected
  }
}

test "sorting in place puts a NaN last, and leaves a lone element" {
  var readings = NonEmpty(2.0, [0.0 / 0.0, 1.0])
  readings.sort()
  expect readings.size() == 3 and readings.items[..2] == [1.0, 2.0] and readings.last().is_nan()

  var lone = NonEmpty(7)
  lone.sort()
  expect lone.items == [7]
}

// This asks of T just what a list's `sort` does.
fn sort_any<T: Any + Ordered>(edit sequence: NonEmpty<T>) { sequence.sort() }

fn bits_of(floats: NonEmpty<F64>) -> NonEmpty<u64> { floats.map(x => x.bits()) }

test "a sort in place gives the order of its counterpart" (parts: HeadAndTail<Reading>) {
  readings = sequence_of(parts)
  for repeats in [1, 30] {
    floats = NonEmpty(readings, List.filled(repeats - 1, readings))
      .flat_map(part => part.map(Reading.value))
    var plain = copy floats, by_key = copy floats, by_comparison = copy floats
    sort_any(edit plain)
    by_key.sort_by(x => -x)
    by_comparison.sort_with((a, b) => a > b)
    expect bits_of(plain) == bits_of(floats.sorted())
    expect bits_of(by_key) == bits_of(floats.sorted_by(x => -x))
    expect bits_of(by_comparison) == bits_of(floats.sorted_with((a, b) => a > b))
  }
}

// ---- Functions that fail ----

data Negative { number: Int }

fn positive(number: Int) -> Int {
  if number < 0 { fail Negative { number } } else { number }
}

test "a sort that fails leaves the original whole" {
  var numbers = NonEmpty(3, [-2, 1])
  numbers = numbers.sorted_by(positive) catch _ { numbers }
  expect numbers.sorted_with((a, b) => positive(a) < positive(b)) fails Negative { number: -2 }
  expect numbers.items == [3, -2, 1]
}

data Unlucky {}

test "a sort in place that fails leaves the sequence as it was" {
  var numbers = NonEmpty(5, [4, 7, 1])
  expect numbers.sort_by(number => if number == 7 {
    fail Unlucky {}
  } else {
    number
  }) fails Unlucky {}

  expect numbers.items == [5, 4, 7, 1]
}

// A list can sort any values in place, even those that must be finished. The tests below sort a
// list and a sequence of the same holds, and compare what's left, whether or not the sort fails.
// Stet doesn't let a hold be Ordered, so `sort` isn't among them.
type Sort = sort_by | sort_with

// With only three seats, holds often tie, and the name tells them apart.
type Seat = Int where 0 <= it <= 2

// Counts the calls that a sort makes, and may refuse one of them.
data Clerk { refused_call: Int?, calls: Int = 0 }

fn Clerk.seat_of(edit self, hold: Hold) -> Int {
  call = @calls
  @calls += 1
  if @refused_call == call { fail Refused { call } }
  hold.seat
}

// These two ask the same of T, so a sequence has to accept every element type that a list does.
fn sort_list<T: Any, E>(sort: Sort, edit list: List<T>, key: fn(T) -> Int fails E) fails E {
  match sort {
    :sort_by => list.sort_by(key)
    :sort_with => list.sort_with((a, b) => key(a) < key(b))
  }
}

fn sort_sequence<T: Any, E>(sort: Sort, edit sequence: NonEmpty<T>, key: fn(T) -> Int fails E)
    fails E {
  match sort {
    :sort_by => sequence.sort_by(key)
    :sort_with => sequence.sort_with((a, b) => key(a) < key(b))
  }
}

// Each hold is named for its position.
fn holds_for(seats: NonEmpty<Seat>) -> NonEmpty<Hold> {
  var holds = NonEmpty(Hold(seats.head(), "0"))
  for index in 1..seats.size() { holds.push(Hold(seats.items[index], "{index}")) }

  holds
}

data Outcome { names: List<Text>, calls: Int, failure: Refused? }

fn on_list(sort: Sort, seats: NonEmpty<Seat>, refused_call: Int?) -> Outcome {
  var holds = holds_for(seats).into_list(), clerk = Clerk { refused_call }
  var failure: Refused? = none
  sort_list(sort, edit holds, hold => clerk.seat_of(hold)) catch refused { failure = refused }
  Outcome { names: release_all(holds), calls: clerk.calls, failure }
}

fn on_sequence(sort: Sort, seats: NonEmpty<Seat>, refused_call: Int?) -> Outcome {
  var holds = holds_for(seats), clerk = Clerk { refused_call }
  var failure: Refused? = none
  sort_sequence(sort, edit holds, hold => clerk.seat_of(hold)) catch refused { failure = refused }
  Outcome { names: release_all(holds.into_list()), calls: clerk.calls, failure }
}

fn check_against_a_list(sort: Sort, seats: NonEmpty<Seat>) {
  unsorted = release_all(holds_for(seats).into_list())
  finished = on_sequence(sort, seats, none)
  expect finished == on_list(sort, seats, none)
  expect finished.names.sorted() == unsorted.sorted()

  // Whichever call fails, that failure comes back, and every hold is still where it was.
  for call in 0..finished.calls {
    stopped = on_sequence(sort, seats, call)
    expect stopped == on_list(sort, seats, call)
    expect stopped.failure == Refused { call } and stopped.names == unsorted
  }
}

type ShortTail = List<Seat> where it.size < 12

test "a sort in place leaves what a list's does, wherever it fails" (head: Seat, tail: ShortTail) {
  seats = NonEmpty<Seat>.new(head, tail)
  for sort in Sort.all { check_against_a_list(sort, seats) }
}

// More than 20 elements are sorted another way.
test "a long sort in place leaves what a list's does, wherever it fails" {
  seats = try NonEmpty.from_list(List<Seat>.filled_by(70, index => index * index / 7 % 3))
  check_against_a_list(each(Sort.all), seats)
}
