// A list can sort any values in place, even those that must be finished. These sort a list and a
// sequence of the same holds, and compare what's left in them, whether or not the sort fails.
import nonempty { NonEmpty }

// Stet doesn't let a hold be Ordered, so `sort` is tested in nonempty.tests.
type Sort = sort_by | sort_with

// With only three seats, holds often tie, and the name tells them apart.
type Seat = Int where 0 <= it <= 2

unique type Hold { seat: Seat, name: Text } must finish

data Refused { call: Int }

// Counts the calls that a sort makes, and may refuse one of them.
data Clerk { refused_call: Int?, calls: Int = 0 }

fn Clerk.seat_of(edit self, hold: Hold) -> Int {
  call = @calls
  @calls += 1
  if @refused_call == call { fail Refused { call } }
  hold.seat
}

// These two ask the same of T, so a sequence has to accept every element type that a list does.
fn sort_list<T: Any, E>(sort: Sort, edit list: List<T>, key: fn(T) -> Int fails E) fails E {
  match sort {
    :sort_by => list.sort_by(key)
    :sort_with => list.sort_with((a, b) => key(a) < key(b))
  }
}

fn sort_sequence<T: Any, E>(sort: Sort, edit sequence: NonEmpty<T>, key: fn(T) -> Int fails E)
    fails E {
  match sort {
    :sort_by => sequence.sort_by(key)
    :sort_with => sequence.sort_with((a, b) => key(a) < key(b))
  }
}

// Each hold is named for its position.
fn holds_for(seats: NonEmpty<Seat>) -> NonEmpty<Hold> {
  var holds = NonEmpty(Hold { seat: seats.head(), name: "0" })
  for index in 1..seats.size() {
    holds.push(Hold { seat: seats.items[index], name: "{index}" })
  }

  holds
}

fn release_all(take holds: List<Hold>) -> List<Text> {
  var names = List<Text>()
  for hold in take holds {
    Hold { seat: _, name } = take hold
    names.push(name)
  }

  names
}

data Outcome { names: List<Text>, calls: Int, failure: Refused? }

fn on_list(sort: Sort, seats: NonEmpty<Seat>, refused_call: Int?) -> Outcome {
  var holds = holds_for(seats).into_list(), clerk = Clerk { refused_call }
  var failure: Refused? = none
  sort_list(sort, edit holds, hold => clerk.seat_of(hold)) catch refused { failure = refused }
  Outcome { names: release_all(holds), calls: clerk.calls, failure }
}

fn on_sequence(sort: Sort, seats: NonEmpty<Seat>, refused_call: Int?) -> Outcome {
  var holds = holds_for(seats), clerk = Clerk { refused_call }
  var failure: Refused? = none
  sort_sequence(sort, edit holds, hold => clerk.seat_of(hold)) catch refused { failure = refused }
  Outcome { names: release_all(holds.into_list()), calls: clerk.calls, failure }
}

fn check_against_a_list(sort: Sort, seats: NonEmpty<Seat>) {
  unsorted = release_all(holds_for(seats).into_list())
  finished = on_sequence(sort, seats, none)
  expect finished == on_list(sort, seats, none)
  expect finished.names.sorted() == unsorted.sorted()

  // Whichever call fails, that failure comes back, and every hold is still where it was.
  for call in 0..finished.calls {
    stopped = on_sequence(sort, seats, call)
    expect stopped == on_list(sort, seats, call)
    expect stopped.failure == Refused { call } and stopped.names == unsorted
  }
}

type Seats = NonEmpty<Seat> where it.items.size <= 12

test "a sort in place leaves what a list's does, wherever it fails" (seats: Seats) {
  for sort in Sort.all { check_against_a_list(sort, seats) }
}

// More than 20 elements are sorted another way.
test "a long sort in place leaves what a list's does, wherever it fails" {
  seats = try NonEmpty.from_list(List<Seat>.filled_by(70, index => index * index / 7 % 3))
  check_against_a_list(each(Sort.all), seats)
}
