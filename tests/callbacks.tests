// A function that's passed in may have effects or fail, and then it matters which calls it gets.
// The proofs don't cover that, so these record the calls of every operation that takes a function.
// The sorts in place are in sorting.tests.
import nonempty { NonEmpty }
import ./helpers { HeadAndTail, Refused, sequence_of }

type Operation =
  | map
  | flat_map
  | filter
  | group_by
  | chunks_by
  | min_by
  | max_by
  | min_with
  | max_with
  | reduce
  | into_reduced
  | sorted_by
  | sorted_with

// With only three answers, keys often tie.
type Answer = Int where 0 <= it <= 2

// Records each call's arguments, and gives its answers in turn, whatever it's asked. So an extra,
// missing or reordered call changes the result too.
data Spy { answers: NonEmpty<Answer>, refused_call: Int? = none, calls: List<List<Int>> = [] }

fn Spy.ask(edit self, take arguments: List<Int>) -> Int {
  call = @calls.size
  @calls.push(arguments)
  if @refused_call == call { fail Refused { call } }
  @answers.items[call % @answers.size()]
}

fn Spy.key(edit self, number: Int) -> Int { @ask([number]) }
fn Spy.combine(edit self, a: Int, b: Int) -> Int { @ask([a, b]) }
fn Spy.is_before(edit self, a: Int, b: Int) -> Bool { @ask([a, b]) == 0 }

// Each result is put in rows of numbers, so that all the operations have one type.
fn on_sequence(operation: Operation, numbers: NonEmpty<Int>, edit spy: Spy) -> List<List<Int>> {
  match operation {
    :map => [numbers.map(n => spy.key(n)).into_list()]
    :flat_map => [numbers.flat_map(n => NonEmpty(n, List.filled(spy.key(n), 0))).into_list()]
    :filter => [numbers.filter(n => spy.key(n) > 0)]
    :group_by => {
      numbers.group_by(n => spy.key(n)).items.map(group => [group.key] + group.members.items)
    }
    :chunks_by => numbers.chunks_by(n => spy.key(n)).items.map(run => run.items)
    :min_by => [[numbers.min_by(n => spy.key(n))]]
    :max_by => [[numbers.max_by(n => spy.key(n))]]
    :min_with => [[numbers.min_with((a, b) => spy.is_before(a, b))]]
    :max_with => [[numbers.max_with((a, b) => spy.is_before(a, b))]]
    :reduce => [[numbers.reduce((a, b) => spy.combine(a, b))]]
    :into_reduced => [[numbers.into_reduced((a, b) => spy.combine(a, b))]]
    :sorted_by => [numbers.sorted_by(n => spy.key(n)).into_list()]
    :sorted_with => [numbers.sorted_with((a, b) => spy.is_before(a, b)).into_list()]
  }
}

fn on_list(operation: Operation, list: List<Int>, edit spy: Spy) -> List<List<Int>> {
  match operation {
    :map => [list.map(n => spy.key(n))]
    :flat_map => [list.flat_map(n => [n] + List.filled(spy.key(n), 0))]
    :filter => [list.filter(n => spy.key(n) > 0)]
    :group_by => list.group_by(n => spy.key(n)).map((key, members) => [key] + members)
    :chunks_by => list.chunks_by(n => spy.key(n)).map(run => run.list())
    :min_by => [[list.min_by(n => spy.key(n)) else panic("the list has an element")]]
    :max_by => [[list.max_by(n => spy.key(n)) else panic("the list has an element")]]
    :min_with => [[folded(list, (best, n) => if spy.is_before(n, best) { n } else { best })]]
    :max_with => [[folded(list, (best, n) => if spy.is_before(best, n) { n } else { best })]]
    :reduce | :into_reduced => [[folded(list, (a, b) => spy.combine(a, b))]]
    :sorted_by => [list.sorted_by(n => spy.key(n))]
    :sorted_with => {
      var sorted = list
      sorted.sort_with((a, b) => spy.is_before(a, b))
      [sorted]
    }
  }
}

// A list has no reduce, min_with or max_with of its own.
fn folded<E>(list: [Int], step: fn(Int, Int) -> Int fails E) -> Int fails E {
  var total = list[0]
  for number in list[1..] { total = step(total, number) }
  total
}

fn check_against_a_list(operation: Operation, numbers: NonEmpty<Int>, answers: NonEmpty<Answer>) {
  var spy = Spy { answers }, list_spy = Spy { answers }
  expect on_sequence(operation, numbers, edit spy)
    == on_list(operation, numbers.items, edit list_spy)
  expect spy.calls == list_spy.calls

  // Whichever call fails, that's the failure that comes back, and no call follows it.
  for call in 0..spy.calls.size {
    var refusing = Spy { answers, refused_call: call }
    expect on_sequence(operation, numbers, edit refusing) fails Refused { call }
    expect refusing.calls == spy.calls[..=call]
  }
}

type ShortTail = List<Int> where it.size < 12

test "a function gets the calls that a list makes, until one fails" (
  head: Int,
  tail: ShortTail,
  answer_parts: HeadAndTail<Answer>,
) {
  numbers = NonEmpty(head, tail)
  answers = sequence_of(answer_parts)
  for operation in Operation.all { check_against_a_list(operation, numbers, answers) }
}

// A lone element needs no comparing, and more than 20 are sorted another way.
test "a function gets a list's calls for a lone element and for a long sequence" {
  numbers = try NonEmpty.from_list(List.filled_by(each(1, 2, 70), index => index))
  check_against_a_list(each(Operation.all), numbers, NonEmpty<Answer>.new(1, [0, 2, 2, 1, 0, 0]))
}

test "a function is called once for each element, in order" (parts: HeadAndTail<Int>) {
  numbers = sequence_of(parts)
  for operation in [Operation.map, :flat_map, :filter, :group_by, :min_by, :max_by, :sorted_by] {
    var spy = Spy { answers: NonEmpty<Answer>.new(1, [0, 2]) }
    _ = on_sequence(operation, numbers, edit spy)
    expect spy.calls.flatten() == numbers.items
  }
}

test "a lone element is never compared" {
  var spy = Spy { answers: NonEmpty<Answer>.new(0), refused_call: 0 }
  operation = each(Operation.chunks_by, :min_with, :max_with, :sorted_with)
  expect on_sequence(operation, NonEmpty(7), edit spy) == [[7]]
}
