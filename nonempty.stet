// Sequences that always hold at least one element, so that the head, the maximum and a reduction
// always have an answer. Groups and runs are in group.stet, and verdicts are in verdict.stet.

pub module

part group, verdict

import bytes { Bytes }
import json { Json }

must not panic
must terminate

// A list with at least one element. `items` is that list, which anyone may read: loop over it,
// index it, or pass it wherever a `[T]` is expected. Only this module can change it, so a call that
// could empty it, such as `items.pop()`, doesn't compile.
pub type NonEmpty<T: Any> { pub readonly items: List<T> } where items.size > 0

// Sequences are compared, ordered and printed as their lists are, if their elements can be.
NonEmpty is Ordered

// A log would quote a Text as one string, escape its elements twice and cut it off at 1,000 bytes.
// A type has just one text, so an ordinary string also gets the elements as a log writes them.
NonEmpty<T: Shown> is Shown {
  fn text(self) -> LogLine { "{@items}" }
}

// Every format, such as JSON, writes a sequence as a plain list, and refuses to read an empty one.
// `stand_in` copies the list on each save. Giving each format its own code to write `items` would
// avoid that, but Stet's checks, proofs and stores could then no longer see the elements.
pub NonEmpty<T: Copy + Owned> is StandIn {
  is_lossless = true
  rejection = "must have at least one element"

  fn stand_in(self) -> List<T> {
    claim identical(result, @items)

    copy @items
  }

  fn from_stand_in(take items: List<T>) -> NonEmpty<T>? {
    claim (result is none) == (old items.size == 0)
    claim if result is some(sequence) { identical(sequence.items, old items) }

    NonEmpty.from_list(items)
  }
}

// ---- Making and converting ----

// Makes a sequence from its first element and any others, as in `NonEmpty(1)` or
// `NonEmpty(1, [2, 3])`.
pub fn NonEmpty.new<T: Any>(take head: T, take tail: List<T> = []) -> NonEmpty<T> {
  claim identical(result.items, [old head] + old tail)

  tail.insert(0, head)
  NonEmpty { items: tail }
}

// Returns a list as a sequence, or none if it's empty. This takes constant time.
pub fn NonEmpty.from_list<T: Any>(take items: List<T>) -> NonEmpty<T>? {
  claim (result is none) == (old items.size == 0)
  claim if result is some(sequence) { identical(sequence.items, old items) }

  if items.is_empty() {
    items.drop_empty()  // A list of `must finish` values can't just be dropped.
    return none
  }

  NonEmpty { items }
}

// Returns the elements as an ordinary list, in the same order. This takes constant time.
pub fn NonEmpty.into_list<T: Any>(take self) -> List<T> {
  claim identical(result, old @items)

  take @items
}

// ---- Reading ----

pub fn NonEmpty.size<T: Any>(self) -> Int {
  claim result == @items.size and result >= 1

  @items.size
}

// Returns the first element. It isn't copied, and can be changed in place.
pub fn NonEmpty.head<T: Any>(self) -> edit T { @items[0] }

// Returns the last element. It isn't copied, and can be changed in place.
pub fn NonEmpty.last<T: Any>(self) -> edit T { @items[@items.size - 1] }

// Returns the element at an index, or none if that's out of range. It isn't copied, and can be
// changed in place.
pub fn NonEmpty.get<T: Any>(self, index: Int) -> edit T? { @items.get(index) }

// Returns the elements after the first, of which there may be none. They aren't copied.
pub fn NonEmpty.tail<T: Any>(self) -> [T] {
  claim identical(result, @items[1..])

  @items[1..]
}

// ---- Extremes ----

// Returns a copy of the smallest element. As with a list, it's a NaN if any element is one. To skip
// NaNs, write `min_by(x => x)`.
pub fn NonEmpty.min<T: Ordered + Copy>(self) -> T {
  claim identical(some(result), @items.min())

  @items.min() else panic("a sequence has an element")
}

// Returns a copy of the largest element. NaNs are handled as in `min`.
pub fn NonEmpty.max<T: Ordered + Copy>(self) -> T {
  claim identical(some(result), @items.max())

  @items.max() else panic("a sequence has an element")
}

// Returns the first element that has the smallest key. As with a list, keys that are NaN are
// skipped, unless all of them are. The element isn't copied, and can be changed in place.
pub fn NonEmpty.min_by<T: Any, K: Ordered, E>(self, key: fn(T) -> K fails E) -> edit T fails E {
  @items.min_by(key) else panic("a sequence has an element")
}

// Returns the first element that has the largest key, and is otherwise like `min_by`.
pub fn NonEmpty.max_by<T: Any, K: Ordered, E>(self, key: fn(T) -> K fails E) -> edit T fails E {
  @items.max_by(key) else panic("a sequence has an element")
}

// Returns the smallest element, where `before(a, b)` says whether a is smaller than b. Of several
// that tie, it returns the first. The element isn't copied, and can be changed in place.
pub fn NonEmpty.min_with<T: Any, E>(self, before: fn(T, T) -> Bool fails E) -> edit T fails E {
  @items[@find_min_with(before)]
}

// Returns the first of the largest elements, and is otherwise like `min_with`.
pub fn NonEmpty.max_with<T: Any, E>(self, before: fn(T, T) -> Bool fails E) -> edit T fails E {
  @items[@find_min_with((a, b) => before(b, a))]
}

fn NonEmpty.find_min_with<T: Any, E>(self, before: fn(T, T) -> Bool fails E) -> Int fails E {
  claim if succeeds { 0 <= result < @items.size }
  claim if succeeds and is_strict_weak_order(@items, before) {
    every item in @items { not before(item, @items[result]) }
  }

  // Every earlier element is larger, so this is the first of any that tie.
  claim if succeeds and is_strict_weak_order(@items, before) {
    every earlier in 0..result { before(@items[result], @items[earlier]) }
  }

  var smallest = 0
  for index in 1..@items.size {
    invariant if is_strict_weak_order(@items, before) {
      every seen in 0..index { not before(@items[seen], @items[smallest]) }
    }

    invariant if is_strict_weak_order(@items, before) {
      every earlier in 0..smallest { before(@items[smallest], @items[earlier]) }
    }

    if before(@items[index], @items[smallest]) { smallest = index }
  }

  smallest
}

// ---- Reducing ----

// What it means to reduce from the left: the last element is combined with all that precedes it.
pub spec fn combined_from_left<T: Exact, E>(items: [T], combine: fn(T, T) -> T fails E) -> T
    fails E {
  require items.size > 0

  last = items.size - 1
  if last == 0 {
    items[0]
  } else {
    combine(combined_from_left(items[..last], combine), items[last])
  }
}

// Combines the elements from the left, so `[a, b, c]` gives `combine(combine(a, b), c)`, and a lone
// element is returned as it is. Only the head is copied, and `combine` owns the result so far. To
// build a long text, append to that with `(take a, b) => { a += b; a }`, since `a + b` copies it.
pub fn NonEmpty.reduce<T: Copy, E>(self, combine: fn(take T, T) -> T fails E) -> T fails E {
  claim if succeeds { identical(result, combined_from_left(@items, combine)) }

  var total = @items[0]
  for index in 1..@items.size { total = combine(total, @items[index]) }

  total
}

// Like `reduce`, but hands each element over to `combine`, so it suits those that can't be copied.
pub fn NonEmpty.into_reduced<T, E>(take self, combine: fn(take T, take T) -> T fails E) -> T
    fails E {
  claim if succeeds { identical(result, combined_from_left(old @items, combine)) }

  var rest = @into_list()
  var total = rest.remove(0)
  for done, item in take rest {
    invariant identical(total, combined_from_left((old @items)[..=done], combine))

    total = combine(total, item)
  }

  total
}

// ---- Transforming ----

// Calls `f` on each element in order, and returns the results. It stops at the first failure.
pub fn NonEmpty.map<T: Any, U, E>(self, f: fn(T) -> U fails E) -> NonEmpty<U> fails E {
  claim if succeeds { identical(result.items, @items.map(f)) }

  NonEmpty { items: @items.map(f) }
}

// Calls `f` on each element in order, and concatenates the results. `flat_map(inner => inner)`
// flattens a sequence of sequences. If `f` may find nothing, use `items.flat_map`.
pub fn NonEmpty.flat_map<T: Any, U, E>(self, f: fn(T) -> NonEmpty<U> fails E) -> NonEmpty<U>
    fails E {
  claim if succeeds {
    identical(result.items, @items.flat_map(item => f(item).items))
  }

  NonEmpty { items: @items.flat_map(item => f(item).into_list()) }
}

// Returns copies of the elements that pass a test. There may be none, so it's an ordinary list.
pub fn NonEmpty.filter<T: Copy, E>(self, keep: fn(T) -> Bool fails E) -> List<T> fails E {
  claim if succeeds { identical(result, @items.filter(keep)) }

  @items.filter(keep)
}

// Returns the elements from last to first. Like `sorted` and its variants, it works in place unless
// the caller uses the original again.
pub fn NonEmpty.reversed<T: Any>(take self) -> NonEmpty<T> {
  claim identical(result.items, (old @items).reversed())

  @items.reverse()
  self
}

// Returns the first elements, up to `limit`, and drops the rest. The head is kept even if the limit
// is 0 or less, since a sequence is never empty. The result keeps the original's capacity. If the
// caller uses the original again, or only reads it, all of it is copied first.
pub fn NonEmpty.trimmed_to<T>(take self, limit: Int) -> NonEmpty<T> {
  claim if limit >= 1 {
    identical(result.items, (old @items).first_items(limit))
  } else {
    identical(result.items, [old @items[0]])
  }

  @items.truncate(max(limit, 1))
  self
}

// ---- Growing ----

// Adds an element at the end, in amortized constant time.
pub fn NonEmpty.push<T: Any>(edit self, take item: T) {
  claim identical(@items, old @items + [old item])

  @items.push(item)
}

// Adds the elements of an ordinary list, which may be empty, at the end.
pub fn NonEmpty.append<T: Any>(edit self, take more: List<T>) {
  claim identical(@items, old @items + old more)

  @items.append(more)
}

// Returns this sequence followed by another. Neither is copied unless the caller uses it again.
pub fn NonEmpty.concat<T: Any>(take self, take other: NonEmpty<T>) -> NonEmpty<T> {
  claim identical(result.items, old @items + old other.items)

  @append(other.into_list())
  self
}

// ---- Sorting ----

// Returns the elements in ascending order. The sort is stable, and a NaN goes last.
pub fn NonEmpty.sorted<T: Ordered>(take self) -> NonEmpty<T> {
  claim is_permutation(result.items, old @items)

  // Only a NaN, or a value that holds one, isn't equal to itself.
  claim if every item in old @items { item == item } {
    result.items.sorted((a, b) => a < b) and keeps_ties(result.items, old @items, (a, b) => a < b)
  }

  @sort()
  self
}

// Returns the elements in ascending order of a key. The sort is stable, and a NaN key goes last.
pub fn NonEmpty.sorted_by<T, K: Ordered, E>(take self, key: fn(T) -> K fails E) -> NonEmpty<T>
    fails E {
  claim if succeeds { is_permutation(result.items, old @items) }
  claim if succeeds and every item in old @items { key(item) == key(item) } {
    result.items.sorted((a, b) => key(a) < key(b))
  }

  @sort_by(key)
  self
}

// Returns the elements in order, where `before(a, b)` says whether a belongs before b. The sort is
// stable if that's false for a tie, so compare with `<` or `>`, and not with `<=` or `>=`.
pub fn NonEmpty.sorted_with<T, E>(take self, before: fn(T, T) -> Bool fails E) -> NonEmpty<T>
    fails E {
  claim if succeeds { is_permutation(result.items, old @items) }
  claim if succeeds and is_strict_weak_order(old @items, before) {
    result.items.sorted(before) and keeps_ties(result.items, old @items, before)
  }

  @sort_with(before)
  self
}

// Sorts in place, into the order that `sorted` gives.
pub fn NonEmpty.sort<T: Any + Ordered>(edit self) {
  claim is_permutation(@items, old @items)
  claim if every item in old @items { item == item } {
    @items.sorted((a, b) => a < b) and keeps_ties(@items, old @items, (a, b) => a < b)
  }

  @items.sort()
}

// Sorts in place, into the order that `sorted_by` gives. If `key` fails, the elements stay as they
// were, so this suits those that must be finished.
pub fn NonEmpty.sort_by<T: Any, K: Ordered, E>(edit self, key: fn(T) -> K fails E) fails E {
  claim if succeeds { is_permutation(@items, old @items) } else { identical(@items, old @items) }
  claim if succeeds and every item in old @items { key(item) == key(item) } {
    @items.sorted((a, b) => key(a) < key(b))
  }

  @items.sort_by(key)
}

// Sorts in place, into the order that `sorted_with` gives. If `before` fails, the elements stay as
// they were.
pub fn NonEmpty.sort_with<T: Any, E>(edit self, before: fn(T, T) -> Bool fails E) fails E {
  claim is_permutation(@items, old @items)
  claim if succeeds and is_strict_weak_order(old @items, before) {
    @items.sorted(before) and keeps_ties(@items, old @items, before)
  }

  @items.sort_with(before)
}
