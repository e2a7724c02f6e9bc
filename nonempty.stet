// Sequences that always hold at least one element, so that the head, the maximum and a reduction
// always have an answer.

pub module

must not panic

// A list with at least one element. `items` is that list, which anyone may read: loop over it,
// index it, or pass it wherever a `[T]` is expected. Only this module can change it, so a call that
// could empty it, such as `items.pop()`, doesn't compile.
pub type NonEmpty<T: Any> { pub readonly items: List<T> } where items.size > 0

NonEmpty is Equal

// Makes a sequence from its first element and any others, as in `NonEmpty(1)` or
// `NonEmpty(1, [2, 3])`.
pub fn NonEmpty.new<T: Any>(take head: T, take tail: List<T> = []) -> NonEmpty<T> {
  claim identical(result.items, [old head] + old tail)

  tail.insert(0, head)
  NonEmpty { items: tail }
}

// Returns a list as a sequence, or none if it's empty. This takes constant time.
pub fn NonEmpty.from_list<T: Any>(take items: List<T>) -> NonEmpty<T>? {
  claim (result is none) == (old items.size == 0)
  claim if result is some(sequence) { identical(sequence.items, old items) }

  if items.is_empty() {
    items.drop_empty()  // A list of `must finish` values can't just be dropped.
    return none
  }

  NonEmpty { items }
}

// Returns the elements as an ordinary list, in the same order. This takes constant time.
pub fn NonEmpty.into_list<T: Any>(take self) -> List<T> {
  claim identical(result, old @items)

  take @items
}

pub fn NonEmpty.size<T: Any>(self) -> Size {
  claim result == @items.size and result >= 1

  @items.size
}

// Returns the first element. It isn't copied, and can be changed in place.
pub fn NonEmpty.head<T: Any>(self) -> edit T { @items[0] }

// Returns the last element. It isn't copied, and can be changed in place.
pub fn NonEmpty.last<T: Any>(self) -> edit T { @items[@items.size - 1] }

// Returns the element at an index, or none if that's out of range. It isn't copied, and can be
// changed in place.
pub fn NonEmpty.get<T: Any>(self, index: Int) -> edit T? { @items.get(index) }

// Returns the elements after the first, of which there may be none. They aren't copied.
pub fn NonEmpty.tail<T: Any>(self) -> [T] {
  claim identical(result, @items[1..])

  @items[1..]
}
