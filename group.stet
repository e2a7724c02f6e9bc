// Dividing a sequence into groups by a key, or into runs of neighbors.

part of nonempty

// ---- Groups ----

// The elements that share a key.
pub data Group<K, T> { key: K, members: NonEmpty<T> }

// Stet doesn't print an installed package's record by its parts if it holds a collection.
Group<K: Shown, T: Shown> is Shown {
  fn text(self) -> LogLine {
    key: LogLine = "{@key}"  // At the start of a line, even a plain word is quoted, as in a record.
    "Group \{ key: {key}, members: {@members} }"
  }
}

// Every format writes a group as a pair of its key and its members, which refuse to be read empty.
pub Group<K: Copy + Owned, T: Copy + Owned> is StandIn {
  is_lossless = true

  fn stand_in(self) -> (K, NonEmpty<T>) {
    claim identical(result.0, @key) and identical(result.1, @members)

    (@key, @members)
  }

  fn from_stand_in(take pair: (K, NonEmpty<T>)) -> Group<K, T>? {
    claim result is some(group) and identical((group.key, group.members), old pair)

    (key, members) = take pair
    Group { key, members }
  }
}

// Gathers copies of the elements into one group for each key. The groups are in the order in which
// their keys first appear, and each keeps its members in their order.
pub fn NonEmpty.group_by<T: Copy, K: Key + Copy, E>(
  self,
  key: fn(T) -> K fails E,
) -> NonEmpty<Group<K, T>> fails E {
  claim if succeeds {
    every item in @items {
      any group in result.items { group.key == key(item) }
    }
  }

  claim if succeeds { result.items.all_distinct(group => group.key) }
  claim if succeeds {
    every group in result.items {
      identical(group.members.items, @items.filter(item => key(item) == group.key))
    }
  }

  // The groups are in the order in which their keys first appear.
  claim if succeeds {
    identical(result.items.map(group => group.key), without_repeats(@items.map(key)))
  }

  // A list's `group_by` isn't used, since its groups are only known to be non-empty if the key has
  // no effects. Here each group, and the sequence of them, starts out with an element.
  var groups = NonEmpty(Group { key: key(@head()), members: NonEmpty<T>.new(@head()) })
  var positions = Map<K, Int>()
  positions[groups.head().key] = 0
  for index in 1..@items.size {
    invariant positions.size == groups.items.size
    invariant every at, group in groups.items { positions.get(group.key) == at }
    invariant every known, at in positions {
      0 <= at < groups.items.size and groups.items[at].key == known
    }

    invariant every item in @items[..index] { positions.has(key(item)) }
    invariant every group in groups.items {
      identical(group.members.items, @items[..index].filter(item => key(item) == group.key))
    }

    invariant identical(
      groups.items.map(group => group.key),
      without_repeats(@items[..index].map(key)),
    )

    next = @items[index]
    next_key = key(next)
    position = positions.get_or_insert(next_key, groups.size())
    if edit groups.get(position) is some(group) {
      group.members.push(next)
    } else {
      groups.push(Group { key: next_key, members: NonEmpty<T>.new(next) })
    }
  }

  groups
}

// The first appearance of each value, in order.
pub spec fn without_repeats<T: Exact + Equal>(values: [T]) -> [T] {
  claim every value in values { result.has(value) }
  claim every value in result { values.has(value) }

  last = values.last() else return []
  earlier = values[..values.size - 1]
  if earlier.has(last) { without_repeats(earlier) } else { without_repeats(earlier) + [last] }
}

// ---- Runs ----

// Splits the elements into runs of neighbors that have equal keys. None is copied unless the caller
// uses the original again.
pub fn NonEmpty.chunks_by<T, K: Equal, E>(
  take self,
  key: fn(T) -> K fails E,
) -> NonEmpty<NonEmpty<T>> fails E {
  claim if succeeds {
    identical(result.items.map(run => run.items), (old @items).chunks_by(key))
  }

  // A key may borrow from its element, so every run is found before any is moved.
  starts = @find_run_starts(key)

  // Runs are taken from the end, so that each element is moved only once.
  var rest = @into_list()
  var runs = List<NonEmpty<T>>()
  runs.reserve_exact(starts.size)
  for at, start in reverse starts {
    invariant identical(rest, (old @items)[..starts.get(at) else old @items.size])
    invariant identical(
      runs.map(run => run.items).reversed(),
      (old @items)[rest.size..].chunks_by(key),
    )

    runs.push(NonEmpty { items: rest.split_off(start) })
  }

  runs.reverse()
  NonEmpty { items: runs }
}

// Returns the index at which each run starts. It makes the calls that a list's `chunks_by` does.
// That isn't used, since its runs are only known to add up to the whole if the key has no effects.
fn NonEmpty.find_run_starts<T: Any, K: Equal, E>(self, key: fn(T) -> K fails E) -> List<Int>
    fails E {
  claim if succeeds { result.size > 0 and result[0] == 0 }
  claim if succeeds {
    every start in result { 0 <= start < @items.size }
  }

  claim if succeeds {
    every at in 1..result.size { result[at - 1] < result[at] }
  }

  claim if succeeds {
    every at, start in result {
      is_run(@items.map(key), start, result.get(at + 1) else @items.size)
    }
  }

  var starts: List<Int> = [0], start = 0
  for index in 1..@items.size {
    invariant starts.last() == start

    if key(@items[index]) != key(@items[start]) {
      start = index
      starts.push(start)
    }
  }

  starts
}

// Whether the keys that equal the one at `start` go on up to `end`, and no further.
spec fn is_run<K: Exact + Equal>(keys: [K], start: Int, end: Int) -> Bool {
  0 <= start < end <= keys.size
    and (every index in start + 1..end { keys[index] == keys[start] })
    and (end == keys.size or keys[end] != keys[start])
}
