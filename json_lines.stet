// Sequences and groups in JSON. Each is written just as its stand-in would be, but without making
// that copy, which a tree would make again at every level.
//
// Bytes can't be written this way too. One line has to serve both files and a server's store, and a
// store refuses a type that's written by hand.

part of nonempty

pub NonEmpty<T: Json + Copy + Owned> is Json {
  may read, build  // `has_versions` asks whether it contains itself.
  flaw = flaw_of<List<T>>
  unlined = unlined_in<NonEmpty<T>, List<T>>
  is_saved = has_versions<NonEmpty<T>, T>

  inline fn features() -> Features { Json.features<List<T>>() }
  fn put_to(self, edit out: json.Out, depth: Levels) { Json.put_to(@items, edit out, depth) }

  fn get_from<I: Reader of json.In>(edit input: I, depth: Levels) -> NonEmpty<T>? {
    items = try get_contents<List<T>, I>(edit input, depth)
    input.read_or_unfit(NonEmpty<T>.from_stand_in(items), NonEmpty<T>.rejection)
  }
}

pub Group<K: Json + Copy + Owned, T: Json + Copy + Owned> is Json {
  flaw = flaw_of<(K, List<T>)>
  unlined = unlined_in<Group<K, T>, (K, List<T>)>
  is_saved = has_versions<Group<K, T>, K> or has_versions<Group<K, T>, T>

  inline fn features() -> Features { Json.features<(K, List<T>)>() }

  fn put_to(self, edit out: json.Out, depth: Levels) {
    out.open_list(2)
    out.item(0)
    Json.put_to(@key, edit out, depth)
    out.item(1)
    Json.put_to(@members, edit out, depth)
    out.close(:list)
  }

  // A tuple's own reader isn't used, since it can't be proved not to panic for every K and T.
  fn get_from<I: Reader of json.In>(edit input: I, depth: Levels) -> Group<K, T>? {
    _ = try input.begin_list()
    if not try input.more_items(0) { return not_a_pair(edit input) }
    key = try get_contents<K, I>(edit input, depth)
    if not try input.more_items(1) { return not_a_pair(edit input) }
    members = try Json.get_from<NonEmpty<T>, I>(edit input, depth)
    if try input.more_items(2) { return not_a_pair(edit input) }

    Group { key, members }
  }
}

fn not_a_pair<K, T, I: Reader>(edit input: I) -> Group<K, T>? {
  input.unfit(:wrong_count)
  none
}

// Stet's record of saved types can't see into a type that's written by hand, so what a sequence or
// a group holds is recorded as this. Otherwise, vouching for the package would let a harmful change
// to an element through, and an element's `upgrade` would be refused as never called.
data Contents<V> { value: V }

Contents<V: Json> is Json { is_saved = true }

fn get_contents<V: Json, I: Reader of json.In>(edit input: I, depth: Levels) -> V? {
  _ = format.to_keep<Contents<V>, json.Format>
  V.get_from(edit input, depth)
}

const flaw_of<V: Json>: format.Flaw? = V.flaw

// Whether a whole JSON text that's a list of V has its records' versions. V's layout says so, but
// if V leads back to its holder, that layout would ask this again. Then only V's own line is asked.
const has_versions<Holder: record of Json, V: Json>: Bool = {
  if Holder.facts.nests { V.is_saved } else { format.layout<V, json.Format>.has_versions }
}

// The name of the type that keeps Holder from being a whole JSON text, if there is one. That's
// Holder itself where `has_versions` fell short, since old records would silently be misread.
const unlined_in<Holder: Json + record of Json, As: Json>: Text = {
  is_right = Holder.is_saved == format.layout<As, json.Format>.has_versions
  if is_right { As.unlined } else { Holder.facts.name }
}
