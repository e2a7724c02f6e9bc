// `stet accept` wrote this. Don't edit it (stet doc SCHEMAS).
stet 55
program src/main.stet

type ./from_deps/acme_nonempty/nonempty.Contents<int> in json by std/format.Coded<std/jsonwalk.Format>
  sum -	18395df8019d372d9ff86cc67ebc3950
  step 1 1d563675	-	0bfdc23a290e4071	new

type ./from_deps/acme_nonempty/nonempty.Contents<list<./src/main.Item>> in json by std/format.Coded<std/jsonwalk.Format>
  sum -	3c6874173d4a248e0fb3c0f6578a9e7a
  step 1 1d563675	-	ab77253888c5dab3	new

type ./from_deps/acme_nonempty/nonempty.Contents<list<text>> in json by std/format.Coded<std/jsonwalk.Format>
  sum -	26421ae7f67023b8cd0d22dfe855ee2e
  step 1 1d563675	-	5f7b473ec8923ad7	new

type ./src/main.Report in bytes by std/format.Coded<std/bytes.Format<std/bytes.Anywhere>>
  sum -	79591192a632d80ff69f4df96d293b73 read
  step 1 1d563675	-	ac46ea99417ac8ac	new

type ./src/main.Report in json by std/format.Coded<std/jsonwalk.Format>
  sum -	79591192a632d80ff69f4df96d293b73 read
  step 1 1d563675	-	ac46ea99417ac8ac	new

type ./src/main.Stock in bytes by std/format.Coded<std/bytes.Format<std/bytes.Anywhere>>
  sum -	b2d69e18a904731db75b462a1768e815 read
  step 1 1d563675	-	09438a33ec7bffe9	new

type ./src/main.Stock in json by std/format.Coded<std/jsonwalk.Format>
  sum -	b2d69e18a904731db75b462a1768e815 read
  step 1 1d563675	-	09438a33ec7bffe9	new

copy from_deps/acme_nonempty/nonempty.stet	import
  import bytes { Bytes }
  import format { Features, Levels, Reader }
  import json { Json }

copy from_deps/acme_nonempty/nonempty.stet	NonEmpty is Json
  pub NonEmpty<T: Json + Copy + Owned> is Json {
    may read, build
    flaw = flaw_of<List<T>>
    unlined = unlined_in<NonEmpty<T>, List<T>>
    is_saved = has_versions<NonEmpty<T>, T>

    inline fn features() -> Features { Json.features<List<T>>() }
    fn put_to(self, edit out: json.Out, depth: Levels) { Json.put_to(@items, edit out, depth) }

    fn get_from<I: Reader of json.In>(edit input: I, depth: Levels) -> NonEmpty<T>? {
      items = try get_contents<List<T>, I>(edit input, depth)
      input.read_or_unfit(NonEmpty<T>.from_stand_in(items), NonEmpty<T>.rejection)
    }
  }

copy from_deps/acme_nonempty/nonempty.stet	Group is Json
  pub Group<K: Json + Copy + Owned, T: Json + Copy + Owned> is Json {
    flaw = flaw_of<(K, List<T>)>
    unlined = unlined_in<Group<K, T>, (K, List<T>)>
    is_saved = has_versions<Group<K, T>, K> or has_versions<Group<K, T>, T>

    inline fn features() -> Features { Json.features<(K, List<T>)>() }

    fn put_to(self, edit out: json.Out, depth: Levels) {
      out.open_list(2)
      out.item(0)
      Json.put_to(@key, edit out, depth)
      out.item(1)
      Json.put_to(@members, edit out, depth)
      out.close(:list)
    }

    fn get_from<I: Reader of json.In>(edit input: I, depth: Levels) -> Group<K, T>? {
      _ = try input.begin_list()
      if not try input.more_items(0) { return not_a_pair(edit input) }
      key = try get_contents<K, I>(edit input, depth)
      if not try input.more_items(1) { return not_a_pair(edit input) }
      members = try Json.get_from<NonEmpty<T>, I>(edit input, depth)
      if try input.more_items(2) { return not_a_pair(edit input) }

      Group { key, members }
    }
  }

copy from_deps/acme_nonempty/nonempty.stet	not_a_pair
  fn not_a_pair<K, T, I: Reader>(edit input: I) -> Group<K, T>? {
    input.unfit(:wrong_count)
    none
  }

copy from_deps/acme_nonempty/nonempty.stet	Contents
  data Contents<V> { value: V }

copy from_deps/acme_nonempty/nonempty.stet	Contents is Json
  Contents<V: Json> is Json { is_saved = true }

copy from_deps/acme_nonempty/nonempty.stet	get_contents
  fn get_contents<V: Json, I: Reader of json.In>(edit input: I, depth: Levels) -> V? {
    _ = format.to_keep<Contents<V>, json.Format>
    V.get_from(edit input, depth)
  }

copy from_deps/acme_nonempty/nonempty.stet	flaw_of
  const flaw_of<V: Json>: format.Flaw? = V.flaw

copy from_deps/acme_nonempty/nonempty.stet	has_versions
  const has_versions<Holder: record of Json, V: Json>: Bool = {
    if Holder.facts.nests { V.is_saved } else { format.layout<V, json.Format>.has_versions }
  }

copy from_deps/acme_nonempty/nonempty.stet	unlined_in
  const unlined_in<Holder: Json + record of Json, As: Json>: Text = {
    is_right = Holder.is_saved == format.layout<As, json.Format>.has_versions
    if is_right { As.unlined } else { Holder.facts.name }
  }

copy from_deps/acme_nonempty/nonempty.stet	NonEmpty
  pub type NonEmpty<T: Any> { pub readonly items: List<T> } where items.size > 0

copy from_deps/acme_nonempty/nonempty.stet	NonEmpty is Ordered
  NonEmpty is Ordered

copy from_deps/acme_nonempty/nonempty.stet	NonEmpty is Shown
  NonEmpty<T: Shown> is Shown {
    fn text(self) -> LogLine { "{@items}" }
  }

copy from_deps/acme_nonempty/nonempty.stet	NonEmpty is StandIn
  pub NonEmpty<T: Copy + Owned> is StandIn {
    is_lossless = true
    rejection = "must have at least one element"

    fn stand_in(self) -> List<T> { copy @items }

    fn from_stand_in(take items: List<T>) -> NonEmpty<T>? { NonEmpty.from_list(items) }
  }

copy from_deps/acme_nonempty/nonempty.stet	NonEmpty.from_list
  pub fn NonEmpty.from_list<T: Any>(take items: List<T>) -> NonEmpty<T>? {
    if items.is_empty() {
      items.drop_empty()
      return none
    }

    NonEmpty { items }
  }

copy from_deps/acme_nonempty/nonempty.stet	Group
  pub data Group<K, T> { key: K, members: NonEmpty<T> }

copy from_deps/acme_nonempty/nonempty.stet	Group is Shown
  Group<K: Shown, T: Shown> is Shown {
    fn text(self) -> LogLine {
      key: LogLine = "{@key}"
      "Group \{ key: {key}, members: {@members} }"
    }
  }

copy from_deps/acme_nonempty/nonempty.stet	Group is StandIn
  pub Group<K: Copy + Owned, T: Copy + Owned> is StandIn {
    is_lossless = true

    fn stand_in(self) -> (K, NonEmpty<T>) { (@key, @members) }

    fn from_stand_in(take pair: (K, NonEmpty<T>)) -> Group<K, T>? {
      (key, members) = take pair
      Group { key, members }
    }
  }

copy from_deps/acme_nonempty/nonempty.stet	Verdict
  pub type Verdict<T, P> = passed(T) | rejected(NonEmpty<P>)

copy from_deps/acme_nonempty/nonempty.stet	Verdict is Shown
  Verdict<T: Shown, P: Shown> is Shown {
    fn text(self) -> LogLine {
      match self {
        :passed(value) => {
          quoted: LogLine = "{value}"
          "passed({quoted})"
        }
        :rejected(problems) => "rejected({problems})"
      }
    }
  }

copy from_deps/acme_nonempty/nonempty.stet	Verdict is Json
  Verdict<T: Json, P: Json + Copy + Owned> is Json

copy from_deps/acme_nonempty/nonempty.stet	Verdict is Bytes
  Verdict<T: Bytes<For>, P: Bytes<For> + Copy + Owned> is Bytes

copy src/main.stet	import
  import ../from_deps/acme_nonempty/nonempty { Group, NonEmpty, Verdict }
  import bytes { Bytes }
  import json { Json }

copy src/main.stet	Item
  data Item { name: Text }

copy src/main.stet	Stock
  data Stock { items: NonEmpty<Item> }

copy src/main.stet	Report
  data Report { group: Group<Int, Item>, verdict: Verdict<Int, Item> }

copy src/main.stet	Stock is Json, Bytes
  Stock is Json, Bytes { is_saved = true }

copy src/main.stet	Report is Json, Bytes
  Report is Json, Bytes { is_saved = true }
