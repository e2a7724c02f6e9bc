// What saving.tests and refusals.tests share.
import bytes { Bytes }
import json { Json }
import nonempty { Group, NonEmpty }

pub data Series { points: NonEmpty<Int> }
pub data Post { text: Text, replies: NonEmpty<Post>? = none }
pub type Groups<K, T> = NonEmpty<Group<K, T>>

pub Series is Json, Bytes
pub Post is Json, Bytes

// A verdict has to be written just as this is. Unlike a verdict, it may have no problem.
pub type Loose<T> = passed(T) | rejected(List<Text>)

pub Loose<T: Json> is Json
pub Loose<T: Bytes<For>> is Bytes

pub fn error_from<T: Json + Owned>(text: Str) -> Text {
  _ = json.decode<T>(text) catch problem { return "{problem}" }
  "no error"
}
