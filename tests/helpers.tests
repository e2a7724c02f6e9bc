// What several files of tests share.
import nonempty { NonEmpty, Verdict }

// A user's project can't have a sequence generated, so a test takes these and calls `sequence_of`.
pub type HeadAndTail<T> = (T, List<T>)

pub fn sequence_of<T: Copy>(parts: HeadAndTail<T>) -> NonEmpty<T> {
  NonEmpty<T>.new(parts.0, parts.1)
}

pub type Checked<T> = Verdict<T, Text>

// With only three ranks, generated cards often tie, and the label tells them apart.
pub type Rank = Int where 0 <= it <= 2
pub data Card { rank: Rank, label: u8 }

pub fn has_lower_rank(a: Card, b: Card) -> Bool { a.rank < b.rank }

// The failure of a function that refuses one of its calls.
pub data Refused { call: Int }

// A value that can't be copied.
pub unique type Voucher { pub cents: Int }

pub fn Voucher.new(cents: Int) -> Voucher { Voucher { cents } }

pub fn vouchers(amounts: NonEmpty<Int>) -> NonEmpty<Voucher> { amounts.map(Voucher.new) }

// A value that can be neither copied nor dropped.
pub unique type Hold { pub seat: Int, pub name: Text } must finish

pub fn Hold.new(seat: Int, take name: Text) -> Hold { Hold { seat, name } }

// Finishes the holds, and returns their names in order.
pub fn release_all(take holds: List<Hold>) -> List<Text> {
  var names = List<Text>()
  for hold in take holds {
    Hold { seat: _, name } = take hold
    names.push(name)
  }

  names
}
