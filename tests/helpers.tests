// What several files of tests share.
import nonempty { NonEmpty, Verdict }

// A user's project can't have a sequence generated, so a test takes these and calls `sequence_of`.
pub type HeadAndTail<T> = (T, List<T>)

pub fn sequence_of<T: Copy>(parts: HeadAndTail<T>) -> NonEmpty<T> {
  NonEmpty<T>.new(parts.0, parts.1)
}

pub type Checked<T> = Verdict<T, Text>
