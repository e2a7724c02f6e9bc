// Laws about several calls. This file is only here for its proofs, and users can't import it.
import ./nonempty { NonEmpty }

pub proof fn a_list_comes_back_as_it_was(list: List<Int>) {
  require list.size > 0

  claim NonEmpty.from_list(list) is some(sequence) and sequence.into_list() == list
}

pub proof fn a_sequence_comes_back_as_it_was(sequence: NonEmpty<Int>) {
  claim NonEmpty.from_list(sequence.into_list()) == sequence
}

// These three lend an element, so they can't have claims of their own.
pub proof fn elements_are_read_as_in_a_list(sequence: NonEmpty<Int>, index: Int) {
  claim sequence.items.first() == sequence.head()
  claim sequence.items.last() == sequence.last()
  claim sequence.items.get(index) == sequence.get(index)
}
