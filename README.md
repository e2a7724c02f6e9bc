# nonempty
Sequences that always hold at least one element, so that the head, the maximum and a reduction always have an answer.
