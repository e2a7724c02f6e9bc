# Notes

## Open questions
- A group is to be saved "whatever the key's type", but one whose key is a borrow, such as a Str, can't be, just as a sequence of Strs can't. A list's groups can. The key has to be made a Text first (README.md). Is that acceptable? A stand-in can't hold a borrow, so the cure is to write each format's reader and writer for a sequence by hand. Stet then refuses to build any program that has accepted a saved sequence until its author vouches for the old data.

## Rules that must always hold
1. I can never get hold of an empty sequence, whatever I call and whatever the functions that I pass do. That matters more than printing just as a list does.
2. Asking for the head, the maximum or a reduction always gives me an answer.
3. Only an empty list is refused, and any other comes back with the same elements in the same order.
4. Each operation gives what it would on an ordinary list, at about the same cost.
5. Sorting loses nothing, and elements that tie stay in the order that I gave them.
6. It doesn't matter how I bracket a concatenation, and reduce works from the left.
7. Grouping puts each element in exactly one group, and no group is empty.
8. Splitting into runs keeps every element in order, and no run is empty.
9. Sorting in place never loses or repeats an element, even when my function fails partway.
10. Saved groups come back as they were, and nothing that I load gives me an empty group.

## Other rules
- `group_by` lists the groups in the order in which their keys first appear, and each keeps its members in their order.
- A group prints as `Group { key: "a", members: [1, 2] }`.
- `map`, `flat_map`, `filter`, `group_by`, `min_by` and `max_by` call their function once for each element, in order. The sorts and `chunks_by` make the calls that a list's do, so `chunks_by` may ask for an element's key twice.
- `reduce`, `into_reduced`, `min_with`, `max_with`, `sort_with`, `sorted_with` and `chunks_by` don't call their function for a lone element.
- If my function fails in a call that uses up a sequence, such as `sorted_by` or `chunks_by`, the sequence is dropped, unless I use it again and so passed a copy.
- A comparison that isn't a valid order gives an unspecified order, but a sort still keeps every element.
