# Notes

## Open questions
- A list's groups can be saved, as a Map, but a `Group` can't. Should it be, and as a record or a pair? Saved files would then depend on the choice.

## Rules that must always hold
1. I can never get hold of an empty sequence, whatever I call and whatever the functions that I pass do. That matters more than printing just as a list does.
2. Asking for the head, the maximum or a reduction always gives me an answer.
3. Only an empty list is refused, and any other comes back with the same elements in the same order.
4. Each operation gives what it would on an ordinary list, at about the same cost.
5. Sorting loses nothing, and elements that tie stay in the order that I gave them.
6. It doesn't matter how I bracket a concatenation, and reduce works from the left.
7. Grouping puts each element in exactly one group, and no group is empty.
8. Splitting into runs keeps every element in order, and no run is empty.
9. Sorting in place never loses or repeats an element, even when my function fails partway.

## Other rules
- `group_by` lists the groups in the order in which their keys first appear, and each keeps its members in their order.
- A group prints as `Group { key: "a", members: [1, 2] }`.
- `map`, `flat_map`, `filter`, `group_by`, `min_by` and `max_by` call their function once for each element, in order. The sorts and `chunks_by` make the calls that a list's do, so `chunks_by` may ask for an element's key twice.
- `reduce`, `into_reduced`, `min_with`, `max_with`, `sort_with`, `sorted_with` and `chunks_by` don't call their function for a lone element.
- If my function fails in a call that uses up a sequence, such as `sorted_by` or `chunks_by`, the sequence is dropped, unless I use it again and so passed a copy.
- A comparison that isn't a valid order gives an unspecified order, but a sort still keeps every element.
