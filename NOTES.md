# Notes

## Open questions
- SPEC.md says that converting from a list "fails" when the list is empty. Here `from_list` returns none, and raises no failure, since an empty list is often the good case, as it is for a form's errors.
- SPEC.md says that grouping keeps the guarantee, and also that it agrees with a list's, which returns a Map. A Map may be empty, so `group_by` returns a non-empty sequence of groups, with the Map's keys, members and order.
- A list prints one way in a log and another in an ordinary string, and Stet gives a package's type one text for both. A sequence has the log's, since the errors behind a rejection end up there. The cost is that `"{xs}"` escapes elements as a log does, and drops whatever is past an element's first 1,000 bytes (README.md). Should it have the string's instead? A log would then show every sequence as one quoted string, cut off at 1,000 bytes.
- A failure that holds a sequence of optionals, such as a series with gaps, is logged without any of its fields, where with a list it's logged in full. Byte lists and Urls do the same. Stet lets a package's type print only elements that can be printed alone. Is that acceptable? The alternative is to make a sequence a `distinct List<T>`, which prints just as a list does, in strings too. But anyone could then empty one, which SPEC.md forbids.
- SPEC.md asks for a list's cost, but `chunks_by` copies the elements so that each run is a sequence of its own, where a list lends slices. That's about 90 times as slow for texts of 500 bytes. Should it use up its input, as the sorts do, or return runs of borrows? The first still copies if the caller keeps the sequence, and the second changes the result's type.
- SPEC.md says "any element type". Values that must be finished can't be sorted or reduced here, since a function that failed would drop them. A list's `sorted_by` refuses them too, but a list can also be sorted in place. Should a sequence have `sort`, `sort_by` and `sort_with` as well?
- A list's groups can be saved, as a Map, but a `Group` can't. Should it be, and as a record or a pair? Saved files would then depend on the choice.

## Rules that must always hold
1. I can never get hold of an empty sequence, whatever I call and whatever the functions that I pass do.
2. Asking for the head, the maximum or a reduction always gives me an answer.
3. Only an empty list is refused, and any other comes back with the same elements in the same order.
4. Each operation gives what it would on an ordinary list, at about the same cost.
5. Sorting loses nothing, and elements that tie stay in the order that I gave them.
6. It doesn't matter how I bracket a concatenation, and reduce works from the left.
7. Grouping puts each element in exactly one group, and no group is empty.

## Other rules
- `group_by` lists the groups in the order in which their keys first appear, and each keeps its members in their order.
- A group prints as `Group { key: "a", members: [1, 2] }`.
- `map`, `flat_map`, `filter`, `group_by`, `min_by` and `max_by` call their function once for each element, in order. The sorts and `chunks_by` make the calls that a list's do, so `chunks_by` may ask for an element's key twice.
- `reduce`, `into_reduced`, `min_with`, `max_with`, `sorted_with` and `chunks_by` don't call their function for a lone element.
- A comparison that isn't a valid order gives an unspecified order, but a sort still keeps every element.
