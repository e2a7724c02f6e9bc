# Notes

## Open questions
None.

## Rules that must always hold
1. I can never get hold of an empty sequence, group or run, or a rejection with no problem, whatever I call or load and whatever the functions that I pass do. Code that would empty one doesn't compile. That matters more than printing just as a list does.
2. Asking for the head, the maximum or a reduction always gives me an answer.
3. Only an empty list is refused, and any other comes back with the same elements in the same order.
4. Each operation gives what it would on an ordinary list, at about the same cost. That includes saving a tree that's frozen as README.md shows, as JSON and as bytes, in every kind of build.
5. Sorting never loses or repeats an element, even when my function fails partway through a sort in place. Elements that tie stay in the order that I gave them.
6. It doesn't matter how I bracket a concatenation, and reduce works from the left.
7. Grouping puts each element in exactly one group, and splitting into runs keeps every element in order.
8. When I combine fields or check every element, it passes only if every part did. Otherwise I get every part's problems, each once and in order, however I bracket the parts.
9. Trimming gives me the start of what I had, in the same order. For a verdict, the problems kept and the number left out add up to the problems that there were.
10. What I save comes back as it was, even if I saved it under an earlier release.
11. Where I use JSON, a sequence or a group builds if a list would, and my mistakes are refused as they would be with a list, apart from the differences that README.md lists. Nothing counts as saved unless it would with a list, and I can prove that my sequence comes back.
12. A store's rows can hold sequences.

## Other rules
- `map`, `flat_map`, `filter`, `group_by`, `min_by` and `max_by` call their function once for each element, in order. `chunks_by` may ask for an element's key twice, as a list's does.
- `reduce`, `into_reduced`, `min_with`, `max_with`, `sort_with`, `sorted_with` and `chunks_by` don't call their function for a lone element.
- If my function fails in a call that uses up a sequence, such as `sorted_by` or `chunks_by`, the sequence is dropped, unless I use it again and so passed a copy. If it fails in a call on verdicts, the problems that the call had found are dropped.
- A comparison that isn't a valid order gives an unspecified order.
- After a rejection, neither the function that builds a value from fields nor a further step is called. Relabelling calls its function once for each problem, in order, and never for a verdict that passed.
- Checking every element calls the check once for each, in order, even after a rejection. The check reads the element, as `map`'s function does, so the sequence or list isn't used up.
- A verdict whose value is none is saved in JSON as `{"passed":null}`. An object with neither `passed` nor `rejected`, or with any second member, is refused.
- A group prints as `Group { key: "a", members: [1, 2] }`, a verdict that passed as `passed(4)`, and the failure from asking a rejected one for its value as `Rejection { problems: ["a", "b"] }`.
