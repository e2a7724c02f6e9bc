# Notes

## Open questions
None.

## Rules that must always hold
1. I can never get hold of an empty sequence, whatever I call and whatever the functions that I pass do. That matters more than printing just as a list does.
2. Asking for the head, the maximum or a reduction always gives me an answer.
3. Only an empty list is refused, and any other comes back with the same elements in the same order.
4. Each operation gives what it would on an ordinary list, at about the same cost.
5. Sorting loses nothing, and elements that tie stay in the order that I gave them.
6. It doesn't matter how I bracket a concatenation, and reduce works from the left.
7. Grouping puts each element in exactly one group, and no group is empty.
8. Splitting into runs keeps every element in order, and no run is empty.
9. Sorting in place never loses or repeats an element, even when my function fails partway.
10. Saved groups come back as they were, and nothing that I load gives me an empty group.
11. When I combine fields or check every element, it passes only if every part did. Otherwise I get every part's problems, each once and in order, however I bracket the parts.
12. I can never get hold of a rejection with no problem, whatever I call or load.
13. Trimming gives me the start of what I had, in the same order.
14. When I trim a verdict, the problems kept and the number left out add up to the problems that there were.
15. A tree that's frozen as README.md shows costs about what lists do to save, as JSON and as bytes, in every kind of build.
16. What I saved under any earlier release comes back as it was, and nothing that I load gives me an empty sequence, group or rejection.
17. Where I use JSON, a sequence or a group builds if a list would, and my mistakes are refused as they would be with a list, apart from the differences that README.md lists. Nothing counts as saved unless it would with a list, and I can prove that my sequence comes back.
18. A store's rows can hold sequences, and emptying a sequence doesn't compile.

## Other rules
- `group_by` lists the groups in the order in which their keys first appear, and each keeps its members in their order.
- A group prints as `Group { key: "a", members: [1, 2] }`.
- `map`, `flat_map`, `filter`, `group_by`, `min_by` and `max_by` call their function once for each element, in order. The sorts and `chunks_by` make the calls that a list's do, so `chunks_by` may ask for an element's key twice.
- `reduce`, `into_reduced`, `min_with`, `max_with`, `sort_with`, `sorted_with` and `chunks_by` don't call their function for a lone element.
- If my function fails in a call that uses up a sequence, such as `sorted_by` or `chunks_by`, the sequence is dropped, unless I use it again and so passed a copy.
- A comparison that isn't a valid order gives an unspecified order, but a sort still keeps every element.
- After a rejection, neither the function that builds a value from fields nor a further step is called. Relabelling calls its function once for each problem, in order, and never for a verdict that passed.
- Checking every element calls the check once for each, in order, even after a rejection. The check reads the element, as `map`'s function does, so the sequence or list isn't used up.
- Only attempting turns a failure into a problem. Any other call stops at a failure and passes it on, and the problems that it had found are dropped.
- No value or problem is copied unless I use its verdict again.
- A verdict is saved in JSON as `{"passed":4}` or `{"rejected":["a","b"]}`, and a value that's none as `{"passed":null}`. An object with neither member, or with any second member, is refused.
- A verdict prints as `passed(4)` or `rejected(["a", "b"])`, and the failure from asking a rejected one for its value as `Rejection { problems: ["a", "b"] }`.
- A trimmed sequence or verdict doesn't remember its limit, so it can grow past it again.
