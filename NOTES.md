# Notes

## Open questions
None.

## Rules that must always hold
1. My items are what a plain list would hold after the same edits. Moving, growing or shrinking the gap never loses, repeats or reorders one, and I never see a blank.
2. A batch gives me the same list as making its edits from last to first.
3. An edit or a batch is refused exactly when it's out of range or two of its edits overlap, and then nothing has changed.
4. A batch never moves more items than sweeping from the other end would have.
5. The count that I'm given is the number of items that moved.
6. I can read any range as at most two slices, and reading never moves the gap.
7. The gap stays at my latest edit, and the array stays in proportion to my items.
8. No position or batch that I pass makes a call panic or hang.
9. Undo gives me back exactly the list that I had before that step, and redo the one that I had after it, apart from my changes in place.
10. No item is ever lost, repeated or dropped twice, in the list or in its history.
11. An undo or redo never sweeps a batch from the dearer end, and its count is exact.
12. A cut hands me exactly the items that were in its range, in their order, and leaves the list that a delete would.
13. A cut's count is exact, and a refused cut changes nothing.
14. Undo and redo never take just part of a group.

## Other rules
- "Last to first" is by position. A batch may list its edits in any order, and every position refers to the list as it was before the batch.
- Edits that only touch don't overlap. Two edits overlap if they remove the same item, or if one inserts strictly inside what the other removes.
- The caller supplies the blank that fills an empty slot, or a function that makes one. Plain items needn't be wiped from the gap.
- A refused edit or batch drops its new items, even if they came from a cut.
- If both directions cost the same, the sweep goes forward.
- A batch leaves the gap after the new items of the edit that its sweep ends at, which is the leftmost for a backward sweep.
- An empty batch changes nothing. An edit that adds and removes nothing still brings the gap to its position, and still overlaps a range that it's strictly inside.
- A batch that's both out of range and overlapping fails with `OutOfRange`, for the first such edit that it lists.
- The array grows before a sweep, to fit the most items that it will hold on the way, and shrinks after it. A resize counts every item once, whatever the allocator does.
- A new buffer gives back its list's spare memory, which can briefly take a second copy of the list. That isn't counted as moves.
- The gap always has at least one slot.
- With a history limit of 0, removed items are dropped by the time their edit or batch returns, in no set order.
- A cut moves, counts, shrinks, parks the gap and fails as a delete of its range would. Handing an item over isn't a move, and runs no cleanup on it.
- Beyond what that delete would cost, a cut takes time and memory in proportion to its range, and never to the list's length.

### History
- The limit counts undo and redo steps together. It starts at 0, and a negative one means 0. The oldest undo steps are forgotten first, and then the redo steps farthest from the present.
- Outside a group, an edit or a batch that adds or removes an item is one step, even if the list looks the same afterward. Any new step forgets all redo steps. An edit or a batch that's refused, or adds and removes nothing, leaves the history alone.
- All that's done in a group is one step, which counts from its first change, unless a cut in it can't be undone. Only the outermost group matters, one with no change isn't a step, and closing with none open does nothing.
- Asking to undo or redo, or setting the limit, first closes all open groups, even if there's no step to take or the limit is the same.
- Undo and redo return how many items moved, and add that to the total. With no step to take, they return none, and leave the items and the gap alone.
- A batch is undone as one batch, which puts what each edit removed in place of what it added, and is redone as the batch that it was. Both leave out edits that added and removed nothing, and are swept like any batch, from where the gap is now. A single edit is a batch of one.
- A group's edits and batches are undone one after another, newest first, and redone oldest first. Passing an item into or out of the history isn't a move.
- In a buffer from `new` or `new_plain`, a cut is a step as its delete would be. The history keeps copies of the items as they were when cut, and undoing it doesn't take back the caller's.
- In a buffer from `new_by`, whatever its item type, a cut that removes an item forgets all undo and redo steps. The limit stays, and so do open groups.
- If a group is open at such a cut, no part of it is a step. Until the outermost group is closed, edits and batches count their moves as usual, make no step, and have dropped what they remove by the time they return. The first change after the group is a step again, as is a paste after a cut that's in no group.
- A cut that's refused or empty leaves the history alone, in any buffer.
- Apart from a cut's, the history holds the removed items themselves. They're dropped, in no set order, by the end of the call that forgets their step, or with the buffer, or by `into_list`.
- A change in place isn't a step, and stays with its item through undo and redo. Pasted items count as new ones, so undoing a cut leaves out later changes to them.
- The history's time and memory are in proportion to the edits and items that it records, and never to the list's length or the limit. A limit of 0 costs nothing.
- A copy of a buffer has its own copy of the history.
