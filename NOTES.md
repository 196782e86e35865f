# Notes

## Rules that must always hold
1. My items are what a plain list would hold after the same edits, however the gap has moved, grown or shrunk, and I never see a blank.
2. No item is ever lost, repeated or dropped twice, in the list or in its history.
3. A batch gives me the same list as making its edits from last to first.
4. A cut hands me exactly the items that were in its range, in their order, and leaves the list that a delete would.
5. An edit, a cut or a batch is refused exactly when it's out of range or two of its edits overlap, and then nothing has changed.
6. A batch never moves more items than sweeping from the other end would have, whether I make it, undo it or redo it.
7. Every count that I'm given is the number of items that moved.
8. I can read any range as at most two slices, and reading never moves the gap.
9. The gap stays at my latest edit, and the array stays in proportion to my items.
10. Undo gives me back exactly the list that I had before that step, and redo the one that I had after it, apart from my changes in place. Neither ever takes just part of a group.
11. No position or batch that I pass makes a call panic or hang.

## Other rules
SPEC.md and README.md give the rest.

### Edits and the array
- A batch leaves the gap after the new items of the edit that its sweep ends at, which is the leftmost for a backward sweep.
- An edit that adds and removes nothing still brings the gap to its position, and still overlaps a range that it's strictly inside.
- The gap always has at least one slot. The array grows before a sweep, to fit the most items that it will hold on the way, and shrinks after it. A resize counts every item once, whatever the allocator does.
- A new buffer gives back its list's spare memory, which can briefly take a second copy of the list. That isn't counted as moves.
- The items that one call drops are dropped in no set order.
- Beyond what a delete would cost, a cut takes time and memory in proportion to its range.

### History
- An edit or a batch that adds or removes an item is a step even if the list looks the same afterward.
- A group's step counts from its first change, so a group with no change isn't a step. It's fine to close a group when none is open.
- `undo`, `redo` and `set_history_limit` close the open groups even if there's no step to take or the limit is the same.
- A batch is undone by one batch, which puts what each edit removed in place of what it added, and is redone as the batch that it was. Both leave out edits that added and removed nothing.
- A group's edits and batches are undone one after another, newest first, and redone oldest first.
- What undo and redo move is added to `moved()`. Passing an item into or out of the history isn't a move.
- `into_list` drops the items that the history holds.
- The history's time and memory are in proportion to the edits and items that it records, so a limit of 0 costs nothing.
- A copy of a buffer has its own copy of the history.
