# Notes

## Open questions
- **Is "last to first" by position, or by place in the batch?** It's taken to be by position, so a batch may list its edits in any order, and every position refers to the list as it was before the batch. For a batch that's listed from left to right, the two readings agree.
- **Do edits that only touch overlap?** They're taken not to. Two edits overlap if they remove the same item, or if one inserts strictly inside what the other removes.
- **What's in an empty slot?** Stet has no uninitialized memory, and slices of `T?` would be of little use, so the caller supplies a blank value, or a function that makes one.

## Rules that must always hold
1. My items are what a plain list would hold after the same edits. Moving, growing or shrinking the gap never loses, repeats or reorders one, and I never see a blank.
2. A batch gives me the same list as making its edits from last to first.
3. An edit or a batch is refused exactly when it's out of range or two of its edits overlap, and then nothing has changed.
4. A batch never moves more items than sweeping from the other end would have.
5. The count that I'm given is the number of items that moved.
6. I can read any range as at most two slices, and reading never moves the gap.
7. The gap stays at my latest edit, and the array stays in proportion to my items.
8. No position or batch that I pass makes a call panic or hang.

## Other rules
- If both directions cost the same, the sweep goes forward.
- A batch leaves the gap after the new items of the edit that its sweep ends at, which is the leftmost for a backward sweep.
- An empty batch changes nothing. An edit that adds and removes nothing still brings the gap to its position, and still overlaps a range that it's strictly inside.
- A batch that's both out of range and overlapping fails with `OutOfRange`, for the first such edit that it lists.
- The array grows before a sweep, to fit the most items that it will hold on the way, and shrinks after it. A resize counts every item once, whatever the allocator does.
- A new buffer gives back its list's spare memory, which can briefly take a second copy of the list. That isn't counted as moves.
- The gap always has at least one slot.
- Removed items are dropped by the time their edit or batch returns, in no set order.
