# Reviews

## 2027-01-07, at f4bca89
No bug found. Three documented behaviors can lose a user's items or history, and are listed below.

### Tried
All from a separate program that imports the package.
- 1.8 million random edits, cuts, shuffled batches with ties, groups, limits, undos and redos, compared with a new model that keeps whole lists. They used all three constructors and six item types. Shorter sessions added up to 500,000 items in an edit.
- A cut, a paste, undo and redo with odd items: NaN and -0.0, `()`, `none`, Maps, 64 KB arrays and nested buffers. Also changes in place on both sides of a cut, and a copy of a buffer with a history.
- Moving 800,000 Texts and undoing it, in a parallel loop, an isolated task and a canceled task.
- The same work on 1,000 and on 3 million Texts, with limits from 0 to the largest Int: small cuts, a group of a million edits, and 500,000 tied inserts, each undone and redone. None took a second, or took longer on the long list by more than noise.
- Proving and releasing a caller whose own claim relies on `cut`.
- Two slips planted in a scratch copy, in the history's copy of a cut and in the order of a group's redo. The prover refused both.

### For the owner to decide
1. **Undoing a grouped move in a `new_by` buffer removes the items, and the next edit destroys them.** Start with P, Q and R, which have cleanups, and a limit of 100. Open a group, cut 0 to 2, paste at 1 and close the group, which gives R P Q. `undo` succeeds and leaves just R, with nothing more to undo. Only `redo` can bring P and Q back, and inserting S instead runs both cleanups. A sequencer's "move" command would do just this, and its user would expect P Q R, or else nothing to undo. NOTES.md does say that a group's next change after such a cut begins a new step. But it also says that a group is one step and that no item is lost (rules 9 and 10), and its open question doesn't mention this case.
2. **A cut in a `new_by` buffer forgets the whole history, even if its items can be copied.** With the Texts "a", "b" and "c" and a limit of 100, delete 0 to 1 and then cut 0 to 1. `undo_count()` is 0, so "a" is gone for good, and the cut's result gives no sign of it. Items that can be copied but not compared, such as a document's lines that are each a buffer, have no other constructor. This is NOTES.md's open question, and README.md warns of it.
3. **A refused paste destroys the cut's items.** On 11 items, `buffer.insert_all(buffer.size(), buffer.cut(0, 5).items)` reads the size before it cuts, and so fails with `OutOfRange`. The five items are then in neither the buffer nor the caller's hands. If they can't be copied, undo can't bring them back. You settled that a refused edit drops its new items, but that was before they could be the user's only copy, fresh from a cut.
