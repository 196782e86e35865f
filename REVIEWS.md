# Reviews

## 2027-01-07, at f4bca89
No bug found. Three documented behaviors can lose a user's items or history, and are listed below.

### Tried
All from a separate program that imports the package.
- 1.8 million random edits, cuts, shuffled batches with ties, groups, limits, undos and redos, compared with a new model that keeps whole lists. They used all three constructors and six item types. Shorter sessions added up to 500,000 items in an edit.
- A cut, a paste, undo and redo with odd items: NaN and -0.0, `()`, `none`, Maps, 64 KB arrays and nested buffers. Also changes in place on both sides of a cut, and a copy of a buffer with a history.
- Moving 800,000 Texts and undoing it, in a parallel loop, an isolated task and a canceled task.
- The same work on 1,000 and on 3 million Texts, with limits from 0 to the largest Int: small cuts, a group of a million edits, and 500,000 tied inserts, each undone and redone. None took a second, or took longer on the long list by more than noise.
- Proving and releasing a caller whose own claim relies on `cut`.
- Two slips planted in a scratch copy, in the history's copy of a cut and in the order of a group's redo. The prover refused both.

### For the owner to decide
1. **Undoing a grouped move in a `new_by` buffer removes the items, and the next edit destroys them.** Start with P, Q and R, which have cleanups, and a limit of 100. Open a group, cut 0 to 2, paste at 1 and close the group, which gives R P Q. `undo` succeeds and leaves just R, with nothing more to undo. Only `redo` can bring P and Q back, and inserting S instead runs both cleanups. A sequencer's "move" command would do just this, and its user would expect P Q R, or else nothing to undo. NOTES.md does say that a group's next change after such a cut begins a new step. But it also says that a group is one step and that no item is lost (rules 9 and 10), and its open question doesn't mention this case.
2. **A cut in a `new_by` buffer forgets the whole history, even if its items can be copied.** With the Texts "a", "b" and "c" and a limit of 100, delete 0 to 1 and then cut 0 to 1. `undo_count()` is 0, so "a" is gone for good, and the cut's result gives no sign of it. Items that can be copied but not compared, such as a document's lines that are each a buffer, have no other constructor. This is NOTES.md's open question, and README.md warns of it.
3. **A refused paste destroys the cut's items.** On 11 items, `buffer.insert_all(buffer.size(), buffer.cut(0, 5).items)` reads the size before it cuts, and so fails with `OutOfRange`. The five items are then in neither the buffer nor the caller's hands. If they can't be copied, undo can't bring them back. You settled that a refused edit drops its new items, but that was before they could be the user's only copy, fresh from a cut.

## 2027-01-07, at 96b0f34
A second review, of what the first left out. No bug found. The three cases above are still open, and two more are below.

### Tried
- JavaScript and Wasm, as builds and as releases: 865,000 random edits, cuts, batches, groups, changes in place, copies, undos and redos. A new model in JavaScript checked the items, counts, direction, gap and capacity after each. They used all three constructors, six item types and lists of up to about 330,000 items. `stet test --js` passes too.
- Buffers of 2^30 - 1, 2^30, 2^31 + 2 and 2^32 + 4 bytes, each with an unsorted batch, a cut of 100 million and their undos.
- Batches of 3 million inserts in 11 orders that can trouble a sort, such as organ pipe, sawtooth and all tied. Each kept its ties in order, and took under 0.5 s.
- The ticket's "nothing else changes its behavior or its speed". bench/sessions.stet gives the same answers before undo, before cut and now. Neither it nor bench/corners.stet is slower by more than this machine's drift.
- Real memory, with kept cuts, roomy lists, batches of empty edits and 5 million steps. A step for one typed byte takes about 135 bytes. Forgotten steps' memory is reused but stays with the process, as a plain Deque's does.
- More kinds of item: shared `Frozen` values moved on four cores and on one, ranged Ints, a type with its own `==`, a tree of buffers 300,000 deep, and a buffer's own slices as new items. Items of 1 MB work, though with `new_plain`, moving four takes 17 times as long as moving three.
- Releasing importers that claim `never panics`, say `must only panic explicitly`, or use two constructors for one item type. Also a Python caller, on six threads and after a fork.

### For the owner to decide
4. **Undoing a move loses a later change in place to the moved items.** Start with `new([60, 62, 64], 0)` and a limit of 100. In one group, cut 0 to 1 and paste at 2. Add 12 to each note through `get`, which gives 74, 76, 72. `undo` gives 60, 74, 76, where a sequencer's user would expect 72, 74, 76. Only `redo` brings the 72 back. NOTES.md does say that the history keeps a cut's items as they were when cut. But README.md says that a change in place "stays with its item", with no exception for a move.
5. **An importer can't pass `OutOfRange` on to Python, Rust or Go.** `export fn Line.cut(edit self, start: Int, end: Int) -> List<u8> fails OutOfRange`, which calls `cut`, is refused: "It fails with a type that isn't pub, or that's in a private module." It builds for C, JavaScript and Wasm. For Python, failing with a type of the importer's own works. Nothing is lost, and SPEC.md doesn't promise other languages, but README.md doesn't mention it.
