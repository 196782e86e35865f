# gap_buffer
This package gives you a list of any item type that's quick to edit near its latest edit, as a line editor or a step sequencer needs. It keeps the items in one array with a stretch of empty slots, called the gap, and leaves the gap at that edit. So the next edit only has to move the items between itself and the gap.

It can also make a batch of scattered edits in one sweep, from whichever end costs less, and keep a history to undo and redo them. Each edit tells you how many items it moved.

Add it to your project with `stet add PATH/TO/THIS/FOLDER local/gap_buffer`. Each example below is a whole program, followed by what it prints.

## Editing a list
A position is the number of items before it, and a range runs from `start` up to but not including `end`.
```stet
import local/gap_buffer { GapBuffer }

fn main() {
  // The blank only fills the gap. You never read it back. For items such as Texts, use `new`.
  var line = GapBuffer<u8>.new_plain("hello world", blank: 0)

  // The gap starts at the end, so it has to pass " world".
  Console.print("moved {line.insert(5, ',')}")

  // Every position in a batch refers to the line as it is now.
  sweep = line.apply([:replace(0, 1, "J"), :insert(7, "big "), :delete(10, 11)])
  Console.print("swept {sweep.direction}, moved {sweep.moved}")

  // A range is read as the part before the gap and the part after it.
  (before, after) = line.slices(0, line.size())
  Console.print("{before.utf8_lossy()}|{after.utf8_lossy()}")
}
```
```text
moved 6
swept backward, moved 13
J|ello, big word
```
demo/main.stet is a longer program, which edits a line and a drum pattern.

## Choosing a constructor
Every slot of the gap has to hold something, so each constructor asks for a blank. Use the first of these that fits your items.

1. **`new_plain(items, blank)`** is for items that own no memory and can be compared, such as numbers, Chars and small records of them. It's the fastest. Removed items aren't wiped from the gap, though no call can read them.
2. **`new(items, blank)`** is for other items that can be copied and compared, such as Texts. Choose a cheap blank, such as `""`.
3. **`new_by(items, make_blank)`** is for items that can't be copied, or can't be compared. It takes a named function that returns a blank. If your items have a cleanup, hold them as `T?` and return `none`. It's the only one that can't undo a cut.

With any of them, items have to own their data, so use `Text` and not `Str`.

## Undo and redo
```stet
import local/gap_buffer { GapBuffer }

fn main() {
  var line = GapBuffer<u8>.new_plain("hello", blank: 0)
  line.set_history_limit(100)  // It starts at 0, which keeps no steps.

  // The group makes one step of the typed word.
  line.open_group()
  for letter in " world".bytes { line.insert(line.size(), letter) }
  line.close_group()
  line.replace(0, 1, "J")  // Jello world

  line.undo()  // hello world
  line.undo()  // hello
  if line.undo() is none { Console.print("nothing to undo") }
  line.redo()
  Console.print(line.list().utf8_lossy())
  Console.print("{line.undo_count()} to undo, {line.redo_count()} to redo")
}
```
```text
nothing to undo
hello world
1 to undo, 1 to redo
```

## Cut and paste
```stet
import local/gap_buffer { GapBuffer }

fn main() {
  var line = GapBuffer<u8>.new_plain("hello world", blank: 0)
  cut = line.cut(0, 6)
  Console.print("cut [{cut.items.utf8_lossy()}], moved {cut.moved}")

  // The items are now yours, to put in this buffer or another, even if they can't be copied.
  line.insert_all(5, cut.items)
  Console.print("[{line.list().utf8_lossy()}]")
}
```
```text
cut [hello ], moved 5
[worldhello ]
```
**A refused paste drops its items, even if they came from a cut.** Its position refers to the list as it is after the cut, so check that it's from 0 to `size()` before you paste.

**In a buffer from `new_by`, a cut forgets the whole history, and no part of its group can be undone.** See [Cuts in a `new_by` buffer](#cuts-in-a-new_by-buffer).

## Calls
| Call | What it does |
|-|-|
| `GapBuffer.new(items, blank)`, `new_plain(items, blank)`, `new_by(items, make_blank)` | Make a buffer, with the gap after the items. |
| `insert(at, item)`, `insert_all(at, items)`, `delete(start, end)`, `replace(start, end, items)` | Make one edit, leave the gap after its new items, and return how many items moved. |
| `cut(start, end)` | Works like `delete`, but returns the range's `items` as one list, and how many others it `moved`. |
| `apply(batch)` | Makes a list of `:insert(at, items)`, `:delete(start, end)` and `:replace(start, end, items)`. Returns the sweep's `direction` and how many items it `moved`. |
| `check(batch)` | Fails as `apply` would, without taking the batch. |
| `slices(start, end)` | Returns the range as two slices, before and after the gap. Either may be empty. |
| `get(at)` | Returns the item, which you can change in place, or none. |
| `list()`, `into_list()` | Return all of the items, by copying them or by giving up the buffer. |
| `size()`, `capacity()`, `gap_position()`, `moved()` | Return the number of items, of slots, of items before the gap, and of moves so far. |
| `set_history_limit(limit)` | Sets how many steps are kept, to undo and to redo together. It starts at 0, and a negative one means 0. |
| `undo()`, `redo()` | Take one step back or forward, and return how many items moved, or none if there's no step to take. |
| `undo_count()`, `redo_count()` | Return the number of steps that can be undone, and redone. |
| `open_group()`, `close_group()` | Make one step of all the edits and batches in between. |

## The finer points
### Refusals
A bad range fails with `OutOfRange`. A refused edit or batch drops the new items that it was given, so if they can't be copied, check first.

### Batches
Every position refers to the list as it was before the batch. The edits may be listed in any order, and give the same list as making them from the last position to the first. An empty batch changes nothing. Edits may touch. Inserts at one position keep their order, and go before a replacement that starts there. If two edits remove the same item, or one inserts strictly inside what another removes, the batch fails with `Overlap`, which has their indexes.

### Moves
An item counts as moved each time that the gap passes it, and each time that the array is resized. Putting an item in, removing it or handing it over isn't a move. The array is resized to 1.5 × size + 16 slots, when the gap would close or when that would more than halve it.

### History
Each edit or batch that adds or removes an item is a step, and forgets all redo steps. An edit, a cut or a batch that's refused, or that adds and removes nothing, leaves the history alone. When there are more steps than the limit, the oldest undo steps are forgotten first, and then the farthest redo steps. Groups nest, and only the outermost matters. `undo`, `redo` and `set_history_limit` first close all that are open. Each batch is undone and redone as a batch, from wherever the gap is, and a single edit is a batch of one.

The history holds the removed items themselves, so it works for those that can't be copied. They're dropped when their step is forgotten, or with the buffer. The limit counts steps and not bytes, so a group keeps growing for as long as it's left open.

A cut's items go to you, so in a buffer from `new` or `new_plain` the history keeps copies of them, and the cut is a step just as a delete is. Undoing it doesn't take yours back.

A change in place isn't a step, and stays with its item, but not across a cut and a paste. **Undoing a cut brings its items back as they were when cut, without later changes to the pasted ones,** since a buffer can't know that those are the items that it handed over. If you move the first of 60, 62, 64 to the end in one group, and add 12 to each in place, undo gives 60, 74, 76.

### Cuts in a `new_by` buffer
A buffer from `new_by` can't make copies, whatever its item type, and no earlier list could be given back without a cut's items. So **a cut that removes an item forgets every undo and redo step.** The limit and any open groups stay. If no group is open, the next change, such as a paste, is a step as usual.

Undo and redo never take just part of a group. So **if a group is open at such a cut, no part of it is a step,** and a grouped cut and paste leaves nothing to undo. Until the outermost group is closed, edits and batches work as usual, but make no step, and drop what they remove before they return. The first change after the group is a step again.

There's a way around this for items that can be copied but not compared, such as lines that are each a buffer. To move those and keep the history, copy the range and then delete it, in place of a cut.
```stet
import local/gap_buffer { GapBuffer }

type Line = GapBuffer<u8>

fn line_of(text: Str) -> Line { GapBuffer.new_plain(copy text.bytes, blank: 0) }

fn empty_line() -> Line { line_of("") }

fn show(lines: GapBuffer<Line>) {
  Console.print(lines.list().map(line => line.list().utf8_lossy()).join(", "))
}

fn main() {
  var lines = GapBuffer.new_by([line_of("a"), line_of("b"), line_of("c")], empty_line)
  lines.set_history_limit(100)

  lines.open_group()
  (before, after) = lines.slices(0, 2)
  copies = before + after
  lines.delete(0, 2)
  lines.insert_all(1, copies)
  lines.close_group()
  show(lines)

  lines.undo()
  show(lines)
}
```
```text
c, a, b
a, b, c
```

### Other languages
A library that wraps a buffer can pass `OutOfRange`, `Overlap`, `Sweep`, `Direction`, `Edit` and `Cut` to and from its own callers, including those in Python, Rust and Go. Keep the buffer itself in a private field of your own type. test/importer_hosts.sh has an example.

### Cores
A buffer from `new` or `new_plain` shares a move of 131,072 items or more among the cores, if its gap is at least that large. So a program that uses one links Stet's runtime for threads, which is about 1 MB. A buffer from `new_by` only uses the caller's thread.

## What's proved
These are proved for every input, within the limits that are listed after them.

**Edits and reads**
- A new buffer holds the items that it was given, with the gap after them.
- Single edits, `get`, `slices`, `list` and `into_list` give what a plain list would. `slices` splits its range at the gap, and a change through `get` affects only that item.
- A batch gives the same list as making its edits from last to first, whichever way it's swept.
- A cut hands over exactly the items that were in its range, in their order, and leaves the list that a delete would.
- An edit, a cut or a batch is refused exactly when it's out of range or two of its edits overlap, and then the buffer is unchanged.
- `OutOfRange` names the first bad range that's listed. If there's none, `Overlap` names two edits that do overlap. `check` fails with the very same value as `apply`.

**Moves and size**
- After each edit, cut and batch, the gap's position, the capacity and the count of moves are exactly what the rules above give. A cut's are those of a delete. shapes.stet has the rules in full.
- A batch is swept in the direction that moves fewer items, counting resizes, and forward on a tie. The array only grows if that sweep would close the gap.
- Undo and redo follow those same rules for each batch that the history holds.
- However many edits a batch has, it moves at most 3 × its old size + its new size.
- The array never has more than 3 × size + 32 slots.

**History**
- Undo gives back exactly the list from before the latest step, and redo the one from after it, if no item has been changed in place since.
- They return none exactly when there's no step to take, and then leave the items and the gap alone.
- Steps are made, grouped and forgotten exactly as History, above, says. timelines.stet has the rules in full.
- In a buffer from `new` or `new_plain`, a cut is the same step as a delete. In one from `new_by`, steps are forgotten and skipped exactly as [the section on that](#cuts-in-a-new_by-buffer) says.
- With a limit above 0, undoing a group that has just changed the list gives the list from before all of it, and a redo the one from after all of it, whatever edits, cuts, batches and inner groups it held. The only other outcome is in a buffer from `new_by`, where the undo may find no step, and then neither call changes the list.

**Panics and hangs**
- On a buffer of Ints, no call hangs or panics, whatever positions you pass (proved.stet). For `undo`, `redo` and `open_group`, the proof only rules out hanging. It assumes that memory doesn't run out, that `moved()` is at most 9 × 10^18, that a batch adds at most 2^48 items, and that `make_blank` just returns a constant.

**Where the proofs stop**
- They cover all three constructors, but only sample item types: at least Int, and for `apply` also u8, Char, Text and a record.
- Apart from the rule on panics and hangs, they say nothing of a call that panics or never ends.
- They show that a count follows the rules under Moves. They don't measure what's really copied in memory.
- They treat a move that's shared among cores as if its parts ran in order, and assume the claims of Stet's own libraries, such as its sort.

Reads can't move the gap, since the compiler gives them no way to change the buffer.

A claim of your own can rely on these proofs, with any constructor. If your project is a program, `main` or something that it calls has to make a buffer of that item type. If only a test makes one, your proof gets stuck on the claims in handlers.stet.

Wherever the compiler keeps a guard, it's checked at run time that indexes and counts are in range. A batch checks that its counts will fit before it changes anything.

## What's only tested
- No call panics with item types other than Int, and `undo`, `redo` and `open_group` don't with any.
- The batches in the history are the very ones that were made, and their reverses, and not just others that give the same lists. That decides what an undo or a redo moves.
- A change in place stays with its item through undo and redo, and undoing a cut leaves out later changes to the pasted items.
- A cut runs no cleanup on its items, and its extra time and memory don't depend on the list's length. test/long_cuts.stet makes a million cuts in ten million items.
- An item in the history is dropped once, by the call that forgets its step.
- A history's time and memory don't depend on the list's length or on the limit. test/long_history.stet takes a million steps on ten million items.
- A single edit's count matches the items whose slots changed, and resizes are rare.
- If several pairs of edits overlap, the `Overlap` names the same pair as the plain version below does.
- A deleted or replaced item has been dropped when its edit or batch returns, if the limit is 0 or its group makes no step.
- The array takes the memory of just its slots, even if it was made from a list with room to spare.
- Moves on real threads give the same answers. test/sessions.sh plays long sessions, and test/shared_moves.stet puts moves, gaps and resizes on each side of 131,072.
- The examples on this page print what's shown. test/readme.sh runs them.

tests/plain_buffer.tests and tests/plain_history.tests are a plain version of the whole package, and generated sessions compare every answer with it.

## Speed
These were timed on a shared machine with four cores, whose speed drifts by a third or more. The history limit was 0.

bench/sessions.stet plays a long session: 20 million edits in bursts, 1,000 jumps, 500,000 batches with many cursors, 50 replace-alls, and 10 large pastes and cuts. The figures include the caller's own work of choosing the edits and making their items.

| | With `new` | With `new_plain` | Peak memory |
|-|-:|-:|-:|
| 10 million bytes | 4.6 s | 3.6 s | 74 MB |
| 1 million Texts | 11.2 s | | 257 MB |
| 100,000 records of 8 bytes | 2.9 s | 2.0 s | 6 MB |

bench/main.stet took these times for each edit, with `new`, including resizes and building the batch. bench/corners.stet times tiny and unusual inputs.

| | 10 million bytes | 1 million Texts |
|-|-:|-:|
| Typing in the middle of a plain List | 290 µs | 670 µs |
| Typing in the middle | 7 ns | 30 ns |
| Replacing an item within 40 of the last edit | 41 ns | 73 ns |
| Replacing every tenth item, in a batch that's in order | 74 ns | 250 ns |
| The same batch, shuffled | 200 ns | 410 ns |
| The shuffled edits, one at a time | 160 µs | 580 µs |
