# gap_buffer
A list of any element type that's quick to edit near its latest edit, for line editors and step sequencers. Its items are in one array with a stretch of empty slots, the gap, parked at that edit. It makes a batch of scattered edits in one sweep, from whichever end costs less, and counts what it moves.

Add it to your project with `stet add PATH/TO/THIS/FOLDER local/gap_buffer`.

```stet
import local/gap_buffer { GapBuffer }

fn main() {
  // The blank only fills the gap. You never read it back.
  var line = GapBuffer<u8>.new("hello world", blank: 0)
  Console.print("{line.insert(5, ',')}")  // 6, since the gap had to pass " world"

  // Every position in a batch refers to the line as it is now.
  sweep = line.apply([:replace(0, 1, "J"), :insert(7, "big "), :delete(10, 11)])
  Console.print("{sweep.direction}, {sweep.moved}")  // backward, 13

  (before, after) = line.slices(0, line.size())
  Console.print("{before.utf8_lossy()}|{after.utf8_lossy()}")  // J|ello, big word
}
```
demo/main.stet is a longer program, which edits a line and a drum pattern.

## Calls
A range runs from `start` up to but not including `end`.

| Call | What it does |
|-|-|
| `GapBuffer.new(items, blank)` | Makes a buffer, with the gap after the items. Choose a cheap blank, such as `0` or `""`. |
| `GapBuffer.new_by(items, make_blank)` | The same for items that can't be copied or compared, given a named function that returns a blank. If items have a cleanup, hold them as `T?` and return `none`. |
| `insert(at, item)`, `insert_all(at, items)`, `delete(start, end)`, `replace(start, end, items)` | Make one edit, leave the gap after its new items, and return how many items moved. |
| `apply(batch)` | Makes a list of `:insert(at, items)`, `:delete(start, end)` and `:replace(start, end, items)`. Returns the sweep's `direction` and how many items it `moved`. |
| `check(batch)` | Fails as `apply` would, without taking the batch. |
| `slices(start, end)` | Returns the range as two slices, before and after the gap. Either may be empty. |
| `get(at)` | Returns the item, which you can change in place, or none. |
| `list()`, `into_list()` | Return all of the items, by copying them or by giving up the buffer. |
| `size()`, `capacity()`, `gap_position()`, `moved()` | The number of items, of slots, of items before the gap, and of moves so far. |

A bad range fails with `OutOfRange`. Items have to own their data, so use `Text` and not `Str`.

**Batches.** The edits may be listed in any order, and give the same list as making them from the last position to the first. They may touch. Inserts at one position keep their order, and go before a replacement that starts there. If two edits remove the same item, or one inserts strictly inside what another removes, the batch fails with `Overlap`, which has their indexes.

**Moves.** An item counts as moved each time that the gap passes it, and each time that the array is resized. Putting an item in or removing it isn't a move. The array is resized to 1.5 × size + 16 slots, when the gap would close or when that would at least halve it.

## What's proved
- Single edits, `get`, `slices`, `list` and `into_list` give what a plain list would.
- A batch gives the same list as making its edits from last to first, whichever way it's swept.
- An edit or a batch is refused exactly when it's out of range or two of its edits overlap, and then the buffer is unchanged.
- A single edit leaves the gap after its new items. Unless it resizes the array, its count is the number of items between the gap and its range.
- A batch's count is the lower of the two directions' planned costs, and a sweep counts just what was planned for it, including resizes.
- The array never has more than 3 × size + 32 slots.

The proofs cover calls that return, and are checked for sample item types: at least Int, and for `apply` also u8, Char and Text. Reads can't move the gap, since the compiler gives them no way to change the buffer.

**Checked at run time:** that a sweep was given a large enough gap, and that indexes and counts are in range.

**Only tested,** mostly against a plain list: that no call panics, that each kind of edit in a batch is read as the right range and items, that a sweep asks for no more room than it needs, that a single edit's count matches the items whose slots changed, which edits an `Overlap` names, that resizes are rare, and that a removed item is dropped at once.

## Speed
bench/main.stet took these times for each edit, including resizes and building the batch.

| | 10 million bytes | 1 million Texts |
|-|-:|-:|
| Typing in the middle of a plain List | 200 µs | 470 µs |
| Typing in the middle | 7 ns | 44 ns |
| Replacing an item within 40 of the last edit | 37 ns | 70 ns |
| Replacing every tenth item, in a batch that's in order | 55 ns | 220 ns |
| The same batch, shuffled | 190 ns | 300 ns |
| The shuffled edits, one at a time | 280 µs | 800 µs |
