// The array and its gap. A position counts only items, and a slot is an index into the array.

import ./handlers { Handler }
import ./shapes { Shape }
import ./shifting { swap_items }
import ./sizing

// The most items that are removed one at a time.
const short_range = 8

// The gap never closes, so every item that it passes changes its slot, and has to be counted.
pub type GapArray<T: Owned> {
  slots: List<T>,
  pub readonly gap_start: Size,
  gap_end: Size,
  handler: Handler<T>,
  pub readonly moved: Int = 0,
} where gap_start < gap_end <= slots.size
  claim @moved >= 0

// The items in order, which is what the claims are about.
pub spec fn GapArray.items(self) -> [T] { @slots[..@gap_start] + @slots[@gap_end..] }

pub spec fn GapArray.shape(self) -> Shape {
  Shape { size: @items().size, gap_position: @gap_start, capacity: @slots.size, moved: @moved }
}

pub spec fn GapArray.can_copy(self) -> Bool { @handler.can_copy() }

// Puts a gap after the items.
pub fn GapArray.new(take items: List<T>, gap_size: Size, take handler: Handler<T>) -> GapArray<T> {
  require gap_size > 0
  claim identical(result.items(), old items)
  claim result.gap_start == old items.size and result.gap_size() == gap_size and result.moved == 0
  claim result.can_copy() == (old handler).can_copy()

  // The list may have room for far more than the gap. Shrinking it can take a copy, which is
  // smaller without the blanks.
  items.shrink_to_fit()
  gap_start = items.size
  handler.add_blanks(edit items, gap_size)
  GapArray { gap_start, gap_end: items.size, slots: items, handler }
}

pub fn GapArray.capacity(self) -> Size { @slots.size }

pub fn GapArray.gap_size(self) -> Size { @gap_end - @gap_start }

pub fn GapArray.size(self) -> Size { @slots.size - @gap_size() }

pub fn GapArray.item(self, at: Size) -> edit T {
  require at < @size()

  @slots[if at < @gap_start { at } else { at + @gap_size() }]
}

pub fn GapArray.before_gap(self) -> [T] { @slots[..@gap_start] }

pub fn GapArray.gap(self) -> [T] { @slots[@gap_start..@gap_end] }

pub fn GapArray.after_gap(self) -> [T] { @slots[@gap_end..] }

pub fn GapArray.into_list(take self) -> List<T> {
  claim identical(result, (old self).items())

  var slots = take @slots
  slots.remove_range(@gap_start, @gap_end)
  slots
}

// Each of these three makes a single edit, and returns how many items that moved. `insert` and
// `delete` give what `replace` would. They're here for speed, since they need no list of new items.
pub inline fn GapArray.replace(edit self, start: Size, end: Size, take items: List<T>) -> Int {
  count = items.size
  @splice(start, end, count, items, (edit array, take added) => array.put_before_gap(added))
}

pub inline fn GapArray.insert(edit self, at: Size, take item: T) -> Int {
  @splice(at, at, 1, item, (edit array, take added) => array.put_one_before_gap(added))
}

pub inline fn GapArray.delete(edit self, start: Size, end: Size) -> Int {
  @splice(start, end, 0, (), (edit _array, take _added) => {})
}

// The steps of a single edit. `put` fills `count` slots with what's `added`.
inline fn GapArray.splice<T: Owned, Added>(
  edit self,
  start: Size,
  end: Size,
  count: Size,
  take added: Added,
  put: fn(edit GapArray<T>, take Added),
) -> Int {
  require start <= end <= @size()

  // Only an edit that lengthens the list can outgrow the array, and that kind can't leave it too
  // large. So an insert skips `release_room`, and a delete skips `make_room`.
  growth = count - (end - start)
  moved_before = @moved
  if growth > 0 { @make_room(growth) }
  @remove(start, end, drop)
  put(edit self, added)
  if growth <= 0 { @release_room() }
  @moved - moved_before
}

// Brings the gap to the nearest point of the range, and widens it to cover the range. So the items
// that are removed never move. Unless they're plain, those of a short range are passed to
// `discard`, and those of a long one are dropped where they are.
pub inline fn GapArray.remove(edit self, start: Size, end: Size, discard: fn(take T)) {
  require start <= end <= @size()
  claim identical(@items(), (old self).items()[..start] + (old self).items()[end..])
  claim @gap_start == start and @gap_size() == old @gap_size() + (end - start)
  claim @capacity() == old @capacity()
  claim @moved == old @moved + max(0, max(start - old @gap_start, old @gap_start - end))

  @move_gap(@gap_start.clamp(start, end))
  new_gap_end = end + @gap_size()
  if @handler.needs_blanks() {
    if end - start <= short_range {
      for at in start..end {
        slot = if at < @gap_start { at } else { at + @gap_size() }
        discard(replace(edit @slots[slot], @handler.blank()))
      }
    } else {
      @handler.wipe(edit @slots[start..@gap_start])
      @handler.wipe(edit @slots[@gap_end..new_gap_end])
    }
  }

  (@gap_start, @gap_end) = (start, new_gap_end)
}

// Returns the range's items, and leaves blanks in their places for an edit to remove. Nothing
// moves, not even the gap.
pub fn GapArray.take_out(edit self, start: Size, end: Size) -> List<T> {
  require start <= end <= @size()
  claim identical(result, (old self).items()[start..end]) and @is_same_outside(old self, start, end)

  var taken = List<T>()
  @handler.add_blanks(edit taken, end - start)
  split = @gap_start.clamp(start, end)
  gap_size = @gap_size()
  swap_items(edit taken[..split - start], edit @slots[start..split])
  swap_items(edit taken[split - start..], edit @slots[split + gap_size..end + gap_size])
  taken
}

// Returns none if the array has no way to copy its items.
pub fn GapArray.duplicate(self, items: [T]) -> List<T>? { @handler.duplicate(items) }

// Nothing has changed but the items in the range.
pub spec fn GapArray.is_same_outside(self, before: GapArray<T>, start: Int, end: Int) -> Bool {
  0 <= start <= end <= @size()
    and @shape() == before.shape()
    and identical(@items()[..start], before.items()[..start])
    and identical(@items()[end..], before.items()[end..])
}

inline fn GapArray.put_one_before_gap(edit self, take item: T) {
  require @gap_size() > 1
  claim @is_filled_from(old self, [old item]) and @gap_start == old @gap_start + 1

  @slots[@gap_start] = item
  @gap_start += 1
}

pub inline fn GapArray.put_before_gap(edit self, take items: List<T>) {
  require items.size < @gap_size()
  claim @is_filled_from(old self, old items) and @gap_start == old @gap_start + old items.size

  swap_items(edit @slots[@gap_start..@gap_start + items.size], edit items)
  @gap_start += items.size
}

pub inline fn GapArray.put_after_gap(edit self, take items: List<T>) {
  require items.size < @gap_size()
  claim @is_filled_from(old self, old items) and @gap_start == old @gap_start

  swap_items(edit @slots[@gap_end - items.size..@gap_end], edit items)
  @gap_end -= items.size
}

// The new items went in at the gap, and nothing moved.
pub spec fn GapArray.is_filled_from(self, before: GapArray<T>, added: [T]) -> Bool {
  identical(
    @items(),
    before.items()[..before.gap_start] + added + before.items()[before.gap_start..],
  )
    and @slots.size == before.slots.size
    and @moved == before.moved
}

// Widens the gap, if `growth` more items would close it.
pub fn GapArray.make_room(edit self, growth: Int) {
  if sizing.grown_gap(@size(), @gap_size(), growth) is some(gap_size) { @resize_gap(gap_size) }
}

// Narrows the gap, if it has become too large for the items.
pub fn GapArray.release_room(edit self) {
  if sizing.shrunk_gap(@size(), @gap_size()) is some(gap_size) { @resize_gap(gap_size) }
}

// Reallocates the array with a gap of another size, at the same position. That counts as moving
// every item once, even if the allocator happens to resize the memory where it is.
fn GapArray.resize_gap(edit self, gap_size: Size) {
  require gap_size > 0
  claim identical(@items(), (old self).items()) and @gap_start == old @gap_start
  claim @gap_size() == gap_size and @moved == old @moved + @size()

  @moved += @size()
  new_gap_end = @gap_start + gap_size
  if new_gap_end > @gap_end {
    // The new slots start as a second gap at the end, which is moved back to join the first.
    (added, after) = (new_gap_end - @gap_end, @slots.size - @gap_end)
    @handler.add_blanks(edit @slots, added)
    @handler.shift(edit @slots[@gap_end..], added, after, 0)
    @gap_end = new_gap_end
  } else {
    old_gap_end = replace(edit @gap_end, new_gap_end)
    @slots.remove_range(new_gap_end, old_gap_end)
    @slots.shrink_to_fit()
  }
}

inline fn GapArray.move_gap(edit self, to: Size) {
  require to <= @size()
  claim identical(@items(), (old self).items()) and @slots.size == old @slots.size
  claim @gap_start == to and @moved == old @moved + (to - old @gap_start).abs()

  gap_size = @gap_size()
  @handler.shift(edit @slots, gap_size, @gap_start, to)
  @moved += (to - @gap_start).abs()
  (@gap_start, @gap_end) = (to, to + gap_size)
}
