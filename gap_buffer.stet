// A list that's quick to edit near its latest edit. Its items are in one array, along with a
// stretch of empty slots called the gap.
//
// A position is the number of items before it, and a range runs from `start` up to but not
// including `end`. Each edit returns how many items it moved, and one that fails changes nothing.

pub module

import ./handlers { Handler }
import ./edits {
  added_by, check_range, has_change, is_allowed, last_to_first, listed_by, no_change_keeps_items,
  order_of,
}
import ./gap_array { GapArray }
import ./history { History }
import ./planning { sort_and_survey, survey_of }
import ./reversing { sweep_reversibly }
import ./shapes { Shape, new_shape }
import ./sizing
import ./sweeping { plan_sweep, sweep }
import ./timelines { Timeline, without_history }

// There's no history while its limit is 0. Groups needn't be counted then, since setting a limit
// would close them.
pub type GapBuffer<T: Owned> { array: GapArray<T>, history: History<T>? = none }
  claim @array.shape().is_in_proportion()
  claim if @history is some(history) { history.fits(@array.size()) }
  claim every pub method except [get] { @can_copy() == old @can_copy() }

pub type Edit<T: Owned> = edits.Edit<T>
pub type OutOfRange = edits.OutOfRange
pub type Overlap = edits.Overlap
pub type Direction = planning.Direction

// Which way a batch was swept, and how many items that moved.
pub data Sweep { direction: Direction, moved: Int }

// The items that a cut handed over, and how many of the others it moved.
pub data Cut<T: Owned> { items: List<T>, moved: Int }

// The items in order, for use in claims.
pub spec fn GapBuffer.items(self) -> [T] { @array.items() }

// What `size`, `gap_position`, `capacity` and `moved` return, for use in claims.
spec fn GapBuffer.shape(self) -> Shape { @array.shape() }

// The items, and the lists that undo and redo would give, for use in claims.
internal spec fn GapBuffer.timeline(self) -> Timeline<T> {
  history = @history else return without_history(@items())
  history.timeline(@items())
}

// Whether the buffer can copy its items, and so undo a cut, for use in claims.
pub spec fn GapBuffer.can_copy(self) -> Bool { @array.can_copy() }

// Makes a buffer of the items, with the gap after them. The gap is filled with copies of `blank`,
// which can't be read back, so choose a cheap value such as 0 or "".
pub inline fn GapBuffer.new<T: Owned + Copy + Equal>(
  take items: List<T>,
  blank: T,
) -> GapBuffer<T> {
  claim result.is_new(old items) and result.can_copy()

  with_handler(items, Handler.copies_of(blank))
}

// Like `new`, and faster, for items that own no memory, such as numbers, Chars and small records of
// them. They're copied across the gap in bulk, and a removed one isn't wiped from it.
pub inline fn GapBuffer.new_plain<T: Plain + Equal>(take items: List<T>, blank: T) -> GapBuffer<T> {
  claim result.is_new(old items) and result.can_copy()

  with_handler(items, Handler.plain(blank))
}

// Like `new`, for items that can't be copied or compared. It calls `make_blank` for each empty
// slot.
pub inline fn GapBuffer.new_by(take items: List<T>, take make_blank: fn() -> T) -> GapBuffer<T> {
  claim result.is_new(old items) and not result.can_copy()

  with_handler(items, Handler.by_calling(make_blank))
}

// This and the constructors are inline so that the compiler can see when a buffer has no history.
inline fn with_handler<T: Owned>(take items: List<T>, take handler: Handler<T>) -> GapBuffer<T> {
  claim result.is_new(old items) and result.can_copy() == (old handler).can_copy()

  gap_size = sizing.fresh_gap(items.size)
  GapBuffer { array: GapArray.new(items, gap_size, handler) }
}

spec fn GapBuffer.is_new(self, items: [T]) -> Bool {
  identical(@items(), items)
    and @shape() == new_shape(items.size)
    and identical(@timeline(), without_history(items))
}

pub fn GapBuffer.size(self) -> Size {
  claim result == @items().size

  @array.size()
}

// The number of slots in the array, including the gap.
pub fn GapBuffer.capacity(self) -> Size {
  claim result == @shape().capacity and result > @items().size

  @array.capacity()
}

// The number of items before the gap. An edit here moves nothing, unless it resizes the array.
pub fn GapBuffer.gap_position(self) -> Size {
  claim result == @shape().gap_position

  @array.gap_start
}

// How many times an item has been moved, by all of the edits so far. An item moves when the gap
// passes it, and all of them move when the array is resized.
pub fn GapBuffer.moved(self) -> Int {
  claim result == @shape().moved

  @array.moved
}

// Returns the item itself and not a copy, so "if edit buffer.get(at) is some(item)" can change it
// in place, without moving the gap.
pub fn GapBuffer.get(self, at: Int) -> edit T? {
  if 0 <= at < @size() { @array.item(at) } else { none }
}

// A place function can't have claims of its own.
pub proof fn get_finds_each_item<T: Owned>(buffer: GapBuffer<T>, at: Int) {
  claim (buffer.get(at) is not none) == (0 <= at < buffer.items().size)
  claim if buffer.get(at) is some(item) { identical(item, buffer.items()[at]) }
}

// Returns the range's items that are before the gap, and those that are after it. Either slice may
// be empty. Nothing is copied.
pub fn GapBuffer.slices(self, start: Int, end: Int) -> ([T], [T]) fails OutOfRange {
  claim succeeds == (0 <= start <= end <= @size())
  claim if fails range { range == OutOfRange { start, end, size: @size() } }
  claim if succeeds { identical(result.0 + result.1, @items()[start..end]) }
  claim if succeeds { start + result.0.size == @gap_position().clamp(start, end) }

  check_range(start, end, @size())
  gap = @gap_position()
  (
    @array.before_gap()[min(start, gap)..min(end, gap)],
    @array.after_gap()[max(start, gap) - gap..max(end, gap) - gap],
  )
}

// Copies all of the items.
pub fn GapBuffer.list<T: Owned + Copy>(self) -> List<T> {
  claim identical(result, @items())

  @array.before_gap() + @array.after_gap()
}

// Gives up the buffer for its items, without copying them. Those in its history are dropped.
pub fn GapBuffer.into_list(take self) -> List<T> {
  claim identical(result, (old self).items())

  @array.into_list()
}

// Inserts one item, and leaves the gap after it.
pub inline fn GapBuffer.insert(edit self, at: Int, take item: T) -> ignorable Int fails OutOfRange {
  claim succeeds == (0 <= at <= old @size())
  claim if fails range {
    range == OutOfRange { start: at, end: at, size: old @size() }
  }

  claim if succeeds {
    @is_edit_of(old self, at, at, [old item], result)
  } else {
    identical(self, old self)
  }

  check_range(at, at, @size())
  if edit @history is some(history) { history.take_out_and_record(edit @array, at, at, 1) }
  @array.insert(at, item)
}

// Inserts the items, and leaves the gap after them.
pub fn GapBuffer.insert_all(edit self, at: Int, take items: List<T>) -> ignorable Int
    fails OutOfRange {
  claim succeeds == (0 <= at <= old @size())
  claim if fails range {
    range == OutOfRange { start: at, end: at, size: old @size() }
  }

  claim if succeeds {
    @is_edit_of(old self, at, at, old items, result)
  } else {
    identical(self, old self)
  }

  @replace(at, at, items)
}

// Removes the items in the range, and leaves the gap where they were.
pub inline fn GapBuffer.delete(edit self, start: Int, end: Int) -> ignorable Int fails OutOfRange {
  claim succeeds == (0 <= start <= end <= old @size())
  claim if fails range { range == OutOfRange { start, end, size: old @size() } }
  claim if succeeds {
    @is_edit_of(old self, start, end, [], result)
  } else {
    identical(self, old self)
  }

  @replace(start, end, [])
}

// Puts any number of items in place of those in the range, and leaves the gap after them.
pub inline fn GapBuffer.replace(
  edit self,
  start: Int,
  end: Int,
  take items: List<T>,
) -> ignorable Int fails OutOfRange {
  claim succeeds == (0 <= start <= end <= old @size())
  claim if fails range { range == OutOfRange { start, end, size: old @size() } }
  claim if succeeds {
    @is_edit_of(old self, start, end, old items, result)
  } else {
    identical(self, old self)
  }

  check_range(start, end, @size())
  if edit @history is some(history) {
    history.take_out_and_record(edit @array, start, end, items.size)
  }

  @array.replace(start, end, items)
}

// Like `delete`, and hands over the items that were in the range.
//
// A history keeps copies of them, to undo the cut. A buffer from `new_by` can't make copies, so
// there a cut that removes an item forgets every undo and redo step, and if a group is open, no
// part of that group is a step.
pub fn GapBuffer.cut(edit self, start: Int, end: Int) -> Cut<T> fails OutOfRange {
  claim succeeds == (0 <= start <= end <= old @size())
  claim if fails range { range == OutOfRange { start, end, size: old @size() } }
  claim if fails { identical(self, old self) }
  claim if succeeds { identical(result.items, (old self).items()[start..end]) }
  claim if succeeds { @has_replaced(old self, start, end, [], result.moved) }
  claim if succeeds {
    identical(@timeline(), (old self).timeline().after_cut(@items(), start < end, old @can_copy()))
  }

  check_range(start, end, @size())

  // The other edits record first, since the history takes the items that they remove. These go to
  // the caller, so they're taken out first, as one list for the history to copy.
  items = @array.take_out(start, end)
  if edit @history is some(history) { history.record_cut(@array, start, items) }
  Cut { items, moved: @array.delete(start, end) }
}

// All that a single edit does, including to the history.
spec fn GapBuffer.is_edit_of(
  self,
  before: GapBuffer<T>,
  start: Int,
  end: Int,
  added: [T],
  moved: Int,
) -> Bool {
  is_change = start < end or added.size > 0
  @has_replaced(before, start, end, added, moved)
    and identical(@timeline(), before.timeline().after_edit(@items(), is_change))
}

// What a single edit or a cut does to the items, the gap and the counts. It moves the items between
// the gap and its range, and no others unless it resizes the array.
spec fn GapBuffer.has_replaced(
  self,
  before: GapBuffer<T>,
  start: Int,
  end: Int,
  added: [T],
  moved: Int,
) -> Bool {
  gap = before.gap_position()
  0 <= start <= end <= before.items().size
    and identical(@items(), before.items()[..start] + added + before.items()[end..])
    and @shape() == before.shape().after_edit(start, end, added.size)
    and @moved() == before.moved() + moved
    and if @capacity() == before.capacity() { moved == max(0, max(start - gap, gap - end)) }
}

// Makes all of a batch's edits in one sweep. They may be listed in any order, and their positions
// all refer to the list as it is now. Inserts at one position keep their order in the batch, and go
// before the items of a replacement that starts there.
//
// The sweep starts from whichever end moves fewer items, and leaves the gap after the new items of
// the edit that it ends at.
pub fn GapBuffer.apply(edit self, take batch: List<Edit<T>>) -> ignorable Sweep
    fails OutOfRange | Overlap {
  claim succeeds == is_allowed(old batch, old @size())
  claim if fails { identical(self, old self) }
  claim if (old self).check(old batch) fails refusal { fails refusal }
  claim if order_of(old batch, old @size()) returns order {
    identical(@items(), last_to_first((old self).items(), listed_by(order, old batch)))
  }

  claim if succeeds {
    identical(@timeline(), (old self).timeline().after_edit(@items(), has_change(old batch)))
  }

  claim if succeeds { @moved() == old @moved() + result.moved }
  claim if succeeds and order_of(old batch, old @size()) returns order {
    forward = (old self).shape().after_sweep(:forward, listed_by(order, old batch))
    backward = (old self).shape().after_sweep(:backward, listed_by(order, old batch))
    if forward.moved <= backward.moved {
      result.direction == :forward and @shape() == forward
    } else {
      result.direction == :backward and @shape() == backward
    }
  }

  // However many edits there are, the work is a few passes over the items. And a batch whose new
  // items would all fit in the gap never takes more memory.
  claim if succeeds { result.moved <= 3 * old @size() + @size() }
  claim if old @size() + added_by(old batch) < old @capacity() { @capacity() <= old @capacity() }

  if batch.is_empty() { return Sweep { direction: :forward, moved: 0 } }

  survey = sort_and_survey(edit batch, @size())
  proof no_change_keeps_items(@items(), batch)
  plan = plan_sweep(@array, survey, batch)
  moved_before = @moved()
  if edit @history is some(history) {
    history.record(sweep_reversibly(edit @array, plan, batch))
  } else {
    sweep(edit @array, plan, batch)
  }

  Sweep { direction: plan.direction, moved: @moved() - moved_before }
}

// Fails as `apply` would. A refused batch is dropped, so ask first if its items can't be copied.
pub fn GapBuffer.check(self, batch: [Edit<T>]) fails OutOfRange | Overlap {
  claim succeeds == is_allowed(batch, @size())
  claim if fails OutOfRange(range) { range.is_first_in(batch, @size()) }
  claim if fails Overlap(pair) { pair.is_found_in(batch, @size()) }
  claim if order_of(batch, @size()) fails refusal { fails refusal }

  if batch.is_empty() or survey_of(batch, @size()) is not none { return }
  _ = order_of(batch, @size())
}

// Sets how many steps the buffer keeps, to undo and to redo together. A step is an edit or a batch
// that adds or removes an item. The limit starts at 0, and a negative one means 0.
//
// Whenever there are too many, the oldest undo steps are forgotten, and then the redo steps that
// are farthest from the present.
pub fn GapBuffer.set_history_limit(edit self, limit: Int) {
  claim identical(@timeline(), (old self).timeline().with_limit(limit))
  claim @shape() == (old self).shape()

  if limit <= 0 {
    @history = none
  } else if edit @history is some(history) {
    history.set_limit(limit)
  } else {
    @history = History.new(limit)
  }
}

// Makes one step of all the edits and batches until the group is closed. Groups nest, and only the
// outermost matters. `undo`, `redo` and `set_history_limit` first close all that are open.
//
// A group with a cut that can't be undone makes no step at all.
pub fn GapBuffer.open_group(edit self) {
  claim identical(@timeline(), (old self).timeline().after_open_group())
  claim @shape() == (old self).shape()

  if edit @history is some(history) { history.open_group() }
}

// Closes the innermost open group, if there is one.
pub fn GapBuffer.close_group(edit self) {
  claim identical(@timeline(), (old self).timeline().after_close_group())
  claim @shape() == (old self).shape()

  if edit @history is some(history) { history.close_group() }
}

// How many steps can be undone.
pub fn GapBuffer.undo_count(self) -> Size {
  claim result == @timeline().past.size

  @history?.undo_count() else 0
}

// How many steps can be redone. A new step forgets them all.
pub fn GapBuffer.redo_count(self) -> Size {
  claim result == @timeline().future.size

  @history?.redo_count() else 0
}

// Reverses the latest step, and returns how many items that moved, or none if there's no step.
pub fn GapBuffer.undo(edit self) -> ignorable Int? {
  claim identical(@timeline(), (old self).timeline().after_undo())
  claim (result is none) == (old @undo_count() == 0)
  claim if result is some(moved) {
    @moved() == old @moved() + moved
  } else {
    @shape() == (old self).shape()
  }

  claim if (old self).history is some(history) {
    @shape() == (old self).shape().after_step(history.next_undo())
  }

  if edit @history is some(history) { history.undo(edit @array) } else { none }
}

// Makes the latest undone step again, and returns how many items that moved, or none if there's no
// step.
pub fn GapBuffer.redo(edit self) -> ignorable Int? {
  claim identical(@timeline(), (old self).timeline().after_redo())
  claim (result is none) == (old @redo_count() == 0)
  claim if result is some(moved) {
    @moved() == old @moved() + moved
  } else {
    @shape() == (old self).shape()
  }

  claim if (old self).history is some(history) {
    @shape() == (old self).shape().after_step(history.next_redo())
  }

  if edit @history is some(history) { history.redo(edit @array) } else { none }
}
