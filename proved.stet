// Proves what can't be claimed on the package's own functions, for buffers of Ints, which all three
// constructors can make. The first half is about hangs and panics. The second is about what several
// calls do together: undo and redo, cuts, groups and changes in place.

import ./edits { Edit, added_by, has_change }
import ./gap_buffer { GapBuffer }

// The first half: every call ends, and doesn't panic. That depends on a caller's `make_blank` and
// on its items' cleanups, so it isn't claimed of the generic functions.

// Beyond these limits, a count could overflow. They aren't taken from sweeping.stet, so that
// lowering one there fails the proof.
const most_added = 1 << 48
const most_moved = 9_000_000_000_000_000_000

pub type Constructor = new | new_plain | new_by

pub fn make(constructor: Constructor, take items: List<Int>, blank: Int) -> GapBuffer<Int> {
  claim never panics
  claim terminates

  match constructor {
    :new => GapBuffer.new(items, blank)
    :new_plain => GapBuffer.new_plain(items, blank)
    :new_by => GapBuffer.new_by(items, zero)
  }
}

fn zero() -> Int { 0 }

pub fn read_every_way(take buffer: GapBuffer<Int>, start: Int, end: Int) {
  claim never panics
  claim terminates

  _ = (buffer.size(), buffer.capacity(), buffer.gap_position(), buffer.moved())
  _ = (buffer.undo_count(), buffer.redo_count())
  _ = buffer.get(start)
  _ = buffer.slices(start, end) catch _ {}
  _ = buffer.list()
  _ = buffer.into_list()
}

pub type SingleEdit =
  | insert(Int, Int)
  | insert_all(Int, List<Int>)
  | delete(Int, Int)
  | replace(Int, Int, List<Int>)

pub fn edit_once(edit buffer: GapBuffer<Int>, take change: SingleEdit) {
  require buffer.moved() <= most_moved
  claim never panics
  claim terminates

  match take change {
    :insert(at, item) => buffer.insert(at, item)
    :insert_all(at, items) => buffer.insert_all(at, items)
    :delete(start, end) => buffer.delete(start, end)
    :replace(start, end, items) => buffer.replace(start, end, items)
  }
}

pub fn cut_once(edit buffer: GapBuffer<Int>, start: Int, end: Int) {
  require buffer.moved() <= most_moved
  claim never panics
  claim terminates

  _ = buffer.cut(start, end)
}

pub fn check_batch(buffer: GapBuffer<Int>, batch: [Edit<Int>]) {
  proved require added_by(batch) <= most_added
  claim never panics
  claim terminates

  buffer.check(batch)
}

pub fn apply_batch(edit buffer: GapBuffer<Int>, take batch: List<Edit<Int>>) {
  proved require added_by(batch) <= most_added
  require buffer.moved() <= most_moved
  claim never panics
  claim terminates

  buffer.apply(batch)
}

pub fn close_and_limit(edit buffer: GapBuffer<Int>, limit: Int) {
  claim never panics
  claim terminates

  buffer.close_group()
  buffer.set_history_limit(limit)
}

// These could overflow a count, after 2^63 groups were opened or 9 × 10^18 items had moved.
pub fn open_undo_and_redo(edit buffer: GapBuffer<Int>) {
  claim terminates

  buffer.open_group()
  buffer.undo()
  buffer.redo()
}

// The second half: what several calls do together.

// Whatever the history held, a batch can be undone and redone. This says so without timelines.stet,
// so a slip there can't change what it means.
pub fn undo_and_redo(
  edit buffer: GapBuffer<Int>,
  limit: Int,
  take batch: List<Edit<Int>>,
) -> ProofOnly<Bool> {
  require limit > 0
  claim if succeeds and has_change(old batch) { result }

  spec before = buffer.items()
  buffer.set_history_limit(limit)
  buffer.apply(batch)
  spec after = buffer.items()
  buffer.undo()
  spec undone = buffer.items()
  buffer.redo()
  proof_only(undone == before and buffer.items() == after)
}

// A cut loses and repeats nothing, so pasting its items back gives the list that there was.
pub fn cut_and_paste_back(edit buffer: GapBuffer<Int>, start: Int, end: Int) {
  require 0 <= start <= end <= buffer.size()
  claim succeeds and buffer.items() == (old buffer).items()

  buffer.insert_all(start, buffer.cut(start, end).items)
}

// Undo never gives a wrong list after a cut. If the buffer can copy, it takes the cut back, and
// otherwise it has no step to take. This too says so without timelines.stet.
pub fn cut_and_undo(edit buffer: GapBuffer<Int>, limit: Int, start: Int, end: Int) -> Bool {
  require limit > 0, 0 <= start < end <= buffer.size()
  spec before = (old buffer).items()
  claim succeeds and result == old buffer.can_copy()
  claim if succeeds {
    buffer.items() == if result { before } else { before[..start] + before[end..] }
  }

  buffer.set_history_limit(limit)
  _ = buffer.cut(start, end)
  buffer.undo() is not none
}

pub type GroupedCall =
  | single(SingleEdit)
  | cut(Int, Int)
  | apply(List<Edit<Int>>)
  | open_group
  | close_group

// Whatever is done in a group, undo and redo take all of it or none of it, and they take all of it
// if the buffer can copy. The claim doesn't use timelines.stet, though the invariants do.
pub fn group_undo_and_redo(
  edit buffer: GapBuffer<Int>,
  limit: Int,
  take calls: List<GroupedCall>,
) -> ProofOnly<Bool> {
  require limit > 0
  claim result

  spec before = buffer.items()
  spec var has_differed = false
  buffer.set_history_limit(limit)
  buffer.open_group()
  var inner_groups = 0
  for call in take calls {
    invariant buffer.can_copy() == old buffer.can_copy() and buffer.timeline().limit == limit
    invariant inner_groups >= 0 and buffer.timeline().open_groups == 1 + inner_groups
    invariant has_differed or buffer.items() == before

    // The group has a step that leads back to its start, or hasn't begun one, or never will.
    invariant if buffer.timeline().group_has_step {
      buffer.timeline().past.last() is some(list) and list == before
    } else if buffer.timeline().group_makes_no_step {
      not buffer.can_copy()
    } else {
      not has_differed
    }

    match take call {
      :single(change) => edit_once(edit buffer, change) catch _ {}
      :cut(start, end) => cut_once(edit buffer, start, end) catch _ {}
      :apply(batch) => _ = buffer.apply(batch) catch _ {}
      :open_group => {
        buffer.open_group()
        inner_groups += 1
      }
      :close_group => if inner_groups > 0 {
        buffer.close_group()
        inner_groups -= 1
      }
    }

    spec has_differed = has_differed or buffer.items() != before
  }

  buffer.close_group()
  spec after = buffer.items()
  is_undone = buffer.undo() is not none
  spec undone = buffer.items()
  buffer.redo()
  proof_only(
    if has_differed {
      buffer.items() == after
        and if is_undone { undone == before } else { undone == after and not buffer.can_copy() }
    } else {
      true
    }
  )
}

// `get` lends out the item itself, so it can't have this claim of its own.
pub fn change_in_place(edit buffer: GapBuffer<Int>, at: Int, new_item: Int) {
  spec before = (old buffer).items()
  claim buffer.items()
    == if 0 <= at < before.size { before.with_item_at(at, new_item) } else { before }
  claim buffer.gap_position() == old buffer.gap_position() and buffer.moved() == old buffer.moved()
  claim buffer.undo_count() == old buffer.undo_count()
  claim buffer.redo_count() == old buffer.redo_count()
  claim buffer.can_copy() == old buffer.can_copy()

  if edit buffer.get(at) is some(item) { item = new_item }
}
