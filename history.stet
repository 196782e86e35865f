// The steps that can be undone and redone, and which of them are forgotten.

import ./edits { Edit, last_to_first }
import ./gap_array { GapArray }
import ./reversing {
  Step, batch_fits, is_replacement, lists_along, nearest_lists_stay, nearest_steps_fit, replay,
  steps_fit, take_reverse_of_one,
}
import ./shapes { growth_of }
import ./stack { Stack, newest_of }
import ./timelines { Timeline, nearest }

pub type Limit = Int where it > 0

// What the open groups have made so far. It's `unchanged` while none is open.
type Group =
  | unchanged
  | has_step       // Their first change began the latest step, and the others join it.
  | makes_no_step  // A cut in them can't be undone, so none of their changes can be.

// Each step is kept as what would take it, and the one that's nearest the present is last.
pub type History<T: Owned> {
  limit: Limit,
  undos: Stack<Step<T>> = Stack.new(),
  redos: Stack<Step<T>> = Stack.new(),
  open_groups: Int = 0,
  group: Group = :unchanged,
}
  claim @undos.size() + @redos.size() <= @limit
  claim if @group != :unchanged { @open_groups > 0 and @redos.size() == 0 }
  claim if @group == :has_step { @undos.size() > 0 }
  claim if @group == :makes_no_step { @undos.size() == 0 }

// Every step can be taken in its turn, starting from a list of `size` items.
pub spec fn History.fits(self, size: Int) -> Bool {
  steps_fit(@undos.items(), size) and steps_fit(@redos.items(), size)
}

// The lists that undo and redo would lead to from this one.
pub spec fn History.timeline(self, present: [T]) -> Timeline<T> {
  Timeline {
    past: lists_along(present, @undos.items()),
    present,
    future: lists_along(present, @redos.items()),
    limit: @limit,
    open_groups: @open_groups,
    group_has_step: @group == :has_step,
    group_makes_no_step: @group == :makes_no_step,
  }
}

pub spec fn History.next_undo(self) -> [List<Edit<T>>] { @undos.items().last() else [] }

pub spec fn History.next_redo(self) -> [List<Edit<T>>] { @redos.items().last() else [] }

pub fn History.new(limit: Limit) -> History<T> { History { limit } }

pub fn History.undo_count(self) -> Size { @undos.size() }

pub fn History.redo_count(self) -> Size { @redos.size() }

pub fn History.set_limit(edit self, limit: Limit) {
  claim every size: Int {
    if (old self).fits(size) { @fits(size) }
  }

  claim every items: [T] {
    identical(@timeline(items), (old self).timeline(items).with_limit(limit))
  }

  @close_all_groups()
  forget_extra_steps(edit @undos, edit @redos, limit)
  @limit = limit
}

pub fn History.open_group(edit self) { @open_groups += 1 }

pub fn History.close_group(edit self) {
  if @open_groups > 1 { @open_groups -= 1 } else { @close_all_groups() }
}

fn History.close_all_groups(edit self) { (@open_groups, @group) = (0, :unchanged) }

// Records a change, given the batch that would take it back. In a group that makes no step, this
// just drops the batch, and so the items that the change removes.
pub fn History.record(edit self, take reverse_batch: List<Edit<T>>) {
  claim every size: Int {
    if batch_fits(old reverse_batch, size)
        and (old self).fits(size + growth_of(old reverse_batch)) {
      @fits(size)
    }
  }

  claim every before: [T] {
    every after: [T] {
      if identical(last_to_first(after, old reverse_batch), before) {
        identical(
          @timeline(after),
          (old self).timeline(before).after_edit(after, old reverse_batch.size > 0),
        )
      }
    }
  }

  if reverse_batch.is_empty() or @group == :makes_no_step { return }
  if @group == :has_step {
    edit step = @undos.newest() else panic("an open step was forgotten")
    step.push(reverse_batch)
    return
  }

  @redos = Stack.new()
  @undos.push([reverse_batch])
  if @open_groups > 0 { @group = :has_step }
  forget_extra_steps(edit @undos, edit @redos, @limit)
}

// Records a single edit that's about to put `added` items in place of a range. That takes the
// range's items out of the array, and leaves blanks for the edit to remove.
pub fn History.take_out_and_record(
  edit self,
  edit array: GapArray<T>,
  start: Size,
  end: Size,
  added: Size,
) {
  require start <= end <= array.size()
  claim array.is_same_outside(old array, start, end)
  claim if (old self).fits(array.size()) { @fits(array.size() + added - (end - start)) }
  claim every after: [T] {
    before = (old array).items()
    if is_replacement(before, after, start, end, added) {
      identical(
        @timeline(after),
        (old self).timeline(before).after_edit(after, start < end or added > 0),
      )
    }
  }

  @record(take_reverse_of_one(edit array, start, end, added))
}

// Records a cut of these items, which go to the caller.
pub fn History.record_cut(edit self, array: GapArray<T>, start: Size, items: [T]) {
  claim every size: Int {
    if start <= size and (old self).fits(size + items.size) { @fits(size) }
  }

  claim every before: [T] {
    every after: [T] {
      if start <= after.size and identical(before, after[..start] + items + after[start..]) {
        identical(
          @timeline(after),
          (old self).timeline(before).after_cut(after, items.size > 0, array.can_copy()),
        )
      }
    }
  }

  if items.is_empty() { return }
  if array.duplicate(items) is some(copies) {
    @record([:insert(start, copies)])
  } else {
    // No step could give back its list without them, and the rest of a group isn't a whole step.
    self = History { limit: @limit, open_groups: @open_groups }
    if @open_groups > 0 { @group = :makes_no_step }
  }
}

fn forget_extra_steps<T: Owned>(
  edit undos: Stack<Step<T>>,
  edit redos: Stack<Step<T>>,
  limit: Limit,
) {
  claim identical(redos.items(), newest_of((old redos).items(), limit))
  claim identical(undos.items(), newest_of((old undos).items(), limit - redos.size()))
  claim every size: Int {
    if steps_fit((old undos).items(), size) and steps_fit((old redos).items(), size) {
      steps_fit(undos.items(), size) and steps_fit(redos.items(), size)
    }
  } by {
    nearest_steps_fit((old redos).items(), limit, size)
    nearest_steps_fit((old undos).items(), limit - redos.size(), size)
  }

  claim every items: [T] {
    identical(
      lists_along(items, redos.items()),
      nearest(lists_along(items, (old redos).items()), limit),
    )
      and identical(
        lists_along(items, undos.items()),
        nearest(lists_along(items, (old undos).items()), limit - redos.size()),
      )
  } by {
    nearest_lists_stay((old redos).items(), limit, items)

    // The same goes for the undo steps, in the room that's left.
    nearest_lists_stay((old undos).items(), limit - redos.size(), items)
  }

  redos.keep_newest(limit)
  undos.keep_newest(limit - redos.size())
}

// These return how many items moved, or none if there's no step to take.
internal fn History.undo(edit self, edit array: GapArray<T>) -> Int? {
  proved require @fits(array.size())
  claim @fits(array.size())
  claim identical(@timeline(array.items()), (old self).timeline((old array).items()).after_undo())

  @close_all_groups()
  take_step(edit @undos, edit @redos, edit array)
}

internal fn History.redo(edit self, edit array: GapArray<T>) -> Int? {
  proved require @fits(array.size())
  claim @fits(array.size())
  claim identical(@timeline(array.items()), (old self).timeline((old array).items()).after_redo())

  @close_all_groups()
  take_step(edit @redos, edit @undos, edit array)
}

// Takes the nearest step on one side of the present, and leaves its reverse on the other.
fn take_step<T: Owned>(
  edit from: Stack<Step<T>>,
  edit to: Stack<Step<T>>,
  edit array: GapArray<T>,
) -> Int? {
  proved require steps_fit(from.items(), array.size()) and steps_fit(to.items(), array.size())
  claim steps_fit(from.items(), array.size()) and steps_fit(to.items(), array.size())

  step = try from.pop()
  moved_before = array.moved
  to.push(replay(edit array, step))
  array.moved - moved_before
}
