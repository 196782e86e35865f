// The plain version of the history, on top of the plain buffer. That buffer holds only the items'
// ids, so that a change in place stays with its item. Each step has the whole list from before it
// and from after it.

import gap_buffer { Cut, Sweep }

import ./helpers { Change }
import ./plain_buffer { PlainBuffer }

pub data PlainHistory<T> {
  ids: PlainBuffer<Int>,
  values: List<T>,  // Every item that there has been, by its id.
  limit: Int = 0,
  steps: List<Step> = [],  // From the oldest to the newest. The first `done` can be undone.
  done: Int = 0,
  open_groups: Int = 0,
  group_has_step: Bool = false,
  group_makes_no_step: Bool = false,  // A cut in the group took items that can't be copied.
}

pub data Step { before: List<Int>, after: List<Int>, batches: List<Batch> }
pub data Batch { made: List<Change<Int>>, undone: List<Change<Int>> }

// The ids of all the items that were in the list at any point of the step.
pub fn Step.held(self) -> List<Int> {
  @before + @batches.flat_map(batch => batch.made.flat_map(change => change.items))
}

pub fn PlainHistory.new(take items: List<T>) -> PlainHistory<T> {
  PlainHistory { ids: PlainBuffer.new(List.filled_by(items.size, id => id)), values: items }
}

pub fn PlainHistory.items<T: Owned + Copy>(self) -> List<T> { @ids.items.map(id => @values[id]) }

pub fn PlainHistory.counts(self) -> (Int, Int) { (@done, @steps.size - @done) }

pub fn PlainHistory.set(edit self, at: Int, take item: T) { @values[@ids.items[at]] = item }

pub fn PlainHistory.apply<T: Owned + Copy>(edit self, changes: [Change<T>]) -> Sweep {
  var batch = List<Change<Int>>()
  for change in changes {
    ids = List.filled_by(change.items.size, i => @values.size + i)
    batch.push(Change { start: change.start, end: change.end, items: ids })
    @values.extend(change.items)
  }

  before = copy @ids.items
  sweep = @ids.apply(batch)
  batch.retain(change => change.start < change.end or not change.items.is_empty())
  if batch.is_empty() or @limit == 0 or @group_makes_no_step { return sweep }

  if not @group_has_step {
    @steps.truncate(@done)
    @steps.push(Step { before, after: [], batches: [] })
    @done += 1
    @group_has_step = @open_groups > 0
  }

  edit step = @steps[@done - 1]
  step.after = @ids.items
  step.batches.push(Batch { made: batch, undone: undoing(batch, before) })
  @forget()
  sweep
}

// A cut is a delete, but no step survives one that takes items which can't be copied. If a
// group is open, no part of it is a step.
pub fn PlainHistory.cut<T: Owned + Copy>(
  edit self,
  start: Int,
  end: Int,
  can_copy: Bool,
) -> Cut<T> {
  before = @items()
  moved = @apply([Change { start, end, items: [] }]).moved
  if start < end and not can_copy {
    (@steps, @done) = ([], 0)
    @group_makes_no_step = @open_groups > 0
  }

  Cut { items: before[start..end], moved }
}

// Each edit's new items are replaced by those that it removed.
fn undoing(batch: [Change<Int>], before: [Int]) -> List<Change<Int>> {
  sorted = batch.sorted_by(change => (change.start, change.end))
  List.filled_by(sorted.size, i => {
    Change { start, end, items } = sorted[i]
    at = start + sorted[..i].sum(earlier => earlier.items.size - (earlier.end - earlier.start))
    Change { start: at, end: at + items.size, items: copy before[start..end] }
  })
}

fn PlainHistory.forget(edit self) {
  while @steps.size > @limit and @done > 0 {
    @steps.remove(0)
    @done -= 1
  }

  @steps.truncate(@limit)
}

pub fn PlainHistory.set_limit(edit self, limit: Int) {
  @close_groups()
  @limit = if limit < 0 { 0 } else { limit }
  @forget()
}

pub fn PlainHistory.open_group(edit self) { @open_groups += 1 }

pub fn PlainHistory.close_group(edit self) {
  if @open_groups == 0 { return }
  @open_groups -= 1
  if @open_groups == 0 { (@group_has_step, @group_makes_no_step) = (false, false) }
}

fn PlainHistory.close_groups(edit self) {
  while @open_groups > 0 { @close_group() }
}

pub fn PlainHistory.undo(edit self) -> Int? {
  @close_groups()
  step = try @steps.get(@done - 1)
  @done -= 1
  var moved = 0
  for batch in reverse step.batches { moved += @ids.apply(batch.undone).moved }
  expect @ids.items == step.before
  moved
}

pub fn PlainHistory.redo(edit self) -> Int? {
  @close_groups()
  step = try @steps.get(@done)
  @done += 1
  var moved = 0
  for batch in step.batches { moved += @ids.apply(batch.made).moved }
  expect @ids.items == step.after
  moved
}
