// The steps that can be undone and redone, and which of them are forgotten.

import hint

import ./edits { Edit }
import ./gap_array { GapArray }
import ./reversing { Step, replay, take_reverse_of_one }
import ./stack { Stack }

pub type Limit = Int where it > 0

// Each step is kept as what would take it, and the one that's nearest the present is last.
pub type History<T: Owned> {
  limit: Limit,
  undos: Stack<Step<T>> = Stack.new(),
  redos: Stack<Step<T>> = Stack.new(),
  open_groups: Int = 0,
  has_open_step: Bool = false,  // The open groups have made a change, which began the latest step.
}

pub fn History.new(limit: Limit) -> History<T> { History { limit } }

pub fn History.undo_count(self) -> Size { @undos.size() }

pub fn History.redo_count(self) -> Size { @redos.size() }

pub fn History.set_limit(edit self, limit: Limit) {
  @close_all_groups()
  @limit = limit
  @forget_extra_steps()
}

pub fn History.open_group(edit self) { @open_groups += 1 }

pub fn History.close_group(edit self) {
  if @open_groups > 1 { @open_groups -= 1 } else { @close_all_groups() }
}

fn History.close_all_groups(edit self) { (@open_groups, @has_open_step) = (0, false) }

// Records a change, given the batch that would take it back.
pub fn History.record(edit self, take reverse_batch: List<Edit<T>>) {
  if reverse_batch.is_empty() { return }
  if @has_open_step {
    edit step = @undos.newest() else panic("an open step was forgotten")
    step.push(reverse_batch)
    return
  }

  @redos = Stack.new()
  @undos.push([reverse_batch])
  @has_open_step = @open_groups > 0
  @forget_extra_steps()
}

// Records a single edit that's about to put `added` items in place of a range.
pub fn History.record_edit(
  edit self,
  edit array: GapArray<T>,
  start: Size,
  end: Size,
  added: Size,
) {
  require start <= end <= array.size()

  hint.no_inline()  // Its callers are inline, and have to stay small for buffers with no history.
  @record(take_reverse_of_one(edit array, start, end, added))
}

fn History.forget_extra_steps(edit self) {
  while @undos.size() + @redos.size() > @limit {
    if @undos.size() > 0 { @undos.drop_oldest() } else { @redos.drop_oldest() }
  }
}

// These return how many items moved, or none if there's no step to take.
internal fn History.undo(edit self, edit array: GapArray<T>) -> Int? {
  @close_all_groups()
  take_step(edit @undos, edit @redos, edit array)
}

internal fn History.redo(edit self, edit array: GapArray<T>) -> Int? {
  @close_all_groups()
  take_step(edit @redos, edit @undos, edit array)
}

// Takes the nearest step on one side of the present, and leaves its reverse on the other.
fn take_step<T: Owned>(
  edit from: Stack<Step<T>>,
  edit to: Stack<Step<T>>,
  edit array: GapArray<T>,
) -> Int? {
  step = try from.pop()
  moved_before = array.moved
  to.push(replay(edit array, step))
  array.moved - moved_before
}
