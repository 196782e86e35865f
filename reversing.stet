// Makes a batch in a way that can be taken back.
//
// A batch's reverse is the batch that puts what each edit removed in place of what it added. It's
// listed from left to right too, and holds the removed items themselves.

import ./edits { Edit, is_in_order }
import ./gap_array { GapArray }
import ./planning { Plan, cheaper_plan, survey_of }
import ./shapes { peak_growth_of }
import ./sweeping { layout_of, most_added, most_moved, sweep }

// The batches that take the list to the one before it in its history, or the one after. The last of
// them is made first.
pub type Step<T: Owned> = List<List<Edit<T>>>

// Makes a step, and returns the step that would take it back.
internal fn replay<T: Owned>(edit array: GapArray<T>, take step: Step<T>) -> Step<T> {
  var reverse_step = Step<T>()
  reverse_step.reserve_exact(step.size)
  while step.pop() is some(batch) { reverse_step.push(replay_batch(edit array, batch)) }
  reverse_step
}

fn replay_batch<T: Owned>(edit array: GapArray<T>, take batch: List<Edit<T>>) -> List<Edit<T>> {
  survey = survey_of(batch, array.size()) else panic("a recorded batch doesn't fit the list")
  sweep_reversibly(edit array, cheaper_plan(layout_of(array), survey), batch)
}

// Like `sweep`, and returns the batch's reverse. That's empty if no edit adds or removes an item.
internal fn sweep_reversibly<T: Owned>(
  edit array: GapArray<T>,
  plan: Plan,
  take batch: List<Edit<T>>,
) -> List<Edit<T>> {
  // `sweep` checks these too, but only after the items have been taken out.
  require not batch.is_empty()
  require array.moved <= most_moved, plan.peak_growth <= most_added
  proved require plan.peak_growth == peak_growth_of(plan.direction, batch)
  proved require is_in_order(batch, array.size())

  reverse_batch = take_reverse(edit array, batch)
  _ = sweep(edit array, plan, batch)
  reverse_batch
}

// Takes out the items that the batch is about to remove, so that its sweep only drops blanks.
fn take_reverse<T: Owned>(edit array: GapArray<T>, batch: [Edit<T>]) -> List<Edit<T>> {
  var reverse_batch = List<Edit<T>>()
  reverse_batch.reserve_exact(batch.count(change => adds_or_removes(change.extent())))
  var shift = 0  // How far the edits so far will push the later positions.
  for change in batch {
    (start, end, added) = change.extent()
    if adds_or_removes((start, end, added)) {
      removed = array.take_out(start, end)
      reverse_batch.push(:replace(start + shift, start + shift + added, removed))
    }

    shift += added - (end - start)
  }

  reverse_batch
}

// The same, for a single edit that's about to put `added` items in place of a range.
pub fn take_reverse_of_one<T: Owned>(
  edit array: GapArray<T>,
  start: Size,
  end: Size,
  added: Size,
) -> List<Edit<T>> {
  require start <= end <= array.size()

  if not adds_or_removes((start, end, added)) { return [] }
  [:replace(start, start + added, array.take_out(start, end))]
}

fn adds_or_removes(extent: (Int, Int, Size)) -> Bool {
  (start, end, added) = extent
  start < end or added > 0
}
