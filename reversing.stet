// Makes a batch in a way that can be taken back.
//
// A batch's reverse is the batch that puts what each edit removed in place of what it added. It's
// listed from left to right too, and holds the removed items themselves.

part proofs/reversing

import ./edits { Edit, added_by, has_change, is_in_order, last_to_first }
import ./gap_array { GapArray }
import ./planning { Plan, survey_of }
import ./shapes { growth_of, peak_growth_of }
import ./stack { newest_of }
import ./sweeping { most_added, most_moved, next_edit_forward, plan_sweep, sweep }
import ./timelines { nearest }

// The batches that take the list to the one before it in its history, or the one after. The last of
// them is made first.
pub type Step<T: Owned> = List<List<Edit<T>>>

// Makes a step, and returns the step that would take it back.
internal fn replay<T: Owned>(edit array: GapArray<T>, take step: Step<T>) -> Step<T> {
  proved require step_fits(step, array.size())
  claim identical(array.items(), items_after((old array).items(), old step))
  claim array.shape() == (old array).shape().after_step(old step)
  claim array.size() == size_after(old array.size(), old step)
  claim step_fits(result, array.size()) and size_after(array.size(), result) == old array.size()
  claim identical(items_after(array.items(), result), (old array).items())

  var reverse_step = Step<T>()
  reverse_step.reserve_exact(step.size)
  while step.pop() is some(batch) {
    invariant step_fits(step, array.size()) and step_fits(reverse_step, array.size())
    invariant size_after(array.size(), step) == size_after(old array.size(), old step)
    invariant size_after(array.size(), reverse_step) == old array.size()
    invariant identical(
      items_after(array.items(), step),
      items_after((old array).items(), old step),
    )
    invariant identical(items_after(array.items(), reverse_step), (old array).items())
    invariant array.shape().after_step(step) == (old array).shape().after_step(old step)
    decreases step.size

    reverse_step.push(replay_batch(edit array, batch))
  }

  reverse_step
}

fn replay_batch<T: Owned>(edit array: GapArray<T>, take batch: List<Edit<T>>) -> List<Edit<T>> {
  proved require not batch.is_empty() and batch_fits(batch, array.size())
  claim identical(array.items(), last_to_first((old array).items(), old batch))
  claim array.shape() == (old array).shape().after_batch(old batch)
  claim array.size() == old array.size() + growth_of(old batch)
  claim not result.is_empty() and takes_back(result, array.items(), (old array).items())

  survey = survey_of(batch, array.size()) else panic("a recorded batch doesn't fit the list")
  prove batch[0].is_change()
  sweep_reversibly(edit array, plan_sweep(array, survey, batch), batch)
}

// Like `sweep`, and returns the batch's reverse. That's empty if no edit adds or removes an item.
internal fn sweep_reversibly<T: Owned>(
  edit array: GapArray<T>,
  plan: Plan,
  take batch: List<Edit<T>>,
) -> List<Edit<T>> {
  // `sweep` checks these too, but only after the items have been taken out.
  require not batch.is_empty()
  require array.moved <= most_moved, plan.peak_growth <= most_added
  proved require plan.peak_growth == peak_growth_of(plan.direction, batch)
  proved require is_in_order(batch, array.size())
  claim identical(array.items(), last_to_first((old array).items(), old batch))
  claim array.shape() == (old array).shape().after_sweep(plan.direction, old batch)
  claim array.moved - old array.moved <= 3 * old array.size() + array.size()
  claim takes_back(result, array.items(), (old array).items())
  claim result.is_empty() != has_change(old batch)

  reverse_batch = take_reverse(edit array, batch)
  sweep(edit array, plan, batch)
  reverse_batch
}

// Takes out the items that the batch is about to remove, so that its sweep only drops blanks.
fn take_reverse<T: Owned>(edit array: GapArray<T>, batch: [Edit<T>]) -> List<Edit<T>> {
  proved require is_in_order(batch, array.size())
  spec original = (old array).items()
  claim array.shape() == (old array).shape()
  claim identical(last_to_first(array.items(), batch), last_to_first(original, batch))
  claim takes_back(result, last_to_first(original, batch), original)
  claim result.is_empty() != has_change(batch)

  var reverse_batch = List<Edit<T>>()
  reverse_batch.reserve_exact(batch.count(change => adds_or_removes(change.extent())))
  var shift = 0  // How far the edits so far will push the later positions.
  spec var reached = 0
  for done, change in batch {
    invariant reached == if done == 0 { 0 } else { batch[done - 1].range().1 }
    invariant 0 <= reached <= original.size and array.shape() == (old array).shape()
    invariant identical(array.items()[reached..], original[reached..])
    invariant identical(last_to_first(array.items(), batch), last_to_first(original, batch))
    invariant shift == growth_of(batch[..done]) and -reached <= shift <= added_by(batch[..done])
    invariant is_in_order(reverse_batch, reached + shift) and added_by(reverse_batch) <= reached
    invariant every earlier in reverse_batch { earlier.is_change() }
    invariant reverse_batch.is_empty() != has_change(batch[..done])
    invariant identical(
      last_to_first(last_to_first(original, batch[..done]), reverse_batch),
      original,
    )

    proof next_edit_reversed(original, batch, done)
    prove added_by(batch[..done]) <= added_by(batch)
    (start, end, added) = change.extent()
    if adds_or_removes((start, end, added)) {
      spec untaken = array.items()
      undoing = take_reverse_edit(edit array, start, end, added, shift)
      proof ignores_removed(untaken, array.items(), batch, done)
      prove identical(undoing.items(), original[start..end])
      reverse_batch.push(undoing)
    }

    shift += added - (end - start)
    spec reached = end
  }

  proof size_after_batch(original, batch)
  proof size_after_batch(last_to_first(original, batch), reverse_batch)
  reverse_batch
}

// The same, for a single edit that's about to put `added` items in place of a range. That edit has
// no batch to pass to `take_reverse`, and making one would slow down each keystroke.
pub fn take_reverse_of_one<T: Owned>(
  edit array: GapArray<T>,
  start: Size,
  end: Size,
  added: Size,
) -> List<Edit<T>> {
  require start <= end <= array.size()
  claim array.is_same_outside(old array, start, end)
  claim result.is_empty() == (start == end and added == 0)
  claim batch_fits(result, array.size() + added - (end - start))
  claim growth_of(result) == end - start - added
  claim every after: [T] {
    if is_replacement((old array).items(), after, start, end, added) {
      identical(last_to_first(after, result), (old array).items())
    }
  }

  if not adds_or_removes((start, end, added)) { return [] }
  [take_reverse_edit(edit array, start, end, added, shift: 0)]
}

// Takes out the range that `added` items are about to replace, and returns the edit that would put
// it back. The edits to its left will have pushed it along by `shift`.
inline fn take_reverse_edit<T: Owned>(
  edit array: GapArray<T>,
  start: Size,
  end: Size,
  added: Size,
  shift: Int,
) -> Edit<T> {
  :replace(start + shift, start + shift + added, array.take_out(start, end))
}

fn adds_or_removes(extent: (Int, Int, Size)) -> Bool {
  (start, end, added) = extent
  start < end or added > 0
}

// The claims are written in terms of these definitions, which are never compiled.

// The lists only differ in that `after` has `added` items in place of the range.
pub spec fn is_replacement<T: Owned>(
  before: [T],
  after: [T],
  start: Int,
  end: Int,
  added: Int,
) -> Bool {
  0 <= start <= end <= before.size
    and start <= start + added <= after.size
    and identical(after[..start], before[..start])
    and identical(after[start + added..], before[end..])
}

// The batch can be swept over a list of `size` items, and each of its edits adds or removes one.
pub spec fn batch_fits<T: Owned>(batch: [Edit<T>], size: Int) -> Bool {
  is_in_order(batch, size)
    and added_by(batch) <= most_added
    and every change in batch { change.is_change() }
}

pub spec fn takes_back<T: Owned>(batch: [Edit<T>], after: [T], before: [T]) -> Bool {
  batch_fits(batch, after.size)
    and after.size + growth_of(batch) == before.size
    and identical(last_to_first(after, batch), before)
}

pub spec fn step_fits<T: Owned>(step: [List<Edit<T>>], size: Int) -> Bool {
  decreases step.size

  batch = step.last() else return true
  batch.size > 0
    and batch_fits(batch, size)
    and step_fits(step[..step.size - 1], size + growth_of(batch))
}

// The steps can be taken one after another, starting with the last.
pub spec fn steps_fit<T: Owned>(steps: [Step<T>], size: Int) -> Bool {
  decreases steps.size

  step = steps.last() else return true
  step_fits(step, size) and steps_fit(steps[..steps.size - 1], size_after(size, step))
}

pub spec fn size_after<T: Owned>(size: Int, step: [List<Edit<T>>]) -> Int {
  decreases step.size

  batch = step.last() else return size
  size_after(size + growth_of(batch), step[..step.size - 1])
}

pub spec fn items_after<T: Owned>(items: [T], step: [List<Edit<T>>]) -> [T] {
  decreases step.size

  batch = step.last() else return items
  items_after(last_to_first(items, batch), step[..step.size - 1])
}

// The lists that the steps lead to. Like the steps, they're listed from the farthest to the
// nearest.
pub spec fn lists_along<T: Owned>(items: [T], steps: [Step<T>]) -> List<List<T>> {
  decreases steps.size
  claim result.size == steps.size

  step = steps.last() else return []
  lists_along(items_after(items, step), steps[..steps.size - 1]) + [items_after(items, step)]
}
