// Chooses a batch's plan for the array, and carries it out.
//
// The edits are listed from left to right. Each is used up as it's made, while its items are
// still in the cache.

part proofs/sweeping

import ./edits { Edit, is_in_order, last_to_first }
import ./gap_array { GapArray }
import ./planning { Direction, Layout, Plan, Survey, cheaper_plan, plan_counts_every_move }
import ./shapes { growth_of, parked_at, peak_growth_of, travel_of }

// Within these limits, no count can overflow partway through a sweep. No machine has room for this
// many new items, and this many moves would take decades.
pub const most_added = 1 << 48
pub const most_moved = 9_000_000_000_000_000_000

pub fn layout_of<T: Owned>(array: GapArray<T>) -> Layout {
  Layout { size: array.size(), gap_position: array.gap_start, gap_size: array.gap_size() }
}

// Plans to sweep the batch that was surveyed from whichever end moves fewer items. It's inline for
// the same reason as `cheaper_plan`.
internal inline fn plan_sweep<T: Owned>(
  array: GapArray<T>,
  survey: Survey,
  batch: [Edit<T>],
) -> Plan {
  proved require survey.describes(batch) and is_in_order(batch, array.size())
  spec forward = array.shape().after_sweep(:forward, batch)
  spec backward = array.shape().after_sweep(:backward, batch)
  claim (result.direction == :forward) == (forward.moved <= backward.moved)
  claim result.peak_growth == peak_growth_of(result.direction, batch)

  // The forward plan's cost is just what its sweep would move.
  proof plan_counts_every_move(:forward, layout_of(array), survey, array.shape(), batch)

  // So is the backward plan's, and so the cheaper plan is the one that moves fewer items.
  proof plan_counts_every_move(:backward, layout_of(array), survey, array.shape(), batch)
  cheaper_plan(layout_of(array), survey)
}

// Moves the batch's items into the array.
internal fn sweep<T: Owned>(edit array: GapArray<T>, plan: Plan, take batch: List<Edit<T>>) {
  require not batch.is_empty()
  require array.moved <= most_moved, plan.peak_growth <= most_added
  proved require plan.peak_growth == peak_growth_of(plan.direction, batch)
  proved require is_in_order(batch, array.size())
  claim identical(array.items(), last_to_first((old array).items(), old batch))
  claim array.moved - old array.moved <= 3 * old array.size() + array.size()
  claim array.shape() == (old array).shape().after_sweep(plan.direction, old batch)

  array.make_room(plan.peak_growth)
  match plan.direction {
    :forward => sweep_forward(edit array, batch)
    :backward => sweep_backward(edit array, batch)
  }

  array.release_room()
}

fn sweep_forward<T: Owned>(edit array: GapArray<T>, take batch: List<Edit<T>>) {
  proved require peak_growth_of(:forward, batch) < array.gap_size()
  proved require array.moved + 2 * array.size() <= Int.max_value()
  proved require is_in_order(batch, array.size())
  claim identical(array.items(), last_to_first((old array).items(), old batch))
  claim array.capacity() == old array.capacity()
    and array.size() == old array.size() + growth_of(old batch)
  claim array.moved == old array.moved + travel_of(:forward, old array.gap_start, old batch)
  claim array.moved <= old array.moved + 2 * old array.size()
  claim if old batch.size > 0 { array.gap_start == parked_at(:forward, old batch) }

  spec (original, edits) = (array.items(), batch)
  var bin = Bin<T> {}
  var shift = 0  // How far the edits so far have pushed the later positions.
  for done in 0..batch.size {
    // The array holds what the edits so far would give if they were made from last to first.
    invariant identical(array.items(), last_to_first(original, edits[..done]))
    invariant array.size() == original.size + shift and shift == growth_of(edits[..done])
    invariant array.moved
      == old array.moved + travel_of(:forward, old array.gap_start, edits[..done])
    invariant array.gap_start
      == if done == 0 { old array.gap_start } else { edits[done - 1].range().1 + shift }
    invariant array.moved <= old array.moved + 2 * old array.size()

    proof next_edit_forward(original, edits, done)
    (start, end, items) = replace(edit batch[done], :delete(0, 0)).into_parts()
    prove 0 <= start + shift <= end + shift <= array.size()
    array.remove(start + shift, end + shift, (take item) => bin.add(item))
    shift += items.size - (end - start)
    prove shift == growth_of(edits[..done + 1])
    proof within_forward_peak(edits, done + 1)
    prove items.size < array.gap_size()
    array.put_before_gap(items)
  }
}

// New items go behind the gap, so that it never has to pass them. The leftmost edit's go before it,
// where a single edit would have left them.
fn sweep_backward<T: Owned>(edit array: GapArray<T>, take batch: List<Edit<T>>) {
  proved require peak_growth_of(:backward, batch) < array.gap_size()
  proved require array.moved + 2 * array.size() <= Int.max_value()
  proved require is_in_order(batch, array.size())
  claim identical(array.items(), last_to_first((old array).items(), old batch))
  claim array.capacity() == old array.capacity()
    and array.size() == old array.size() + growth_of(old batch)
  claim array.moved == old array.moved + travel_of(:backward, old array.gap_start, old batch)
  claim array.moved <= old array.moved + 2 * old array.size()
  claim if old batch.size > 0 { array.gap_start == parked_at(:backward, old batch) }

  spec (original, edits) = (array.items(), batch)
  var bin = Bin<T> {}
  while batch.pop() is some(change) {
    invariant batch.size <= edits.size and identical(batch, edits[..batch.size])
    invariant identical(
      last_to_first(array.items(), edits[..batch.size]),
      last_to_first(original, edits),
    )
    invariant array.size() == original.size + growth_of(edits[batch.size..])
    invariant array.capacity() == old array.capacity()
    invariant array.moved
      == old array.moved + travel_of(:backward, old array.gap_start, edits[batch.size..])
    invariant array.gap_start
      == if batch.size == edits.size {
        old array.gap_start
      } else {
        edits[batch.size].range().0 + if batch.is_empty() { edits[0].items().size } else { 0 }
      }

    invariant array.moved <= old array.moved + 2 * old array.size()

    (start, end, items) = change.into_parts()
    prove 0 <= start <= end <= array.size()
    array.remove(start, end, (take item) => bin.add(item))
    proof within_backward_peak(edits, batch.size)
    prove items.size < array.gap_size()
    if batch.is_empty() { array.put_before_gap(items) } else { array.put_after_gap(items) }
  }
}

// Holds removed items, so that they can be dropped several at a time. Freeing an old item's memory
// usually misses the cache. Misses in a row overlap, but each one in mid-sweep would hold up all of
// the swaps behind it.
type Bin<T: Owned> { items: List<T> = [] }

const bin_size = 64

inline fn Bin.add(edit self, take item: T) {
  if @items.size % bin_size == 0 {
    @items.clear()
    @items.reserve_exact(bin_size)
  }

  @items.push(item)
}
