// Carries out a batch's plan on the array.
//
// The edits are listed from left to right. Each is used up as it's made, so that a large batch is
// read only once.

import ./edits { Edit, is_in_order, last_to_first }
import ./gap_array { GapArray }
import ./planning { Direction, Layout, Plan, growth_of, resize_cost, travel_of }

pub fn layout_of<T: Owned>(array: GapArray<T>) -> Layout {
  Layout { size: array.size(), gap_position: array.gap_start, gap_size: array.gap_size() }
}

// Moves the batch's items into the array, and returns how many of the array's items moved.
pub fn sweep<T: Owned>(edit array: GapArray<T>, plan: Plan, take batch: List<Edit<T>>) -> Int {
  require not batch.is_empty()
  proved require is_in_order(batch, array.size())
  tested claim identical(array.items(), last_to_first((old array).items(), old batch))
  tested claim result == array.moved - old array.moved
  tested claim result
    == travel_of(plan.direction, old array.gap_start, old batch)
      + resize_cost(layout_of(old array), plan.peak_growth, growth_of(old batch))
  tested claim array.gap_start == parked_at(plan.direction, old batch)

  moved_before = array.moved
  array.make_room(plan.peak_growth)
  match plan.direction {
    :forward => sweep_forward(edit array, batch)
    :backward => sweep_backward(edit array, batch)
  }

  array.release_room()
  array.moved - moved_before
}

// A sweep leaves the gap after the new items of the edit that it ends at.
spec fn parked_at<T: Owned>(direction: Direction, edits: [Edit<T>]) -> Int {
  if edits.is_empty() { return 0 }
  match direction {
    :forward => edits[edits.size - 1].range().1 + growth_of(edits)
    :backward => edits[0].range().0 + edits[0].items().size
  }
}

fn sweep_forward<T: Owned>(edit array: GapArray<T>, take batch: List<Edit<T>>) {
  var bin = Bin<T> {}
  var shift = 0  // How far the edits so far have pushed the later positions.
  for edit change in batch {
    (start, end, items) = replace(edit change, :delete(0, 0)).into_parts()
    array.remove(start + shift, end + shift, (take item) => bin.add(item))
    shift += items.size - (end - start)
    array.put_before_gap(items)
  }
}

// New items go behind the gap, so that it never has to pass them. The leftmost edit's go before it,
// where a single edit would have left them.
fn sweep_backward<T: Owned>(edit array: GapArray<T>, take batch: List<Edit<T>>) {
  var bin = Bin<T> {}
  while batch.pop() is some(change) {
    (start, end, items) = change.into_parts()
    array.remove(start, end, (take item) => bin.add(item))
    if batch.is_empty() { array.put_before_gap(items) } else { array.put_after_gap(items) }
  }
}

// Holds removed items, so that they can be dropped several at a time. Freeing an old item's memory
// usually misses the cache. Misses in a row overlap, but each one in mid-sweep would hold up all of
// the swaps behind it.
type Bin<T: Owned> { items: List<T> = [] }

const bin_size = 64

inline fn Bin.add(edit self, take item: T) {
  if @items.size % bin_size == 0 {
    @items.clear()
    @items.reserve_exact(bin_size)
  }

  @items.push(item)
}
