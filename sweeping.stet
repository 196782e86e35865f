// Carries out a batch's plan on the array.
//
// The spans are the batch's, from left to right, and there's at least one.

part proofs/sweeping

import ./edits { Edit, Span, added_by, are_apart, is_order_of, last_to_first }
import ./gap_array { GapArray }
import ./planning { Layout, Plan, growth_of, resize_cost, travel_of }

pub fn layout_of<T: Owned>(array: GapArray<T>) -> Layout {
  Layout { size: array.size(), gap_position: array.gap_start, gap_size: array.gap_size() }
}

// Moves the batch's items into the array, and returns how many of the array's items moved.
pub fn sweep<T: Owned>(
  edit array: GapArray<T>,
  plan: Plan,
  spans: [Span],
  edit batch: [Edit<T>],
) -> Int {
  require not spans.is_empty()
  proved require is_order_of(spans, batch) and are_apart(spans, array.size())
  claim identical(array.items(), last_to_first((old array).items(), spans, added_by(old batch)))
  claim result == array.moved - old array.moved
  claim result
    == travel_of(plan.direction, old array.gap_start, spans)
      + resize_cost(layout_of(old array), plan.peak_growth, growth_of(spans))
  claim array.gap_start == match plan.direction {
    :forward => spans[spans.size - 1].end + growth_of(spans)
    :backward => spans[0].start + spans[0].added
  }

  moved_before = array.moved
  array.make_room(plan.peak_growth)
  match plan.direction {
    :forward => sweep_forward(edit array, spans, edit batch)
    :backward => sweep_backward(edit array, spans, edit batch)
  }

  array.release_room()
  array.moved - moved_before
}

fn sweep_forward<T: Owned>(edit array: GapArray<T>, spans: [Span], edit batch: [Edit<T>]) {
  proved require is_order_of(spans, batch) and are_apart(spans, array.size())
  claim identical(array.items(), last_to_first((old array).items(), spans, added_by(old batch)))
  claim array.capacity() == old array.capacity()
    and array.size() == old array.size() + growth_of(spans)
  claim array.moved == old array.moved + travel_of(:forward, old array.gap_start, spans)
  claim if spans.last() is some(last) { array.gap_start == last.end + growth_of(spans) }

  spec (original, added) = (array.items(), added_by(batch))
  var shift = 0  // How far the edits so far have pushed the later positions.
  for done, span in spans {
    invariant every i in done..spans.size {
      identical(batch[spans[i].index].items(), added[spans[i].index])
    }

    // The array holds what the edits so far would give if they were made from last to first.
    invariant identical(array.items(), last_to_first(original, spans[..done], added))
    invariant array.size() == original.size + shift and shift == growth_of(spans[..done])
    invariant array.moved
      == old array.moved + travel_of(:forward, old array.gap_start, spans[..done])
    invariant array.gap_start
      == if done == 0 { old array.gap_start } else { spans[done - 1].end + shift }

    proof next_edit_forward(original, spans, added, done)
    array.remove(span.start + shift, span.end + shift)
    array.put_before_gap(batch[span.index].take_items())
    shift += span.growth()
  }
}

// New items go behind the gap, so that it never has to pass them. The leftmost edit's go before it,
// where a single edit would have left them.
fn sweep_backward<T: Owned>(edit array: GapArray<T>, spans: [Span], edit batch: [Edit<T>]) {
  proved require is_order_of(spans, batch) and are_apart(spans, array.size())
  claim identical(array.items(), last_to_first((old array).items(), spans, added_by(old batch)))
  claim array.capacity() == old array.capacity()
    and array.size() == old array.size() + growth_of(spans)
  claim array.moved == old array.moved + travel_of(:backward, old array.gap_start, spans)
  claim if spans.first() is some(first) { array.gap_start == first.start + first.added }

  spec (original, added) = (array.items(), added_by(batch))
  for i, span in reverse spans {
    invariant batch.size == added.size
    invariant every k in 0..i {
      identical(batch[spans[k].index].items(), added[spans[k].index])
    }

    invariant identical(
      last_to_first(array.items(), spans[..i], added),
      last_to_first(original, spans, added),
    )

    invariant array.size() == original.size + growth_of(spans[i..])
    invariant array.capacity() == old array.capacity()
    invariant array.moved == old array.moved + travel_of(:backward, old array.gap_start, spans[i..])
    invariant array.gap_start
      == if i == spans.size {
        old array.gap_start
      } else {
        spans[i].start + if i == 0 { spans[0].added } else { 0 }
      }

    array.remove(span.start, span.end)
    items = batch[span.index].take_items()
    if i > 0 { array.put_after_gap(items) } else { array.put_before_gap(items) }
  }
}
