// Works out what a sweep would move in each direction, without touching an item.
//
// Like edits.stet, this is only a pub module so that importers can pass on a type, Direction.

pub module

part proofs/planning

import ./edits {
  Edit, OutOfRange, Overlap, added_by, is_allowed, is_in_order, listed_by, order_of, sort_edits,
}
import ./shapes { Shape, growth_of, peak_growth_of, removed_by }
import ./sizing

pub type Direction = forward | backward

// The buffer's shape before the sweep.
internal data Layout { size: Size, gap_position: Size, gap_size: Size }

// What a plan needs to know of a batch. Going from left to right, the list grows by between
// `lowest` and `highest` items, and ends up `growth` items longer.
internal data Survey {
  first: (Int, Int),
  last: (Int, Int),
  kept_between: Int,
  growth: Int,
  highest: Int,
  lowest: Int,
}

// A sweep needs a gap that can take `peak_growth` more items, and moves `cost` items in all.
internal data Plan { direction: Direction, peak_growth: Int, cost: Int }

// Checks a batch for a list of `size` items, lists its edits from left to right, and measures it.
internal fn sort_and_survey<T: Owned>(edit edits: List<Edit<T>>, size: Size) -> Survey
    fails OutOfRange | Overlap {
  require not edits.is_empty()
  claim succeeds == is_allowed(old edits, size)
  claim if order_of(old edits, size) fails refusal { fails refusal }
  claim if order_of(old edits, size) returns order { identical(edits, listed_by(order, old edits)) }
  claim if succeeds {
    is_in_order(edits, size)
      and result.describes(edits)
      and result.is_within(size, added_by(old edits))
  }

  // Most batches are listed in order already.
  survey_of(edits, size) else {
    sort_edits(edit edits, size)
    survey_of(edits, size) else panic("a sorted batch is out of order")
  }
}

// Checks and measures a batch in one pass. Returns none unless its edits are listed from left to
// right, are within `size` items, and don't overlap.
internal fn survey_of<T: Owned>(edits: [Edit<T>], size: Size) -> Survey? {
  require not edits.is_empty()
  claim (result is not none) == is_in_order(edits, size)
  claim if result is some(survey) {
    survey.describes(edits) and survey.is_within(size, added_by(edits))
  }

  (first_start, first_end, _) = edits[0].extent()
  if first_start < 0 { return none }
  var last = (first_start, first_start), kept_between = 0, growth = 0, highest = 0, lowest = 0
  for done, change in edits {
    // The loop returns at the first edit that's out of order.
    invariant is_in_order(edits[..done], size) and last.1 >= 0
    invariant last == if done == 0 { (first_start, first_start) } else { edits[done - 1].range() }

    // Each item that the edits so far span is either kept or removed.
    invariant kept_between == last.1 - first_start - removed_by(edits[..done])
    invariant growth == growth_of(edits[..done])
    invariant 0 <= kept_between <= last.1
    invariant -last.1 <= lowest <= growth <= highest <= added_by(edits[..done])
    invariant growth - lowest <= added_by(edits[..done])
    invariant highest == peak_growth_of(:forward, edits[..done])
    invariant growth - lowest == peak_growth_of(:backward, edits[..done])

    // So a limit on the whole batch keeps `growth` from overflowing.
    prove added_by(edits[..done]) <= added_by(edits)
    proof backward_peak_by_last(edits[..done + 1])
    (start, end, added) = change.extent()
    if not (last.1 <= start <= end <= size) { return none }
    kept_between += start - last.1
    growth += added - (end - start)
    highest = max(highest, growth)
    lowest = min(lowest, growth)
    last = (start, end)
  }

  Survey { first: (first_start, first_end), last, kept_between, growth, highest, lowest }
}

// A tie goes forward. This and its helpers are inline so that their sums can be proved to fit, from
// what the caller knows of the survey.
internal inline fn cheaper_plan(layout: Layout, survey: Survey) -> Plan {
  forward = plan_for(:forward, layout, survey)
  backward = plan_for(:backward, layout, survey)
  if backward.cost < forward.cost { backward } else { forward }
}

// Resizes are part of the cost, since they can depend on the direction. A sweep that deletes before
// it inserts may fit in a gap that the opposite sweep would outgrow.
internal inline fn plan_for(direction: Direction, layout: Layout, survey: Survey) -> Plan {
  // At each point, a backward sweep has made just the edits that a forward one hasn't.
  (start, peak_growth) = match direction {
    :forward => (survey.first, survey.highest)
    :backward => (survey.last, survey.growth - survey.lowest)
  }

  travel = distance(layout.gap_position, start) + survey.kept_between
  Plan { direction, peak_growth, cost: travel + resize_cost(layout, peak_growth, survey.growth) }
}

// How many items are between a position and the nearest point of a range.
fn distance(position: Size, range: (Int, Int)) -> Int {
  max(0, max(range.0 - position, position - range.1))
}

// The array may grow before the sweep and shrink after it, and each of those moves every item.
inline fn resize_cost(layout: Layout, peak_growth: Int, growth: Int) -> Int {
  grown_gap = sizing.grown_gap(layout.size, layout.gap_size, peak_growth)
  final_size = layout.size + growth
  shrunk_gap = sizing.shrunk_gap(final_size, (grown_gap else layout.gap_size) - growth)
  (if grown_gap is none { 0 } else { layout.size })
    + (if shrunk_gap is none { 0 } else { final_size })
}

// The claims are written in terms of these definitions, which are never compiled.

internal spec fn Survey.describes<T: Owned>(self, edits: [Edit<T>]) -> Bool {
  not edits.is_empty()
    and @first == edits[0].range()
    and @last == edits[edits.size - 1].range()
    and @kept_between == @last.1 - @first.0 - removed_by(edits)
    and @growth == growth_of(edits)
    and @highest == peak_growth_of(:forward, edits)
    and @growth - @lowest == peak_growth_of(:backward, edits)
}

// These limits are why a plan's sums can't overflow.
internal spec fn Survey.is_within(self, size: Int, added: Int) -> Bool {
  0 <= @first.0 <= @first.1 <= size
    and 0 <= @last.0 <= @last.1 <= size
    and 0 <= @kept_between <= size
    and -size <= @lowest <= 0 <= @highest <= added
    and @lowest <= @growth <= @highest
    and @growth - @lowest <= added
}
