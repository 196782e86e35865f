// Works out what a sweep would move in each direction, without touching an item.
//
// The spans are a batch's, from left to right, and there's at least one.

import ./edits { Span }
import ./sizing

pub type Direction = forward | backward

// The buffer's shape before the sweep.
pub data Layout { size: Size, gap_position: Size, gap_size: Size }

// A sweep needs a gap that can take `peak_growth` more items, and moves `cost` items in all.
pub data Plan { direction: Direction, peak_growth: Int, cost: Int }

// A tie goes forward.
pub fn cheaper_plan(layout: Layout, spans: [Span]) -> Plan {
  require not spans.is_empty()

  forward = plan_for(:forward, layout, spans)
  backward = plan_for(:backward, layout, spans)
  if backward.cost < forward.cost { backward } else { forward }
}

// Resizes are part of the cost, since they can depend on the direction. A sweep that deletes before
// it inserts may fit in a gap that the opposite sweep would outgrow.
pub fn plan_for(direction: Direction, layout: Layout, spans: [Span]) -> Plan {
  require not spans.is_empty()
  claim result.direction == direction
  claim result.cost
    == travel_of(direction, layout.gap_position, spans)
      + resize_cost(layout, result.peak_growth, growth_of(spans))

  (first, last) = (spans[0], spans[spans.size - 1])
  var growth = 0, highest = 0, lowest = 0, removed = 0
  for done, span in spans {
    invariant growth == growth_of(spans[..done]) and removed == removed_by(spans[..done])

    growth += span.growth()
    highest = max(highest, growth)
    lowest = min(lowest, growth)
    removed += span.end - span.start
  }

  // At each point, a backward sweep has made just the edits that a forward one hasn't.
  (start, peak_growth) = match direction {
    :forward => (first, highest)
    :backward => (last, growth - lowest)
  }

  kept_between = last.end - first.start - removed
  travel = distance(layout.gap_position, start) + kept_between
  Plan { direction, peak_growth, cost: travel + resize_cost(layout, peak_growth, growth) }
}

// How many items are between a position and the nearest point of a span.
pub fn distance(position: Size, span: Span) -> Int {
  max(0, max(span.start - position, position - span.end))
}

// The array may grow before the sweep and shrink after it, and each of those moves every item.
pub fn resize_cost(layout: Layout, peak_growth: Int, growth: Int) -> Int {
  grown_gap = sizing.grown_gap(layout.size, layout.gap_size, peak_growth)
  final_size = layout.size + growth
  shrunk_gap = sizing.shrunk_gap(final_size, (grown_gap else layout.gap_size) - growth)
  (if grown_gap is none { 0 } else { layout.size })
    + (if shrunk_gap is none { 0 } else { final_size })
}

// The claims are written in terms of these definitions, which are never compiled.

pub spec fn removed_by(spans: [Span]) -> Int { spans.sum(span => span.end - span.start) }

pub spec fn growth_of(spans: [Span]) -> Int {
  spans.sum(span => span.added - (span.end - span.start))
}

// The gap passes the items on its way to one end, and then those that are kept between the edits.
pub spec fn travel_of(direction: Direction, gap: Size, spans: [Span]) -> Int {
  if spans.is_empty() { return 0 }
  (first, last) = (spans[0], spans[spans.size - 1])
  distance(gap, if direction == :forward { first } else { last })
    + last.end
    - first.start
    - removed_by(spans)
}
