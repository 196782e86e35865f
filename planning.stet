// Works out what a sweep would move in each direction, without touching an item.
//
// The spans are a batch's, from left to right, and there's at least one.

import ./edits { Span }
import ./sizing

pub type Direction = forward | backward

// The buffer's shape before the sweep.
pub data Layout { size: Size, gap_position: Size, gap_size: Size }

// A sweep needs a gap that can take `peak_growth` more items, and moves `cost` items in all.
pub data Plan { direction: Direction, peak_growth: Int, cost: Int }

// A tie goes forward.
pub fn cheaper_plan(layout: Layout, spans: [Span]) -> Plan {
  require not spans.is_empty()

  forward = plan_for(:forward, layout, spans)
  backward = plan_for(:backward, layout, spans)
  if backward.cost < forward.cost { backward } else { forward }
}

// Resizes are part of the cost, since they can depend on the direction. A sweep that deletes before
// it inserts may fit in a gap that the opposite sweep would outgrow.
pub fn plan_for(direction: Direction, layout: Layout, spans: [Span]) -> Plan {
  require not spans.is_empty()

  (first, last) = (spans[0], spans[spans.size - 1])
  var growth = 0, highest = 0, lowest = 0, removed = 0
  for span in spans {
    growth += span.growth()
    highest = max(highest, growth)
    lowest = min(lowest, growth)
    removed += span.end - span.start
  }

  // At each point, a backward sweep has made just the edits that a forward one hasn't.
  (start, peak_growth) = match direction {
    :forward => (first, highest)
    :backward => (last, growth - lowest)
  }

  kept_between = last.end - first.start - removed
  travel = distance(layout.gap_position, start) + kept_between
  Plan { direction, peak_growth, cost: travel + resize_cost(layout, peak_growth, growth) }
}

// How many items are between a position and the nearest point of a span.
fn distance(position: Size, span: Span) -> Int {
  max(0, max(span.start - position, position - span.end))
}

// The array may grow before the sweep and shrink after it, and each of those moves every item.
fn resize_cost(layout: Layout, peak_growth: Int, growth: Int) -> Int {
  grown_gap = sizing.grown_gap(layout.size, layout.gap_size, peak_growth)
  final_size = layout.size + growth
  shrunk_gap = sizing.shrunk_gap(final_size, (grown_gap else layout.gap_size) - growth)
  (if grown_gap is none { 0 } else { layout.size })
    + (if shrunk_gap is none { 0 } else { final_size })
}
