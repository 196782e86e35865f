// Why one pass from left to right finds what a sweep would cost in either direction.

part of planning

// A backward sweep makes the last edit first, so that edit's growth adds to every later point.
proof fn backward_peak_by_last<T: Owned>(edits: [Edit<T>]) {
  require not edits.is_empty()
  decreases edits.size

  spec last = edits.size - 1
  claim peak_growth_of(:backward, edits)
    == max(0, growth_of(edits[last..]) + peak_growth_of(:backward, edits[..last]))

  if last > 0 { backward_peak_by_last(edits[1..]) }
}

internal proof fn plan_counts_every_move<T: Owned>(
  direction: Direction,
  layout: Layout,
  survey: Survey,
  shape: Shape,
  edits: [Edit<T>],
) {
  require survey.describes(edits), is_in_order(edits, shape.size)
  require layout.size == shape.size, layout.gap_position == shape.gap_position
  require layout.gap_size == shape.capacity - shape.size
  claim if plan_for(direction, layout, survey) returns plan {
    plan.direction == direction
      and plan.peak_growth == peak_growth_of(direction, edits)
      and plan.cost == shape.after_sweep(direction, edits).moved - shape.moved
  }
}
