// Says what an edit should do to the gap, the capacity and the count of moves.
//
// These definitions are only for the claims, and are never compiled. They mustn't call the code
// that they judge, such as sizing.stet, or one slip would change both.

import ./edits { Edit }
import ./planning { Direction }

// All that a caller can see of a buffer, apart from its items.
pub spec data Shape { size: Int, gap_position: Int, capacity: Int, moved: Int }

// The limit on a buffer's capacity.
pub spec fn Shape.is_in_proportion(self) -> Bool { @capacity <= 3 * @size + 32 }

// A new buffer has its gap after its items.
pub spec fn new_shape(size: Int) -> Shape {
  Shape { size, gap_position: size, capacity: capacity_for(size), moved: 0 }
}

// The gap passes the items on its way to the range, and stays after the new ones.
pub spec fn Shape.after_edit(self, start: Int, end: Int, added: Int) -> Shape {
  growth = added - (end - start)
  grown = @grown_for(growth)
  Shape {
    size: @size + growth,
    gap_position: start + added,
    capacity: grown.capacity,
    moved: grown.moved + items_between(@gap_position, (start, end)),
  }.shrunk()
}

// The edits are listed from left to right. The array grows before the sweep, and shrinks after it.
pub spec fn Shape.after_sweep<T: Owned>(self, direction: Direction, edits: [Edit<T>]) -> Shape {
  if edits.is_empty() { return self }
  grown = @grown_for(peak_growth_of(direction, edits))
  Shape {
    size: @size + growth_of(edits),
    gap_position: parked_at(direction, edits),
    capacity: grown.capacity,
    moved: grown.moved + travel_of(direction, @gap_position, edits),
  }.shrunk()
}

// A batch is swept from whichever end moves fewer items, and forward on a tie.
pub spec fn Shape.after_batch<T: Owned>(self, edits: [Edit<T>]) -> Shape {
  (forward, backward) = (@after_sweep(:forward, edits), @after_sweep(:backward, edits))
  if forward.moved <= backward.moved { forward } else { backward }
}

// An undo or a redo makes a step's batches one after another, starting with the last.
pub spec fn Shape.after_step<T: Owned>(self, step: [List<Edit<T>>]) -> Shape {
  decreases step.size

  // Each sweep ends by shrinking the array if it has to, so undo and redo keep the limit.
  claim if result != self and result.size >= 0 { result.is_in_proportion() }

  batch = step.last() else return self
  @after_batch(batch).after_step(step[..step.size - 1])
}

// The array grows if `growth` more items would close the gap, and that moves every item.
spec fn Shape.grown_for(self, growth: Int) -> Shape {
  if @size + growth < @capacity { return self }
  Shape { ..self, capacity: capacity_for(@size + growth), moved: @moved + @size }
}

// It shrinks if that would more than halve it, which also moves every item.
spec fn Shape.shrunk(self) -> Shape {
  if @capacity <= 2 * capacity_for(@size) { return self }
  Shape { ..self, capacity: capacity_for(@size), moved: @moved + @size }
}

spec fn capacity_for(size: Int) -> Int { size + size / 2 + 16 }

spec fn items_between(position: Int, range: (Int, Int)) -> Int {
  (start, end) = range
  if position < start { start - position } else if position > end { position - end } else { 0 }
}

pub spec fn removed_by<T: Owned>(edits: [Edit<T>]) -> Int {
  edits.sum(change => change.range().1 - change.range().0)
}

pub spec fn growth_of<T: Owned>(edits: [Edit<T>]) -> Int {
  edits.sum(change => change.items().size - (change.range().1 - change.range().0))
}

// The gap passes the items on its way to one end, and then those that are kept between the edits.
pub spec fn travel_of<T: Owned>(direction: Direction, gap: Int, edits: [Edit<T>]) -> Int {
  if edits.is_empty() { return 0 }
  (first, last) = (edits[0].range(), edits[edits.size - 1].range())
  items_between(gap, if direction == :forward { first } else { last })
    + last.1
    - first.0
    - removed_by(edits)
}

// A sweep leaves the gap after the new items of the edit that it ends at.
pub spec fn parked_at<T: Owned>(direction: Direction, edits: [Edit<T>]) -> Int {
  if edits.is_empty() { return 0 }
  match direction {
    :forward => edits[edits.size - 1].range().1 + growth_of(edits)
    :backward => edits[0].range().0 + edits[0].items().size
  }
}

// The most that the list has grown by, at any point of a sweep.
pub spec fn peak_growth_of<T: Owned>(direction: Direction, edits: [Edit<T>]) -> Int {
  decreases edits.size
  claim result >= max(0, growth_of(edits))

  if edits.is_empty() { return 0 }
  made_earlier = if direction == :forward { edits[..edits.size - 1] } else { edits[1..] }
  max(peak_growth_of(direction, made_earlier), growth_of(edits))
}
