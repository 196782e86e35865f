// The plain version of the package: a List, with the gap and the capacity kept only as numbers. It
// shares no code with the real one, and gives every answer that a caller can see.

import gap_buffer { Direction, OutOfRange, Overlap, Sweep }

import ./helpers { Change }

pub data PlainBuffer<T> { items: List<T>, gap: Int, capacity: Int, moved: Int }

fn capacity_for(size: Int) -> Int { size + size / 2 + 16 }

pub fn PlainBuffer.new(take items: List<T>) -> PlainBuffer<T> {
  PlainBuffer { gap: items.size, capacity: capacity_for(items.size), moved: 0, items }
}

// A single edit is a batch of one.
pub fn PlainBuffer.apply<T: Owned + Copy>(edit self, changes: [Change<T>]) -> Sweep {
  size = @items.size
  if changes.first_where(change => not (0 <= change.start <= change.end <= size)) is some(bad) {
    fail OutOfRange { start: bad.start, end: bad.end, size }
  }

  order = List
    .filled_by(changes.size, i => i)
    .sorted_by(i => (changes[i].start, changes[i].start < changes[i].end))
  for i in 1..order.size {
    (a, b) = (order[i - 1], order[i])
    if changes[a].end > changes[b].start { fail Overlap { first: min(a, b), second: max(a, b) } }
  }

  if changes.is_empty() { return Sweep { direction: :forward, moved: 0 } }
  route = order.map(i => changes[i])
  (forward, backward) = (@walk(route, :forward), @walk(route.reversed(), :backward))
  chosen = if backward.moved < forward.moved { backward } else { forward }
  for change in reverse route { @items.replace_range(change.start, change.end, change.items) }
  (@gap, @capacity, @moved) = (chosen.gap, chosen.capacity, @moved + chosen.moved)
  Sweep { direction: chosen.direction, moved: chosen.moved }
}

data Walk { direction: Direction, gap: Int, capacity: Int, moved: Int }

// Follows the gap through the edits, in the order that a sweep would make them.
fn PlainBuffer.walk(self, route: [Change<T>], direction: Direction) -> Walk {
  var at = @gap, size: Int = @items.size, peak = size, moved = 0, capacity = @capacity
  for change in route {
    moved += max(0, max(change.start - at, at - change.end))
    at = if direction == :forward { change.end } else { change.start }
    size += change.items.size - (change.end - change.start)
    peak = max(peak, size)
  }

  if peak >= capacity {
    (capacity, moved) = (capacity_for(peak), moved + @items.size)
  }

  if capacity > 2 * capacity_for(size) { (capacity, moved) = (capacity_for(size), moved + size) }
  gap = at
    + if direction == :forward { size - @items.size } else { route[route.size - 1].items.size }
  Walk { direction, gap, capacity, moved }
}
