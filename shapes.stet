// Says what an edit should do to the gap, the capacity and the count of moves.
//
// These definitions are only for the claims, and are never compiled. They mustn't call the code
// that they judge, such as sizing.stet, or one slip would change both.

// All that a caller can see of a buffer, apart from its items.
pub spec data Shape { size: Int, gap_position: Int, capacity: Int, moved: Int }

// A new buffer has its gap after its items.
pub spec fn new_shape(size: Int) -> Shape {
  Shape { size, gap_position: size, capacity: capacity_for(size), moved: 0 }
}

// The gap passes the items on its way to the range, and stays after the new ones.
pub spec fn Shape.after_edit(self, start: Int, end: Int, added: Int) -> Shape {
  growth = added - (end - start)
  grown = @grown_for(growth)
  Shape {
    size: @size + growth,
    gap_position: start + added,
    capacity: grown.capacity,
    moved: grown.moved + items_between(@gap_position, (start, end)),
  }.shrunk()
}

// The array grows if `growth` more items would close the gap, and that moves every item.
spec fn Shape.grown_for(self, growth: Int) -> Shape {
  if @size + growth < @capacity { return self }
  Shape { ..self, capacity: capacity_for(@size + growth), moved: @moved + @size }
}

// It shrinks if that would more than halve it, which also moves every item.
spec fn Shape.shrunk(self) -> Shape {
  if @capacity <= 2 * capacity_for(@size) { return self }
  Shape { ..self, capacity: capacity_for(@size), moved: @moved + @size }
}

spec fn capacity_for(size: Int) -> Int { size + size / 2 + 16 }

spec fn items_between(position: Int, range: (Int, Int)) -> Int {
  (start, end) = range
  if position < start { start - position } else if position > end { position - end } else { 0 }
}
