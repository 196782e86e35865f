// Moves and resizes at the edge of the size that's shared among cores. This is a script because
// `stet test` runs a parallel loop on one thread.

import gap_buffer { GapBuffer }

// These two are private to shifting.stet, where a test fails if they change.
const least_to_share = 131_072
const share_size = 16_384

const edges = [least_to_share - 1, least_to_share, least_to_share + 1]

// Gives a buffer a gap of exactly `gap_size` slots, and moves that out and back by each distance.
fn check_moves<T: Owned + Copy + Equal>(
  items: [T],
  gap_size: Int,
  new_buffer: fn(take List<T>) -> GapBuffer<T>,
) {
  var buffer = new_buffer(items[..3 * least_to_share])
  size = buffer.capacity() - gap_size
  buffer.insert_all(buffer.size(), items[buffer.size()..size])

  // A move goes in rounds of a gap's worth, so these end on a full round or on a single item.
  for distance in edges[..] + [gap_size + 1, 2 * gap_size, 2 * gap_size + 1] {
    for to in [0, distance, 0, size, size - distance, size] {
      from = buffer.gap_position()
      if buffer.insert_all(to, []) != (to - from).abs()
          or buffer.slices(0, size) != (items[..to], items[to..size]) {
        panic("moving a gap of {gap_size} from {from} to {to} went wrong")
      }
    }

    // A backward sweep makes the same move twice.
    (left, right) = (max(0, size - 2 * distance), size - distance)
    if buffer.apply([:insert(left, []), :insert(right, [])]).moved != size - left
        or buffer.slices(0, size) != (items[..left], items[left..size]) {
      panic("sweeping a gap of {gap_size} to {right} and then {left} went wrong")
    }
  }
}

// Growing the array moves the `after` items that follow the gap across `new_slots` slots.
fn check_growth<T: Owned + Copy + Equal>(
  items: [T],
  new_slots: Int,
  after: Int,
  new_buffer: fn(take List<T>) -> GapBuffer<T>,
) {
  (size, grown_size) = sizes_apart_by(new_slots)
  (start, end) = (size - after, grown_size - after)
  var buffer = new_buffer(items[..start] + items[end..grown_size])
  capacity = buffer.capacity()
  buffer.insert_all(start, [])
  if buffer.insert_all(start, items[start..end]) != size
      or buffer.capacity() != capacity + new_slots
      or buffer.slices(0, grown_size) != (items[..end], items[end..grown_size]) {
    panic("growing by {new_slots} slots, with {after} items after the gap, went wrong")
  }
}

// Finds two numbers of items whose arrays differ by exactly `slots`.
fn sizes_apart_by(slots: Int) -> (Int, Int) {
  for size in [least_to_share + 2, least_to_share + 3] {
    for larger in size..size + slots {
      if larger + larger / 2 == size + size / 2 + slots { return (size, larger) }
    }
  }

  panic("no two arrays differ by {slots} slots")
}

fn check_edges<T: Owned + Copy + Equal>(
  name: Str,
  item_of: fn(Int) -> T,
  new_buffer: fn(take List<T>) -> GapBuffer<T>,
) {
  Console.print(name)
  items = List.filled_by(5 * least_to_share, i => item_of(i))
  for gap_size in edges[..] + [least_to_share + share_size - 1] {
    check_moves(items, gap_size, new_buffer)
  }

  for new_slots in edges {
    for after in edges { check_growth(items, new_slots, after, new_buffer) }
  }
}

fn main() {
  check_edges<Int>("numbers", i => i, items => GapBuffer.new(items, -1))
  check_edges<Int>("plain numbers", i => i, items => GapBuffer.new_plain(items, -1))
  check_edges<u8>("bytes", i => u8(1 + i % 251), items => GapBuffer.new(items, 0))
  check_edges<u8>("plain bytes", i => u8(1 + i % 251), items => GapBuffer.new_plain(items, 0))
  check_edges<Text>("lines", i => "the line numbered {i}", items => GapBuffer.new(items, ""))
}
