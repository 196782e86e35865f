// The array takes the memory of just its slots.

import gap_buffer { GapBuffer }
import sim

import ./helpers { Constructor, buffer_of, line_of }

// A List doesn't show its spare capacity, so `capacity` could be right while memory is wasted.
test "growing asks for just the new slots, and shrinking gives them back" {
  var buffer = line_of(each(Constructor.all), "")

  // The second round would allocate nothing if the first had kept its memory.
  for _ in 0..2 {
    for count in [10_000, 6000] {
      var items = List<u8>.filled(count, 'x')
      capacity = buffer.capacity()
      allocated = sim.bytes_allocated(() => { buffer.insert_all(0, replace(edit items, [])) })
      expect allocated == buffer.capacity() - capacity
    }

    buffer.delete(0, buffer.size())
  }
}

// How many bytes the array really takes. Growing only asks for those that it doesn't have yet.
fn bytes_held_by(take buffer: GapBuffer<u8>) -> Int {
  var items = List<u8>.filled(100_000, 'x')
  allocated = sim.bytes_allocated(() => { buffer.insert_all(0, replace(edit items, [])) })
  buffer.capacity() - allocated
}

test "a buffer of what's left of a long list doesn't keep the long list's memory" {
  var items = List<u8>.filled(50_000, 'x')
  items.truncate(10)
  expect bytes_held_by(buffer_of(each(Constructor.all), take items)) == 31
}

// `remake` gives up the buffer, and makes a new one of the first few of its items.
type Call = insert(u8) | replace(u8, u8, u8) | apply(u8, u8, u8) | remake(Constructor, u8)

fn after_call(take buffer: GapBuffer<u8>, call: Call) -> GapBuffer<u8> {
  size = buffer.size()
  match call {
    :insert(at) => _ = buffer.insert(min(at, size), 'x')
    :replace(at, removed, added) =>
      _ = buffer.replace(min(at, size), min(Int(at) + removed, size), List.filled(added, 'x'))
    :apply(first, removed, last) => _ = buffer.apply([
      :insert(0, List.filled(first, 'x')),
      :delete(0, min(removed, size)),
      :insert(size, List.filled(last, 'x')),
    ])
    :remake(constructor, kept) => {
      var items = (take buffer).into_list()
      items.truncate(kept)
      return buffer_of(constructor, take items)
    }
  }

  buffer
}

// This is what makes the proved limit on `capacity` a limit on memory.
test "a buffer takes the memory of just its capacity, however it was made and edited" (
  constructor: Constructor,
  size: u8,
  spare: u16,
  calls: List<Call>,
) {
  var items = List<u8>.filled(size, 'x')
  items.reserve_exact(spare)
  var buffer = buffer_of(constructor, take items)
  for call in calls { buffer = after_call(take buffer, call) }

  // A copy would have no spare memory, so the buffer itself is measured.
  capacity = buffer.capacity()
  expect bytes_held_by(take buffer) == capacity
}
