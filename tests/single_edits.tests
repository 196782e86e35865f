// Compares single edits with the same edits on a plain list.

import gap_buffer { GapBuffer }

import ./helpers { Constructor, buffer_of }

// A step's numbers are reduced to positions that are in range.
type Step = insert(u8) | insert_all(u8, u8) | delete(u8, u8) | replace(u8, u8, u8)

fn pick(number: u8, low: Int, high: Int) -> Int { low + Int(number) % (high - low + 1) }

// The range that a step removes, and how many items it adds.
fn extent(step: Step, size: Size) -> (Int, Int, Int) {
  (from, length, added) = match step {
    :insert(at) => (at, u8(0), u8(1))
    :insert_all(at, count) => (at, u8(0), count)
    :delete(at, count) => (at, count, u8(0))
    :replace(at, count, new_count) => (at, count, new_count)
  }

  start = pick(from, 0, size)
  (start, pick(length, start, size), added)
}

// The slot that each item is in, worked out from what a reader sees.
fn slots_of(buffer: GapBuffer<Int>) -> Map<Int, Int> {
  (before, after) = buffer.slices(0, buffer.size())
  var slots = Map<Int, Int>()
  for i, item in before { slots[item] = i }
  for i, item in after { slots[item] = buffer.capacity() - after.size + i }
  slots
}

test "single edits agree with a plain list, and count the items that moved" (steps: List<Step>) {
  var buffer = buffer_of(:new, List<Int>()), model = List<Int>(), next_item = 0, total = 0
  for step in steps {
    (start, end, added) = extent(step, model.size)
    items = List.filled_by(added, i => next_item + i)  // No two items are the same.
    next_item += added
    (old_slots, old_capacity) = (slots_of(buffer), buffer.capacity())

    moved = match step {
      :insert(_) => buffer.insert(start, items[0])
      :insert_all(_, _) => buffer.insert_all(start, items)
      :delete(_, _) => buffer.delete(start, end)
      :replace(_, _, _) => buffer.replace(start, end, items)
    }

    model.replace_range(start, end, items)
    total += moved
    expect buffer.list() == model and buffer.size() == model.size
    expect buffer.gap_position() == start + added and buffer.moved() == total
    expect buffer.capacity() <= 3 * model.size + 32
    if buffer.capacity() == old_capacity {
      new_slots = slots_of(buffer)
      expect moved
        == old_slots.count((item, slot) => new_slots.get(item) is some(now) and now != slot)
    }
  }
}

test "every range and item reads back, wherever the gap is" {
  model = List.filled_by(6, i => i * 10)
  var buffer = buffer_of(each(Constructor.all), model)
  gap = each(0..=6)
  buffer.insert_all(gap, [])
  for start in 0..=6 {
    expect buffer.get(start) == model.get(start)
    for end in start..=6 {
      (before, after) = buffer.slices(start, end)
      expect before + after == model[start..end]
    }
  }

  expect buffer.gap_position() == gap and buffer.into_list() == model
}

// Short moves of plain items copy 64 slots at once, and gaps of 32 or more are swapped in rounds.
test "a move keeps the items, near either end and however narrow the gap is" {
  model = List.filled_by(200, i => i)
  var start = buffer_of(each(Constructor.all), model)
  gap_size = each(1, 31, 32, 63, 64, 65)
  start.insert_all(200, List.filled_by(start.capacity() - 200 - gap_size, i => 200 + i))
  (size, items) = (start.size(), start.list())
  from = each(0, 63, 64, size - 64, size - 63, size)
  start.insert_all(from, [])
  for distance in [-150, -65, -64, -33, -4, -3, 3, 4, 33, 64, 65, 150] {
    var buffer = copy start
    to = (from + distance).clamp(0, size)
    expect buffer.insert_all(to, []) == (to - from).abs()
    expect buffer.slices(0, size) == (items[..to], items[to..])
  }
}

test "moves and resizes that are long enough to be shared among cores keep the items" {
  var model = List.filled_by(400_000, i => i)
  var buffer = buffer_of(each(Constructor.new, :new_plain), model)
  for (at, added) in [(7, 1), (399_000, 1), (200_000, 1), (1000, 250_000)] {
    items = List.filled_by(added, i => -2 - i)
    buffer.insert_all(at, items)
    model.replace_range(at, at, items)
    expect buffer.list() == model
  }
}
