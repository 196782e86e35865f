// Examples of single edits, what they move and resize, and how they compare with a plain list.

import gap_buffer { GapBuffer, OutOfRange }

import ./helpers { Constructor, buffer_of, line_of }

test "an edit moves only the items between it and the gap" {
  var buffer = line_of(each(Constructor.all), "hello world")
  expect buffer.insert(5, ',') == 6
  expect buffer.insert_all(6, " big") == 0
  expect buffer.replace(0, 1, "J") == 9
  expect buffer.delete(6, 10) == 5
  expect buffer.slices(0, 12) == ("Jello,".bytes, " world".bytes)
  expect buffer.moved() == 20
}

test "deleting a range that touches the gap moves nothing" {
  var buffer = line_of(each(Constructor.all), "abcdef")
  buffer.insert(3, '-')
  (start, end) = each((0, 4), (4, 7), (1, 6))
  expect buffer.delete(start, end) == 0 and buffer.gap_position() == start
}

test "an edit that's out of range changes nothing" {
  constructor = each(Constructor.all)
  var buffer = line_of(constructor, "cat")
  (start, end) = each((-1, 2), (2, 1), (0, 4), (Int.min_value(), Int.max_value()))
  expect buffer.replace(start, end, "dog") fails OutOfRange { start, end, size: 3 }
  expect buffer.delete(start, end) fails OutOfRange { start, end, size: 3 }
  expect buffer.insert(4, 's') fails OutOfRange { start: 4, end: 4, size: 3 }
  expect buffer.insert_all(-1, "s") fails OutOfRange { start: -1, end: -1, size: 3 }
  expect buffer == line_of(constructor, "cat")
}

test "typing for a long time moves each item only a few times" {
  var buffer = line_of(each(Constructor.all), "()")
  for typed in 0..20_000 { buffer.insert(1 + typed, 'x') }
  expect buffer.list() == "({"x".repeat(20_000)})".bytes
  expect buffer.moved() <= 3 * 20_000
}

test "a resize counts each item once" {
  var buffer = line_of(each(Constructor.all), "ab")
  expect buffer.insert_all(2, "x".repeat(98).into_bytes()) == 2 and buffer.capacity() == 166
  expect buffer.delete(10, 100) == 10 and buffer.capacity() == 31
}

test "deleting everything gives the memory back, and moves each item only a few times" {
  var buffer = line_of(each(Constructor.all), "x".repeat(20_000))
  for at in reverse 0..20_000 { buffer.delete(at, at + 1) }
  expect buffer.capacity() <= 32 and buffer.moved() <= 20_000
}

test "adding and removing the same item resizes at most once, at any size" {
  constructor = each(Constructor.all)
  var growing = line_of(constructor, ""), shrinking = line_of(constructor, "x".repeat(300))
  for size in 0..300 {
    expect resizes_from_wavering(growing) <= 1 and resizes_from_wavering(shrinking) <= 1
    growing.insert(size, 'x')
    shrinking.delete(0, 1)
  }
}

fn resizes_from_wavering(take buffer: GapBuffer<u8>) -> Int {
  var resizes = 0
  for turn in 0..8 {
    capacity = buffer.capacity()
    if turn % 2 == 0 { buffer.insert(0, 'y') } else { buffer.delete(0, 1) }
    resizes += Int(buffer.capacity() != capacity)
  }

  resizes
}

// An edit's numbers are reduced to positions that are in range.
type SingleEdit = insert(u8) | insert_all(u8, u8) | delete(u8, u8) | replace(u8, u8, u8)

fn pick(number: u8, low: Int, high: Int) -> Int { low + Int(number) % (high - low + 1) }

// The range that an edit removes, and how many items it adds.
fn extent(change: SingleEdit, size: Size) -> (Int, Int, Int) {
  (from, length, added) = match change {
    :insert(at) => (at, u8(0), u8(1))
    :insert_all(at, count) => (at, u8(0), count)
    :delete(at, count) => (at, count, u8(0))
    :replace(at, count, new_count) => (at, count, new_count)
  }

  start = pick(from, 0, size)
  (start, pick(length, start, size), added)
}

// The slot that each item is in, worked out from what a reader sees.
fn slots_of(buffer: GapBuffer<Int>) -> Map<Int, Int> {
  (before, after) = buffer.slices(0, buffer.size())
  var slots = Map<Int, Int>()
  for i, item in before { slots[item] = i }
  for i, item in after { slots[item] = buffer.capacity() - after.size + i }
  slots
}

test "single edits agree with a plain list, and count the items that moved" (
  changes: List<SingleEdit>,
) {
  var buffer = buffer_of(:new, List<Int>()), model = List<Int>(), next_item = 0, total = 0
  for change in changes {
    (start, end, added) = extent(change, model.size)
    items = List.filled_by(added, i => next_item + i)  // No two items are the same.
    next_item += added
    (old_slots, old_capacity) = (slots_of(buffer), buffer.capacity())

    moved = match change {
      :insert(_) => buffer.insert(start, items[0])
      :insert_all(_, _) => buffer.insert_all(start, items)
      :delete(_, _) => buffer.delete(start, end)
      :replace(_, _, _) => buffer.replace(start, end, items)
    }

    model.replace_range(start, end, items)
    total += moved
    expect buffer.list() == model and buffer.size() == model.size
    expect buffer.gap_position() == start + added and buffer.moved() == total
    expect buffer.capacity() <= 3 * model.size + 32
    if buffer.capacity() == old_capacity {
      new_slots = slots_of(buffer)
      expect moved
        == old_slots.count((item, slot) => new_slots.get(item) is some(now) and now != slot)
    }
  }
}

// Short moves of plain items copy 64 slots at once, and gaps of 32 or more are swapped in rounds.
test "a move keeps the items, near either end and however narrow the gap is" {
  model = List.filled_by(200, i => i)
  var start = buffer_of(each(Constructor.all), model)
  gap_size = each(1, 31, 32, 63, 64, 65)
  start.insert_all(200, List.filled_by(start.capacity() - 200 - gap_size, i => 200 + i))
  (size, items) = (start.size(), start.list())
  from = each(0, 63, 64, size - 64, size - 63, size)
  start.insert_all(from, [])
  for distance in [-150, -65, -64, -33, -4, -3, 3, 4, 33, 64, 65, 150] {
    var buffer = copy start
    to = (from + distance).clamp(0, size)
    expect buffer.insert_all(to, []) == (to - from).abs()
    expect buffer.slices(0, size) == (items[..to], items[to..])
  }
}

test "moves and resizes that are long enough to be shared among cores keep the items" {
  var model = List.filled_by(400_000, i => i)
  var buffer = buffer_of(each(Constructor.new, :new_plain), model)
  for (at, added) in [(7, 1), (399_000, 1), (200_000, 1), (1000, 250_000)] {
    items = List.filled_by(added, i => -2 - i)
    buffer.insert_all(at, items)
    model.replace_range(at, at, items)
    expect buffer.list() == model
  }
}
