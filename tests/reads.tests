// Making a buffer, and reading its items.

import gap_buffer { GapBuffer, OutOfRange }

import ./helpers { Constructor, buffer_of, line_of }

test "a new buffer holds its items, with the gap after them" (items: List<Text>) {
  buffer = GapBuffer.new(items, blank: "")
  expect buffer.size() == items.size and buffer.gap_position() == items.size
  expect buffer.slices(0, items.size) == (items[..], items[..0])
  expect buffer.list() == items and buffer.into_list() == items
}

test "get finds only items, and can change one in place" {
  var buffer = line_of(each(Constructor.all), "cat")
  expect buffer.get(each(-1, 3, Int.min_value(), Int.max_value())) is none
  if edit buffer.get(0) is some(letter) { letter = 'b' }
  expect buffer.list() == "bat".bytes and buffer.gap_position() == 3
}

test "every range and item reads back, wherever the gap is" {
  model = List.filled_by(6, i => i * 10)
  var buffer = buffer_of(each(Constructor.all), model)
  gap = each(0..=6)
  buffer.insert_all(gap, [])
  for start in 0..=6 {
    expect buffer.get(start) == model.get(start)
    for end in start..=6 {
      (before, after) = buffer.slices(start, end)
      expect before + after == model[start..end]
    }
  }

  expect buffer.gap_position() == gap and buffer.into_list() == model
}

test "reading a range that's backward or out of bounds is refused" {
  (start, end) = each((-1, 2), (2, 1), (0, 4), (4, 4), (Int.min_value(), Int.max_value()))
  expect line_of(each(Constructor.all), "cat").slices(start, end) fails OutOfRange {
    start,
    end,
    size: 3,
  }
}

expect "{OutOfRange { start: 2, end: 9, size: 3 }}" == "2..9 isn't a range within 0..3"
