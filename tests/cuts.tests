// Examples of cuts, how they compare with deletes, and what they do to the history. Those inside a
// group are in groups.tests.

import gap_buffer { Cut, OutOfRange }
import sim

import ./helpers {
  Constructor, buffer_of, copying_constructors, counts, line_of, shown, type_at_end,
}

test "a cut's items can be pasted elsewhere" {
  var buffer = line_of(each(Constructor.all), "hello world")
  cut = buffer.cut(0, 6)
  expect cut == Cut<u8> { items: "hello ", moved: 5 } and shown(buffer) == "|world"
  expect buffer.insert_all(5, cut.items) == 5 and shown(buffer) == "worldhello |"
  expect buffer.moved() == 10
}

test "a cut across the gap gives one list, and moves nothing" {
  var buffer = line_of(each(Constructor.all), "abcdef")
  buffer.insert(3, 'X')
  expect shown(buffer) == "abcX|def"
  expect buffer.cut(2, 6) == Cut<u8> { items: "cXde", moved: 0 } and shown(buffer) == "ab|f"
}

test "an empty cut still brings the gap, and a cut of everything leaves an empty buffer" {
  var buffer = line_of(each(Constructor.all), "abc")
  expect buffer.cut(1, 1) == Cut { items: [], moved: 2 } and shown(buffer) == "a|bc"
  expect buffer.cut(0, 3) == Cut<u8> { items: "abc", moved: 0 } and shown(buffer) == "|"
  expect buffer.capacity() == 20
}

test "a cut that's out of range changes nothing" {
  var buffer = line_of(each(Constructor.all), "abc")
  (start, end) = each((2, 9), (2, 1), (-1, 1), (4, 4), (Int.min_value(), Int.max_value()))
  expect buffer.cut(start, end) fails OutOfRange { start, end, size: 3 }
  expect shown(buffer) == "abc|" and buffer.moved() == 0
}

test "a large cut shrinks the array" {
  numbers = List.filled_by(1000, i => i)
  var buffer = buffer_of(each(Constructor.all), numbers)
  expect buffer.cut(10, 1000) == Cut { items: numbers[10..], moved: 10 }
  expect buffer.list() == numbers[..10] and buffer.capacity() == 31 and buffer.gap_position() == 10
}

test "a cut of any range leaves what a delete would, wherever the gap was" {
  numbers = List.filled_by(40, i => i + 1)
  var full = buffer_of(each(Constructor.all), numbers)
  full.insert_all(each(0, 1, 20, 39, 40), [])
  for end in 0..=40 {
    for start in 0..=end {
      var cut_from = copy full, deleted_from = copy full
      moved = deleted_from.delete(start, end)
      expect cut_from.cut(start, end) == Cut { items: numbers[start..end], moved }
      expect cut_from.slices(0, cut_from.size()) == deleted_from.slices(0, deleted_from.size())
      expect cut_from.capacity() == deleted_from.capacity()
      expect cut_from.moved() == deleted_from.moved()
    }
  }
}

test "beyond what a delete would, a cut only asks for the memory of its range" {
  size = each(100, 10_000)
  var cut_from = buffer_of(each(Constructor.all), List.filled(size, 1))
  limit = each(0, 10)
  cut_from.set_history_limit(limit)
  var deleted_from = copy cut_from
  for_delete = sim.bytes_allocated(() => { deleted_from.delete(40, 60) })
  for_cut = sim.bytes_allocated(() => { _ = cut_from.cut(40, 60) })
  expect for_cut <= for_delete + 20 * 8
}

test "a cut that's refused or empty leaves the history alone" {
  var buffer = line_of(each(Constructor.all), "abc", limit: 10)
  type_at_end(edit buffer, "de")
  buffer.undo()
  expect buffer.cut(2, 9) fails OutOfRange { .. }
  expect buffer.cut(1, 1).items.is_empty()
  expect counts(buffer) == (1, 1) and shown(buffer) == "a|bcd"
  expect buffer.redo() == 3 and shown(buffer) == "abcde|"
}

test "a cut from a buffer that can copy is a step, whose undo leaves the caller's items alone" {
  var buffer = line_of(each(copying_constructors), "hello world", limit: 10)
  buffer.replace(0, 1, "J")
  cut = buffer.cut(0, 6)
  buffer.insert_all(5, cut.items)
  if edit buffer.get(5) is some(letter) { letter = 'C' }
  expect shown(buffer) == "worldCello |" and counts(buffer) == (3, 0)
  expect buffer.undo() == 0 and shown(buffer) == "world|"
  expect buffer.undo() == 5 and shown(buffer) == "Jello |world" and cut.items == "Jello ".bytes
  expect buffer.undo() == 5 and shown(buffer) == "h|ello world"
  while buffer.redo() is not none {}
  expect shown(buffer) == "worldCello |"
}

test "a paste after a cut that's in no group is a step" {
  var buffer = line_of(:new_by, "abc", limit: 100)
  cut = buffer.cut(0, 2)
  buffer.open_group()
  buffer.insert_all(1, cut.items)
  buffer.close_group()
  expect shown(buffer) == "cab|" and counts(buffer) == (1, 0)
  expect buffer.undo() == 0 and shown(buffer) == "c|"
}
