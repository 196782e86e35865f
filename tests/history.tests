// Examples of undo, redo and the limit. Groups and cuts have files of their own.

import gap_buffer { OutOfRange, Overlap }

import ./helpers { Constructor, buffer_of, counts, line_of, shown, type_at_end }

test "an edit and a batch are undone and redone from wherever the gap is" {
  var buffer = line_of(each(Constructor.all), "hello world", limit: 10)
  buffer.insert(5, ',')
  buffer.apply([:replace(0, 1, "J"), :insert(7, "big "), :delete(10, 11)])
  expect shown(buffer) == "J|ello, big word"
  expect buffer.undo() == 9 and shown(buffer) == "hello, worl|d"
  expect buffer.undo() == 5 and shown(buffer) == "hello| world"
  expect buffer.undo() is none and shown(buffer) == "hello| world"
  expect buffer.redo() == 0 and shown(buffer) == "hello,| world"
  expect buffer.redo() == 13 and shown(buffer) == "J|ello, big word"
  expect buffer.moved() == 46
}

test "edits that touch, or insert at one position, are undone and redone in their order" {
  var buffer = line_of(each(Constructor.all), "abcdef", limit: 10)
  buffer.apply([
    :delete(2, 4),
    :replace(4, 5, "Z"),
    :delete(0, 2),
    :insert(4, "X"),
    :insert(4, "Y"),
  ])
  expect shown(buffer) == "|XYZf"
  expect buffer.undo() == 0 and shown(buffer) == "abcde|f"
  expect buffer.redo() == 0 and shown(buffer) == "|XYZf"
}

test "what's refused, or adds and removes nothing, leaves the history alone" {
  var buffer = line_of(each(Constructor.all), "abc", limit: 10)
  buffer.insert(3, 'd')
  buffer.undo()
  expect buffer.delete(2, 9) fails OutOfRange { .. }
  expect buffer.apply([:delete(0, 2), :delete(1, 3)]) fails Overlap { .. }
  buffer.apply([])
  buffer.apply([:insert(1, ""), :replace(2, 2, "")])
  buffer.delete(0, 0)
  buffer.open_group()
  buffer.close_group()
  expect counts(buffer) == (0, 1) and shown(buffer) == "|abc"
  expect buffer.redo() == 3 and shown(buffer) == "abcd|"
  buffer.undo()
  buffer.insert(0, 'x')
  expect counts(buffer) == (1, 0) and shown(buffer) == "x|abc"
}

test "undo and redo leave out a batch's edits that added and removed nothing" {
  var buffer = line_of(each(Constructor.all), "abcdef", limit: 10)
  buffer.apply([:delete(0, 0), :replace(2, 3, "C"), :insert(6, "")])
  expect shown(buffer) == "|abCdef"
  expect buffer.undo() == 2 and shown(buffer) == "abc|def"
  expect buffer.redo() == 0 and shown(buffer) == "abC|def"
}

test "the oldest undo steps are forgotten first, and then the farthest redo steps" {
  var buffer = line_of(each(Constructor.all), "", limit: 3)
  type_at_end(edit buffer, "abcde")
  expect counts(buffer) == (3, 0)
  buffer.undo()
  buffer.undo()
  expect shown(buffer) == "abc|" and counts(buffer) == (1, 2)
  buffer.set_history_limit(1)
  expect counts(buffer) == (0, 1)
  expect buffer.redo() == 0 and shown(buffer) == "abcd|"
  expect buffer.redo() is none
}

test "no step is kept if the limit was never set, or is 0 or negative" {
  var buffer = line_of(each(Constructor.all), "", limit: each(none, 0, -1, Int.min_value()))
  type_at_end(edit buffer, "abcde")
  expect buffer.undo() is none and counts(buffer) == (0, 0) and shown(buffer) == "abcde|"
}

test "undo and redo resize the array as a batch would" {
  items = List.filled_by(1000, i => i)
  var buffer = buffer_of(each(Constructor.all), items, limit: 10)
  expect buffer.delete(10, 1000) == 10 and buffer.capacity() == 31
  expect buffer.undo() == 10 and buffer.list() == items
  expect buffer.capacity() == 1516 and buffer.gap_position() == 1000
  expect buffer.redo() == 10 and buffer.list() == items[..10] and buffer.capacity() == 31
}

test "an insert grows the array the same way by any call, and its undo doesn't shrink it" {
  var buffer = line_of(each(Constructor.all), "ab", limit: 10)
  expect buffer.insert_all(2, "x".repeat(16).into_bytes()) == 0 and buffer.capacity() == 19
  moved = each(buffer.insert(0, 'y'), buffer.insert_all(0, "y"), buffer.replace(0, 0, "y"))
  expect moved == 36 and buffer.capacity() == 44 and shown(buffer) == "y|ab{"x".repeat(16)}"
  expect buffer.undo() == 0 and buffer.gap_position() == 0 and buffer.capacity() == 44
}

test "a delete and a cut shrink the array alike, and undoing them grows it again" {
  (constructor, is_cut) = (each(Constructor.all), each(false, true))
  var buffer = line_of(constructor, "x".repeat(100), limit: 10)
  for (start, end, moved, capacity) in [(45, 100, 0, 166), (0, 1, 88, 82)] {
    expect moved == if is_cut { buffer.cut(start, end).moved } else { buffer.delete(start, end) }
    expect buffer.capacity() == capacity
  }

  if is_cut and constructor == :new_by {
    expect buffer.undo() is none
  } else {
    expect buffer.undo() == 0
    expect buffer.undo() == 89 and buffer.size() == 100 and buffer.capacity() == 166
  }
}

test "an edit is a step even if the list looks the same afterward" {
  var buffer = line_of(each(Constructor.all), "abc", limit: 10)
  buffer.insert(3, 'd')
  buffer.undo()
  expect buffer.replace(1, 2, "b") == 1 and shown(buffer) == "ab|c" and counts(buffer) == (1, 0)
}

test "a change in place isn't a step, and stays with its item" {
  var buffer = line_of(each(Constructor.all), "abc", limit: 10)
  buffer.replace(1, 2, "X")
  if edit buffer.get(0) is some(letter) { letter = 'A' }
  if edit buffer.get(1) is some(letter) { letter = 'Y' }
  expect counts(buffer) == (1, 0)
  buffer.undo()
  expect shown(buffer) == "Ab|c"
  buffer.redo()
  expect shown(buffer) == "AY|c"
}

test "a copy of a buffer has a history of its own" {
  var buffer = line_of(each(Constructor.all), "abc", limit: 10)
  buffer.delete(0, 2)
  var other = copy buffer
  expect other.undo() == 0 and shown(other) == "ab|c" and counts(buffer) == (1, 0)
  expect buffer.undo() == 0 and shown(buffer) == "ab|c"
}
