// Examples of undo and redo.

import gap_buffer { GapBuffer, OutOfRange, Overlap }

import ./helpers {
  Constructor, buffer_of, copying_constructors, counts, line_of, shown, type_at_end,
}

test "an edit and a batch are undone and redone from wherever the gap is" {
  var buffer = line_of(each(Constructor.all), "hello world", limit: 10)
  buffer.insert(5, ',')
  buffer.apply([:replace(0, 1, "J"), :insert(7, "big "), :delete(10, 11)])
  expect shown(buffer) == "J|ello, big word"
  expect buffer.undo() == 9 and shown(buffer) == "hello, worl|d"
  expect buffer.undo() == 5 and shown(buffer) == "hello| world"
  expect buffer.undo() is none and shown(buffer) == "hello| world"
  expect buffer.redo() == 0 and shown(buffer) == "hello,| world"
  expect buffer.redo() == 13 and shown(buffer) == "J|ello, big word"
  expect buffer.moved() == 46
}

test "edits that touch, or insert at one position, are undone and redone in their order" {
  var buffer = line_of(each(Constructor.all), "abcdef", limit: 10)
  buffer.apply([
    :delete(2, 4),
    :replace(4, 5, "Z"),
    :delete(0, 2),
    :insert(4, "X"),
    :insert(4, "Y"),
  ])
  expect shown(buffer) == "|XYZf"
  expect buffer.undo() == 0 and shown(buffer) == "abcde|f"
  expect buffer.redo() == 0 and shown(buffer) == "|XYZf"
}

test "what's refused, or adds and removes nothing, leaves the history alone" {
  var buffer = line_of(each(Constructor.all), "abc", limit: 10)
  buffer.insert(3, 'd')
  buffer.undo()
  expect buffer.delete(2, 9) fails OutOfRange { .. }
  expect buffer.apply([:delete(0, 2), :delete(1, 3)]) fails Overlap { .. }
  buffer.apply([])
  buffer.apply([:insert(1, ""), :replace(2, 2, "")])
  buffer.delete(0, 0)
  buffer.open_group()
  buffer.close_group()
  expect counts(buffer) == (0, 1) and shown(buffer) == "|abc"
  expect buffer.redo() == 3 and shown(buffer) == "abcd|"
  buffer.undo()
  buffer.insert(0, 'x')
  expect counts(buffer) == (1, 0) and shown(buffer) == "x|abc"
}

test "undo and redo leave out a batch's edits that added and removed nothing" {
  var buffer = line_of(each(Constructor.all), "abcdef", limit: 10)
  buffer.apply([:delete(0, 0), :replace(2, 3, "C"), :insert(6, "")])
  expect shown(buffer) == "|abCdef"
  expect buffer.undo() == 2 and shown(buffer) == "abc|def"
  expect buffer.redo() == 0 and shown(buffer) == "abC|def"
}

test "the oldest undo steps are forgotten first, and then the farthest redo steps" {
  var buffer = line_of(each(Constructor.all), "", limit: 3)
  type_at_end(edit buffer, "abcde")
  expect counts(buffer) == (3, 0)
  buffer.undo()
  buffer.undo()
  expect shown(buffer) == "abc|" and counts(buffer) == (1, 2)
  buffer.set_history_limit(1)
  expect counts(buffer) == (0, 1)
  expect buffer.redo() == 0 and shown(buffer) == "abcd|"
  expect buffer.redo() is none
}

test "no step is kept if the limit was never set, or is 0 or negative" {
  var buffer = line_of(each(Constructor.all), "", limit: each(none, 0, -1, Int.min_value()))
  type_at_end(edit buffer, "abcde")
  expect buffer.undo() is none and counts(buffer) == (0, 0) and shown(buffer) == "abcde|"
}

test "undo and redo resize the array as a batch would" {
  items = List.filled_by(1000, i => i)
  var buffer = buffer_of(each(Constructor.all), items, limit: 10)
  expect buffer.delete(10, 1000) == 10 and buffer.capacity() == 31
  expect buffer.undo() == 10 and buffer.list() == items
  expect buffer.capacity() == 1516 and buffer.gap_position() == 1000
  expect buffer.redo() == 10 and buffer.list() == items[..10] and buffer.capacity() == 31
}

test "a change in place isn't a step, and stays with its item" {
  var buffer = line_of(each(Constructor.all), "abc", limit: 10)
  buffer.replace(1, 2, "X")
  if edit buffer.get(0) is some(letter) { letter = 'A' }
  if edit buffer.get(1) is some(letter) { letter = 'Y' }
  expect counts(buffer) == (1, 0)
  buffer.undo()
  expect shown(buffer) == "Ab|c"
  buffer.redo()
  expect shown(buffer) == "AY|c"
}

test "a cut that's refused or empty leaves the history alone" {
  var buffer = line_of(each(Constructor.all), "abc", limit: 10)
  type_at_end(edit buffer, "de")
  buffer.undo()
  expect buffer.cut(2, 9) fails OutOfRange { .. }
  expect buffer.cut(1, 1).items.is_empty()
  expect counts(buffer) == (1, 1) and shown(buffer) == "a|bcd"
  expect buffer.redo() == 3 and shown(buffer) == "abcde|"
}

test "a cut from a buffer that can copy is a step, whose undo leaves the caller's items alone" {
  var buffer = line_of(each(copying_constructors), "hello world", limit: 10)
  buffer.replace(0, 1, "J")
  cut = buffer.cut(0, 6)
  buffer.insert_all(5, cut.items)
  if edit buffer.get(5) is some(letter) { letter = 'C' }
  expect shown(buffer) == "worldCello |" and counts(buffer) == (3, 0)
  expect buffer.undo() == 0 and shown(buffer) == "world|"
  expect buffer.undo() == 5 and shown(buffer) == "Jello |world" and cut.items == "Jello ".bytes
  expect buffer.undo() == 5 and shown(buffer) == "h|ello world"
  while buffer.redo() is not none {}
  expect shown(buffer) == "worldCello |"
}

test "a cut from a buffer that can't copy forgets every step, and its group's, but not the limit" {
  var buffer = line_of(:new_by, "ab", limit: 2)
  type_at_end(edit buffer, "cde")
  buffer.undo()
  buffer.open_group()
  if each(true, false) { buffer.replace(0, 1, "A") }
  _ = buffer.cut(0, 2)
  expect counts(buffer) == (0, 0)
  type_at_end(edit buffer, "xy")
  expect counts(buffer) == (0, 0)
  expect buffer.undo() is none and shown(buffer) == "cdxy|"
  type_at_end(edit buffer, "xyz")
  expect counts(buffer) == (2, 0)
}

test "after a group that's no step, changes are steps again, whatever closed it" {
  var buffer = line_of(:new_by, "abc", limit: 100)
  buffer.open_group()
  _ = buffer.cut(0, 1)
  match each("undo", "redo", "limit", "close") {
    "undo" => expect buffer.undo() is none
    "redo" => expect buffer.redo() is none
    "limit" => buffer.set_history_limit(100)
    else => buffer.close_group()
  }

  buffer.insert(0, 'x')
  buffer.insert(1, 'y')
  expect shown(buffer) == "xy|bc" and counts(buffer) == (2, 0)
}

test "a group with only an empty cut and a refused one is still a step" {
  var buffer = line_of(each(Constructor.all), "abc", limit: 100)
  buffer.open_group()
  buffer.insert(3, 'd')
  _ = buffer.cut(1, 1)
  expect buffer.cut(2, 9) fails OutOfRange { .. }
  buffer.insert(4, 'e')
  buffer.close_group()
  expect shown(buffer) == "abcde|" and counts(buffer) == (1, 0)
  expect buffer.undo() == 0 and shown(buffer) == "abc|"
}

test "a paste after a cut that's in no group is a step" {
  var buffer = line_of(:new_by, "abc", limit: 100)
  cut = buffer.cut(0, 2)
  buffer.open_group()
  buffer.insert_all(1, cut.items)
  buffer.close_group()
  expect shown(buffer) == "cab|" and counts(buffer) == (1, 0)
  expect buffer.undo() == 0 and shown(buffer) == "c|"
}

test "a move in a group is undone whole, in a buffer that can copy" {
  var buffer = line_of(each(copying_constructors), "abc", limit: 100)
  buffer.open_group()
  cut = buffer.cut(0, 2)
  buffer.insert_all(1, cut.items)
  buffer.close_group()
  expect shown(buffer) == "cab|" and counts(buffer) == (1, 0)
  expect buffer.undo() == 1 and shown(buffer) == "ab|c"
}

test "undoing a move brings its items back as they were when cut" {
  var notes = buffer_of<Int>(each(copying_constructors), [60, 62, 64], limit: 100)
  notes.open_group()
  cut = notes.cut(0, 1)
  notes.insert_all(2, cut.items)
  notes.close_group()
  for at in 0..3 {
    if edit notes.get(at) is some(note) { note += 12 }
  }

  expect notes.list() == [74, 76, 72]
  expect notes.undo() is not none and notes.list() == [60, 74, 76]
  expect notes.redo() is not none and notes.list() == [74, 76, 72]
}

fn empty_line() -> GapBuffer<u8> { line_of(:new_plain, "") }

fn texts_of(lines: GapBuffer<GapBuffer<u8>>) -> List<Text> {
  lines.list().map(line => line.list().utf8_lossy())
}

// This is the example in README.md.
test "items that can be copied but not compared can be moved by a copy and a delete, and undone" {
  var lines = GapBuffer.new_by(["a", "b", "c"].map(text => line_of(:new_plain, text)), empty_line)
  lines.set_history_limit(100)
  lines.open_group()
  (before, after) = lines.slices(0, 2)
  copies = before + after
  lines.delete(0, 2)
  lines.insert_all(1, copies)
  lines.close_group()
  expect texts_of(lines) == ["c", "a", "b"]
  expect lines.undo() is not none and texts_of(lines) == ["a", "b", "c"]
}

test "a copy of a buffer has a history of its own" {
  var buffer = line_of(each(Constructor.all), "abc", limit: 10)
  buffer.delete(0, 2)
  var other = copy buffer
  expect other.undo() == 0 and shown(other) == "ab|c" and counts(buffer) == (1, 0)
  expect buffer.undo() == 0 and shown(buffer) == "ab|c"
}

test "nested groups make one step, and an undo closes them" {
  var buffer = line_of(each(Constructor.all), "ab", limit: 10)
  buffer.open_group()
  buffer.insert(2, 'c')
  buffer.open_group()
  buffer.insert(3, 'd')
  buffer.close_group()
  buffer.delete(0, 1)
  expect shown(buffer) == "|bcd" and counts(buffer) == (1, 0)
  expect buffer.undo() == 2 and shown(buffer) == "ab|"
  expect buffer.redo() == 3 and shown(buffer) == "|bcd"
  buffer.insert(0, 'x')
  buffer.insert(1, 'y')
  expect counts(buffer) == (3, 0)
}

test "a group counts from its first change, and is a step even if its changes cancel" {
  var buffer = line_of(each(Constructor.all), "", limit: 2)
  type_at_end(edit buffer, "ab")
  buffer.undo()
  buffer.open_group()
  buffer.delete(0, 0)
  expect counts(buffer) == (1, 1)
  buffer.insert(1, 'x')
  expect counts(buffer) == (2, 0)
  buffer.delete(1, 2)
  buffer.close_group()
  expect buffer.undo() == 0 and shown(buffer) == "a|" and counts(buffer) == (1, 1)
}

test "closing with no group open does nothing, and groups in a row are separate steps" {
  var buffer = line_of(each(Constructor.all), "", limit: 2)
  buffer.close_group()
  for word in ["one ", "two ", "three"] {
    buffer.open_group()
    type_at_end(edit buffer, word)
    buffer.close_group()
  }

  while buffer.undo() is not none {}
  expect shown(buffer) == "one |" and counts(buffer) == (0, 2)
}

test "a redo with no step to take, or setting the same limit, closes all groups" {
  var buffer = line_of(each(Constructor.all), "", limit: 10)
  buffer.open_group()
  buffer.open_group()
  type_at_end(edit buffer, "ab")
  if each(true, false) { expect buffer.redo() is none } else { buffer.set_history_limit(10) }
  type_at_end(edit buffer, "cd")
  expect counts(buffer) == (3, 0)
}
