// Examples of groups, with and without cuts in them, and a search for one that's undone in part.

import gap_buffer { GapBuffer, OutOfRange, Sweep }
import random { Rng }

import ./helpers {
  Constructor, buffer_of, copying_constructors, counts, line_of, shown, type_at_end,
}

test "nested groups make one step, and an undo closes them" {
  var buffer = line_of(each(Constructor.all), "ab", limit: 10)
  buffer.open_group()
  buffer.insert(2, 'c')
  buffer.open_group()
  buffer.insert(3, 'd')
  buffer.close_group()
  buffer.delete(0, 1)
  expect shown(buffer) == "|bcd" and counts(buffer) == (1, 0)
  expect buffer.undo() == 2 and shown(buffer) == "ab|"
  expect buffer.redo() == 3 and shown(buffer) == "|bcd"
  buffer.insert(0, 'x')
  buffer.insert(1, 'y')
  expect counts(buffer) == (3, 0)
}

test "a group counts from its first change, and is a step even if its changes cancel" {
  var buffer = line_of(each(Constructor.all), "", limit: 2)
  type_at_end(edit buffer, "ab")
  buffer.undo()
  buffer.open_group()
  buffer.delete(0, 0)
  expect counts(buffer) == (1, 1)
  buffer.insert(1, 'x')
  expect counts(buffer) == (2, 0)
  buffer.delete(1, 2)
  buffer.close_group()
  expect buffer.undo() == 0 and shown(buffer) == "a|" and counts(buffer) == (1, 1)
}

test "closing with no group open does nothing, and groups in a row are separate steps" {
  var buffer = line_of(each(Constructor.all), "", limit: 2)
  buffer.close_group()
  for word in ["one ", "two ", "three"] {
    buffer.open_group()
    type_at_end(edit buffer, word)
    buffer.close_group()
  }

  while buffer.undo() is not none {}
  expect shown(buffer) == "one |" and counts(buffer) == (0, 2)
}

test "a redo with no step to take, or setting the same limit, closes all groups" {
  var buffer = line_of(each(Constructor.all), "", limit: 10)
  buffer.open_group()
  buffer.open_group()
  type_at_end(edit buffer, "ab")
  if each(true, false) { expect buffer.redo() is none } else { buffer.set_history_limit(10) }
  type_at_end(edit buffer, "cd")
  expect counts(buffer) == (3, 0)
}

test "a copy made while a group is open has its own open group" {
  var first = line_of(each(Constructor.all), "ab", limit: 10)
  first.open_group()
  first.insert(2, 'c')
  var second = copy first
  first.close_group()
  first.insert(3, 'd')
  second.insert(3, 'e')
  expect first.undo_count() == 2 and second.undo_count() == 1
  first.undo()
  second.undo()
  expect shown(first) == "abc|" and shown(second) == "ab|"
}

test "a group with only an empty cut and a refused one is still a step" {
  var buffer = line_of(each(Constructor.all), "abc", limit: 100)
  buffer.open_group()
  buffer.insert(3, 'd')
  _ = buffer.cut(1, 1)
  expect buffer.cut(2, 9) fails OutOfRange { .. }
  buffer.insert(4, 'e')
  buffer.close_group()
  expect shown(buffer) == "abcde|" and counts(buffer) == (1, 0)
  expect buffer.undo() == 0 and shown(buffer) == "abc|"
}

test "a move in a group is undone whole, in a buffer that can copy" {
  var buffer = line_of(each(copying_constructors), "abc", limit: 100)
  buffer.open_group()
  cut = buffer.cut(0, 2)
  buffer.insert_all(1, cut.items)
  buffer.close_group()
  expect shown(buffer) == "cab|" and counts(buffer) == (1, 0)
  expect buffer.undo() == 1 and shown(buffer) == "ab|c"
}

test "a group of a batch, a cut and a paste is undone and redone whole, or not at all" {
  constructor = each(Constructor.all)
  var buffer = line_of(constructor, "abcdef", limit: 10)
  buffer.open_group()
  sweep = buffer.apply([:replace(0, 1, "AA"), :delete(4, 5)])
  expect sweep == Sweep { direction: :backward, moved: 4 } and shown(buffer) == "AA|bcdf"
  cut = buffer.cut(2, 4)
  expect cut.moved == 0
  expect buffer.insert_all(0, cut.items) == 2
  buffer.close_group()
  expect shown(buffer) == "bc|AAdf"
  if constructor == :new_by {
    expect buffer.undo() is none and shown(buffer) == "bc|AAdf"
    expect buffer.redo() is none and shown(buffer) == "bc|AAdf"
  } else {
    expect buffer.undo() == 6 and shown(buffer) == "a|bcdef"
    expect buffer.redo() == 6 and shown(buffer) == "bc|AAdf"
  }
}

test "undoing a move brings its items back as they were when cut" {
  var notes = buffer_of<Int>(each(copying_constructors), [60, 62, 64], limit: 100)
  notes.open_group()
  cut = notes.cut(0, 1)
  notes.insert_all(2, cut.items)
  notes.close_group()
  for at in 0..3 {
    if edit notes.get(at) is some(note) { note += 12 }
  }

  expect notes.list() == [74, 76, 72]
  expect notes.undo() is not none and notes.list() == [60, 74, 76]
  expect notes.redo() is not none and notes.list() == [74, 76, 72]
}

test "a cut from a buffer that can't copy forgets every step, and its group's, but not the limit" {
  var buffer = line_of(:new_by, "ab", limit: 2)
  type_at_end(edit buffer, "cde")
  buffer.undo()
  buffer.open_group()
  if each(true, false) { buffer.replace(0, 1, "A") }
  _ = buffer.cut(0, 2)
  expect counts(buffer) == (0, 0)
  type_at_end(edit buffer, "xy")
  expect counts(buffer) == (0, 0)
  expect buffer.undo() is none and shown(buffer) == "cdxy|"
  type_at_end(edit buffer, "xyz")
  expect counts(buffer) == (2, 0)
}

test "after a group that makes no step, changes are steps again, whatever closed it" {
  var buffer = line_of(:new_by, "abc", limit: 100)
  buffer.open_group()
  _ = buffer.cut(0, 1)
  match each("undo", "redo", "limit", "close") {
    "undo" => expect buffer.undo() is none
    "redo" => expect buffer.redo() is none
    "limit" => buffer.set_history_limit(100)
    else => buffer.close_group()
  }

  buffer.insert(0, 'x')
  buffer.insert(1, 'y')
  expect shown(buffer) == "xy|bc" and counts(buffer) == (2, 0)
}

fn empty_line() -> GapBuffer<u8> { line_of(:new_plain, "") }

fn texts_of(lines: GapBuffer<GapBuffer<u8>>) -> List<Text> {
  lines.list().map(line => line.list().utf8_lossy())
}

// README.md recommends this.
test "items that can be copied but not compared can be moved by a copy and a delete, and undone" {
  var lines = GapBuffer.new_by(["a", "b", "c"].map(text => line_of(:new_plain, text)), empty_line)
  lines.set_history_limit(100)
  lines.open_group()
  (before, after) = lines.slices(0, 2)
  copies = before + after
  lines.delete(0, 2)
  lines.insert_all(1, copies)
  lines.close_group()
  expect texts_of(lines) == ["c", "a", "b"]
  expect lines.undo() is not none and texts_of(lines) == ["a", "b", "c"]
}

// Makes one call of any kind, which may be empty or refused.
fn change(edit buffer: GapBuffer<Int>, edit rng: Rng, new_item: Int) {
  start = rng.below(buffer.size() + 1)
  end = start + rng.below(3)
  match rng.below(5) {
    0 => buffer.insert(start, new_item)
    1 => buffer.delete(start, end)
    2 => buffer.replace(start, end, [new_item])
    3 => buffer.apply([:delete(start, end), :insert(0, [new_item])])
    else => _ = buffer.cut(start, end)
  }
}

fn play(take buffer: GapBuffer<Int>, seed: Int) {
  var rng = random.new(seed), open_groups = 0
  var between_groups = Set.of([buffer.list()])
  buffer.set_history_limit(100)
  for round in 1..=60 {
    match rng.below(16) {
      0..=2 => {
        buffer.open_group()
        open_groups += 1
      }
      3..=5 => {
        buffer.close_group()
        open_groups = max(0, open_groups - 1)
      }
      6 => {
        buffer.set_history_limit(rng.below(6))
        open_groups = 0
      }
      7..=8 => {
        // Asking closes the groups.
        open_groups = 0
        between_groups.add(buffer.list())
        for _ in 0..=rng.below(4) {
          if rng.below(3) == 0 { buffer.redo() } else { buffer.undo() }
          expect between_groups.has(buffer.list())
        }
      }
      else => change(edit buffer, edit rng, round) catch _ {}
    }

    if open_groups == 0 { between_groups.add(buffer.list()) }
  }
}

// This needs no model of the history, so it can't share a mistake in the rules for steps.
test "undo and redo only give lists that there were while no group was open" (seed: Int) {
  items = List.filled_by(8, i => -1 - i)
  for constructor in Constructor.all { play(buffer_of(constructor, items), seed) }
}
