// When items are dropped, as shown by ones that release something then.

import gap_buffer { Edit, GapBuffer, OutOfRange }
import io
import random

import ./helpers { Change }
import ./plain_history { PlainHistory }

port Synth {
  release(note: Int)
}

unique type Voice { note: Int } cleanup Synth.release(note)

fn silence() -> Voice? { none }

fn voice(note: Int) -> Voice? { Voice { note } }

fn released() -> List<Int> { Synth.release.calls.map(call => call.args.note).sorted() }

test "an item is dropped as soon as it's removed, and never by a move or a resize" {
  var voices = GapBuffer.new_by(List.filled_by(100, voice), silence)
  voices.insert_all(1, List.filled_by(100, i => voice(100 + i)))
  expect released() == []
  voices.delete(0, 1)
  expect released() == [0]
  voices.apply([:replace(100, 101, [voice(200)]), :delete(101, 199), :delete(0, 100)])
  expect released() == List.filled_by(200, i => i)
  expect voices.size() == 1 and voices.capacity() == 17
}

test "a short or long range is dropped, before, around or after the gap" {
  var voices = GapBuffer.new_by(List.filled_by(100, voice), silence)
  voices.insert_all(each(0, 40, 44, 100), [])
  count = each(8, 9, 30)
  voices.delete(40, 40 + count)
  expect released() == List.filled_by(count, i => 40 + i)
}

test "a cut's items go to another buffer, and each is cleaned up once, by the buffer that has it" {
  (p, q, r) = (1, 2, 3)
  var first = GapBuffer.new_by([voice(p), voice(q), voice(r)], silence)
  var second = GapBuffer.new_by([], silence)
  first.set_history_limit(each(0, 10))
  cut = first.cut(0, 2)
  expect cut.moved == 1
  second.insert_all(0, cut.items)
  expect notes_of(first) == [r] and notes_of(second) == [p, q] and released() == []
  drop(first)
  expect released() == [r]
  drop(second)
  expect released() == [p, q, r]
}

test "a cut drops none of a short or long range, before, around or after the gap" {
  var voices = GapBuffer.new_by(List.filled_by(100, voice), silence)
  voices.insert_all(each(0, 40, 44, 100), [])
  count = each(8, 9, 30)
  cut = voices.cut(40, 40 + count)
  expect released() == []
  drop(cut)
  expect released() == List.filled_by(count, i => 40 + i)
}

test "a move in a group leaves nothing to undo, so a later edit can't destroy the moved items" {
  (p, q, r, s) = (1, 2, 3, 4)
  var voices = GapBuffer.new_by([voice(p), voice(q), voice(r)], silence)
  voices.set_history_limit(100)
  voices.open_group()
  cut = voices.cut(0, 2)
  expect cut.moved == 1
  expect voices.insert_all(1, cut.items) == 1
  voices.close_group()
  expect notes_of(voices) == [r, p, q] and voices.undo_count() == 0 and voices.redo_count() == 0
  expect voices.undo() is none and notes_of(voices) == [r, p, q] and voices.gap_position() == 3
  expect voices.insert(0, voice(s)) == 3 and voices.undo_count() == 1
  expect voices.undo() == 0 and notes_of(voices) == [r, p, q] and released() == []
}

test "after a cut, edits drop what they remove at once, until the outermost group is closed" {
  (p, q, r, s) = (1, 2, 3, 4)
  var voices = GapBuffer.new_by([voice(p), voice(q), voice(r)], silence)
  voices.set_history_limit(100)
  voices.open_group()
  voices.open_group()
  voices.delete(2, 3)
  cut = voices.cut(0, 1)
  expect cut.items.map(item => item?.note else -1) == [p] and released() == [r]
  voices.close_group()
  voices.apply([:replace(0, 1, [voice(s)])])
  expect released() == [q, r]
  voices.insert_all(1, cut.items)
  voices.close_group()
  expect notes_of(voices) == [s, p] and voices.undo_count() == 0
  voices.delete(0, 1)
  expect voices.undo() == 0 and notes_of(voices) == [s, p]
  expect voices.undo() is none and released() == [q, r]
  drop(voices)
  expect released() == [p, q, r, s]
}

test "a refused paste drops the cut's items" {
  var voices = GapBuffer.new_by([voice(1), voice(2), voice(3)], silence)
  voices.set_history_limit(each(0, 100))
  cut = voices.cut(0, 2)
  expect voices.insert_all(3, cut.items) fails OutOfRange { start: 3, end: 3, size: 1 }
  expect notes_of(voices) == [3] and released() == [1, 2]
}

fn no_file() -> io.Reader? { none }

test "it holds items that have to stay on one thread" {
  var files = GapBuffer.new_by([no_file()], no_file)
  expect files.insert(0, none) == 1
}

test "a long batch has dropped every item that it removes by the time it returns" {
  var voices = GapBuffer.new_by(List.filled_by(300, voice), silence)
  voices.insert_all(each(0, 300), [])
  voices.apply(List.filled_by(150, i => Edit<Voice?>.delete(2 * i, 2 * i + 1)))
  expect released() == List.filled_by(150, i => 2 * i)
}

test "the history holds a removed item until its step is forgotten, and drops it once" {
  (p, q, r, s) = (1, 2, 3, 4)
  {
    var voices = GapBuffer.new_by([voice(p), voice(q), voice(r)], silence)
    voices.set_history_limit(10)
    voices.replace(1, 2, [voice(s)])
    voices.undo()
    expect notes_of(voices) == [p, q, r] and released() == []
    voices.delete(0, 1)
    expect released() == [s]
    voices.set_history_limit(0)
    expect released() == [p, s]
  }

  expect released() == [p, q, r, s]
}

fn notes_of(voices: GapBuffer<Voice?>) -> List<Int> {
  List.filled_by(voices.size(), at => if voices.get(at) is some(some(held)) {
    held.note
  } else {
    -1
  })
}

test "a history's items are dropped with the buffer, or when it's given up for its items" {
  var voices = GapBuffer.new_by(List.filled_by(4, voice), silence)
  voices.set_history_limit(10)
  voices.delete(0, 1)
  voices.insert(0, voice(4))
  voices.undo()
  expect released() == []
  if each(true, false) {
    items = voices.into_list()
    expect released() == [0, 4] and items.size == 3
  } else {
    drop(voices)
    expect released() == [0, 1, 2, 3, 4]
  }
}

test "an item is dropped just once, as soon as no undo or redo could bring it back" (seed: Int) {
  var rng = random.new(seed), plain = PlainHistory.new(List.filled_by(12, i => i))
  var voices = GapBuffer.new_by(List.filled_by(12, voice), silence)
  for round in 0..30 {
    match if round == 0 { 0 } else { rng.below(14) } {
      0 => {
        limit = rng.below(6)
        voices.set_history_limit(limit)
        plain.set_limit(limit)
      }
      1 => {
        voices.open_group()
        plain.open_group()
      }
      2..=4 => expect voices.undo() == plain.undo()
      5 => expect voices.redo() == plain.redo()
      6 => cut_some(edit voices, edit plain, edit rng)
      7 => {
        voices.close_group()
        plain.close_group()
      }
      else => replace_some(edit voices, edit plain, edit rng)
    }

    // Each note is its own id.
    held = Set.of(plain.ids.items + plain.steps.flat_map(step => step.held()))
    expect notes_of(voices) == plain.items()
    expect released() == plain.values.filter(note => not held.has(note))
  }

  drop(voices)
  expect released() == plain.values
}

// The items are only released when they're dropped here.
fn cut_some(edit voices: GapBuffer<Voice?>, edit plain: PlainHistory<Int>, edit rng: random.Rng) {
  start = rng.below(voices.size() + 1)
  end = min(start + rng.below(12), voices.size())
  (cut, expected) = (voices.cut(start, end), plain.cut(start, end, can_copy: false))
  expect cut.items.map(item => item?.note else -1) == expected.items and cut.moved == expected.moved
  expect not released().any(note => expected.items.has(note))
  drop(cut)
}

// Makes a single edit, or a batch of two.
fn replace_some(
  edit voices: GapBuffer<Voice?>,
  edit plain: PlainHistory<Int>,
  edit rng: random.Rng,
) {
  var changes = List<Change<Int>>(), at = 0, note = plain.values.size
  for _ in 0..=rng.below(2) {
    start = min(at + rng.below(4), voices.size())
    at = min(start + rng.below(12), voices.size())
    items = List.filled_by(rng.below(12), i => note + i)
    note += items.size
    changes.push(Change { start, end: at, items })
  }

  _ = plain.apply(changes)
  if changes is [only] {
    voices.replace(only.start, only.end, only.items.map(voice))
  } else {
    voices.apply(changes.map(one => Edit<Voice?>.replace(one.start, one.end, one.items.map(voice))))
  }
}
