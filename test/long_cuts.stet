// Makes a million small cuts and some very large ones, on ten million items. If a cut's cost grew
// with the list, this would take hours.

import gap_buffer { GapBuffer }

const size = 10_000_000
const small_cuts = 1_000_000

// Cuts the range, checks what's handed over, and puts it back.
fn cut_and_paste(edit buffer: GapBuffer<u8>, items: [u8], start: Int, end: Int) {
  cut = buffer.cut(start, end)
  if cut.items != items[start..end] or buffer.size() != size - (end - start) {
    panic("cutting {start}..{end} went wrong")
  }

  buffer.insert_all(start, cut.items)
}

fn cut_and_paste_many(edit buffer: GapBuffer<u8>, items: [u8]) {
  for at in size / 2..size / 2 + small_cuts { cut_and_paste(edit buffer, items, at, at + at % 20) }
  cut_and_paste(edit buffer, items, 1, size - 1)
  cut_and_paste(edit buffer, items, 0, size)
  if buffer.list() != items { panic("pasting went wrong") }
}

// `oldest` is what undoing every step should leave.
fn check_cuts(take buffer: GapBuffer<u8>, items: [u8], limit: Int, oldest: [u8]) {
  buffer.set_history_limit(limit)
  cut_and_paste_many(edit buffer, items)
  while buffer.undo() is not none {}
  if buffer.list() != oldest { panic("undoing went wrong") }
}

// If the buffer can't copy, a group of cuts and pastes makes no step, however long it is.
fn check_grouped_cuts(take buffer: GapBuffer<u8>, items: [u8]) {
  buffer.set_history_limit(Int.max_value())
  buffer.open_group()
  cut_and_paste_many(edit buffer, items)
  buffer.close_group()
  if buffer.undo() is not none or buffer.list() != items { panic("part of a group was undone") }
}

fn zero() -> u8 { 0 }

fn main() {
  items = List.filled_by(size, i => u8(1 + i % 251))
  for limit in [0, Int.max_value()] {
    check_cuts(GapBuffer.new(copy items, 0), items, limit, oldest: items)
    check_cuts(GapBuffer.new_plain(copy items, 0), items, limit, oldest: items)
  }

  check_cuts(GapBuffer.new_by(items, zero), items, limit: 0, oldest: items)

  // Only the last paste can be undone, since the cut before it forgot every step.
  check_cuts(GapBuffer.new_by(items, zero), items, limit: Int.max_value(), oldest: [])
  check_grouped_cuts(GapBuffer.new_by(items, zero), items)
}
