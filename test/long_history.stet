// Undoes and redoes a million steps, a group as long and very large batches, on ten million items.
// If a step's cost grew with the list or the limit, this would take hours.

import gap_buffer { Edit, GapBuffer }

const size = 10_000_000
const steps = 1_000_000

fn type_in_middle(edit buffer: GapBuffer<u8>, count: Int) {
  for typed in 0..count { buffer.insert(size / 2 + typed, u8.wrap(typed)) }
}

// Takes `count` steps back, as many forward, and as many back again.
fn check_round_trip(edit buffer: GapBuffer<u8>, count: Int, before: [u8]) {
  if buffer.undo_count() != count { panic("{buffer.undo_count()} steps were kept, of {count}") }
  after = buffer.list()
  while buffer.undo() is not none {}
  if buffer.list() != before { panic("undoing {count} steps went wrong") }
  while buffer.redo() is not none {}
  if buffer.list() != after { panic("redoing {count} steps went wrong") }
  while buffer.undo() is not none {}
}

fn check_history(take buffer: GapBuffer<u8>) {
  items = buffer.list()
  buffer.set_history_limit(Int.max_value())
  buffer.open_group()
  type_in_middle(edit buffer, steps)
  check_round_trip(edit buffer, 1, items)

  buffer.apply(List.filled_by(size / 10, i => Edit<u8>.replace(10 * i, 10 * i + i % 3, "x")))
  buffer.delete(0, buffer.size())
  check_round_trip(edit buffer, 2, items)

  // Each step of the second half forgets one of the first.
  buffer.set_history_limit(steps)
  type_in_middle(edit buffer, steps)
  halfway = buffer.list()
  type_in_middle(edit buffer, steps)
  check_round_trip(edit buffer, steps, halfway)
}

fn zero() -> u8 { 0 }

fn main() {
  items = List.filled_by(size, i => u8(1 + i % 251))
  check_history(GapBuffer.new(items, 0))
  check_history(GapBuffer.new_plain(items, 0))
  check_history(GapBuffer.new_by(items, zero))
}
