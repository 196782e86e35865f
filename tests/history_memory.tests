// A history's memory depends only on what it records.

import gap_buffer { Edit, GapBuffer }
import sim

import ./helpers { line_of }

fn overtype(edit buffer: GapBuffer<u8>, times: Int) {
  for _ in 0..times { buffer.replace(0, 1, "y") }
}

fn bytes_for_a_session(size: Size, limit: Int) -> Int {
  var buffer = line_of(:new_plain, "x".repeat(size), limit: 0)
  sim.bytes_allocated(() => {
    buffer.set_history_limit(limit)
    overtype(edit buffer, 3)
    buffer.apply([:delete(1, 3), :insert(size, "z")])
    while buffer.undo() is not none {}
    while buffer.redo() is not none {}
  })
}

test "a history takes no more memory for a longer list or a higher limit" {
  expect bytes_for_a_session(100_000, Int.max_value()) == bytes_for_a_session(10, 10)
}

test "with a limit of 0, typing and deleting allocate nothing, even in a group" {
  var buffer = line_of(:new_plain, "x".repeat(100), limit: 0)
  expect sim.bytes_allocated(() => {
    buffer.open_group()
    buffer.insert(50, 'y')
    buffer.delete(10, 30)
    buffer.close_group()
  }) == 0
}

fn bytes_for_a_batch(empty_edits: Size) -> Int {
  var buffer = line_of(:new_plain, "x".repeat(10), limit: 1)
  var batch = List.filled(empty_edits, Edit<u8>.delete(0, 0))
  batch.push(:delete(1, 2))
  sim.bytes_allocated(() => { buffer.apply(replace(edit batch, [])) })
}

test "edits that add and remove nothing take no room in the history" {
  expect bytes_for_a_batch(1000) == bytes_for_a_batch(0)
}

// Recording and undoing steps asks for less memory if there's room left from earlier ones.
fn bytes_to_record_and_undo(edit buffer: GapBuffer<u8>) -> Int {
  buffer.set_history_limit(2000)
  sim.bytes_allocated(() => {
    overtype(edit buffer, 1000)
    for _ in 0..1000 { buffer.undo() }
  })
}

test "the room for steps is given back when they're forgotten" {
  var used = line_of(:new_plain, "x".repeat(10), limit: 2000)
  var fresh = line_of(:new_plain, "x".repeat(10), limit: 2000)
  overtype(edit used, 1000)
  for _ in 0..each(0, 500, 1000) { used.undo() }
  if used.undo_count() == 0 and each(true, false) {
    overtype(edit used, 1)
  } else {
    used.set_history_limit(each(0, 1))
  }

  // Room for just a few steps may be left.
  expect bytes_to_record_and_undo(edit used) >= bytes_to_record_and_undo(edit fresh) - 500
}
