// Plays editing sessions on the buffer and on its plain version, and compares every answer.

import gap_buffer { GapBuffer, OutOfRange, Overlap, Sweep }
import random { Rng }

import ./helpers { Change }
import ./plain_history { PlainHistory }

type Outcome = swept(Sweep) | out_of_range(OutOfRange) | overlap(Overlap)

fn outcome_of(call: fn() -> Sweep fails OutOfRange | Overlap) -> Outcome {
  sweep = call() catch refusal {
    return match refusal {
      OutOfRange(range) => :out_of_range(range)
      Overlap(pair) => :overlap(pair)
    }
  }

  :swept(sweep)
}

type Session<T: Owned + Copy + Equal> {
  buffer: GapBuffer<T>,
  plain: PlainHistory<T>,
  rng: Rng,
  item_of: fn(Int) -> T,
  can_copy: Bool,
}

fn Session.change(edit self, start: Int, end: Int, added: Int) -> Change<T> {
  seed = @rng.below(1_000_000)
  Change { start, end, items: List.filled_by(added, i => @item_of(seed + i)) }
}

fn Session.edit_once(edit self, at: Int, removed: Int, added: Int) {
  start = at.clamp(0, @buffer.size())
  change = @change(start, min(start + removed, @buffer.size()), added)
  moved = match (change.end - start, added) {
    (0, 1) => @buffer.insert(start, change.items[0])
    (0, _) => @buffer.insert_all(start, change.items)
    (_, 0) => @buffer.delete(start, change.end)
    else => @buffer.replace(start, change.end, change.items)
  }

  expect moved == @plain.apply([change]).moved
}

fn Session.cut_and_maybe_paste(edit self, start: Int) {
  end = min(start + @rng.below([3, 20, 1000][@rng.below(3)]), @buffer.size())
  cut = @buffer.cut(start, end)
  expect cut == @plain.cut(start, end, @can_copy)
  if @rng.below(2) == 0 { return }

  at = @rng.below(@buffer.size() + 1)
  paste = Change { start: at, end: at, items: cut.items }
  expect @buffer.insert_all(at, cut.items) == @plain.apply([paste]).moved
}

// The edits may touch. They're listed in order, backward or shuffled, and a few batches have an
// extra edit that may be refused.
fn Session.edit_in_batch(edit self) {
  (size, spread) = (@buffer.size(), [1, 3, 50, 150][@rng.below(4)])
  most_edits = [1, 4, 50, 300][@rng.below(4)]
  var changes = List<Change<T>>(), at = @rng.below(size + 1)
  while at <= size and changes.size < most_edits {
    end = min(at + @rng.below(3) * @rng.below(5), size)
    changes.push(@change(at, end, @rng.below(3) * @rng.below(5)))
    at = end + @rng.below(spread)
  }

  if @rng.below(4) == 0 {
    start = @rng.between(-2, size + 2)
    extra = @change(start, start + @rng.between(-1, 9), @rng.below(2))
    changes.insert(@rng.below(changes.size + 1), extra)
  }

  match @rng.below(4) {
    0 => changes.reverse()
    1 => @rng.shuffle(edit changes)
    else => {}
  }

  batch = changes.map(change => change.as_edit())
  expected = outcome_of(() => @plain.apply(changes))
  match expected {
    :swept(_) => expect @buffer.check(batch) succeeds
    :out_of_range(range) => expect @buffer.check(batch) fails OutOfRange(range)
    :overlap(pair) => expect @buffer.check(batch) fails Overlap(pair)
  }

  expect outcome_of(() => @buffer.apply(batch)) == expected
}

fn Session.edit_any_way(edit self) {
  (size, gap) = (@buffer.size(), @buffer.gap_position())
  anywhere = @rng.below(size + 1)
  match @rng.below(18) {
    0 => @edit_once(anywhere, 0, 1)
    1 => @edit_once([0, size][@rng.below(2)], 1, 1)
    2 => @edit_once(anywhere / 8, @rng.below(2 * size + 1), @rng.below(3))
    3 => @edit_once(anywhere, @rng.below(3), @rng.below(400))
    // This all but closes the gap, or just outgrows it.
    4 if size < 2000 => @edit_once(anywhere, 0, max(0, @buffer.capacity() - size - @rng.below(9)))
    5..=8 => @edit_in_batch()
    9..=10 => @cut_and_maybe_paste(anywhere)
    else => @edit_once(gap + @rng.between(-70, 70), @rng.below(3), @rng.below(3))
  }
}

fn Session.set_limit(edit self, limit: Int) {
  @buffer.set_history_limit(limit)
  @plain.set_limit(limit)
}

fn Session.edit_or_use_history(edit self) {
  match @rng.below(24) {
    0 => @set_limit([-1, 1, 2, 3, 5, 10, 100, Int.max_value()][@rng.below(8)])
    1..=2 => {
      @buffer.open_group()
      @plain.open_group()
    }
    3..=4 => {
      @buffer.close_group()
      @plain.close_group()
    }
    5..=6 if @buffer.size() > 0 => {
      // The items that were last added are just before the gap.
      at = (@buffer.gap_position() - @rng.below(3)).clamp(0, @buffer.size() - 1)
      changed = @item_of(@rng.below(1_000_000))
      if edit @buffer.get(at) is some(item) { item = changed }
      @plain.set(at, changed)
    }
    7..=9 => for _ in 0..=@rng.below(4) { expect @buffer.undo() == @plain.undo() }
    10..=12 => for _ in 0..=@rng.below(3) { expect @buffer.redo() == @plain.redo() }
    else => @edit_any_way()
  }
}

fn Session.expect_agreement(self) {
  (items, gap) = (@plain.items(), @plain.ids.gap)
  expect @buffer.capacity() == @plain.ids.capacity and @buffer.moved() == @plain.ids.moved
  expect @buffer.slices(0, @buffer.size()) == (items[..gap], items[gap..])
  expect (@buffer.undo_count(), @buffer.redo_count()) == @plain.counts()
}

fn play<T: Owned + Copy + Equal>(
  seed: Int,
  take item_of: fn(Int) -> T,
  new_buffer: fn(take List<T>) -> GapBuffer<T>,
  can_copy: Bool = true,
) {
  var rng = random.new(seed)
  items = List.filled_by(rng.below(3) * rng.below(500), i => item_of(i))
  var session = Session {
    buffer: new_buffer(items),
    plain: PlainHistory.new(items),
    rng,
    item_of,
    can_copy,
  }

  for _ in 0..60 {
    session.edit_any_way()
    session.expect_agreement()
  }

  session.set_limit(100)
  for _ in 0..60 {
    session.edit_or_use_history()
    session.expect_agreement()
  }

  expect session.buffer.into_list() == session.plain.items()
}

data Note { pitch: u8, length: u16, offset: i32 }

fn byte_of(n: Int) -> u8 { u8(1 + n % 251) }

fn line_of(n: Int) -> Text { "line {n}" }

fn note_of(n: Int) -> Note { Note { pitch: u8.wrap(n), length: 96, offset: i32(n) } }

fn rest() -> Note { Note { pitch: 0, length: 0, offset: 0 } }

test "sessions on bytes agree with the plain version" (seed: Int) {
  play(seed, byte_of, items => GapBuffer.new(items, 0))
}

test "sessions on lines agree with the plain version" (seed: Int) {
  play(seed, line_of, items => GapBuffer.new(items, ""))
}

test "sessions on notes agree with the plain version" (seed: Int) {
  play(seed, note_of, items => GapBuffer.new_by(items, rest), can_copy: false)
}

test "sessions on buffers of plain items agree with the plain version" (seed: Int) {
  play(seed, byte_of, items => GapBuffer.new_plain(items, 0))
  play(seed, note_of, items => GapBuffer.new_plain(items, rest()))
}
