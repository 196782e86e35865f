// Undo and redo never take just part of a group. This needs no model of the history, so it can't
// share a mistake in the rules for steps.

import gap_buffer { GapBuffer }
import random { Rng }

import ./helpers { Constructor, buffer_of }

// Makes one call of any kind, which may be empty or refused.
fn change(edit buffer: GapBuffer<Int>, edit rng: Rng, new_item: Int) {
  start = rng.below(buffer.size() + 1)
  end = start + rng.below(3)
  match rng.below(5) {
    0 => buffer.insert(start, new_item)
    1 => buffer.delete(start, end)
    2 => buffer.replace(start, end, [new_item])
    3 => buffer.apply([:delete(start, end), :insert(0, [new_item])])
    else => _ = buffer.cut(start, end)
  }
}

fn play(take buffer: GapBuffer<Int>, seed: Int) {
  var rng = random.new(seed), open_groups = 0
  var between_groups = Set.of([buffer.list()])
  buffer.set_history_limit(100)
  for round in 1..=60 {
    match rng.below(16) {
      0..=2 => {
        buffer.open_group()
        open_groups += 1
      }
      3..=5 => {
        buffer.close_group()
        open_groups = max(0, open_groups - 1)
      }
      6 => {
        buffer.set_history_limit(rng.below(6))
        open_groups = 0
      }
      7..=8 => {
        // Asking closes the groups.
        open_groups = 0
        between_groups.add(buffer.list())
        for _ in 0..=rng.below(4) {
          if rng.below(3) == 0 { buffer.redo() } else { buffer.undo() }
          expect between_groups.has(buffer.list())
        }
      }
      else => change(edit buffer, edit rng, round) catch _ {}
    }

    if open_groups == 0 { between_groups.add(buffer.list()) }
  }
}

test "undo and redo only give lists that there were while no group was open" (seed: Int) {
  items = List.filled_by(8, i => -1 - i)
  for constructor in Constructor.all { play(buffer_of(constructor, items), seed) }
}
