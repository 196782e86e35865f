// Tests that need the buffer's insides: what its gap holds, and the sweep that it didn't choose.
// Those that only need what a caller can see are in tests/.

import ./planning { plan_for }
import ./sweeping { layout_of }

unique type Ticket { number: Int }

fn no_ticket() -> Ticket { Ticket { number: 0 } }

test "it holds items that can't be copied, and leaves none of them in the gap" {
  var buffer = GapBuffer.new_by([Ticket { number: 7 }, Ticket { number: 8 }], no_ticket)
  buffer.insert_all(1, List.filled_by(20, _ => Ticket { number: 1 }))
  buffer.apply([:delete(2, 21), :replace(21, 22, [Ticket { number: 9 }])])
  expect buffer.array.gap().all(ticket => ticket.number == 0)
  expect buffer.into_list().map(ticket => ticket.number) == [7, 1, 9]
}

test "deleted items are dropped, and not left in the gap" {
  var buffer = GapBuffer<Text>.new(["a", "b", "c", "d"], blank: "")
  buffer.insert(2, "x")
  buffer.delete(1, 4)
  (before, after) = buffer.slices(0, 2)
  expect before == ["a"] and after == ["d"]
  expect buffer.array.gap().all(slot => slot == "")
}

fn no_line() -> Text { "" }

test "the gap holds only blanks after any range is removed, wherever the gap was" {
  lines = List.filled_by(20, i => "line {i}")
  var full = each(GapBuffer.new(lines, ""), GapBuffer.new_by(lines, no_line))
  full.insert_all(each(0, 1, 10, 19, 20), [])
  for end in 0..=20 {
    for start in 0..=end {
      var single = copy full, batched = copy full
      single.delete(start, end)
      batched.apply([:insert(0, ["first"]), :delete(start, end), :insert(20, ["last"])])
      expect single.array.gap().all(slot => slot == "")
      expect batched.array.gap().all(slot => slot == "")
    }
  }
}

// Each edit comes `kept` items after the one before it.
data Draft { kept: u8, removed: u8, added: u8 }

test "a batch moves no more than the opposite sweep really would, counting resizes" (
  first: Draft,
  others: List<Draft>,
  gap: u16,
  slack: u8,
) {
  var batch = List<Edit<Int>>(), size = 0
  for draft in [first] + others {
    start = size + draft.kept
    size = start + draft.removed
    batch.push(:replace(start, size, List.filled_by(draft.added, i => -start - i)))
  }

  // Deleting some extra items leaves the gap at any position, and varies its size.
  var buffer = GapBuffer.new(List.filled_by(size + slack, i => i), blank: 0)
  at = Int(gap) % (size + 1)
  buffer.delete(at, at + slack)

  (forward, forward_items) = forced_sweep(buffer, batch, :forward)
  (backward, backward_items) = forced_sweep(buffer, batch, :backward)
  chosen = buffer.apply(batch)
  expect chosen.moved == min(forward, backward)
  expect (chosen.direction == :forward) == (forward <= backward)
  expect buffer.list() == forward_items and buffer.list() == backward_items
}

fn forced_sweep(
  take buffer: GapBuffer<Int>,
  take batch: List<Edit<Int>>,
  direction: Direction,
) -> (Int, List<Int>) {
  survey = survey_of(batch, buffer.size()) else panic("the batch is out of order")
  plan = plan_for(direction, layout_of(buffer.array), survey)
  moved_before = buffer.moved()
  sweep(edit buffer.array, plan, batch)
  moved = buffer.moved() - moved_before
  expect moved == plan.cost
  (moved, buffer.into_list())
}
