import ./planning { plan_for }
import ./tests/helpers { Constructor, line_of }

test "a new buffer holds its items, with the gap after them" (items: List<Text>) {
  buffer = GapBuffer.new(items, blank: "")
  expect buffer.size() == items.size and buffer.gap_position() == items.size
  expect buffer.slices(0, items.size) == (items[..], items[..0])
  expect buffer.list() == items and buffer.into_list() == items
}

test "get finds only items, and can change one in place" {
  var buffer = line_of(each(Constructor.all), "cat")
  expect buffer.get(each(-1, 3, Int.min_value(), Int.max_value())) is none
  if edit buffer.get(0) is some(letter) { letter = 'b' }
  expect buffer.list() == "bat".bytes and buffer.gap_position() == 3
}

test "reading a range that's backward or out of bounds is refused" {
  (start, end) = each((-1, 2), (2, 1), (0, 4), (4, 4), (Int.min_value(), Int.max_value()))
  expect line_of(each(Constructor.all), "cat").slices(start, end) fails OutOfRange {
    start,
    end,
    size: 3,
  }
}

expect "{OutOfRange { start: 2, end: 9, size: 3 }}" == "2..9 isn't a range within 0..3"

unique type Ticket { number: Int }

fn no_ticket() -> Ticket { Ticket { number: 0 } }

test "it holds items that can't be copied" {
  var buffer = GapBuffer.new_by([Ticket { number: 7 }, Ticket { number: 8 }], no_ticket)
  buffer.insert_all(1, List.filled_by(20, _ => Ticket { number: 1 }))
  buffer.apply([:delete(2, 21), :replace(21, 22, [Ticket { number: 9 }])])
  expect buffer.array.gap().all(ticket => ticket.number == 0)
  expect buffer.into_list().map(ticket => ticket.number) == [7, 1, 9]
}

test "an edit moves only the items between it and the gap" {
  var buffer = line_of(each(Constructor.all), "hello world")
  expect buffer.insert(5, ',') == 6
  expect buffer.insert_all(6, " big") == 0
  expect buffer.replace(0, 1, "J") == 9
  expect buffer.delete(6, 10) == 5
  expect buffer.slices(0, 12) == ("Jello,".bytes, " world".bytes)
  expect buffer.moved() == 20
}

test "deleting a range that touches the gap moves nothing" {
  var buffer = line_of(each(Constructor.all), "abcdef")
  buffer.insert(3, '-')
  (start, end) = each((0, 4), (4, 7), (1, 6))
  expect buffer.delete(start, end) == 0 and buffer.gap_position() == start
}

test "an edit that's out of range changes nothing" {
  constructor = each(Constructor.all)
  var buffer = line_of(constructor, "cat")
  (start, end) = each((-1, 2), (2, 1), (0, 4), (Int.min_value(), Int.max_value()))
  expect buffer.replace(start, end, "dog") fails OutOfRange { start, end, size: 3 }
  expect buffer.delete(start, end) fails OutOfRange { start, end, size: 3 }
  expect buffer.insert(4, 's') fails OutOfRange { start: 4, end: 4, size: 3 }
  expect buffer.insert_all(-1, "s") fails OutOfRange { start: -1, end: -1, size: 3 }
  expect buffer == line_of(constructor, "cat")
}

test "typing for a long time moves each item only a few times" {
  var buffer = line_of(each(Constructor.all), "()")
  for typed in 0..20_000 { buffer.insert(1 + typed, 'x') }
  expect buffer.list() == "({"x".repeat(20_000)})".bytes
  expect buffer.moved() <= 3 * 20_000
}

test "a resize counts each item once" {
  var buffer = line_of(each(Constructor.all), "ab")
  expect buffer.insert_all(2, "x".repeat(98).into_bytes()) == 2 and buffer.capacity() == 166
  expect buffer.delete(10, 100) == 10 and buffer.capacity() == 31
}

test "deleting everything gives the memory back, and moves each item only a few times" {
  var buffer = line_of(each(Constructor.all), "x".repeat(20_000))
  for at in reverse 0..20_000 { buffer.delete(at, at + 1) }
  expect buffer.capacity() <= 32 and buffer.moved() <= 20_000
}

test "adding and removing the same item resizes at most once, at any size" {
  constructor = each(Constructor.all)
  var growing = line_of(constructor, ""), shrinking = line_of(constructor, "x".repeat(300))
  for size in 0..300 {
    expect resizes_from_wavering(growing) <= 1 and resizes_from_wavering(shrinking) <= 1
    growing.insert(size, 'x')
    shrinking.delete(0, 1)
  }
}

fn resizes_from_wavering(take buffer: GapBuffer<u8>) -> Int {
  var resizes = 0
  for step in 0..8 {
    capacity = buffer.capacity()
    if step % 2 == 0 { buffer.insert(0, 'y') } else { buffer.delete(0, 1) }
    resizes += Int(buffer.capacity() != capacity)
  }

  resizes
}

test "deleted items are dropped, and not left in the gap" {
  var buffer = GapBuffer<Text>.new(["a", "b", "c", "d"], blank: "")
  buffer.insert(2, "x")
  buffer.delete(1, 4)
  (before, after) = buffer.slices(0, 2)
  expect before == ["a"] and after == ["d"]
  expect buffer.array.gap().all(slot => slot == "")
}

fn no_line() -> Text { "" }

test "the gap holds only blanks after any range is removed, wherever the gap was" {
  lines = List.filled_by(20, i => "line {i}")
  var full = each(GapBuffer.new(lines, ""), GapBuffer.new_by(lines, no_line))
  full.insert_all(each(0, 1, 10, 19, 20), [])
  for end in 0..=20 {
    for start in 0..=end {
      var single = copy full, batched = copy full
      single.delete(start, end)
      batched.apply([:insert(0, ["first"]), :delete(start, end), :insert(20, ["last"])])
      expect single.array.gap().all(slot => slot == "")
      expect batched.array.gap().all(slot => slot == "")
    }
  }
}

// Each edit comes `kept` items after the one before it.
data Draft { kept: u8, removed: u8, added: u8 }

test "a batch moves no more than the opposite sweep really would, counting resizes" (
  first: Draft,
  others: List<Draft>,
  gap: u16,
  slack: u8,
) {
  var batch = List<Edit<Int>>(), size = 0
  for draft in [first] + others {
    start = size + draft.kept
    size = start + draft.removed
    batch.push(:replace(start, size, List.filled_by(draft.added, i => -start - i)))
  }

  // Deleting some extra items leaves the gap at any position, and varies its size.
  var buffer = GapBuffer.new(List.filled_by(size + slack, i => i), blank: 0)
  at = Int(gap) % (size + 1)
  buffer.delete(at, at + slack)

  (forward, forward_items) = forced_sweep(buffer, batch, :forward)
  (backward, backward_items) = forced_sweep(buffer, batch, :backward)
  chosen = buffer.apply(batch)
  expect chosen.moved == min(forward, backward)
  expect (chosen.direction == :forward) == (forward <= backward)
  expect buffer.list() == forward_items and buffer.list() == backward_items
}

fn forced_sweep(
  take buffer: GapBuffer<Int>,
  take batch: List<Edit<Int>>,
  direction: Direction,
) -> (Int, List<Int>) {
  survey = survey_of(batch, buffer.size()) else panic("the batch is out of order")
  plan = plan_for(direction, layout_of(buffer.array), survey)
  moved = sweep(edit buffer.array, plan, batch)
  expect moved == plan.cost
  (moved, buffer.into_list())
}
