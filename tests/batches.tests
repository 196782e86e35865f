// Compares batches with their edits made one at a time on a plain list, from last to first.

import gap_buffer { Direction, Edit, GapBuffer, OutOfRange, Overlap, Sweep }

import ./helpers { Change, Constructor, line_of, shown }

// The test runs again for each constructor.
fn after_batch(text: Str, take batch: List<Edit<u8>>) -> Text {
  var buffer = line_of(each(Constructor.all), text)
  buffer.apply(batch)
  buffer.into_list().into_text_lossy()
}

test "positions refer to the list before the batch, in whatever order they're listed" {
  expect after_batch("abcdef", [:insert(0, "<<"), :delete(1, 3), :replace(4, 5, "EE")]) == "<<adEEf"
  expect after_batch("abcdef", [:replace(4, 5, "EE"), :insert(0, "<<"), :delete(1, 3)]) == "<<adEEf"
}

test "edits may touch, and inserts at one position keep their order" {
  expect after_batch("abcd", [:replace(2, 4, "Y"), :replace(0, 2, "X")]) == "XY"
  expect after_batch("ab", [:insert(1, "1"), :insert(0, "0"), :insert(1, "2")]) == "0a12b"
  expect after_batch("abc", [:insert(2, ")"), :replace(1, 2, "B"), :insert(1, "(")]) == "a(B)c"
}

test "a batch may be listed backward, and its inserts at one position still keep their order" {
  expect after_batch("abc", [:insert(3, ">"), :replace(1, 3, "X"), :insert(1, "<")]) == "a<X>"
  expect after_batch("abc", [:insert(3, "1"), :insert(3, "2"), :delete(0, 1)]) == "bc12"
  expect after_batch("abc", [:delete(2, 4), :delete(0, 1)]) fails OutOfRange {
    start: 2,
    end: 4,
    size: 3,
  }
}

test "a sweep asks for no more room than it needs, in either direction" {
  // The gap has 21 slots, and one has to stay empty.
  (gap, extra, capacity) = each((0, 0, 31), (10, 0, 31), (0, 1, 62), (10, 1, 62))
  var buffer = line_of(each(Constructor.all), "0123456789")
  buffer.insert_all(gap, [])
  long = "x".repeat(11 + extra).into_bytes()
  buffer.apply([:insert(0, "y".repeat(11).into_bytes()), :delete(4, 6), :insert(10, long)])
  expect buffer.capacity() == capacity
}

test "an empty batch changes nothing" {
  var buffer = line_of(each(Constructor.all), "abc")
  expect buffer.apply([]) == Sweep { direction: :forward, moved: 0 }
  expect buffer.list() == "abc".bytes and buffer.gap_position() == 3 and buffer.moved() == 0
}

test "overlapping edits are refused, and named" {
  expect after_batch("abcd", [:delete(1, 3), :delete(1, 3)]) fails Overlap { first: 0, second: 1 }
  expect after_batch("abcd", [:insert(2, "x"), :insert(0, "y"), :delete(1, 3)]) fails Overlap {
    first: 0,
    second: 2,
  }
}

test "an insert of nothing overlaps a range that it's inside, but not one that it touches" {
  var buffer = line_of(each(Constructor.all), "abcd", limit: 10)
  expect buffer.apply([:delete(1, 3), :insert(2, "")]) fails Overlap { first: 0, second: 1 }
  expect buffer.apply([:delete(1, 3), :insert(3, "")]) == Sweep { direction: :forward, moved: 1 }
  expect shown(buffer) == "a|d" and buffer.undo_count() == 1
}

expect "{Overlap { first: 0, second: 2 }}" == "edits 0 and 2 of the batch overlap"

test "a batch with a range that's backward or out of bounds is refused" {
  (start, end) = each((-1, 2), (2, 1), (0, 4), (Int.min_value(), Int.max_value()))
  expect after_batch("cat", [:insert(0, "the "), :delete(start, end)]) fails OutOfRange {
    start,
    end,
    size: 3,
  }
}

test "the first bad range that's listed is named, even after an overlap" {
  batch: List<Edit<u8>> = [:delete(0, 2), :delete(1, 3), :insert(4, "s"), :delete(-1, 0)]
  expect line_of(each(Constructor.all), "cat").check(batch) fails OutOfRange {
    start: 4,
    end: 4,
    size: 3,
  }

  expect after_batch("cat", batch) fails OutOfRange { start: 4, end: 4, size: 3 }
}

test "the sweep starts from the end that's nearer the gap, and a tie goes forward" {
  (gap, direction, moved, parked) = each(
    (0, Direction.forward, 7, 9),
    (5, Direction.forward, 7, 9),
    (6, Direction.backward, 7, 3),
    (10, Direction.backward, 6, 3),
  )

  var buffer = line_of(each(Constructor.all), "0123456789")
  buffer.insert_all(gap, [])
  expect buffer.apply([:replace(2, 3, "a"), :replace(8, 9, "b")]) == Sweep { direction, moved }
  expect buffer.list() == "01a34567b9".bytes and buffer.gap_position() == parked
}

test "the sweep starts from the far end if that saves growing the array" {
  var buffer = line_of(each(Constructor.all), "x".repeat(100))
  buffer.insert_all(0, [])
  sweep = buffer.apply([:insert(0, "y".repeat(80).into_bytes()), :delete(20, 100)])
  expect sweep == Sweep { direction: :backward, moved: 40 } and buffer.capacity() == 166
}

fn overlap(a: Change<Text>, b: Change<Text>) -> Bool { a.start < b.end and b.start < a.end }

fn last_to_first(take items: List<Text>, changes: [Change<Text>]) -> List<Text> {
  for change in reverse changes.sorted_by(change => (change.start, change.end)) {
    items.replace_range(change.start, change.end, change.items)
  }

  items
}

// Sweeps a gap over the old positions one item at a time. Returns how many items it passed, and
// where it ends up in the new list.
fn walk(buffer: GapBuffer<Text>, changes: [Change<Text>], direction: Direction) -> (Int, Int) {
  var route = changes.sorted_by(change => (change.start, change.end))
  if direction == :backward { route.reverse() }
  var gap: Int = buffer.gap_position(), passed = 0
  for change in route {
    while gap < change.start or gap > change.end {
      gap += if gap < change.start { 1 } else { -1 }
      passed += 1
    }

    gap = if direction == :forward { change.end } else { change.start }
  }

  final = route[route.size - 1]
  growth = changes.sum(change => change.items.size - (change.end - change.start))
  (passed, if direction == :forward { final.end + growth } else { final.start + final.items.size })
}

fn fits_either_way(buffer: GapBuffer<Text>, changes: [Change<Text>]) -> Bool {
  buffer.size() + changes.sum(change => change.items.size) < buffer.capacity()
}

fn named(prefix: Str, count: Int) -> List<Text> { List.filled_by(count, i => "{prefix}{i}") }

fn check_batch(edit buffer: GapBuffer<Text>, changes: [Change<Text>]) {
  before = copy buffer
  batch = changes.map(change => change.as_edit())
  var clashes = List<Overlap>()
  for second in 0..changes.size {
    for first in 0..second {
      if overlap(changes[first], changes[second]) { clashes.push(Overlap { first, second }) }
    }
  }

  if clashes.is_empty() {
    expect buffer.check(batch) succeeds
    sweep = buffer.apply(batch)
    expect buffer.moved() == before.moved() + sweep.moved
    if buffer.capacity() == before.capacity() and not changes.is_empty() {
      (forward, backward) = (walk(before, changes, :forward), walk(before, changes, :backward))
      (moved, gap) = if sweep.direction == :forward { forward } else { backward }
      expect sweep.moved == moved and buffer.gap_position() == gap
      if fits_either_way(before, changes) { expect moved == min(forward.0, backward.0) }
    }

    expect buffer.list() == last_to_first(before.list(), changes)
    expect buffer.capacity() <= 3 * buffer.size() + 32
  } else {
    expect buffer.check(batch) fails Overlap { .. }
    _ = buffer.apply(batch) catch Overlap(clash) {
      expect clashes.has(clash) and buffer == before
      expect buffer.check(batch) fails Overlap(clash)
      return
    }

    panic("overlapping edits were accepted")
  }
}

test "every batch of three edits to a list of three, wherever the gap is" {
  var changes = List<Change<Text>>()
  for end in 0..=3 {
    for start in 0..=end {
      for added in [0, 2] {
        changes.push(Change { start, end, items: named("{changes.size}.", added) })
      }
    }
  }

  var start = GapBuffer.new(named("old", 3), blank: "")
  start.insert_all(each(0..=3), [])
  for a in changes {
    for b in changes {
      for c in changes {
        var buffer = copy start
        check_batch(edit buffer, [a, b, c])
      }
    }
  }
}

type Count = Int where 0 <= it <= 40
data Draft { at: u8, removed: Count, added: Count }

test "runs of batches agree with a plain list" (size: u8, batches: List<List<Draft>>) {
  var buffer = GapBuffer.new(named("old", size), blank: "")
  for round, drafts in batches {
    var changes = List<Change<Text>>(), apart = List<Change<Text>>()
    for index, draft in drafts {
      start = Int(draft.at) % (buffer.size() + 1)
      end = min(start + draft.removed, buffer.size())
      change = Change { start, end, items: named("{round}.{index}.", draft.added) }
      changes.push(change)
      if not apart.any(other => overlap(change, other)) { apart.push(change) }
    }

    // Long batches nearly always overlap, so what's left without the overlaps is tried too.
    if apart.size < changes.size { check_batch(edit buffer, changes) }
    check_batch(edit buffer, apart)
  }
}
