// What a batch asks for, and whether that's allowed.
//
// This is only a pub module so that importers can pass its types on to Python, Rust and Go, which
// takes more than their aliases in gap_buffer.stet. Its inner workings have to be `internal`.

pub module

part proofs/edits

import ./sorting { sorted_indexes }

// One edit of a batch. Its positions refer to the list as it was before the batch.
pub type Edit<T: Owned> =
  | insert(Int, List<T>)        // at, items
  | delete(Int, Int)            // start, end
  | replace(Int, Int, List<T>)  // start, end, items

// A range that's backward, or that doesn't lie within the buffer's `size` items.
pub data OutOfRange { start: Int, end: Int, size: Size }

OutOfRange is Shown {
  fn text(self) -> Text { "{@start}..{@end} isn't a range within 0..{@size}" }
}

// Two edits remove the same item, or one inserts strictly inside what the other removes. These are
// their indexes in the batch, and `first` is the lower.
pub data Overlap { first: Size, second: Size }

Overlap is Shown {
  fn text(self) -> Text { "edits {@first} and {@second} of the batch overlap" }
}

internal fn check_range(start: Int, end: Int, size: Size) fails OutOfRange {
  if not (0 <= start <= end <= size) { fail OutOfRange { start, end, size } }
}

// Checks a batch for a list of `size` items, and lists its edits from left to right.
internal fn sort_edits<T: Owned>(edit edits: List<Edit<T>>, size: Size) fails OutOfRange | Overlap {
  claim succeeds == is_allowed(old edits, size)
  claim added_by(edits) <= added_by(old edits)
  claim if order_of(old edits, size) fails refusal { fails refusal }
  claim if order_of(old edits, size) returns indexes {
    identical(edits, listed_by(indexes, old edits)) and is_in_order(edits, size)
  }

  if is_listed_backward(edits, size) {
    edits.reverse()
    return
  }

  order = order_of(edits, size)
  var sorted = List<Edit<T>>()
  sorted.reserve_exact(order.size)
  for done, index in order {
    invariant edits.size == order.size and sorted.size == done
    invariant added_by(sorted) + added_by(edits) == added_by(old edits)
    invariant every i in 0..order.size {
      identical(if i < done { sorted[i] } else { edits[order[i]] }, (old edits)[order[i]])
    }

    sorted.push(replace(edit edits[index], :delete(0, 0)))
  }

  edits = sorted
}

// Whether reversing the batch would put it in order. That would also reverse two inserts at one
// position, so they're ruled out.
fn is_listed_backward<T: Owned>(edits: [Edit<T>], size: Size) -> Bool {
  claim if result { is_backward(edits, size) }

  var (right_start, right_end) = (Int(size), size + 1)
  for change in edits {
    (start, end, _) = change.extent()
    if not (0 <= start <= end <= right_start) or start == right_end { return false }
    (right_start, right_end) = (start, end)
  }

  true
}

// Checks a batch for a list of `size` items, and returns its edits' indexes from left to right.
internal fn order_of<T: Owned>(edits: [Edit<T>], size: Size) -> List<Int>
    fails OutOfRange | Overlap {
  claim succeeds == is_allowed(edits, size)
  claim if fails OutOfRange(range) { range.is_first_in(edits, size) }
  claim if fails Overlap(pair) { pair.is_found_in(edits, size) }
  claim if succeeds {
    is_order_of(result, edits) and is_in_order(listed_by(result, edits), size)
  }

  claim if succeeds { has_change(listed_by(result, edits)) == has_change(edits) }
  claim if succeeds and is_in_order(edits, size) { identical(listed_by(result, edits), edits) }
  claim if succeeds and is_backward(edits, size) {
    identical(listed_by(result, edits), edits.reversed())
  }

  var ranks = List<Int>()
  ranks.reserve_exact(edits.size)
  for done, change in edits {
    invariant ranks.size == done
    invariant every i in 0..done {
      (from, to) = edits[i].range()
      0 <= from <= to <= size and ranks[i] == rank(from, to)
    }

    (start, end, _) = change.extent()
    check_range(start, end, size)
    ranks.push(rank(start, end))
  }

  order = sorted_indexes(ranks, rank(size, size))
  for i in 1..order.size {
    (left, right) = (order[i - 1], order[i])
    if edits[left].extent().1 > edits[right].extent().0 {
      fail Overlap { first: min(left, right), second: max(left, right) }
    }
  }

  proof only_order(order, edits, size)
  proof sorting_keeps_changes(order, edits)
  order
}

// An insert comes before a range that starts at its position. Inserts at one position tie, and the
// sort keeps those in the batch's order.
fn rank(start: Int, end: Int) -> Int { 2 * start + Int(start < end) }

// The range, and how many items take its place.
internal fn Edit.extent(self) -> (Int, Int, Size) {
  match self {
    :insert(at, items) => (at, at, items.size)
    :delete(start, end) => (start, end, 0)
    :replace(start, end, items) => (start, end, items.size)
  }
}

internal fn Edit.into_parts(take self) -> (Int, Int, List<T>) {
  match take self {
    :insert(at, items) => (at, at, items)
    :delete(start, end) => (start, end, [])
    :replace(start, end, items) => (start, end, items)
  }
}

// The claims are written in terms of these definitions, which are never compiled. The code reads
// an edit by `extent` and `into_parts`, so a slip there can't change what a claim means.

internal spec fn Edit.range(self) -> (Int, Int) {
  match self {
    :insert(at, _) => (at, at)
    :delete(start, end) | :replace(start, end, _) => (start, end)
  }
}

internal spec fn Edit.items(self) -> [T] {
  match self {
    :insert(_, items) | :replace(_, _, items) => items
    :delete(_, _) => []
  }
}

internal spec fn added_by<T: Owned>(edits: [Edit<T>]) -> Int {
  edits.sum(change => change.items().size)
}

internal spec fn Edit.is_change(self) -> Bool { @range().0 < @range().1 or @items().size > 0 }

// Some edit adds or removes an item.
internal spec fn has_change<T: Owned>(edits: [Edit<T>]) -> Bool {
  any change in edits { change.is_change() }
}

spec fn Edit.is_within(self, size: Int) -> Bool { 0 <= @range().0 <= @range().1 <= size }

// Every edit is in range, and no two overlap.
internal spec fn is_allowed<T: Owned>(edits: [Edit<T>], size: Int) -> Bool {
  (every change in edits { change.is_within(size) }) and every j in 0..edits.size {
    every i in 0..j { not overlap(edits[i].range(), edits[j].range()) }
  }
}

spec fn overlap(a: (Int, Int), b: (Int, Int)) -> Bool { a.0 < b.1 and b.0 < a.1 }

// This is the range of the first edit that's listed with a bad one.
pub spec fn OutOfRange.is_first_in<T: Owned>(self, edits: [Edit<T>], size: Int) -> Bool {
  @size == size and any j in 0..edits.size {
    edits[j].range() == (@start, @end)
      and not edits[j].is_within(size)
      and every i in 0..j { edits[i].is_within(size) }
  }
}

// These two edits do overlap, and no edit is out of range.
pub spec fn Overlap.is_found_in<T: Owned>(self, edits: [Edit<T>], size: Int) -> Bool {
  @first < @second < edits.size
    and overlap(edits[@first].range(), edits[@second].range())
    and every change in edits { change.is_within(size) }
}

// Each edit is named once, and inserts at one position are in the batch's order.
internal spec fn is_order_of<T: Owned>(order: [Int], edits: [Edit<T>]) -> Bool {
  order.size == edits.size
    and (every index in order { 0 <= index < edits.size })
    and every j in 0..order.size {
      every i in 0..j {
        order[i] != order[j]
          and if edits[order[i]].range().0 == edits[order[j]].range().1 { order[i] < order[j] }
      }
    }
}

// The edits with these indexes.
internal spec fn listed_by<T: Owned>(order: [Int], edits: [Edit<T>]) -> [Edit<T>] {
  order.map(index => edits.get(index) else :delete(0, 0))
}

// The edits are listed from left to right without overlapping, within a list of `size` items.
internal spec fn is_in_order<T: Owned>(edits: [Edit<T>], size: Int) -> Bool {
  every j in 0..edits.size {
    0 <= edits[j].range().0 <= edits[j].range().1 <= size
      and every i in 0..j { edits[i].range().1 <= edits[j].range().0 }
  }
}

// The edits are listed from right to left without overlapping, and no two insert at one position.
spec fn is_backward<T: Owned>(edits: [Edit<T>], size: Int) -> Bool {
  every j in 0..edits.size {
    0 <= edits[j].range().0 <= edits[j].range().1 <= size and every i in 0..j {
      edits[j].range().1 <= edits[i].range().0 and edits[j].range().0 < edits[i].range().1
    }
  }
}

// What a batch means once it's in order: its edits are made one at a time on a plain list, from
// last to first.
internal spec fn last_to_first<T: Owned>(items: [T], edits: [Edit<T>]) -> [T] {
  decreases edits.size

  last = edits.last() else return items
  (start, end) = last.range()
  if not (0 <= start <= end <= items.size) { return items }
  last_to_first(items[..start] + last.items() + items[end..], edits[..edits.size - 1])
}
