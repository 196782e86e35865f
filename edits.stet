// What a batch asks for, and whether that's allowed.

// One edit of a batch. Its positions refer to the list as it was before the batch.
pub type Edit<T: Owned> =
  | insert(Int, List<T>)        // at, items
  | delete(Int, Int)            // start, end
  | replace(Int, Int, List<T>)  // start, end, items

// A range that's backward, or that doesn't lie within the buffer's `size` items.
pub data OutOfRange { start: Int, end: Int, size: Size }

OutOfRange is Shown {
  fn text(self) -> Text { "{@start}..{@end} isn't a range within 0..{@size}" }
}

// Two edits remove the same item, or one inserts strictly inside what the other removes. These are
// their indexes in the batch, and `first` is the lower.
pub data Overlap { first: Size, second: Size }

Overlap is Shown {
  fn text(self) -> Text { "edits {@first} and {@second} of the batch overlap" }
}

// The edit at `index` in a batch, without its items. It puts `added` of them in place of a range.
pub data Span { start: Size, end: Size, added: Size, index: Size } where start <= end

pub fn Span.growth(self) -> Int { @added - (@end - @start) }

pub fn check_range(start: Int, end: Int, size: Size) fails OutOfRange {
  if not (0 <= start <= end <= size) { fail OutOfRange { start, end, size } }
}

// Checks a batch for a list of `size` items, and returns its edits from left to right.
pub fn ordered_spans<T: Owned>(edits: [Edit<T>], size: Size) -> List<Span>
    fails OutOfRange | Overlap {
  claim succeeds == is_allowed(edits, size)
  claim if succeeds { is_order_of(result, edits) and are_apart(result, size) }

  var spans = List<Span>()
  spans.reserve_exact(edits.size)
  for index, change in edits {
    invariant spans.size == index
    invariant every i, span in spans {
      span.index == i and span.end <= size and span.describes(edits)
    }

    (start, end) = change.range()
    check_range(start, end, size)
    spans.push(Span { start, end, added: change.items().size, index })
  }

  if not spans.is_sorted_by(rank) { spans.sort_by_int(rank) }
  prove every span in spans { span.end <= size and span.describes(edits) }
  prove every j in 0..spans.size {
    every i in 0..j { spans[i].index != spans[j].index }
  }

  prove every j in 0..spans.size {
    every i in 0..j { rank(spans[i]) <= rank(spans[j]) }
  }

  prove every index in 0..edits.size {
    any span in spans { span.index == index }
  }

  for i in 1..spans.size {
    invariant every b in 0..min(i, spans.size) {
      every a in 0..b { spans[a].end <= spans[b].start }
    }

    (left, right) = (spans[i - 1], spans[i])
    if left.end > right.start {
      fail Overlap { first: min(left.index, right.index), second: max(left.index, right.index) }
    }
  }

  spans
}

// An insert comes before a range that starts at its position. Inserts at one position tie, and the
// sort keeps those in the batch's order.
fn rank(span: Span) -> Int { 2 * span.start + Int(span.start < span.end) }

internal fn Edit.range(self) -> (Int, Int) {
  match self {
    :insert(at, _) => (at, at)
    :delete(start, end) | :replace(start, end, _) => (start, end)
  }
}

internal fn Edit.items(self) -> [T] {
  match self {
    :insert(_, items) | :replace(_, _, items) => items
    :delete(_, _) => []
  }
}

internal fn Edit.take_items(edit self) -> List<T> {
  match edit self {
    :insert(_, items) | :replace(_, _, items) => items.take()
    :delete(_, _) => []
  }
}

// The claims above are written in terms of these definitions, which are never compiled.

// Every edit is in range, and no two overlap.
pub spec fn is_allowed<T: Owned>(edits: [Edit<T>], size: Int) -> Bool {
  (every change in edits { 0 <= change.range().0 <= change.range().1 <= size })
    and every j in 0..edits.size {
      every i in 0..j { not overlap(edits[i].range(), edits[j].range()) }
    }
}

spec fn overlap(a: (Int, Int), b: (Int, Int)) -> Bool { a.0 < b.1 and b.0 < a.1 }

// There's one span for each edit, and inserts at one position are in the batch's order.
pub spec fn is_order_of<T: Owned>(spans: [Span], edits: [Edit<T>]) -> Bool {
  spans.size == edits.size
    and (every span in spans { span.describes(edits) })
    and every j in 0..spans.size {
      every i in 0..j {
        spans[i].index != spans[j].index
          and if spans[i].start == spans[j].end { spans[i].index < spans[j].index }
      }
    }
}

pub spec fn Span.describes<T: Owned>(self, edits: [Edit<T>]) -> Bool {
  @index < edits.size
    and edits[@index].range().0 == @start
    and edits[@index].range().1 == @end
    and edits[@index].items().size == @added
}

// The spans run from left to right without overlapping, within a list of `size` items.
pub spec fn are_apart(spans: [Span], size: Int) -> Bool {
  every j in 0..spans.size {
    spans[j].end <= size and every i in 0..j { spans[i].end <= spans[j].start }
  }
}

// What a batch means: its edits are made one at a time on a plain list, from last to first.
pub spec fn last_to_first<T: Owned + Exact>(items: [T], spans: [Span], added: [[T]]) -> [T] {
  decreases spans.size

  last = spans.last() else return items
  if last.end > items.size or last.index >= added.size { return items }
  edited = items[..last.start] + added[last.index] + items[last.end..]
  last_to_first(edited, spans[..spans.size - 1], added)
}

// The items that each edit adds.
pub spec fn added_by<T: Owned>(edits: [Edit<T>]) -> [[T]] { edits.map(change => change.items()) }
