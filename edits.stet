// What a batch asks for, and whether that's allowed.

// One edit of a batch. Its positions refer to the list as it was before the batch.
pub type Edit<T: Owned> =
  | insert(Int, List<T>)        // at, items
  | delete(Int, Int)            // start, end
  | replace(Int, Int, List<T>)  // start, end, items

// A range that's backward, or that doesn't lie within the buffer's `size` items.
pub data OutOfRange { start: Int, end: Int, size: Size }

OutOfRange is Shown {
  fn text(self) -> Text { "{@start}..{@end} isn't a range within 0..{@size}" }
}

// Two edits remove the same item, or one inserts strictly inside what the other removes. These are
// their indexes in the batch, and `first` is the lower.
pub data Overlap { first: Size, second: Size }

Overlap is Shown {
  fn text(self) -> Text { "edits {@first} and {@second} of the batch overlap" }
}

// The range of the edit at `index` in a batch.
pub data Span { start: Size, end: Size, index: Size } where start <= end

pub fn check_range(start: Int, end: Int, size: Size) fails OutOfRange {
  if not (0 <= start <= end <= size) { fail OutOfRange { start, end, size } }
}

// Checks a batch for a list of `size` items, and lists its edits from left to right.
pub fn sort_edits<T: Owned>(edit edits: List<Edit<T>>, size: Size) fails OutOfRange | Overlap {
  tested claim succeeds == is_allowed(old edits, size)
  tested claim if ordered_spans(old edits, size) returns spans {
    identical(edits, listed_by(spans, old edits)) and is_in_order(edits, size)
  }

  spans = ordered_spans(edits, size)
  edits = spans.map(span => replace(edit edits[span.index], :delete(0, 0)))
}

// Checks a batch for a list of `size` items, and returns its ranges from left to right.
pub fn ordered_spans<T: Owned>(edits: [Edit<T>], size: Size) -> List<Span>
    fails OutOfRange | Overlap {
  claim succeeds == is_allowed(edits, size)
  claim if succeeds { is_order_of(result, edits) and are_apart(result, size) }

  var spans = List<Span>()
  spans.reserve_exact(edits.size)
  for index, change in edits {
    invariant spans.size == index
    invariant every i, span in spans {
      span.index == i and span.end <= size and span.describes(edits)
    }

    (start, end) = change.range()
    check_range(start, end, size)
    spans.push(Span { start, end, index })
  }

  if not spans.is_sorted_by(rank) { spans.sort_by_int(rank) }
  prove every span in spans { span.end <= size and span.describes(edits) }
  prove every j in 0..spans.size {
    every i in 0..j { spans[i].index != spans[j].index }
  }

  prove every j in 0..spans.size {
    every i in 0..j { rank(spans[i]) <= rank(spans[j]) }
  }

  prove every index in 0..edits.size {
    any span in spans { span.index == index }
  }

  for i in 1..spans.size {
    invariant every b in 0..min(i, spans.size) {
      every a in 0..b { spans[a].end <= spans[b].start }
    }

    (left, right) = (spans[i - 1], spans[i])
    if left.end > right.start {
      fail Overlap { first: min(left.index, right.index), second: max(left.index, right.index) }
    }
  }

  spans
}

// An insert comes before a range that starts at its position. Inserts at one position tie, and the
// sort keeps those in the batch's order.
fn rank(span: Span) -> Int { 2 * span.start + Int(span.start < span.end) }

internal fn Edit.range(self) -> (Int, Int) {
  match self {
    :insert(at, _) => (at, at)
    :delete(start, end) | :replace(start, end, _) => (start, end)
  }
}

// The range, and how many items take its place.
internal fn Edit.extent(self) -> (Int, Int, Size) {
  match self {
    :insert(at, items) => (at, at, items.size)
    :delete(start, end) => (start, end, 0)
    :replace(start, end, items) => (start, end, items.size)
  }
}

internal fn Edit.into_parts(take self) -> (Int, Int, List<T>) {
  match take self {
    :insert(at, items) => (at, at, items)
    :delete(start, end) => (start, end, [])
    :replace(start, end, items) => (start, end, items)
  }
}

// The claims are written in terms of these definitions, which are never compiled.

internal spec fn Edit.items(self) -> [T] {
  match self {
    :insert(_, items) | :replace(_, _, items) => items
    :delete(_, _) => []
  }
}

// Every edit is in range, and no two overlap.
pub spec fn is_allowed<T: Owned>(edits: [Edit<T>], size: Int) -> Bool {
  (every change in edits { 0 <= change.range().0 <= change.range().1 <= size })
    and every j in 0..edits.size {
      every i in 0..j { not overlap(edits[i].range(), edits[j].range()) }
    }
}

spec fn overlap(a: (Int, Int), b: (Int, Int)) -> Bool { a.0 < b.1 and b.0 < a.1 }

// There's one span for each edit, and inserts at one position are in the batch's order.
pub spec fn is_order_of<T: Owned>(spans: [Span], edits: [Edit<T>]) -> Bool {
  spans.size == edits.size
    and (every span in spans { span.describes(edits) })
    and every j in 0..spans.size {
      every i in 0..j {
        spans[i].index != spans[j].index
          and if spans[i].start == spans[j].end { spans[i].index < spans[j].index }
      }
    }
}

pub spec fn Span.describes<T: Owned>(self, edits: [Edit<T>]) -> Bool {
  @index < edits.size and edits[@index].range().0 == @start and edits[@index].range().1 == @end
}

// The spans run from left to right without overlapping, within a list of `size` items.
pub spec fn are_apart(spans: [Span], size: Int) -> Bool {
  every j in 0..spans.size {
    spans[j].end <= size and every i in 0..j { spans[i].end <= spans[j].start }
  }
}

// The edits in the spans' order.
pub spec fn listed_by<T: Owned>(spans: [Span], edits: [Edit<T>]) -> [Edit<T>] {
  spans.map(span => edits.get(span.index) else :delete(0, 0))
}

// The edits are listed from left to right without overlapping, within a list of `size` items.
pub spec fn is_in_order<T: Owned>(edits: [Edit<T>], size: Int) -> Bool {
  every j in 0..edits.size {
    0 <= edits[j].range().0 <= edits[j].range().1 <= size
      and every i in 0..j { edits[i].range().1 <= edits[j].range().0 }
  }
}

// What a batch means once it's in order: its edits are made one at a time on a plain list, from
// last to first.
pub spec fn last_to_first<T: Owned>(items: [T], edits: [Edit<T>]) -> [T] {
  decreases edits.size

  last = edits.last() else return items
  (start, end) = last.range()
  if not (0 <= start <= end <= items.size) { return items }
  last_to_first(items[..start] + last.items() + items[end..], edits[..edits.size - 1])
}
