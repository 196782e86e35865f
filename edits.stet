// What a batch asks for, and whether that's allowed.

// One edit of a batch. Its positions refer to the list as it was before the batch.
pub type Edit<T: Owned> =
  | insert(Int, List<T>)        // at, items
  | delete(Int, Int)            // start, end
  | replace(Int, Int, List<T>)  // start, end, items

// A range that's backward, or that doesn't lie within the buffer's `size` items.
pub data OutOfRange { start: Int, end: Int, size: Size }

OutOfRange is Shown {
  fn text(self) -> Text { "{@start}..{@end} isn't a range within 0..{@size}" }
}

// Two edits remove the same item, or one inserts strictly inside what the other removes. These are
// their indexes in the batch, and `first` is the lower.
pub data Overlap { first: Size, second: Size }

Overlap is Shown {
  fn text(self) -> Text { "edits {@first} and {@second} of the batch overlap" }
}

// The edit at `index` in a batch, without its items. It puts `added` of them in place of a range.
pub data Span { start: Size, end: Size, added: Size, index: Size } where start <= end

pub fn Span.growth(self) -> Int { @added - (@end - @start) }

pub fn check_range(start: Int, end: Int, size: Size) fails OutOfRange {
  if not (0 <= start <= end <= size) { fail OutOfRange { start, end, size } }
}

// Checks a batch for a list of `size` items, and returns its edits from left to right.
pub fn ordered_spans<T: Owned>(edits: [Edit<T>], size: Size) -> List<Span>
    fails OutOfRange | Overlap {
  var spans = List<Span>()
  spans.reserve_exact(edits.size)
  for index, change in edits {
    (start, end) = change.range()
    check_range(start, end, size)
    spans.push(Span { start, end, added: change.items().size, index })
  }

  if not spans.is_sorted_by(rank) { spans.sort_by_int(rank) }
  for i in 1..spans.size {
    (left, right) = (spans[i - 1], spans[i])
    if left.end > right.start {
      fail Overlap { first: min(left.index, right.index), second: max(left.index, right.index) }
    }
  }

  spans
}

// An insert comes before a range that starts at its position. Inserts at one position tie, and the
// sort keeps those in the batch's order.
fn rank(span: Span) -> Int { 2 * span.start + Int(span.start < span.end) }

fn Edit.range(self) -> (Int, Int) {
  match self {
    :insert(at, _) => (at, at)
    :delete(start, end) | :replace(start, end, _) => (start, end)
  }
}

fn Edit.items(self) -> [T] {
  match self {
    :insert(_, items) | :replace(_, _, items) => items
    :delete(_, _) => []
  }
}

internal fn Edit.take_items(edit self) -> List<T> {
  match edit self {
    :insert(_, items) | :replace(_, _, items) => items.take()
    :delete(_, _) => []
  }
}
