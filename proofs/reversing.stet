// Why a batch's reverse takes it back, and why taking out its removed items first changes nothing.

part of reversing

pub proof fn size_after_batch<T: Owned>(items: [T], edits: [Edit<T>]) {
  require is_in_order(edits, items.size)
  decreases edits.size
  claim last_to_first(items, edits).size == items.size + growth_of(edits)

  if edits.last() is some(last) {
    edited = items[..last.range().0] + last.items() + items[last.range().1..]
    size_after_batch(edited, edits[..edits.size - 1])
  }
}

// A batch gives the same list whatever is in the range that one of its edits removes.
proof fn ignores_removed<T: Owned>(items: [T], other: [T], edits: [Edit<T>], index: Int) {
  require 0 <= index < edits.size, is_in_order(edits, items.size), other.size == items.size
  require identical(other[..edits[index].range().0], items[..edits[index].range().0])
  require identical(other[edits[index].range().1..], items[edits[index].range().1..])
  decreases edits.size
  claim identical(last_to_first(other, edits), last_to_first(items, edits))

  last = edits[edits.size - 1]
  (start, end) = last.range()
  if index < edits.size - 1 {
    ignores_removed(
      items[..start] + last.items() + items[end..],
      other[..start] + last.items() + other[end..],
      edits[..edits.size - 1],
      index,
    )
  }
}

// Where an edit's new items are once it's made, and what putting back its old ones gives.
proof fn next_edit_reversed<T: Owned>(items: [T], edits: [Edit<T>], done: Int) {
  require 0 <= done < edits.size, is_in_order(edits, items.size)

  spec start = edits[done].range().0
  spec at = start + growth_of(edits[..done])
  spec after = last_to_first(items, edits[..done + 1])
  spec past_added = at + edits[done].items().size
  claim 0 <= at
    and past_added <= after.size
    and identical(
      after[..at] + items[start..edits[done].range().1] + after[past_added..],
      last_to_first(items, edits[..done]),
    )

  next_edit_forward(items, edits, done)
  size_after_batch(items[..start], edits[..done])
}

// Forgetting the farthest steps doesn't affect the nearer ones.
pub proof fn nearest_steps_fit<T: Owned>(steps: [Step<T>], count: Int, size: Int) {
  decreases steps.size
  claim if steps_fit(steps, size) { steps_fit(newest_of(steps, count), size) }

  if count > 0 and steps.last() is some(step) {
    nearest_steps_fit(steps[..steps.size - 1], count - 1, size_after(size, step))
  }
}

pub proof fn nearest_lists_stay<T: Owned>(steps: [Step<T>], count: Int, items: [T]) {
  decreases steps.size
  claim identical(
    lists_along(items, newest_of(steps, count)),
    nearest(lists_along(items, steps), count),
  )

  if count > 0 and steps.last() is some(step) {
    nearest_lists_stay(steps[..steps.size - 1], count - 1, items_after(items, step))
  }
}
