// Why a forward sweep gives the same list as making the edits from last to first.

part of sweeping

// Making one more edit changes only what comes after the edits that are done.
proof fn next_edit_forward<T: Owned + Exact>(items: [T], spans: [Span], added: [[T]], done: Int) {
  require 0 <= done < spans.size, are_apart(spans, items.size)
  require every span in spans { span.index < added.size }

  spec span = spans[done]
  spec edited = last_to_first(items[..span.start], spans[..done], added)
  claim identical(last_to_first(items, spans[..done], added), edited + items[span.start..])
  claim identical(
    last_to_first(items, spans[..done + 1], added),
    edited + added[span.index] + items[span.end..],
  )

  keeps_tail(items[..span.start], items[span.start..], spans[..done], added)

  // To the earlier edits, the new one has only changed the tail.
  keeps_tail(items[..span.start], added[span.index] + items[span.end..], spans[..done], added)
}

// Edits don't touch what comes after them.
proof fn keeps_tail<T: Owned + Exact>(front: [T], tail: [T], spans: [Span], added: [[T]]) {
  require are_apart(spans, front.size), every span in spans { span.index < added.size }
  decreases spans.size
  claim identical(
    last_to_first(front + tail, spans, added),
    last_to_first(front, spans, added) + tail,
  )

  if spans.last() is some(last) {
    edited = front[..last.start] + added[last.index] + front[last.end..]
    keeps_tail(edited, tail, spans[..spans.size - 1], added)
  }
}
