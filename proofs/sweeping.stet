// Why a forward sweep gives the same list as making the edits from last to first, and why a sweep
// never runs out of room.

part of sweeping

// Making one more edit changes only what comes after the edits that are done.
pub proof fn next_edit_forward<T: Owned>(items: [T], edits: [Edit<T>], done: Int) {
  require 0 <= done < edits.size, is_in_order(edits, items.size)

  spec start = edits[done].range().0
  spec tail = edits[done].items() + items[edits[done].range().1..]
  spec edited = last_to_first(items[..start], edits[..done])
  claim identical(last_to_first(items, edits[..done]), edited + items[start..])
  claim identical(last_to_first(items, edits[..done + 1]), edited + tail)

  keeps_tail(items[..start], items[start..], edits[..done])

  // To the earlier edits, the new one has only changed the tail.
  keeps_tail(items[..start], tail, edits[..done])
}

// Edits don't touch what comes after them.
proof fn keeps_tail<T: Owned>(front: [T], tail: [T], edits: [Edit<T>]) {
  require is_in_order(edits, front.size)
  decreases edits.size
  claim identical(last_to_first(front + tail, edits), last_to_first(front, edits) + tail)

  if edits.last() is some(last) {
    edited = front[..last.range().0] + last.items() + front[last.range().1..]
    keeps_tail(edited, tail, edits[..edits.size - 1])
  }
}

// At no point has a sweep grown the list by more than its peak, so the gap never closes.
proof fn within_forward_peak<T: Owned>(edits: [Edit<T>], done: Int) {
  require 0 <= done <= edits.size
  decreases edits.size
  claim growth_of(edits[..done]) <= peak_growth_of(:forward, edits)

  if done < edits.size { within_forward_peak(edits[..edits.size - 1], done) }
}

proof fn within_backward_peak<T: Owned>(edits: [Edit<T>], left: Int) {
  require 0 <= left <= edits.size
  decreases edits.size
  claim growth_of(edits[left..]) <= peak_growth_of(:backward, edits)

  if left > 0 { within_backward_peak(edits[1..], left - 1) }
}
