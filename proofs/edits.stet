// Why sorting a batch checks all of it, and why one that's listed in order needn't be sorted.

part of edits

proof fn only_order<T: Owned>(order: [Int], edits: [Edit<T>], size: Int) {
  require is_order_of(order, edits), is_in_order(listed_by(order, edits), size)
  claim is_allowed(edits, size) by { pigeonhole_in_range(order, index => index, 0, edits.size) }

  claim if is_in_order(edits, size) { identical(listed_by(order, edits), edits) } by {
    prove every i in 0..order.size { order[i] == i } by { rises(order, 0, i) }
  }

  claim if is_backward(edits, size) { identical(listed_by(order, edits), edits.reversed()) } by {
    prove every i in 0..order.size { order[i] == order.size - 1 - i } by {
      falls(order, i, order.size - 1)
    }
  }
}

proof fn sorting_keeps_changes<T: Owned>(order: [Int], edits: [Edit<T>]) {
  require is_order_of(order, edits)
  claim has_change(listed_by(order, edits)) == has_change(edits)

  pigeonhole_in_range(order, index => index, 0, edits.size)
}

internal proof fn no_change_keeps_items<T: Owned>(items: [T], edits: [Edit<T>]) {
  decreases edits.size
  claim has_change(edits) or identical(last_to_first(items, edits), items)

  if not edits.is_empty() { no_change_keeps_items(items, edits[..edits.size - 1]) }
}

proof fn rises(numbers: [Int], from: Int, to: Int) {
  require 0 <= from <= to < numbers.size, every i in 1..numbers.size { numbers[i - 1] < numbers[i] }
  decreases to - from
  claim numbers[to] - numbers[from] >= to - from

  if from < to { rises(numbers, from, to - 1) }
}

proof fn falls(numbers: [Int], from: Int, to: Int) {
  require 0 <= from <= to < numbers.size, every i in 1..numbers.size { numbers[i - 1] > numbers[i] }
  decreases to - from
  claim numbers[from] - numbers[to] >= to - from

  if from < to { falls(numbers, from, to - 1) }
}
