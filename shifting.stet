// Moves a gap of `gap` slots from the slot `from` to the slot `to`. There's a way for each kind of
// item.
//
// Blanks are interchangeable, so it doesn't matter what order they're left in.

import parallel

// With a smaller gap than this, rotating is faster than swapping a gap's worth at a time.
const least_gap_to_swap = 32

// One core can't use all of the memory's bandwidth, so a long run is shared among them.
const least_to_share = 1 << 17
const share_size = 1 << 14

// test/shared_moves.stet has its own copies, which have to change with these.
expect (least_to_share, share_size) == (131_072, 16_384)

// Copying a fixed number of slots needs no branch on a move's length, so a short move copies a
// whole block. The shortest don't, since that would be wasteful if the items are large.
const block = 64
const least_for_block = 4

// The items are in the same order, with the gap at `to` instead of `from`.
pub spec fn is_shifted<T: Exact>(slots: [T], before: [T], gap: Size, from: Size, to: Size) -> Bool {
  slots.size == before.size
    and identical(slots[..to] + slots[to + gap..], before[..from] + before[from + gap..])
}

// Trades items for blanks, which works for any item.
pub inline fn swap_across<T>(edit slots: [T], gap: Size, from: Size, to: Size) {
  require gap > 0, from + gap <= slots.size, to + gap <= slots.size
  claim is_shifted(slots, old slots, gap, from, to)

  // This is the same swap in either direction, so there's no branch on which it is.
  low = min(from, to)
  count = max(from, to) - low
  if count <= gap {
    swap_runs(edit slots, low, low + gap, count)
  } else {
    swap_far(edit slots, gap, from, to)
  }
}

// For items that other threads may touch. A program can't be built if this is used on open files.
pub inline fn swap_across_shared<T>(edit slots: [T], gap: Size, from: Size, to: Size) {
  require gap > 0, from + gap <= slots.size, to + gap <= slots.size
  claim is_shifted(slots, old slots, gap, from, to)

  if min((to - from).abs(), gap) < least_to_share {
    swap_across(edit slots, gap, from, to)
  } else {
    swap_far_shared(edit slots, gap, from, to)
  }
}

// For items that own nothing. Copies of them are left in the gap.
pub inline fn copy_across<T: Plain>(edit slots: [T], gap: Size, from: Size, to: Size) {
  require gap > 0, from + gap <= slots.size, to + gap <= slots.size
  claim is_shifted(slots, old slots, gap, from, to)

  count = (to - from).abs()
  has_room = gap >= block and from >= block and from + gap + block <= slots.size
  if least_for_block <= count <= block and has_room {
    // The slots that are copied beyond `count` land in the gap.
    source = if from < to { from + gap } else { from - block }
    target = if from < to { from } else { from + gap - block }
    slots.copy_items(source, target, block)
  } else if min(count, gap) >= least_to_share {
    copy_far_shared(edit slots, gap, from, to)
  } else if count > 0 {
    source = if from < to { from + gap } else { to }
    target = if from < to { from } else { to + gap }
    slots.copy_items(source, target, count)
  }
}

// The three that follow go in rounds of at most a gap's worth, so that a round's items never
// overlap the slots that they're going to.

fn swap_far<T>(edit slots: [T], gap: Size, from: Size, to: Size) {
  require gap > 0, from + gap <= slots.size, to + gap <= slots.size
  claim is_shifted(slots, old slots, gap, from, to)

  if gap < least_gap_to_swap {
    edit passed = slots[min(from, to)..max(from, to) + gap]
    passed.rotate_left(if from < to { gap } else { from - to })
    return
  }

  var at = from
  while at != to {
    invariant min(from, to) <= at <= max(from, to) and is_shifted(slots, old slots, gap, from, at)
    decreases (to - at).abs()

    next = to.clamp(at - gap, at + gap)
    low = min(at, next)
    swap_runs(edit slots, low, low + gap, max(at, next) - low)
    at = next
  }
}

fn swap_far_shared<T>(edit slots: [T], gap: Size, from: Size, to: Size) {
  require gap > 0, from + gap <= slots.size, to + gap <= slots.size
  claim is_shifted(slots, old slots, gap, from, to)

  var at = from
  while at != to {
    invariant min(from, to) <= at <= max(from, to) and is_shifted(slots, old slots, gap, from, at)
    decreases (to - at).abs()

    next = to.clamp(at - gap, at + gap)
    (low, high) = (min(at, next), max(at, next))
    slots[low..high + gap].edit_split(gap, (edit front, edit back) => {
      swap_shared(edit front[..back.size], edit back)
    })

    at = next
  }
}

fn copy_far_shared<T: Plain>(edit slots: [T], gap: Size, from: Size, to: Size) {
  require gap > 0, from + gap <= slots.size, to + gap <= slots.size
  claim is_shifted(slots, old slots, gap, from, to)

  var at = from
  while at != to {
    invariant min(from, to) <= at <= max(from, to) and is_shifted(slots, old slots, gap, from, at)
    decreases (to - at).abs()

    next = to.clamp(at - gap, at + gap)
    (low, high) = (min(at, next), max(at, next))
    slots[low..high + gap].edit_split(gap, (edit front, edit back) => {
      if from < to {
        copy_shared(edit front[..back.size], back)
      } else {
        copy_shared(edit back, front[..back.size])
      }
    })

    at = next
  }
}

// Swaps the `count` slots at `a` with those at `b`.
//
// `Slice.swap` moves a record whole, whereas `swap` moves it a field at a time. Every other swap
// names its slots the other way round, so that stores come in pairs to one cache line, which a
// processor can retire together.
inline fn swap_runs<T>(edit slots: [T], a: Size, b: Size, count: Size) {
  require a < b, a + count <= b, b + count <= slots.size
  claim is_swapped(slots, old slots, a, b, count)

  // An even count swaps a slot with itself, which costs less than a branch that can't be predicted.
  odd = count & 1
  slots.swap(a, if odd == 1 { b } else { a })
  (left, right) = (a + odd, b + odd)
  for pair in 0..count / 2 {
    invariant is_swapped(slots, old slots, a, b, odd + 2 * pair)

    slots.swap(left + 2 * pair, right + 2 * pair)
    slots.swap(right + 2 * pair + 1, left + 2 * pair + 1)
  }
}

spec fn is_swapped<T: Exact>(slots: [T], before: [T], a: Int, b: Int, count: Int) -> Bool {
  slots.size == before.size and every i in 0..slots.size {
    source = if a <= i < a + count { i - a + b } else if b <= i < b + count { i - b + a } else { i }
    0 <= source < before.size and identical(slots[i], before[source])
  }
}

pub fn swap_items<T>(edit a: [T], edit b: [T]) {
  require a.size == b.size
  claim identical(a, old b) and identical(b, old a)

  for i in 0..a.size { swap(edit a[i], edit b[i]) }
}

fn swap_shared<T>(edit a: [T], edit b: [T]) {
  require a.size == b.size
  claim identical(a, old b) and identical(b, old a)

  parallel.each_index(a.size.ceil_div(share_size), k => {
    swap_items(edit a.chunk_up_to(k, share_size), edit b.chunk_up_to(k, share_size))
  })
}

fn copy_shared<T: Plain>(edit target: [T], source: [T]) {
  require target.size == source.size
  claim identical(target, source)

  target.parallel_chunks(share_size, (start, edit chunk) => {
    chunk.copy_from(source[start..start + chunk.size])
  })
}
