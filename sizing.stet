// Decides how large the array should be.

const least_gap = 16

// The gap that a new or resized array gets. It's in proportion to the items, so that the cost of a
// resize is spread over the edits that led to it.
pub fn fresh_gap(size: Size) -> Size { size / 2 + least_gap }

// The size that the gap has to be given so that `growth` more items won't close it, or none if it's
// large enough already.
pub fn grown_gap(size: Size, gap_size: Size, growth: Int) -> Size? {
  if growth < gap_size { none } else { growth + fresh_gap(size + growth) }
}

// The size to cut the gap to, or none if it isn't too large. An array only shrinks once it could be
// halved, so edits that go back and forth over a threshold don't keep resizing it.
pub fn shrunk_gap(size: Size, gap_size: Size) -> Size? {
  if size + gap_size > 2 * (size + fresh_gap(size)) { fresh_gap(size) } else { none }
}
