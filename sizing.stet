// Decides how large the array should be.

const least_gap = 16

// The gap that a new or resized array gets. It's in proportion to the items, so that the cost of a
// resize is spread over the edits that led to it.
pub fn fresh_gap(size: Size) -> Size { size / 2 + least_gap }
