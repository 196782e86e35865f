// The array and its gap. A position counts only items, and a slot is an index into the array.

import ./blanks { Blanks }

// The gap never closes, so every item that it passes changes its slot, and has to be counted.
pub type GapArray<T: Owned> {
  slots: List<T>,
  pub readonly gap_start: Size,
  gap_end: Size,
  blanks: Blanks<T>,
} where gap_start < gap_end <= slots.size

// Puts a gap after the items.
pub fn GapArray.new(take items: List<T>, gap_size: Size, take blanks: Blanks<T>) -> GapArray<T> {
  require gap_size > 0

  gap_start = items.size
  items.reserve_exact(gap_size)
  items.append(blanks.list(gap_size))
  GapArray { gap_start, gap_end: items.size, slots: items, blanks }
}

pub fn GapArray.capacity(self) -> Size { @slots.size }

pub fn GapArray.gap_size(self) -> Size { @gap_end - @gap_start }

pub fn GapArray.size(self) -> Size { @slots.size - @gap_size() }

pub fn GapArray.item(self, at: Size) -> edit T {
  require at < @size()

  @slots[if at < @gap_start { at } else { at + @gap_size() }]
}

pub fn GapArray.before_gap(self) -> [T] { @slots[..@gap_start] }

pub fn GapArray.after_gap(self) -> [T] { @slots[@gap_end..] }

pub fn GapArray.into_list(take self) -> List<T> {
  var slots = take @slots
  slots.remove_range(@gap_start, @gap_end)
  slots
}
