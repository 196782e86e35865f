// What the tests share: a way to choose a constructor, and ways to describe a buffer and an edit.

import gap_buffer { Edit, GapBuffer }

// A test names the constructors that it covers, as in `each(Constructor.all)`,
// `each(copying_constructors)` or `:new_by`.
pub type Constructor = new | new_plain | new_by

// Their buffers can copy their items, and so undo a cut.
pub const copying_constructors: List<Constructor> = [:new, :new_plain]

// An item that all three constructors accept. For any other, a test calls the constructor itself.
pub trait HasBlank: Plain + Equal { blank() -> Self }

// No test uses these as items, so one that's read back is noticed.
pub u8 is HasBlank {
  fn blank() -> u8 { '_' }
}

pub Int is HasBlank {
  fn blank() -> Int { Int.min_value() }
}

fn make_blank<T: HasBlank>() -> T { T.blank() }

// Without a `limit`, the history's limit is never set.
pub fn buffer_of<T: HasBlank>(
  constructor: Constructor,
  take items: List<T>,
  limit: Int? = none,
) -> GapBuffer<T> {
  var buffer = match constructor {
    :new => GapBuffer.new(items, T.blank())
    :new_plain => GapBuffer.new_plain(items, T.blank())
    :new_by => GapBuffer.new_by(items, make_blank)
  }

  if limit is some(steps) { buffer.set_history_limit(steps) }
  buffer
}

// A buffer of the text's bytes.
pub fn line_of(constructor: Constructor, text: Str, limit: Int? = none) -> GapBuffer<u8> {
  buffer_of(constructor, copy text.bytes, limit)
}

// The text, with a bar where the gap is.
pub fn shown(buffer: GapBuffer<u8>) -> Text {
  (before, after) = buffer.slices(0, buffer.size())
  "{before.utf8_lossy()}|{after.utf8_lossy()}"
}

// How many steps can be undone, and redone.
pub fn counts<T: Owned>(buffer: GapBuffer<T>) -> (Int, Int) {
  (buffer.undo_count(), buffer.redo_count())
}

pub fn type_at_end(edit buffer: GapBuffer<u8>, text: Str) {
  for letter in text.bytes { buffer.insert(buffer.size(), letter) }
}

// An edit as the models see it. Every kind of edit is a case of this one.
pub data Change<T> { start: Int, end: Int, items: List<T> }

pub fn Change.as_edit<T: Owned + Copy>(self) -> Edit<T> {
  if @start == @end { return :insert(@start, @items) }
  if @items.is_empty() { :delete(@start, @end) } else { :replace(@start, @end, @items) }
}
