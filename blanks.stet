// Every slot of an array has to hold a value, so the gap is filled with blank ones.
//
// The two functions are stored so that only the constructor has to know whether T can be copied.
// Each handles a whole run of slots, so for plain items it's as fast as filling memory.
pub type Blanks<T: Owned> { make: fn(Size) -> List<T>, reset: fn(edit [T]) }

pub fn Blanks.copies_of<T: Owned + Copy + Equal>(blank: T) -> Blanks<T> {
  Blanks { make: make_copies(_, blank), reset: reset_to_copies(_, blank) }
}

pub fn Blanks.made_by(take make_blank: fn() -> T) -> Blanks<T> {
  Blanks { make: make_by_calls(_, make_blank), reset: reset_by_calls(_, make_blank) }
}

pub fn Blanks.list(self, count: Size) -> List<T> {
  claim result.size == count

  blanks = @make(count)
  if blanks.size != count { panic("made the wrong number of blanks") }
  blanks
}

// Drops what the slots hold, so that a deleted item doesn't keep its memory or its resources.
pub fn Blanks.overwrite(self, edit slots: [T]) { @reset(edit slots) }

fn make_copies<T: Owned + Copy>(count: Size, blank: T) -> List<T> { List.filled(count, blank) }

fn reset_to_copies<T: Owned + Copy>(edit slots: [T], blank: T) { slots.fill(blank) }

fn make_by_calls<T: Owned>(count: Size, make_blank: fn() -> T) -> List<T> {
  List.filled_by(count, _ => make_blank())
}

fn reset_by_calls<T: Owned>(edit slots: [T], make_blank: fn() -> T) {
  for edit slot in slots { slot = make_blank() }
}
