// Every slot of an array has to hold a value, so the gap is filled with blank ones.

// Copying is done by stored functions, so that only the constructor has to know that T can be
// copied. Each handles a whole run of slots, so for plain items it's as fast as filling memory.
// Other items can't be overwritten that way, since a stored function can't run their cleanups.
pub type Blanks<T: Owned> = copied(Copier<T>) | made_by(fn() -> T)

pub type Copier<T: Owned> { make: fn(Size) -> List<T>, reset: fn(edit [T]) }

pub fn Blanks.copies_of<T: Owned + Copy + Equal>(blank: T) -> Blanks<T> {
  :copied(Copier { make: make_copies(_, blank), reset: reset_to_copies(_, blank) })
}

pub fn Blanks.list(self, count: Size) -> List<T> {
  claim result.size == count

  blanks = match self {
    :copied(copier) => copier.make(count)
    :made_by(make_blank) => List.filled_by(count, _ => make_blank())
  }

  if blanks.size != count { panic("made the wrong number of blanks") }
  blanks
}

// Drops what the slots hold, so that a deleted item doesn't keep its memory or its resources.
pub fn Blanks.overwrite(self, edit slots: [T]) {
  match self {
    :copied(copier) => copier.reset(edit slots)
    :made_by(make_blank) => for edit slot in slots { slot = make_blank() }
  }
}

fn make_copies<T: Owned + Copy>(count: Size, blank: T) -> List<T> { List.filled(count, blank) }

fn reset_to_copies<T: Owned + Copy>(edit slots: [T], blank: T) { slots.fill(blank) }
