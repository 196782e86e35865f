// Every slot of an array has to hold a value, so the gap is filled with blank ones.

// Copying is done by stored functions, so that only the constructor has to know that T can be
// copied. Two of them handle a whole run of slots, which for plain items is as fast as filling
// memory. Other items can't be overwritten that way, since a stored function can't run their
// cleanups.
pub type Blanks<T: Owned> = copied(Copier<T>) | made_by(fn() -> T)

pub type Copier<T: Owned> { make: fn(()) -> T, extend: fn(edit List<T>, Size), reset: fn(edit [T]) }

pub fn Blanks.copies_of<T: Owned + Copy + Equal>(blank: T) -> Blanks<T> {
  :copied(Copier {
    make: copy_of(_, blank),
    extend: add_copies(_, _, blank),
    reset: reset_to_copies(_, blank),
  })
}

pub inline fn Blanks.one(self) -> T {
  match self {
    :copied(copier) => copier.make(())
    :made_by(make_blank) => make_blank()
  }
}

// Adds `count` blanks to the end of the slots, with no spare capacity after them.
pub fn Blanks.extend(self, edit slots: List<T>, count: Size) {
  tested claim slots.size == old slots.size + count
  tested claim identical(slots[..old slots.size], old slots)

  slots.reserve_exact(count)
  match self {
    :copied(copier) => copier.extend(edit slots, count)
    :made_by(make_blank) => for _ in 0..count { slots.push(make_blank()) }
  }
}

// Drops what the slots hold, so that a deleted item doesn't keep its memory or its resources.
pub fn Blanks.overwrite(self, edit slots: [T]) {
  match self {
    :copied(copier) => copier.reset(edit slots)
    :made_by(make_blank) => for edit slot in slots { slot = make_blank() }
  }
}

fn copy_of<T: Owned + Copy>(_: (), blank: T) -> T { blank }

fn add_copies<T: Owned + Copy>(edit slots: List<T>, count: Size, blank: T) {
  slots.grow_by(count, blank)
}

fn reset_to_copies<T: Owned + Copy>(edit slots: [T], blank: T) { slots.fill(blank) }
