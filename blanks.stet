// Every slot of an array has to hold a value, so the gap is filled with blank ones.

import ./shifting { copy_across, is_shifted, swap_across }

// Copying is done by stored functions, so that only the constructor has to know that T can be
// copied. Other items can't be overwritten that way, since a stored function can't run their
// cleanups.
//
// Plain items own nothing, so any of them will do as a blank. Their gap is left `stale`, with
// whatever was last there, and the function that's stored moves it by copying.
pub type Blanks<T: Owned> =
  | copied(Copier<T>)
  | made_by(fn() -> T)
  | stale(Copier<T>, fn(edit [T], Size, Size, Size))

// `extend` and `reset` handle a whole run of slots, which can be as fast as filling memory.
pub type Copier<T: Owned> { make: fn(()) -> T, extend: fn(edit List<T>, Size), reset: fn(edit [T]) }

pub fn Blanks.copies_of<T: Owned + Copy + Equal>(blank: T) -> Blanks<T> {
  :copied(copier_of(blank))
}

pub fn Blanks.plain<T: Plain + Equal>(blank: T) -> Blanks<T> {
  :stale(copier_of(blank), copy_across)
}

// Whether the slots of removed items have to be given blanks.
pub inline fn Blanks.are_needed(self) -> Bool { self is not :stale(_, _) }

pub inline fn Blanks.one(self) -> T {
  match self {
    :copied(copier) | :stale(copier, _) => copier.make(())
    :made_by(make_blank) => make_blank()
  }
}

// Adds `count` blanks to the end of the slots, with no spare capacity after them.
pub fn Blanks.extend(self, edit slots: List<T>, count: Size) {
  tested claim slots.size == old slots.size + count
  tested claim identical(slots[..old slots.size], old slots)

  slots.reserve_exact(count)
  match self {
    :copied(copier) | :stale(copier, _) => copier.extend(edit slots, count)
    :made_by(make_blank) => for _ in 0..count { slots.push(make_blank()) }
  }
}

// Drops what the slots hold, so that a deleted item doesn't keep its memory or its resources.
pub fn Blanks.overwrite(self, edit slots: [T]) {
  match self {
    :copied(copier) | :stale(copier, _) => copier.reset(edit slots)
    :made_by(make_blank) => for edit slot in slots { slot = make_blank() }
  }
}

// Moves a gap of `gap` blanks from the slot `from` to the slot `to`.
pub inline fn Blanks.shift(self, edit slots: [T], gap: Size, from: Size, to: Size) {
  require gap > 0, from + gap <= slots.size, to + gap <= slots.size
  tested claim is_shifted(slots, old slots, gap, from, to)

  match self {
    :stale(_, shift_by_copying) => shift_by_copying(edit slots, gap, from, to)
    :copied(_) | :made_by(_) => swap_across(edit slots, gap, from, to)
  }
}

fn copier_of<T: Owned + Copy + Equal>(blank: T) -> Copier<T> {
  Copier {
    make: copy_of(_, blank),
    extend: add_copies(_, _, blank),
    reset: reset_to_copies(_, blank),
  }
}

fn copy_of<T: Owned + Copy>(_: (), blank: T) -> T { blank }

fn add_copies<T: Owned + Copy>(edit slots: List<T>, count: Size, blank: T) {
  slots.grow_by(count, blank)
}

fn reset_to_copies<T: Owned + Copy>(edit slots: [T], blank: T) { slots.fill(blank) }
