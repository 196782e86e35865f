// Every slot of an array has to hold a value, so the gap is filled with blank ones.

import ./shifting { copy_across, is_shifted, swap_across, swap_across_shared }

// Copying is done by stored functions, so that only the constructor has to know that T can be
// copied. Other items can't be handled that way, since a stored function can't run their cleanups.
pub type Blanks<T: Owned> = copied(Copier<T>) | made_by(fn() -> T)

// `extend` and `reset` handle a whole run of slots, which can be as fast as filling memory.
pub type Copier<T: Owned> {
  make: fn(()) -> T,
  extend: fn(edit List<T>, Size),
  reset: fn(edit [T]),
  shift: fn(edit [T], Size, Size, Size),
  is_plain: Bool,
}

// A stored function can hold the blank, so these items needn't stay on one thread.
pub fn Blanks.copies_of<T: Owned + Copy + Equal>(blank: T) -> Blanks<T> {
  :copied(copier_of(blank, swap_across_shared, is_plain: false))
}

pub fn Blanks.plain<T: Plain + Equal>(blank: T) -> Blanks<T> {
  :copied(copier_of(blank, copy_across, is_plain: true))
}

// Whether removed items have to give way to blanks. Plain ones own nothing, so they can stay.
pub inline fn Blanks.are_needed(self) -> Bool { not (self is :copied(copier) and copier.is_plain) }

pub inline fn Blanks.one(self) -> T {
  match self {
    :copied(copier) => copier.make(())
    :made_by(make_blank) => make_blank()
  }
}

// Adds `count` blanks to the end of the slots, with no spare capacity after them.
pub fn Blanks.extend(self, edit slots: List<T>, count: Size) {
  tested claim slots.size == old slots.size + count
  tested claim identical(slots[..old slots.size], old slots)

  slots.reserve_exact(count)
  match self {
    :copied(copier) => copier.extend(edit slots, count)
    :made_by(make_blank) => for _ in 0..count { slots.push(make_blank()) }
  }
}

// Drops what the slots hold, so that a deleted item doesn't keep its memory or its resources.
pub fn Blanks.overwrite(self, edit slots: [T]) {
  match self {
    :copied(copier) => copier.reset(edit slots)
    :made_by(make_blank) => for edit slot in slots { slot = make_blank() }
  }
}

// Moves a gap of `gap` blanks from the slot `from` to the slot `to`.
pub inline fn Blanks.shift(self, edit slots: [T], gap: Size, from: Size, to: Size) {
  require gap > 0, from + gap <= slots.size, to + gap <= slots.size
  tested claim is_shifted(slots, old slots, gap, from, to)

  match self {
    :copied(copier) => copier.shift(edit slots, gap, from, to)
    :made_by(_) => swap_across(edit slots, gap, from, to)
  }
}

fn copier_of<T: Owned + Copy + Equal>(
  blank: T,
  take shift: fn(edit [T], Size, Size, Size),
  is_plain: Bool,
) -> Copier<T> {
  Copier {
    make: copy_of(_, blank),
    extend: add_copies(_, _, blank),
    reset: reset_to_copies(_, blank),
    shift,
    is_plain,
  }
}

fn copy_of<T: Owned + Copy>(_: (), blank: T) -> T { blank }

fn add_copies<T: Owned + Copy>(edit slots: List<T>, count: Size, blank: T) {
  slots.grow_by(count, blank)
}

fn reset_to_copies<T: Owned + Copy>(edit slots: [T], blank: T) { slots.fill(blank) }
