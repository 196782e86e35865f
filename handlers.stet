// How an array handles its items, which depends on the buffer's constructor. A Handler makes the
// blanks that fill the gap, since every slot has to hold a value. It also moves items across the
// gap, and copies a cut's items if it can.

part proofs/handlers

import ./shifting { copy_across, is_shifted, swap_across, swap_across_shared }

// Copying is done by stored functions, so that only the constructor has to know that T can be
// copied. Other items can't be handled that way, since a stored function can't run their cleanups.
pub type Handler<T: Owned> = copied(Copier<T>) | made_by(fn() -> T)

// `reset` handles a whole run of slots, which can be as fast as filling memory.
pub type Copier<T: Owned> {
  make: fn(()) -> T,
  reset: fn(edit [T]),
  shift: fn(edit [T], Size, Size, Size),
  is_plain: Bool,
  duplicate: fn([T]) -> List<T>,  // The claims use this too, to try `shift` on a copy.
}
  // The prover can't see which functions are stored, so these say what they have to do.
  claim every slots: List<T> {
    duplicated(@duplicate, slots) returns _ and identical(duplicated(@duplicate, slots), slots)
  }
  claim every slots: List<T> {
    every step: (Size, Size, Size) {
      (gap, from, to) = step
      if gap > 0
          and max(from, to) + gap <= slots.size
          and shifted(@shift, @duplicate, slots, gap, from, to) returns after {
        is_shifted(after, slots, gap, from, to)
      }
    }
  }

// A stored function can hold the blank, so these items needn't stay on one thread.
pub fn Handler.copies_of<T: Owned + Copy + Equal>(blank: T) -> Handler<T> {
  :copied(Copier {
    make: copy_blank(_, blank),
    reset: reset_to_copies(_, blank),
    shift: swap_across_shared,
    is_plain: false,
    duplicate: copy_all,
  })
}

pub fn Handler.plain<T: Plain + Equal>(blank: T) -> Handler<T> {
  :copied(Copier {
    make: copy_blank(_, blank),
    reset: reset_to_copies(_, blank),
    shift: copy_across,
    is_plain: true,
    duplicate: copy_all,
  })
}

pub fn Handler.by_calling(take make_blank: fn() -> T) -> Handler<T> {
  _ = stand_ins<T>()  // Without this, an importer's claims about these items can't be proved.
  :made_by(make_blank)
}

// Whether removed items have to give way to blanks. Plain ones own nothing, so they can stay.
pub inline fn Handler.needs_blanks(self) -> Bool {
  not (self is :copied(copier) and copier.is_plain)
}

pub inline fn Handler.blank(self) -> T {
  match self {
    :copied(copier) => copier.make(())
    :made_by(make_blank) => make_blank()
  }
}

pub spec fn Handler.can_copy(self) -> Bool { self is :copied(_) }

// Copies the items, if the constructor knew how to.
pub fn Handler.duplicate(self, items: [T]) -> List<T>? {
  claim (result is not none) == @can_copy()
  claim if result is some(copies) { identical(copies, items) }

  match self {
    :copied(copier) => copier.duplicate(items)
    :made_by(_) => none
  }
}

// Adds `count` blanks to the end of the slots, and asks for no more memory than those need.
pub fn Handler.add_blanks(self, edit slots: List<T>, count: Size) {
  claim slots.size == old slots.size + count
  claim identical(slots[..old slots.size], old slots)

  slots.reserve_exact(count)
  for _ in 0..count { slots.push(@blank()) }
}

// Drops what the slots hold, so that a deleted item doesn't keep its memory or its resources.
pub fn Handler.wipe(self, edit slots: [T]) {
  match self {
    :copied(copier) => copier.reset(edit slots)
    :made_by(make_blank) => for edit slot in slots { slot = make_blank() }
  }
}

// Moves a gap of `gap` blanks from the slot `from` to the slot `to`.
pub inline fn Handler.shift(self, edit slots: [T], gap: Size, from: Size, to: Size) {
  require gap > 0, from + gap <= slots.size, to + gap <= slots.size
  claim is_shifted(slots, old slots, gap, from, to)

  match self {
    :copied(copier) => {
      copier.shift(edit slots, gap, from, to)

      // Copier's claim is only about a shift that returns, as this one has.
      prove shifted(copier.shift, copier.duplicate, old slots, gap, from, to) returns _

      // A stored function does the same to the slots as to a copy, which is what Copier's claim
      // covers.
      prove identical(shifted(copier.shift, copier.duplicate, old slots, gap, from, to), slots)
    }
    :made_by(_) => swap_across(edit slots, gap, from, to)
  }
}

fn copy_blank<T: Owned + Copy>(_: (), blank: T) -> T { blank }

fn copy_all<T: Owned + Copy>(slots: [T]) -> List<T> { slots.list() }

fn reset_to_copies<T: Owned + Copy>(edit slots: [T], blank: T) { slots.fill(blank) }
