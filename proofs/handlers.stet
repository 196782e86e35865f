// A claim can't edit anything, so `shifted` runs a Copier's `shift` on a copy, and returns that.

part of handlers

fn duplicated<T: Owned>(duplicate: fn([T]) -> List<T>, slots: [T]) -> List<T> { duplicate(slots) }

fn shifted<T: Owned>(
  shift: fn(edit [T], Size, Size, Size),
  duplicate: fn([T]) -> List<T>,
  slots: [T],
  gap: Size,
  from: Size,
  to: Size,
) -> List<T> {
  var after = duplicated(duplicate, slots)
  shift(edit after, gap, from, to)
  after
}

// The prover gets stuck on a call of a stored function, unless the running program stores one of
// that type. A program that only uses `new_by` for T makes no Copier of T, so it stores these
// instead. They never go in a Copier, and are never called.
fn stand_ins<T: Any + Owned>() -> (fn(edit [T], Size, Size, Size), fn([T]) -> List<T>) {
  (no_shift, no_items)
}

fn no_shift<T: Any>(edit _slots: [T], _gap: Size, _from: Size, _to: Size) {}

fn no_items<T: Any + Owned>(_slots: [T]) -> List<T> { [] }

// A function that a program never calls is proved for Int, and proofs can't read a stored function
// that only unused code makes. So this uses each kind of Handler for Int, at build time.
const sample_blanks = (
  Handler<Int>.copies_of(1).blank(),
  Handler<Int>.plain(2).blank(),
  Handler<Int>.by_calling(three).blank(),
)

fn three() -> Int { 3 }

claim sample_blanks == (1, 2, 3)
