// A claim can't edit anything, so `shifted` runs a Copier's `shift` on a copy, and returns that.

part of blanks

fn duplicated<T: Owned>(duplicate: fn([T]) -> List<T>, slots: [T]) -> List<T> { duplicate(slots) }

fn shifted<T: Owned>(
  shift: fn(edit [T], Size, Size, Size),
  duplicate: fn([T]) -> List<T>,
  slots: [T],
  gap: Size,
  from: Size,
  to: Size,
) -> List<T> {
  var after = duplicated(duplicate, slots)
  shift(edit after, gap, from, to)
  after
}

// A function that a program never calls is proved for Int, and proofs can't read a stored function
// that only unused code makes. So this uses both kinds of Copier for Int, at build time.
const sample_blanks = (Blanks<Int>.copies_of(1).one(), Blanks<Int>.plain(2).one())

claim sample_blanks == (1, 2)
