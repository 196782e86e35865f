// Times the buffer against a plain list, on ten million bytes and on a million lines.

import gap_buffer { Edit, GapBuffer }
import random

// Reports the time for each of the `count` edits that `work` makes, and the number that it returns.
fn time<E>(name: Str, count: Int, work: fn() -> Int fails E) fails E {
  start = Clock.monotonic()
  answer = work()
  nanoseconds = F64((Clock.monotonic() - start).micros()) * 1000.0 / F64(count)
  Console.print(
    "  {name.pad_end(30)}{nanoseconds.to_fixed(1).pad_start(12)} ns an edit  ({answer})"
  )
}

fn compare<T: Owned + Copy + Equal>(size: Size, item: T, blank: T) {
  var list = List.filled(size, item), buffer = GapBuffer.new(List.filled(size, item), blank)
  var rng = random.new(1)
  middle = size / 2

  time("list: typing", 200, () => {
    for typed in 0..200 { list.insert(middle + typed, item) }
    list.size
  })

  time("typing, which doubles the size", size, () => {
    for typed in 0..size { buffer.insert(middle + typed, item) }
    buffer.moved()
  })

  time("deleting that again", size, () => {
    for typed in reverse 0..size { buffer.delete(middle + typed, middle + typed + 1) }
    buffer.moved()
  })

  time("replacing within 40 of the last", 1_000_000, () => {
    var at = middle
    for _ in 0..1_000_000 {
      at += rng.below(81) - 40
      buffer.replace(at, at + 1, [item])
    }

    buffer.moved()
  })

  var places = List.filled_by(size / 10, i => i * 10)
  time("batch, in order", places.size, () => buffer.apply(swaps(places, item)).moved)
  rng.shuffle(edit places)
  time("batch, shuffled", places.size, () => buffer.apply(swaps(places, item)).moved)
  time("single edits, shuffled", 200, () => {
    for at in places[..200] { buffer.replace(at, at + 1, [item]) }
    buffer.moved()
  })
}

fn swaps<T: Owned + Copy>(places: [Int], item: T) -> List<Edit<T>> {
  places.map(at => Edit<T>.replace(at, at + 1, [item]))
}

fn main() {
  Console.print("10,000,000 bytes")
  compare<u8>(10_000_000, 'x', 0)
  Console.print("1,000,000 lines")
  compare<Text>(1_000_000, "a line of text that's of a usual length", "")
}
