// Times tiny and unusual inputs, which tuning for long sessions mustn't slow down.

import gap_buffer { Edit, GapBuffer }
import random

// Reports the time for each of `count` steps, and the sum of their answers.
fn time<E>(name: Str, count: Int, step: fn(Int) -> Int fails E) fails E {
  start = Clock.monotonic()
  var total = 0
  for number in 0..count { total += step(number) }
  nanoseconds = F64((Clock.monotonic() - start).micros()) * 1000.0 / F64(count)
  Console.print("  {name.pad_end(38)}{nanoseconds.to_fixed(1).pad_start(10)} ns  ({total})")
}

fn corners<T: Owned + Copy>(name: Str, item: T, new_buffer: fn(take List<T>) -> GapBuffer<T>) {
  Console.print(name)
  time("a buffer of 5, made and edited twice", 1_000_000, i => {
    var tiny = new_buffer(List.filled(5, item))
    tiny.insert(i % 5, item) + tiny.apply([:delete(0, 1), :insert(3, [item])]).moved
  })

  var buffer = new_buffer(List.filled(10_000, item))
  time("overtyping every other item", 2_000_000, i => {
    at = 2 * i % 10_000
    buffer.replace(at, at + 1, [item])
  })

  time("overtyping every sixth item", 1_000_000, i => {
    at = 6 * i % 9000
    buffer.replace(at, at + 1, [item])
  })

  var rng = random.new(1), places = List.filled_by(8, i => 5000 + 3 * i)
  time("a shuffled batch of 8", 300_000, _ => {
    rng.shuffle(edit places)
    buffer.apply(places.map(at => Edit<T>.replace(at, at + 1, [item]))).moved
  })

  buffer.insert_all(0, List.filled(buffer.capacity() - buffer.size() - 1, item))
  time("a jump with a gap of one slot", 2000, _ => buffer.insert_all(rng.below(15_000), []))
}

fn main() {
  wide = [7; 32]
  corners<u8>("bytes", 'x', items => GapBuffer.new(items, 0))
  corners<u8>("plain bytes", 'x', items => GapBuffer.new_plain(items, 0))
  corners<Text>("lines", "a line", items => GapBuffer.new(items, ""))
  corners("items of 256 bytes", wide, items => GapBuffer.new(items, wide))
  corners("plain items of 256 bytes", wide, items => GapBuffer.new_plain(items, wide))
}
