// Times long editing sessions on a text, a file of lines and a pattern of steps.
//
// Pass the names of sessions to run just those. Times go to standard error, and standard output has
// digests of every answer, so that two builds can be compared.

import gap_buffer { Edit, GapBuffer }
import random { Rng }

// A session is made of legs, each of which starts with a jump. In all, that's 20 million single
// edits, 500,000 batches with many cursors, 50 replace-alls, and 10 pastes and cuts.
const legs = 1000
const bursts_in_a_leg = 667
const cursor_batches_in_a_leg = 500
const legs_to_a_replace_all = 20
const legs_to_a_paste = 100

trait Sample: Owned + Copy + Equal {
  sample(seed: u8) -> Self
  weight(self) -> Int
}

u8 is Sample {
  fn sample(seed: u8) -> u8 { 'a' + seed % 26 }
  fn weight(self) -> Int { self }
}

const prose = "    total = total + price_of(item) * quantity  // A line of a usual length."

Text is Sample {
  fn sample(seed: u8) -> Text { prose[..8 + seed % 64] }
  fn weight(self) -> Int { @size }
}

data Step { note: u8, velocity: u8, length: u16, offset: i32 }

Step is Sample {
  fn sample(seed: u8) -> Step {
    Step { note: seed % 128, velocity: seed, length: 96, offset: 0 }
  }

  fn weight(self) -> Int { @note }
}

type Session<T: Sample> { buffer: GapBuffer<T>, rng: Rng, cursor: Int = 0, digest: Int = 0 }

fn Session.note(edit self, answer: Int) { @digest = @digest *% 31 +% answer }

fn Session.item(edit self) -> T { T.sample(u8.wrap(@rng.next())) }

fn Session.items(edit self, count: Int) -> List<T> {
  seed = @rng.below(256)
  List.filled_by(count, i => T.sample(u8.wrap(seed + i)))
}

fn Session.jump(edit self) {
  @cursor = @rng.below(@buffer.size())
  @note(@buffer.insert(@cursor, @item()))
}

// Makes about 30 edits, each within 40 items of the last, and then reads what's around them.
fn Session.burst(edit self) {
  for _ in 0..20 + @rng.below(21) {
    at = (@cursor + @rng.below(81) - 40).clamp(0, @buffer.size() - 1)
    @note(match @rng.below(3) {
      0 => @buffer.insert(at, @item())
      1 => @buffer.delete(at, at + 1)
      else => @buffer.replace(at, at + 1, [@item()])
    })

    @cursor = at
  }

  (before, after) = @buffer.slices(max(@cursor - 40, 0), min(@cursor + 40, @buffer.size()))
  seen = before.sum(item => item.weight()) + 3 * after.sum(item => item.weight())
  @note(seen)
}

// Makes a small edit at each of 2 to 50 cursors, which are about 80 items apart.
fn Session.edit_at_cursors(edit self) {
  count = 2 + @rng.below(49)
  var at = (@cursor - @rng.below(80 * count)).clamp(0, @buffer.size() - 100 * count)
  var batch = List<Edit<T>>()
  for _ in 0..count {
    batch.push(match @rng.below(3) {
      0 => :insert(at, @items(1 + @rng.below(2)))
      1 => :delete(at, at + 1 + @rng.below(2))
      else => :replace(at, at + 1, [@item()])
    })

    at += 70 + @rng.below(21)
  }

  @apply(batch)
}

// Replaces about every fiftieth item. One batch in ten is listed backward, and one is shuffled.
fn Session.replace_all(edit self, number: Int) {
  var batch = List<Edit<T>>(), at = @rng.below(50)
  while at < @buffer.size() {
    batch.push(:replace(at, at + 1, @items(@rng.below(9))))
    at += 25 + @rng.below(51)
  }

  if number % 10 == 3 { batch.reverse() }
  if number % 10 == 7 { @rng.shuffle(edit batch) }
  @apply(batch)
}

fn Session.apply(edit self, take batch: List<Edit<T>>) {
  sweep = @buffer.apply(batch)
  @note(2 * sweep.moved + Int(sweep.direction))
  @cursor = @buffer.gap_position()
}

// Pastes enough to grow the array, and cuts back to `size` items, which shrinks it.
fn Session.paste_and_cut(edit self, size: Size) {
  @note(@buffer.insert_all(@rng.below(@buffer.size()), @items(size)))
  @note(@buffer.capacity())
  @cursor = @rng.below(size)
  @note(@buffer.delete(@cursor, @cursor + @buffer.size() - size))
  @note(@buffer.capacity())
}

type Part = jumps | bursts | cursors | replace_all | paste_and_cut

fn time<E>(edit spent: [Duration], part: Part, work: fn() fails E) fails E {
  start = Clock.monotonic()
  work()
  spent[Int(part)] += Clock.monotonic() - start
}

fn run<T: Sample>(name: Str, size: Size, new_buffer: fn(take List<T>) -> GapBuffer<T>) {
  items = List.filled_by(size, i => T.sample(u8.wrap(i * 7)))
  var session = Session { buffer: new_buffer(items), rng: random.new(1) }
  var spent = List.filled(Part.all.size, 0s)
  for leg in 1..=legs {
    time(edit spent, :jumps, () => session.jump())
    time(edit spent, :bursts, () => {
      for _ in 0..bursts_in_a_leg { session.burst() }
    })

    time(edit spent, :cursors, () => {
      for _ in 0..cursor_batches_in_a_leg { session.edit_at_cursors() }
    })

    if leg % legs_to_a_replace_all == 0 {
      time(edit spent, :replace_all, () => session.replace_all(leg / legs_to_a_replace_all))
    }

    if leg % legs_to_a_paste == 0 {
      time(edit spent, :paste_and_cut, () => session.paste_and_cut(size))
    }
  }

  (before, after) = session.buffer.slices(0, session.buffer.size())
  var contents = 0
  for item in before { contents = contents *% 31 +% item.weight() }
  for item in after { contents = contents *% 31 +% item.weight() }
  Console.print("{name}: moved {session.buffer.moved()}, {session.digest}, {contents}")

  parts = Part.all.map(part => "{part} {spent[Int(part)].ms()}").join(", ")
  Log.line("{name}: {spent.sum().ms()} ms: {parts}")
}

const all_sessions: List<Text> = ["bytes", "plain-bytes", "lines", "steps", "plain-steps"]

fn main() {
  names = Env.args().map(arg => "{arg}")
  rest = Step.sample(0)
  for name in if names.is_empty() { all_sessions } else { names } {
    match name {
      "bytes" => run<u8>(name, 10_000_000, items => GapBuffer.new(items, 0))
      "plain-bytes" => run<u8>(name, 10_000_000, items => GapBuffer.new_plain(items, 0))
      "lines" => run<Text>(name, 1_000_000, items => GapBuffer.new(items, ""))
      "steps" => run<Step>(name, 100_000, items => GapBuffer.new(items, rest))
      "plain-steps" => run<Step>(name, 100_000, items => GapBuffer.new_plain(items, rest))
      else => Log.line("there's no session called {name}")
    }
  }
}
