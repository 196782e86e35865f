// A stack that can also lose its oldest entries, and whose memory stays in proportion to its size.

// A Deque doesn't show its spare room, so `most_held` is its largest size since it last had none.
pub type Stack<T: Owned> { entries: Deque<T> = Deque(), most_held: Size = 0 }

// From the oldest to the newest.
pub spec fn Stack.items(self) -> [T] { @entries.items() }

pub fn Stack.new() -> Stack<T> { Stack {} }

pub fn Stack.size(self) -> Size { @entries.size }

pub fn Stack.push(edit self, take entry: T) {
  claim identical(@items(), (old self).items() + [old entry])

  @entries.push_back(entry)
  @most_held = max(@most_held, @entries.size)
}

pub fn Stack.newest(self) -> edit T? { @entries.last() }

pub fn Stack.pop(edit self) -> T? {
  claim (result is none) == (old self).items().is_empty()
  claim identical(
    (old self).items(),
    if result is some(newest) { @items() + [newest] } else { @items() },
  )

  entry = @entries.pop_back()
  @release_room()
  entry
}

pub fn Stack.keep_newest(edit self, count: Int) {
  require count >= 0
  claim identical(@items(), newest_of((old self).items(), count))

  while @entries.size > count {
    // Only the oldest entries have gone.
    invariant identical(@items(), newest_of((old self).items(), @size()))
    decreases @entries.size

    _ = @entries.pop_front()
  }

  @release_room()
}

// The last `count` entries, or all of them if there are fewer.
pub spec fn newest_of<T: Exact>(entries: [T], count: Int) -> [T] {
  entries[entries.size - max(0, min(count, entries.size))..]
}

// Waiting until it's a quarter full spreads the cost over the entries that have gone.
fn Stack.release_room(edit self) {
  claim identical(@items(), (old self).items())

  if @entries.size < @most_held / 4 {
    @entries.shrink_to_fit()
    @most_held = @entries.size
  }
}
