// A stack that can also lose its oldest entry, and whose memory stays in proportion to its entries.

// A Deque doesn't show its spare room, so `most_held` is its largest size since it last had none.
pub type Stack<T: Owned> { entries: Deque<T> = Deque(), most_held: Size = 0 }

pub fn Stack.new() -> Stack<T> { Stack {} }

pub fn Stack.size(self) -> Size { @entries.size }

pub fn Stack.push(edit self, take entry: T) {
  @entries.push_back(entry)
  @most_held = max(@most_held, @entries.size)
}

pub fn Stack.newest(self) -> edit T? { @entries.last() }

pub fn Stack.pop(edit self) -> T? {
  entry = @entries.pop_back()
  @release_room()
  entry
}

pub fn Stack.drop_oldest(edit self) {
  _ = @entries.pop_front()
  @release_room()
}

// Waiting until it's a quarter full spreads the cost over the entries that have gone.
fn Stack.release_room(edit self) {
  if @entries.size < @most_held / 4 {
    @entries.shrink_to_fit()
    @most_held = @entries.size
  }
}
