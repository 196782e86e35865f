fn buffer_of(text: Str) -> GapBuffer<u8> { GapBuffer<u8>.new(copy text.bytes, blank: '_') }

test "a new buffer holds its items, with the gap after them" (items: List<Text>) {
  buffer = GapBuffer.new(items, blank: "")
  expect buffer.size() == items.size and buffer.gap_position() == items.size
  expect buffer.slices(0, items.size) == (items[..], items[..0])
  expect buffer.list() == items and buffer.into_list() == items
}

test "get finds only items, and can change one in place" {
  var buffer = buffer_of("cat")
  expect buffer.get(each(-1, 3, Int.min_value(), Int.max_value())) is none
  if edit buffer.get(0) is some(letter) { letter = 'b' }
  expect buffer.list() == "bat".bytes and buffer.gap_position() == 3
}

test "reading a range that's backward or out of bounds is refused" {
  (start, end) = each((-1, 2), (2, 1), (0, 4), (4, 4), (Int.min_value(), Int.max_value()))
  expect buffer_of("cat").slices(start, end) fails OutOfRange { start, end, size: 3 }
}

expect "{OutOfRange { start: 2, end: 9, size: 3 }}" == "2..9 isn't a range within 0..3"

unique type Ticket { number: Int }

fn no_ticket() -> Ticket { Ticket { number: 0 } }

test "it holds items that can't be copied" {
  buffer = GapBuffer.new_by([Ticket { number: 7 }], no_ticket)
  expect buffer.into_list().map(ticket => ticket.number) == [7]
}
