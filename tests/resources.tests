// Items that can't be copied, and that release something when they're dropped.

import gap_buffer { Edit, GapBuffer }
import io

port Synth {
  release(note: Int)
}

unique type Voice { note: Int } cleanup Synth.release(note)

fn silence() -> Voice? { none }

fn voice(note: Int) -> Voice? { Voice { note } }

fn released() -> List<Int> { Synth.release.calls.map(call => call.args.note).sorted() }

test "an item is dropped as soon as it's removed, and never by a move or a resize" {
  var voices = GapBuffer.new_by(List.filled_by(100, voice), silence)
  voices.insert_all(1, List.filled_by(100, i => voice(100 + i)))
  expect released() == []
  voices.delete(0, 1)
  expect released() == [0]
  voices.apply([:replace(100, 101, [voice(200)]), :delete(101, 199), :delete(0, 100)])
  expect released() == List.filled_by(200, i => i)
  expect voices.size() == 1 and voices.capacity() == 17
}

fn no_file() -> io.Reader? { none }

test "it holds items that have to stay on one thread" {
  var files = GapBuffer.new_by([no_file()], no_file)
  expect files.insert(0, none) == 1
}

test "a long batch has dropped every item that it removes by the time it returns" {
  var voices = GapBuffer.new_by(List.filled_by(300, voice), silence)
  voices.insert_all(each(0, 300), [])
  voices.apply(List.filled_by(150, i => Edit<Voice?>.delete(2 * i, 2 * i + 1)))
  expect released() == List.filled_by(150, i => 2 * i)
}
