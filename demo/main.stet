// A program that uses the package, first as a line editor would and then as a step sequencer would.

import gap_buffer { Edit, GapBuffer }

// Shows the line, with a bar where the gap is.
fn show(action: Str, line: GapBuffer<Char>) {
  (before, after) = line.slices(0, line.size())
  Console.print(
    "{action.pad_end(10)}{text_of(before)}|{text_of(after)}  ({line.moved()} moved so far)"
  )
}

fn text_of(chars: [Char]) -> Text { chars.map(char => "{char}").join("") }

fn edit_a_line() {
  var line = GapBuffer.new("x = x * 2 + x".char_list(), blank: ' ')
  show("open", line)
  line.insert(4, '(')
  show("type (", line)
  line.insert(5, '-')
  show("type -", line)
  line.insert(11, ')')
  show("type )", line)

  // Every position in a batch refers to the line as it is now, so none needs adjusting.
  var renames = List<Edit<Char>>()
  for at in 0..line.size() {
    if line.get(at) == 'x' { renames.push(:replace(at, at + 1, "sum".char_list())) }
  }

  sweep = line.apply(renames)
  show("rename x", line)
  Console.print("The rename was swept {sweep.direction}, and moved {sweep.moved} characters.")

  _ = line.apply([:delete(0, 6), :replace(4, 5, ":=".char_list())]) catch refusal {
    Console.print("Refused: {refusal}.")
  }
}

type Step = rest | kick | snare | hat

fn edit_a_pattern() {
  var pattern = GapBuffer<Step>.new([:kick, :rest, :snare, :rest], blank: :rest)
  pattern.apply([:replace(1, 2, [:hat, :hat]), :insert(3, [:kick])])
  if edit pattern.get(5) is some(step) { step = :hat }
  Console.print("Pattern: {pattern.list()}")
}

fn main() {
  edit_a_line()
  edit_a_pattern()
}
