#!/bin/sh
# An importer proves the package's claims again, for its own item types and with just the
# constructors that it uses. So this program has a type for each kind of item, uses only one
# constructor for each type, and has claims that rely on what edits, cuts, undo and redo do.
set -eu
package=$(pwd)
work=$(mktemp -d)
trap 'rm -rf "$work"' EXIT

cd "$work"
stet new importer tool empty
cd importer
stet add "$package" local/gap_buffer
cat > src/main.stet <<'PROGRAM'
import local/gap_buffer { GapBuffer }

unique type Ticket { number: Int }
unique type Voice { note: Int } cleanup Console.print("released {note}")

fn no_ticket() -> Ticket { Ticket { number: 0 } }

fn silence() -> Voice? { none }

fn replace_first<T: Owned>(edit buffer: GapBuffer<T>, take item: T) {
  require buffer.size() > 0
  claim succeeds and identical(buffer.items(), [old item] + (old buffer).items()[1..])

  buffer.insert(1, item)
  buffer.apply([:delete(0, 1)])
}

fn undo_and_redo<T: Owned>(edit buffer: GapBuffer<T>) {
  require buffer.undo_count() > 0
  claim identical(buffer.items(), (old buffer).items())

  buffer.undo()
  buffer.redo()
}

fn move_first_to_end<T: Owned>(edit buffer: GapBuffer<T>) {
  require buffer.size() > 0
  spec before = (old buffer).items()
  claim succeeds and identical(buffer.items(), before[1..] + before[..1])

  cut = buffer.cut(0, 1)
  buffer.insert_all(buffer.size(), cut.items)
}

fn park_the_gap<T: Owned>(edit buffer: GapBuffer<T>) {
  require buffer.size() > 0
  claim succeeds and buffer.gap_position() == 1 and buffer.capacity() <= 3 * buffer.size() + 32

  buffer.insert_all(0, buffer.cut(0, 1).items)
}

fn edit_with_history<T: Owned>(edit buffer: GapBuffer<T>, take item: T) {
  buffer.set_history_limit(10)
  replace_first(edit buffer, item)
  undo_and_redo(edit buffer)
  move_first_to_end(edit buffer)
  park_the_gap(edit buffer)
}

fn main() {
  var lines = GapBuffer<Text>.new(["a"], "")
  edit_with_history(edit lines, "b")
  var levels = GapBuffer<F32>.new_plain([0.5], 0.0)
  edit_with_history(edit levels, 1.0)
  var tickets = GapBuffer.new_by([Ticket { number: 1 }], no_ticket)
  edit_with_history(edit tickets, Ticket { number: 2 })
  var voices = GapBuffer<Voice?>.new_by([Voice { note: 60 }], silence)
  edit_with_history(edit voices, Voice { note: 62 })
}
PROGRAM

stet prove
