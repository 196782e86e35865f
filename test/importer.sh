#!/bin/sh
# Adds the package to a new program, which has to pass `stet prove` and run. An importer has to
# prove a `proved require` on any `pub` function again, even in a private module, and that fails if
# it uses `new_by` for one item type and `new_plain` for another. So those functions are `internal`.
set -eu
package=$(pwd)
work=$(mktemp -d)
trap 'rm -rf "$work"' EXIT

cd "$work"
stet new importer tool empty
cd importer
stet add "$package" local/gap_buffer
cat > src/main.stet <<'PROGRAM'
import local/gap_buffer { GapBuffer }

fn blank() -> Text { "" }

fn add_title(edit lines: GapBuffer<Text>) {
  claim if succeeds { lines.size() == old lines.size() + 1 }

  lines.insert(0, "title")
}

fn move_a_word() {
  var line = GapBuffer<u8>.new_plain("hello world", blank: 0)
  cut = line.cut(0, 6)
  Console.print("[{cut.items.utf8_lossy()}] {cut.moved}")
  line.insert_all(5, cut.items)
  Console.print("[{line.list().utf8_lossy()}]")
}

fn undo_a_word() {
  var line = GapBuffer<u8>.new_plain("hello", blank: 0)
  line.set_history_limit(100)
  line.open_group()
  for letter in " world".bytes { line.insert(line.size(), letter) }
  line.close_group()
  line.replace(0, 1, "J")
  line.undo()
  line.undo()
  if line.undo() is none { Console.print("nothing to undo") }
  line.redo()
  Console.print("{line.undo_count()} to undo, {line.redo_count()} to redo")
  Console.print(line.list().utf8_lossy())
}

fn main() {
  var line = GapBuffer<u8>.new_plain("hello world", blank: 0)
  line.insert(5, ',')
  sweep = line.apply([:replace(0, 1, "J"), :insert(7, "big "), :delete(10, 11)])
  Console.print("{sweep.direction}, {sweep.moved}")
  var lines = GapBuffer<Text>.new_by(["a"], blank)
  lines.apply([:delete(0, 1)])
  add_title(edit lines)
  Console.print("{lines.size()}")
  move_a_word()
  undo_a_word()
}
PROGRAM

stet prove
stet run src/main.stet > answers
diff - answers <<ANSWERS
backward, 13
1
[hello ] 5
[worldhello ]
nothing to undo
1 to undo, 1 to redo
hello world
ANSWERS
