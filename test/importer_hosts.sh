#!/bin/sh
# A library that wraps a buffer has to be able to pass the package's answers on to its own callers.
# This builds one for Python, Rust and Go, and calls it from Python.
set -eu
package=$(pwd)
work=$(mktemp -d)
trap 'rm -rf "$work"' EXIT

cd "$work"
stet new line package empty
cd line
stet add "$package" local/gap_buffer
cat > line.stet <<'LIBRARY'
import local/gap_buffer { Direction, Edit, GapBuffer, OutOfRange, Overlap, Sweep }

pub type Line { bytes: GapBuffer<u8> }

export fn Line.new(text: [u8]) -> Line { Line { bytes: GapBuffer<u8>.new_plain(copy text, 0) } }

export fn Line.cut(edit self, start: Int, end: Int) -> List<u8> fails OutOfRange {
  @bytes.cut(start, end).items
}

export fn Line.delete_all(edit self, ranges: [(Int, Int)]) -> Sweep fails OutOfRange | Overlap {
  @bytes.apply(ranges.map(((start, end)) => Edit<u8>.delete(start, end)))
}

export fn direction_of(sweep: Sweep) -> Direction { sweep.direction }
LIBRARY

for language in python rust go; do
  stet build line.stet --lib $language -o "$work/$language"
done

python3 -m zipfile -e "$work"/python/*.whl "$work/unpacked"
PYTHONPATH="$work/unpacked" python3 - > answers <<'CALLER'
from stet_line import Line, OutOfRange, Overlap, direction_of

with Line(b"abcdef") as line:
    try:
        line.cut(2, 9)
    except OutOfRange as refusal:
        print(refusal.start, refusal.end, refusal.size, refusal)
    try:
        line.delete_all([(0, 3), (2, 4)])
    except Overlap as refusal:
        print(refusal.first, refusal.second, refusal)
    sweep = line.delete_all([(0, 1), (4, 5)])
    print(direction_of(sweep).name, sweep.moved)
    print(line.cut(0, 4).decode())
CALLER

diff - answers <<ANSWERS
2 9 6 2..9 isn't a range within 0..6
0 1 edits 0 and 1 of the batch overlap
backward 4
bcdf
ANSWERS
