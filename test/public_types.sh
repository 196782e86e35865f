#!/bin/sh
# Every public type of gap_buffer.stet, including any that's added later, has to be one that an
# importer can take from another language and give back to it. The buffer itself is the
# exception, since its fields are private, so an importer has to wrap it.
set -eu
package=$(pwd)
work=$(mktemp -d)
trap 'rm -rf "$work"' EXIT

types=$(sed -nE 's/^pub (type|data) ([A-Za-z]+)(<T)?.*/\2\3/p' gap_buffer.stet |
  sed '/^GapBuffer</d; s/<T/<u8>/')
test -n "$types"

# The other pub modules show those types and what check's claims say of them, and no inner workings.
grep -l '^pub module' *.stet | grep -v '^gap_buffer.stet$' | while read -r module; do
  sed -nE 's/^pub ([a-z]+ )+([A-Za-z_.]+).*/\2/p' "$module" "proofs/$module"
done > "$work/names"

diff - "$work/names" <<NAMES
Edit
OutOfRange
Overlap
OutOfRange.is_first_in
Overlap.is_found_in
Direction
NAMES

cd "$work"
stet new relay package empty
cd relay
stet add "$package" local/gap_buffer
{
  echo "import local/gap_buffer"
  count=0
  for type in $types; do
    count=$((count + 1))
    echo "export fn pass_$count(take value: gap_buffer.$type) -> gap_buffer.$type { value }"
  done
} > relay.stet

stet check relay.stet --lib python,rust,go
