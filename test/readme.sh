#!/bin/sh
# Runs each example in README.md as a new user would, and compares what it prints with the block of
# text that follows it.
set -eu
package=$(pwd)
work=$(mktemp -d)
trap 'rm -rf "$work"' EXIT

cd "$work"
awk '
  /^```stet$/ { file = "example_" ++count ".stet"; next }
  /^```text$/ { file = "example_" count ".expected"; next }
  /^```$/ { file = ""; next }
  file { print > file }
' "$package/README.md"

stet new reader tool empty
cd reader
stet add "$package" local/gap_buffer
for example in ../example_*.stet; do
  cp "$example" src/main.stet
  stet run src/main.stet > printed
  diff "${example%.stet}.expected" printed
done
