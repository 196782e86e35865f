#!/bin/sh
# Plays the full-size sessions in a built program, which is the only place where long moves really
# run on several cores. The answers are those that the package gave before it was tuned.
set -eu
work=$(mktemp -d)
trap 'rm -rf "$work"' EXIT

stet build bench/sessions.stet -o "$work/sessions"
"$work/sessions" > "$work/answers"
diff - "$work/answers" <<ANSWERS
bytes: moved 6593103272, 5552434622524983983, 2932724801731702699
plain-bytes: moved 6593103272, 5552434622524983983, 2932724801731702699
lines: moved 2128225595, -5676986416946639248, 1164195143288114739
steps: moved 1681938491, 5271626241697522311, 4267640134890072259
plain-steps: moved 1681938491, 5271626241697522311, 4267640134890072259
ANSWERS
