#!/bin/sh
# Tests the output and exit codes of the built program, $PROGRAM. It runs in an empty folder.
set -eu
gardens=$(dirname "$0")/../gardens

for garden in "$gardens"/*.json; do
  "$PROGRAM" "$garden" -o out.svg
  grep -q '</svg>' out.svg

  # Another process makes the same picture from the same seed.
  "$PROGRAM" "$garden" --seed 7 -o first.svg
  "$PROGRAM" "$garden" --seed 7 -o second.svg
  cmp first.svg second.svg
done

code=0
"$PROGRAM" missing 2> err || code=$?
[ "$code" = 2 ]
grep -q 'no such file or folder' err

# The picture doesn't replace a garden that comes in on standard input.
cp "$gardens/temple.json" garden.json
code=0
"$PROGRAM" - -o garden.json < garden.json || code=$?
cmp garden.json "$gardens/temple.json"
[ "$code" = 2 ]

"$PROGRAM" --help | grep -q usage
