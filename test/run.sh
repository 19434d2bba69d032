#!/bin/sh
# Tests the output and exit codes of the built program, $PROGRAM. It runs in an empty folder.
set -eu
gardens=$(dirname "$0")/../gardens

for garden in "$gardens"/*.json; do
  "$PROGRAM" "$garden" -o out.svg
  grep -q '</svg>' out.svg

  # Another process makes the same picture from the same seed.
  "$PROGRAM" "$garden" --seed 7 -o first.svg
  "$PROGRAM" "$garden" --seed 7 -o second.svg
  cmp first.svg second.svg
done

code=0
"$PROGRAM" missing 2> err || code=$?
[ "$code" = 2 ]
grep -q 'no such file or folder' err

# However the garden's file comes in, and whatever name --out has for it, it's never replaced.
cp "$gardens/temple.json" garden.json
ln garden.json hard.json
ln -s garden.json soft.json
for input in garden.json hard.json soft.json /dev/stdin -; do
  for out in garden.json ./garden.json hard.json soft.json; do
    code=0
    "$PROGRAM" "$input" -o "$out" < garden.json 2> err || code=$?
    cmp "$out" "$gardens/temple.json"
    [ "$code" = 2 ]
    grep -q "would overwrite the garden's own file" err
  done

  # Any other file may be.
  echo old > out.svg
  "$PROGRAM" "$input" -o out.svg < garden.json
  grep -q '</svg>' out.svg
done

# The largest garden that a file can give, with the finest rake, is refused before any work is done.
echo old > out.svg
code=0
echo '{"boundary": [[-1000000, -1000000], [1000000, -1000000], [0, 1000000]], "gate": [0, 1000000],
  "rake": {"width": 10, "tines": 1}}' | "$PROGRAM" - -o out.svg 2> err || code=$?
[ "$code" = 1 ]
grep -q 'too large' err
[ "$(cat out.svg)" = old ]

"$PROGRAM" --help | grep -q usage
