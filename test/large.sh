#!/bin/sh
# Plans a garden of 60 by 60 meters with 64 rocks, which is far larger than any that's raked by hand.
set -eu

awk 'BEGIN {
  printf "{\"boundary\": [[0,0],[60000,0],[60000,60000],[0,60000]], \"gate\": [30000,0],"
  printf "\"rake\": {\"width\": 400, \"tines\": 5}, \"rocks\": ["
  for (i = 0; i < 64; i++) {
    x = 2000 + (i % 8) * 7000 + (i * 1777) % 5000
    y = 2000 + int(i / 8) * 7000 + (i * 2999) % 5000
    printf "%s[[%d,%d],[%d,%d],[%d,%d],[%d,%d]]", i ? "," : "", x, y, x + 900, y - 300, x + 1300, y + 600, x + 200, y + 900
  }
  print "]}"
}' > large.json

"$PROGRAM" large.json --seed 1 --lines wavy -o large.svg 2> summary
cat summary

# Less than 10 of its 3,600 square meters are left, and every pass has five grooves and a number.
grep -Eq 'all finished|about [0-9]\.[0-9]+ m' summary
passes=$(sed 's/.*: \(.*\) passes.*/\1/; s/,//' summary)
[ "$(awk -F '<path ' '/^<g id=.pass-/ && NF == 6' large.svg | wc -l)" -eq "$passes" ]
[ "$(sed -n '/<g id="numbers"/,/<\/g>/p' large.svg | grep -c '>[0-9]*</text>')" -eq "$passes" ]
[ "$(grep -c '>R[0-9]*</text>' large.svg)" -eq 64 ]

# A stage from the middle has the grooves so far, and the numbers that its list has.
"$PROGRAM" large.json --seed 1 --lines wavy --passes 201-300 -o stage.svg
"$PROGRAM" large.json --seed 1 --lines wavy --passes 201-300 --steps -o steps.txt
grep -q "passes 201-300 of $passes" stage.svg
grep '^<g id=.pass-' large.svg | head -n 300 > expected
grep '^<g id=.pass-' stage.svg | cmp - expected
seq 201 300 > expected
sed -n '/<g id="numbers"/,/<\/g>/s/.*>\([0-9]*\)<\/text>/\1/p' stage.svg | cmp - expected
sed -n 's/^\([0-9]*\)\. .*/\1/p' steps.txt | cmp - expected

# Pulled one way, it's as nearly finished, and no line heads more than a wave's sway from the angle.
"$PROGRAM" large.json --seed 1 --lines wavy --angle 90 --one-way --steps -o one-way.txt 2> summary
cat summary
grep -Eq 'all finished|about [0-9]\.[0-9]+ m' summary
awk '$2 == "line" { lines++; if ($7 + 0 < 65 || $7 + 0 > 115) astray++ }
  END { exit lines < 150 || astray }' one-way.txt

# Though some ripples shut lines in or lead back from their ends, nine in ten come before any line.
awk '$2 == "line" { lines++ } $2 == "ring" { rings++; if (lines) late++ }
  END { exit rings < 100 || late > rings / 10 }' one-way.txt
