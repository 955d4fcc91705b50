#!/bin/sh
# Cuts all 9,765,625 windows out of the printed standard paper, without the pen's help, and checks
# that each is located where it was cut from. There are only that many possible windows, so this also
# shows that each of them is there once.
set -eu

# The extra column and rows are where the paper wraps around.
"$PROGRAM" paper --digits --size 3126x3129 > sheet

# Each row of windows is a stroke.
awk '{
  if (NR > 5) print ""
  for (x = 1; x <= 3125; x++) {
    window[x] = (NR > 5 ? substr(window[x], 4) : window[x]) (NR > 1 ? "/" : "") substr($0, x, 2)
    if (NR >= 5) print window[x]
  }
}' sheet | "$PROGRAM" locate | cksum > found

awk 'BEGIN {
  for (y = 0; y < 3125; y++) {
    if (y > 0) print ""
    for (x = 0; x < 3125; x++) print x "," y
  }
}' | cksum > expected

cmp found expected
