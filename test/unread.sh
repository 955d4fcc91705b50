#!/bin/sh
# A million glimpses with three unread dots are mended in seconds, even with many kinds of dot.
set -eu

# Hides three dots, chosen at random, in all but the first of every so many glimpses.
hide() {
  awk -v every="$1" 'BEGIN { seed = 1 } {
    for (hidden = 0; hidden < 3 && (NR - 1) % every;) {
      seed = seed * 16807 % 2147483647
      at = seed % length + 1
      if (substr($0, at, 1) ~ /[0-9]/) { $0 = substr($0, 1, at - 1) "?" substr($0, at + 1); hidden++ }
    }
    print
  }'
}

for design in "--kinds 9 --window 2x5" "--kinds 10 --window 3x2"; do
  echo "$design"
  "$PROGRAM" pen $design --doodle scribble --length 1000000 | hide 4 > seen
  timeout 5 "$PROGRAM" locate $design --mend seen > found
  test "$(grep -c mended found)" -gt 650000
done

# So it is for each number of kinds, on its largest paper, where nearly every glimpse has one fit.
for paper in 2:3x8 3:2x10 4:3x4 5:2x6 6:3x3 7:2x5 8:3x2 9:2x5 10:3x2; do
  design="--kinds ${paper%:*} --window ${paper#*:}"
  echo "$design"
  "$PROGRAM" pen $design --doodle scribble --length 400000 | hide 3 > seen
  timeout 3 "$PROGRAM" locate $design --mend seen > found
  test "$(grep -c mended found)" -gt 200000
done
