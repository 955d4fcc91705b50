#!/bin/sh
# A million glimpses on the standard paper are located in seconds, and the misread ones are flagged.
set -eu

scribble="--doodle scribble --length 1000000"
"$PROGRAM" pen $scribble --truth > truth
"$PROGRAM" pen $scribble > clean
"$PROGRAM" pen $scribble --misread 1 > noisy
test "$(wc -l < truth)" -eq 1000000

timeout 5 "$PROGRAM" locate clean > found
cmp truth found
timeout 5 "$PROGRAM" draw clean > picture
test -s picture

# Counts the wrong spots, the wrong ones that weren't flagged and the right ones that were.
timeout 5 "$PROGRAM" locate noisy > found
score=$(paste truth found | awk '
  $1 != $2 { wrong++; if (NF == 2) missed++ }
  $1 == $2 && NF == 3 { mistaken++ }
  END { print wrong + 0, missed + 0, mistaken + 0 }')
echo "wrong, missed and flagged by mistake: $score"

# The one that was missed landed within a step of the pen, where nothing can give it away.
test "$score" = "9867 1 0"

# With 5% misread and 5% unread, mending is quick however far the pen can reach.
"$PROGRAM" pen $scribble --misread 5 --unread 5 > flawed
for step in 1 300 1000 65536; do
  timeout 5 "$PROGRAM" locate --mend --max-step $step flawed > found
done
timeout 5 "$PROGRAM" draw --mend flawed | cmp picture -

# Counts the mended, the lost, the strays, and the wrong spots that were kept.
timeout 5 "$PROGRAM" locate --mend flawed > found
score=$(paste truth found | awk '
  { count[$3]++ }
  $1 != $2 && $3 != "lost" && $3 != "stray" { wrong++ }
  END { print count["mended"] + 0, count["lost"] + 0, count["stray"] + 0, wrong + 0 }')
echo "mended, lost, strays and wrong: $score"
test "$score" = "97077 1 10 0"
