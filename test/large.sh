#!/bin/sh
# Large recordings get the answers that the first, plain version of dotpen gave.
set -eu
. "$(dirname "$0")/helpers.sh"

# The checksum is of the output and then the summary.
expect() {
  wanted=$1
  shift
  found=$({ "$PROGRAM" "$@" 2> summary; without_notes summary; } | cksum)
  test "$found" = "$wanted" || { echo "wrong answer from: $*"; exit 1; }
}

print_doodles > million
repeat 4 million > four
expect "743901316 37355427" locate four
expect "743901316 37355427" locate < four
expect "2521680578 3600" draw four
expect "1460643337 293787" draw four --size 700x300
repeat 40 million | expect "2271572229 373553669" locate
repeat 40 million | expect "3919734635 3602" draw

# One stroke, in which nearly every verdict is in doubt. The hint about --max-step follows the summary.
"$PROGRAM" pen --doodle scribble --length 1000000 --misread 100 > noise
expect "4104793636 15196330" locate noise
expect "1757222398 3702" draw noise

# A doodle that leaves most of the paper empty.
"$PROGRAM" pen --misread 1 > cat
repeat 500 cat > cats
expect "725597128 1849" draw cats

# Nothing is printed if even the last line is bad.
echo 00/00/00/00/05 >> four
for command in locate draw; do
  status=0
  "$PROGRAM" $command four > printed 2> message || status=$?
  test $status -eq 1
  test ! -s printed
  grep -q "^dotpen: line $(($(wc -l < four))): the glimpse has a dot" message
done
