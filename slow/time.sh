#!/bin/bash
# Times `locate` and `draw` on 40 million glimpses, and on some other kinds of input. It needs 1.5 GB
# of disk, and keeps the inputs in a folder for the next run.
#
#     PROGRAM=$PWD/tmp/main slow/time.sh FOLDER
set -eu
. "$(dirname "$0")/../test/helpers.sh"
mkdir -p "$1"
cd "$1"

if [ ! -e tiny ]; then
  print_doodles > million
  repeat 40 million > load
  repeat 4 million | sed 's/$/\r/' > crlf
  "$PROGRAM" pen --doodle scribble --length 4000000 --misread 100 > noise
  "$PROGRAM" pen --doodle scribble --length 4000000 --misread 1 --kinds 4 --window 3x4 > other
  awk 'NR % 4 { sub(/[0-9]/, "?"); sub(/[0-9]$/, "?") } 1' million > two-unread
  "$PROGRAM" pen --misread 1 > tiny
  repeat 50 tiny > cats
  repeat 100 cats > one-place
fi

# Prints the best time of five, and the peak memory of the last run.
measure() {
  best=
  for _ in 1 2 3 4 5; do
    rm -f out
    start=$(date +%s%N)
    eval "${1/dotpen/command time -o memory -f %M \"\$PROGRAM\"}" 2> /dev/null
    took=$((($(date +%s%N) - start) / 1000))
    best=$((${best:-took} < took ? ${best:-took} : took))
  done

  printf '%8.1f ms %8d KB  %s\n' "${best}e-3" "$(cat memory)" "$1"
}

measure 'dotpen locate load > /dev/null'
measure 'dotpen locate load > out'
measure 'dotpen locate load | cat > /dev/null'
measure 'cat load | dotpen locate > /dev/null'
measure 'dotpen draw load > /dev/null'
measure 'cat load | dotpen draw > /dev/null'
for command in 'locate --mend' 'draw --mend' 'draw --join'; do
  measure "dotpen $command load > /dev/null"
  measure "cat load | dotpen $command > /dev/null"
done
for command in locate draw; do
  for input in tiny one-place crlf noise 'other --kinds 4 --window 3x4'; do
    measure "dotpen $command $input > /dev/null"
  done
  measure "dotpen $command --mend million > /dev/null"
done
measure 'dotpen draw --join million > /dev/null'

# At these speeds, there are about as many spots in reach as windows that a glimpse could stand for.
for step in 1 2 3 4; do
  measure "dotpen locate --mend --max-step $step two-unread > /dev/null"
done
