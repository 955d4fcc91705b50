#!/bin/sh
# A million glimpses from a quick hand are joined in seconds, and the summary doesn't change.
set -eu

# Every third glimpse, so the hand moves as fast as the default --max-step allows.
quick() { "$PROGRAM" pen --doodle scribble --length 3000000 "$@" | awk 'NR % 3 == 0'; }

# The checksum is of the picture at full size, which a separate model of the rules agreed with.
expect() {
  wanted=$1
  shift
  timeout 5 "$PROGRAM" draw --join --size 1563x782 "$@" > picture 2> joined
  test "$(cksum < picture)" = "$wanted" || { echo "wrong picture from: $*"; exit 1; }
  "$PROGRAM" draw "$@" > picture 2> apart
  test "$(grep '^Located 1,000,000 ' joined)" = "$(grep '^Located ' apart)"
}

quick > clean
expect "934079809 2585393" clean
quick --misread 5 --unread 5 > flawed
expect "4259007754 2585397" --mend flawed

timeout 5 "$PROGRAM" demo --join --doodle scribble --length 1000000 --misread 5 > tour
