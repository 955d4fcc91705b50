#!/bin/sh
# The pattern must never change, or paper that's been printed couldn't be read.
set -eu

test "$("$PROGRAM" paper --whole --digits | cksum)" = "3653109205 9768750"
test "$("$PROGRAM" paper --whole --digits --kinds 4 --window 3x4 | cksum)" = "1319145724 16777472"

# A patch across the wrapped corner of each of the 124 papers that can be made.
for kinds in $(seq 2 10); do
  for columns in $(seq $((3 - kinds % 2)) 17); do
    for rows in $(seq 1 16); do
      size=$("$PROGRAM" paper --kinds $kinds --window ${columns}x$rows 2>&1 > /dev/null \
        | sed -n 's/^The paper is \([0-9]*x[0-9]*\):.*/\1/p')
      test -n "$size" || break
      "$PROGRAM" paper --kinds $kinds --window ${columns}x$rows --size 200x50 \
        --at $((${size%x*} - 1)),$((${size#*x} - 1)) 2> /dev/null
    done
  done
done > patches

test "$(cksum < patches)" = "554790620 4302093"
