#!/bin/sh
# The pattern must never change, or paper that's been printed couldn't be read.
set -eu

test "$("$PROGRAM" paper --whole --digits | cksum)" = "3653109205 9768750"
test "$("$PROGRAM" paper --whole --digits --kinds 4 --window 3x4 | cksum)" = "1319145724 16777472"
