#!/bin/sh
# A file that changes while it's read is refused.
set -eu

"$PROGRAM" pen --doodle scribble --length 1000000 > first
"$PROGRAM" pen --doodle scribble --length 1000000 --seed 2 > second

# Saves the messages and the exit code.
run() {
  status=0
  "$PROGRAM" "$@" 2> messages || status=$?
  { grep -v '^note: ' messages; echo "exit $status"; } > ending
}

expect_changed() {
  printf 'dotpen: "%s": it has changed since it was read\nexit 2\n' "$1" | diff - ending
}

# `locate` can't get far until the rest of its output is taken.
cp first seen
run locate seen | { read -r _; cat second > seen; cat > /dev/null; }
expect_changed seen
