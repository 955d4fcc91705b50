#!/bin/sh
# A file that changes while it's read is refused.
set -eu
. "$(dirname "$0")/helpers.sh"

"$PROGRAM" pen --doodle scribble --length 1000000 > first
"$PROGRAM" pen --doodle scribble --length 1000000 --seed 2 > second

expect_changed() {
  printf 'dotpen: "%s": it has changed since it was read\nexit 2\n' "$1" | diff - ending
}

# `locate` can't get far until the rest of its output is taken.
cp first seen
run locate seen | { read -r _; cat second > seen; cat > /dev/null; }
expect_changed seen

# Calls a function while `seen` keeps growing. Its lines end in CR LF, which is slow to read.
awk '{ printf "%s\r\n", $0 }' first second > slow
while_growing() {
  cp slow seen
  rm -f stop
  timeout 60 sh -c 'until [ -e stop ]; do echo >> seen; done' &
  while cmp -s slow seen; do :; done
  "$@"
  touch stop
  wait $!
}

# A simulated machine can't put a file on standard input, so each way to do that is tried here.
redirected() { run "$@" < seen; }
partly_read() { { read -r _; run "$@"; } < seen; }
open_to_write_too() { run "$@" <> seen; }
for command in locate "locate --mend" draw "draw --join"; do
  for way in redirected partly_read open_to_write_too; do
    echo "$command, $way"
    while_growing $way $command > printed
    expect_changed "standard input"
    test "$command" = locate || test ! -s printed
  done
done

# A recording that's still being written can be piped in.
piped() { head -n 2000001 seen | run "$@"; }
while_growing piped locate > /dev/null
test "$(tail -n 1 ending)" = "exit 0"
