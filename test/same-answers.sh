#!/bin/sh
# The output, the messages and the exit code don't depend on the number of cores, or on whether the
# input is a file or a pipe. Each recording is large enough to be read in several pieces.
set -eu
. "$(dirname "$0")/helpers.sh"

scribble() { "$PROGRAM" pen --doodle scribble --length "$1" --at "$2"; }

outcome() { run "$@"; cat ending; }

same() { cmp -s expected - || { echo "$command $input differs: $1"; exit 1; }; }

# Takes a recording, and the exit code and the last messages that it should get, and any option.
compare() {
  input=$1
  for command in "locate ${4-}" "draw ${4-}" "draw --join ${4-}"; do
    cat "$input" | outcome $command > expected
    last=$(tail -n $(($(echo "$3" | wc -l) + 1)) expected)
    test "$last" = "$(printf '%s\nexit %s' "$3" "$2")" || { echo "$input: $last"; exit 1; }
    for cores in 1 2 3 16; do
      (export STET_CORES=$cores; outcome $command "$input") | same "on $cores cores"
    done

    outcome $command < "$input" | same "redirected"
    { echo heading; cat "$input"; } > headed
    { read -r _; outcome $command; } < headed | same "redirected, and partly read"
  done
}

# Each jump is only one because of where the pen was 300 glimpses before, which is too far back for
# a core to see from the start of its piece.
{
  scribble 10 0,0
  for i in $(seq 1 300); do scribble 1 1500,$((i * 97 % 3125)); done
  scribble 10 1500,2500
  echo
} > stroke
repeat 300 stroke > misleading
compare misleading 0 "Located 96,000 glimpses, and flagged 90,000 strays and 300 jumps.
The top speed is 3 dots for each glimpse. If the pen moves faster, try a larger --max-step."

# A byte-order mark, CR LF, a line that's longer than two pieces, and no last newline.
{
  printf '\357\273\277'
  scribble 20000 0,0 | awk '{ printf "%s\r\n", $0 }'
  printf '\n%600000s' ''
  printf '%s' "$(scribble 20000 999,99)"
} > untidy
compare untidy 0 "Located 40,000 glimpses, and flagged 0 strays and 0 jumps."
compare untidy 0 \
  "Located 40,000 glimpses, and flagged 0 strays and 0 jumps, with 0 mended and 0 lost." --mend

"$PROGRAM" pen --doodle scribble --length 60000 --misread 5 --unread 5 > flawed
compare flawed 0 \
  "Located 60,000 glimpses, and flagged 1 stray and 0 jumps, with 5,796 mended and 0 lost." --mend

echo '0?/00/00/00/05' >> flawed
compare flawed 1 "dotpen: line 60001: the glimpse has a dot that isn't one of the paper's kinds" --mend

{ cat misleading; echo 00/00; cat misleading; echo 00/00/00/00/05; } > bad
compare bad 1 "dotpen: line 96301: the glimpse isn't the shape of the window"

# Output that's lost is reported, even by a core other than the first.
if [ -w /dev/full ]; then
  for input in stroke misleading; do
    status=0
    "$PROGRAM" locate $input > /dev/full 2> messages || status=$?
    test $status -eq 3
    grep -q "^dotpen: the output is incomplete" messages
  done
fi
