#!/bin/sh
# Output that's lost gives exit code 3, and the usual message.
set -eu
. "$(dirname "$0")/helpers.sh"

test -w /dev/full || { echo "there's no /dev/full" > "$SKIP_FILE"; exit 0; }

expect_lost() {
  status=0
  "$PROGRAM" "$@" > /dev/full 2> messages || status=$?
  test $status -eq 3 || { echo "exit $status from: $*"; exit 1; }
  test "$(without_notes messages | cut -d: -f1,2)" = "dotpen: the output is incomplete"
}

"$PROGRAM" pen > seen
for command in "" demo paper pen "pen --truth" locate "locate --mend" draw "draw --join"; do
  for help in "" --help -h; do expect_lost $command $help < seen; done
done
expect_lost help
expect_lost help locate
