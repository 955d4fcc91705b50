# The other scripts source this.

# Prints a recording of a million glimpses: cats, flowers and scribbles from all over the standard
# paper, with 1% misread.
print_doodles() {
  for seed in $(seq 1 951); do
    case $((seed % 3)) in 0) doodle=cat ;; 1) doodle=flower ;; 2) doodle=scribble ;; esac
    "$PROGRAM" pen --doodle $doodle --seed $seed --misread 1 \
      --at $((seed * 1931 % 3125)),$((seed * 2359 % 3125))
    echo
  done
}

# Prints a file so many times.
repeat() {
  for _ in $(seq 1 "$1"); do cat "$2"; done
}

# Prints a file of the program's messages, without the notes that a development build adds to them.
without_notes() { grep -v '^note: ' "$1"; }

# Runs the program, and then writes its messages and its exit code to the file `ending`.
run() {
  status=0
  "$PROGRAM" "$@" 2> messages || status=$?
  { without_notes messages; echo "exit $status"; } > ending
}
