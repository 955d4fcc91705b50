# Prints a recording of a million glimpses: cats, flowers and scribbles from all over the standard
# paper, with 1% misread. The other scripts source it.
print_doodles() {
  for seed in $(seq 1 951); do
    case $((seed % 3)) in 0) doodle=cat ;; 1) doodle=flower ;; 2) doodle=scribble ;; esac
    "$PROGRAM" pen --doodle $doodle --seed $seed --misread 1 \
      --at $((seed * 1931 % 3125)),$((seed * 2359 % 3125))
    echo
  done
}

# Prints a file so many times.
repeat() {
  for _ in $(seq 1 "$1"); do cat "$2"; done
}
