# Reviews

## 2027-01-06, at 6c4f65c (after `--join`)

**No bug found.**

### What was tried
- 4,100 random recordings, against a throwaway Python model that searches the printed paper. `locate`,
  `draw` and `draw --join` matched it exactly, with and without `--mend`, from a file and from a pipe.
  They covered 11 papers (3x3 up to 65536x2, with odd and even sides), `--max-step` from 1 to 65536,
  jumps, runs of misreads, up to five `?`, empty strokes, CR LF, spaces, a byte-order mark and no last
  newline. 96 were large enough to be read on several cores.
- All 124 papers, with each doodle across the corner. `locate` gave `pen --truth`, `--join` added
  nothing to a clean doodle, and `demo` drew what `pen | draw` did with flawed glimpses.
- A large file that was cut short, renamed over, appended to by `locate` itself, reached by a link, or
  partly read already on standard input. A 300 MB line, a full disk, closed streams, the program's
  output as its input, and options at their limits.
- README.md's four pictures, and its counts for a million glimpses with 1% and 5% flawed.

### Gaps for the owner to decide
README.md or NOTES.md allows each of these, but they could hurt a user. The worst is first.

1. **A large file that's rewritten in place gives a mix of both recordings, and exit code 0.** Put
   `pen --doodle scribble --length 1000000` in `a`, and the same with `--seed 2` in `b`. Then
   `dotpen locate a | (sleep 1; cat b > a; cat)` printed 157,287 lines of the old doodle and went on
   with the new, with one jump as the only sign. NOTES.md says that the file mustn't be rewritten, but
   the only outcome that it names is an error. Should this be one?
2. **One misread tap shrinks the whole picture, with no flag.** After the cat from `pen`, add a blank
   line and `22/21/00/20/22`, which is 10,10 with one wrong dot. `draw` puts it at 186,2487, shrinks the
   cat to 1:8, and reports 0 strays and 0 jumps. `--mend` leaves such a tap where it is.
3. **`--mend` drops a whole stroke that has just one clean glimpse.** `33/34/24/32/41`,
   `?4/41/44/20/14`, `?4/11/44/02/41` and `?1/11/40/23/13` are 100,100 to 103,100. `locate --mend` gives
   a stray and three lost, though the three agree with the first. A two-glimpse stroke with one misread
   is dropped too. Should a glimpse that can be mended from the first count as confirming it?
4. **A hand that's just over `--max-step` loses much of its drawing, and nothing suggests the option.**
   `pen | awk '!NF || NR % 4 == 0' | draw --join` flags 100 of 205 clean glimpses as strays. Ten
   glimpses in a straight line, 4 dots apart, draw nothing. `--join` is meant for quick hands, so its
   users are the likeliest to meet this.
5. **Three `?` in a glimpse are slow to mend on papers with many kinds.** Take a million glimpses, of
   which three quarters have three `?`. `draw --join --mend` took 3.4 s on the standard paper, 21 s with
   `--kinds 9 --window 2x5`, and 25 s with `--kinds 10 --window 3x2`. The time is the mending's, since
   `locate --mend` took 22 s on the second. Does "a few seconds at most" cover such papers?

A real jump that has one fit is mended wrongly, as the owner has accepted. It stays wrong while the pen
rests: 9,10 and 10,10, and then three glimpses of 186,2487, give `10,10 mended` three times.
