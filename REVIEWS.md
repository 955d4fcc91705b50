# Reviews

## 2027-01-06, at 6c4f65c (after `--join`)

**No bug found.**

### What was tried
- 4,100 random recordings, against a throwaway Python model that searches the printed paper. `locate`,
  `draw` and `draw --join` matched it exactly, with and without `--mend`, from a file and from a pipe.
  They covered 11 papers (3x3 up to 65536x2, with odd and even sides), `--max-step` from 1 to 65536,
  jumps, runs of misreads, up to five `?`, empty strokes, CR LF, spaces, a byte-order mark and no last
  newline. 96 were large enough to be read on several cores.
- All 124 papers, with each doodle across the corner. `locate` gave `pen --truth`, `--join` added
  nothing to a clean doodle, and `demo` drew what `pen | draw` did with flawed glimpses.
- A large file that was cut short, renamed over, appended to by `locate` itself, reached by a link, or
  partly read already on standard input. A 300 MB line, a full disk, closed streams, the program's
  output as its input, and options at their limits.
- README.md's four pictures, and its counts for a million glimpses with 1% and 5% flawed.

### Gaps for the owner to decide
README.md or NOTES.md allows each of these, but they could hurt a user. The worst is first.

1. **A large file that's rewritten in place gives a mix of both recordings, and exit code 0.** Put
   `pen --doodle scribble --length 1000000` in `a`, and the same with `--seed 2` in `b`. Then
   `dotpen locate a | (sleep 1; cat b > a; cat)` printed 157,287 lines of the old doodle and went on
   with the new, with one jump as the only sign. NOTES.md says that the file mustn't be rewritten, but
   the only outcome that it names is an error. Should this be one?
2. **One misread tap shrinks the whole picture, with no flag.** After the cat from `pen`, add a blank
   line and `22/21/00/20/22`, which is 10,10 with one wrong dot. `draw` puts it at 186,2487, shrinks the
   cat to 1:8, and reports 0 strays and 0 jumps. `--mend` leaves such a tap where it is.
3. **`--mend` drops a whole stroke that has just one clean glimpse.** `33/34/24/32/41`,
   `?4/41/44/20/14`, `?4/11/44/02/41` and `?1/11/40/23/13` are 100,100 to 103,100. `locate --mend` gives
   a stray and three lost, though the three agree with the first. A two-glimpse stroke with one misread
   is dropped too. Should a glimpse that can be mended from the first count as confirming it?
4. **A hand that's just over `--max-step` loses much of its drawing, and nothing suggests the option.**
   `pen | awk '!NF || NR % 4 == 0' | draw --join` flags 100 of 205 clean glimpses as strays. Ten
   glimpses in a straight line, 4 dots apart, draw nothing. `--join` is meant for quick hands, so its
   users are the likeliest to meet this.
5. **Three `?` in a glimpse are slow to mend on papers with many kinds.** Take a million glimpses, of
   which three quarters have three `?`. `draw --join --mend` took 3.4 s on the standard paper, 21 s with
   `--kinds 9 --window 2x5`, and 25 s with `--kinds 10 --window 3x2`. The time is the mending's, since
   `locate --mend` took 22 s on the second. Does "a few seconds at most" cover such papers?

A real jump that has one fit is mended wrongly, as the owner has accepted. It stays wrong while the pen
rests: 9,10 and 10,10, and then three glimpses of 186,2487, give `10,10 mended` three times.

## 2027-01-06, at 7e7d046 (where the review above didn't look)

**No bug found.**

### What was tried
- The program from `stet release`, against the one from `stet build`, and under valgrind, which hides
  AVX-512. The answers were the same. `slow/time.sh` met README.md's table, and the memory of pipes,
  `pen` and `demo` is no more than about what's stated.
- 4,438 recordings, of which 3,735 were large enough to be cut into pieces. They had jumps, long runs of
  strays, lifts, long lines and bad lines right at the cuts, and some ended mid-line. A file on 1 to 9
  cores gave the same as a pipe, and every bad line got its right number, with nothing printed.
- A reader and a writer that stall for 130 s, a named pipe, a socket, non-blocking pipes, a terminal
  with Ctrl-D, stopping and resuming, Ctrl-C, and a limit on the output file's size.
- Ten million blank lines, and a million taps, lost glimpses, random places or glimpses of a resting
  pen. Each took under half a second. Also the largest paper, whole, and the largest `--size`.
- `demo` with 0 to 2 glimpses and with odd numbers. With 5% of a million misread on 13 papers, at most
  4 mends were wrong on any.
- The wrong `--kinds`, which flags nearly every glimpse. UTF-16, lone CRs and a second byte-order mark
  are refused.
- Misreads that aren't independent, which the simulated pen never makes. Both gaps below came from those.

### More gaps for the owner to decide
README.md or NOTES.md allows both, but they could hurt a user.

6. **One smudged dot on the paper can shrink the whole picture.** Glimpses that see the same wrong dot
   often agree with each other, and at either end of a stroke they're drawn. `43/10/20/20/01`,
   `10/20/20/01/01`, `20/20/01/01/11` and `20/01/01/11/44` are 254,1265 to 254,1268, with the dot at
   255,1271 read as 1. `locate` puts the last two at 1970,2011 (a jump) and 1970,2012, and a cat with
   that stroke shrinks to 1:10. With one random smudge under each of 1,500 cats, 42 had points drawn in
   a wrong place, and 17 did with `--mend`. A jump was flagged each time. Independent misreads do it
   too: `pen --misread 25 --seed 4 | draw --mend` is at 1:12, as 9 of 400 seeds are shrunk, though none
   were at 5%. Should it take more than two glimpses that agree to be drawn far from the rest of a stroke?
7. **`--mend` moves a resting pen's clean glimpses, and drops the flag, if its stroke starts with the
   same misread twice.** Give `22/21/00/20/22` twice, and then `12/21/00/20/22`, which is 10,10, three
   times. `locate` gives 186,2487 twice, `10,10 jump`, and 10,10 twice. `locate --mend` gives
   `186,2487 mended` for all three, with 0 strays and 0 jumps, and does the same for 20. This is like
   the wrong mend that the owner has accepted, but it takes no bad luck, since the true window is always
   one dot from its misread. Should many glimpses that agree outweigh the two that they're mended from?
