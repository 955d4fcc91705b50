# dotpen

How can a toy pen know where it is, when it sees only ten dots? dotpen prints paper on which every
possible small window of dots appears exactly once (a de Bruijn torus). It moves a simulated pen
along a doodle, and redraws the doodle in your terminal from the pen's glimpses alone.

    stet release -o out/dotpen    # builds it
    out/dotpen                    # a guided tour

## Commands

    out/dotpen paper --at 3120,3120 --size 12x8         # a patch across the wrapped corner
    out/dotpen paper --kinds 3 --window 2x2 --digits    # all of a paper that you can check by eye
    out/dotpen pen | out/dotpen draw                    # a cat, from its glimpses
    out/dotpen pen --doodle flower --misread 5 | out/dotpen locate | grep stray
    echo 02/40/03/22/10 | out/dotpen locate             # prints 1234,567
    out/dotpen demo --doodle scribble --length 1000000 --misread 1

Each command has `--help`. A glimpse is one line: the window's rows from the top, with a digit for
each dot. The dots `· ● ○ + ×` are 0 to 4. A blank line lifts the pen. `locate` prints a line for each
line that it reads, with the x and y of the window's top left dot, and `pen --truth` prints what
those should be. Summaries go to standard error. The exit code is 1 for a line that isn't a glimpse,
2 for a bad option or unreadable input, and 3 if output was lost.

## The paper

Every column is the same de Bruijn sequence, shifted, and the shifts between neighbors follow a
second one. So the shifts inside a window give x, and its place in the column then gives y.

The standard paper has 5 kinds of dot and a window that's 2 wide and 5 high. That makes a square of
3125 x 3125, or 9,765,625 dots, and the decoder needs only 31 KB of tables. `locate` and `draw` add
a 25 KB copy of them for vector instructions.

For another paper, give the same `--kinds K --window WxH` to each command. It will be K^H dots high
and K^(H(W-1)) wide, and neither may be over 65,536. With W = 2, K has to be odd.

## Misread dots

Every window is somewhere, so a misread dot gives a valid position, but a wrong one. It's usually
far away, and the pen can only move `--max-step` dots for each glimpse (3 by default). There are two
flags:

- A **stray** is a glimpse that the pen can't have been at. It's left out of the picture.
- A **jump** is a move that's too far, after which the pen carries on from the new place. It's drawn.

A misread goes unnoticed if it lands within the pen's reach, or is the only glimpse of its stroke.
With 1% of a million glimpses misread on the standard paper, 9,866 of the 9,867 were flagged, and no
clean one was. Smaller papers and worse pens hide more.

## Speed

These are for 40 million glimpses (600 MB) on the standard paper, on 4 cores with AVX-512.
`slow/time.sh` measures them, along with some unusual inputs.

| | From a file | From a pipe |
|-|-|-|
| `locate` | 0.13 s and 7 MB, or 0.23 s into a file | 0.6 s and 62 MB |
| `draw` | 0.09 s and 6 MB | 0.5 s and 3 MB |

- A large file is read in pieces, on every core. `locate` reads it twice, first to check it.
- `draw` also reads it twice, first to find what to show. That stops early if the doodles reach every
  row and column of the paper, as they do here. Otherwise `draw` takes about twice as long.
- A pipe is read on one core, and its glimpses are held at about 1.5 bytes each. `draw` stops holding
  them once they've reached every row and column.
- Lines of a 2x5 window, as the pen writes them, are decoded 16 at a time. Other windows, and lines
  with spaces or CR LF, take up to 20 times as long.

## What's proved and what's tested

There are two decoders. The plain one reads a line at a time, and `demo` uses it. `locate` and `draw`
use a fast one, which is only tested to give the same answers.

Proved of the plain decoder, for every paper and for calls that return:

- A cleanly seen window is located exactly where it came from, even across the edges, so no window is
  on the paper twice. Any window is located somewhere on the paper. These rest on two facts that are
  checked each time the paper is made: each sequence's table finds every word, and the edges join.
- If two glimpses in a row of one stroke are too far apart, at least one is flagged. If the move
  across some strays is too far, that's flagged as a jump.
- Nothing is flagged in a stroke that keeps to the pen's speed, and flagging never loses or moves a
  point.

Only tested:

- The fast decoder gives the plain one's positions, flags, picture and errors, wherever its input is
  cut and in whatever order the cores finish. So the rules above are only tested for `locate` and `draw`.
- Every possible window is on the paper, and is located without a panic. That's tried on all the
  windows of the standard paper and of nine small ones. Every allowed design passes the two checks.
- A misread dot gives a wrong position, and it's the misread glimpse that gets the flag.
- Clean glimpses give back the doodle point for point, through the text format and into the picture.
- The pattern doesn't change, the tables are small, and a million glimpses take under 5 s.
