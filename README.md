# dotpen

How can a toy pen know where it is, when it sees only ten dots? dotpen shows a toy designer how. It
prints paper on which every possible small window of dots appears exactly once, which is called a de
Bruijn torus. So one *glimpse* of a window is enough to tell where the pen is, and no coordinates are
stored anywhere. dotpen moves a simulated pen along a doodle, and redraws the doodle in your terminal
from the pen's glimpses alone.

## Build it and run it

Build the program with `stet release -o out/dotpen`. Then have the pen trace a cat, and redraw it:

    $ out/dotpen pen | out/dotpen draw
                 ⢸⠒⢄                              ⢀⠔⢺
                 ⢸  ⠉⠢⣀                        ⢀⡠⠊⠁ ⢸
                 ⢸ ⢰⢄  ⠑⠢⡀                   ⡠⠒⠁ ⢀⢴ ⢸
                 ⢸ ⢸ ⠑⠢⡀ ⠈⠑⢄⡀  ⣀⣀⣀⣀⣀⣀⣀⣀⡀  ⣀⠔⠉  ⡠⠒⠁⢸ ⠸⡀
                 ⡇ ⢸   ⠈⠂   ⠈⠉⠉⠁       ⠉⠉⠉    ⠊   ⢸  ⡇
                 ⡇ ⠸                              ⠸  ⡇
                 ⡇                                   ⡇
                ⢠⠇                                   ⢧
               ⣰⠃      ⡠⠖⠋⣩⡉⠓⠦⡀         ⡠⠖⠋⣩⡉⠓⠦⡀      ⢳⡀
              ⢰⠃      ⢸⠁  ⡇⡇  ⢹        ⢸⠁  ⡇⡇  ⢹       ⢳
    ⣀⡀        ⡏       ⠈⠣⣄⡀⠳⠃⣀⡤⠋        ⠈⠣⣄⡀⠳⠃⣀⡤⠋       ⠈⡇        ⣀⡀
     ⠈⠉⠉⠒⠒⠒⠤⠤⢄⣇⣀         ⠉⠉⠉⠁             ⠉⠉⠉⠁        ⢀⣀⣇⠤⠤⠔⠒⠒⠊⠉⠉
              ⢧ ⠉⠉⠑⠒⠒⠢⠤⠤⣀⡀      ⠐⢖⠒⠒⢒⠖       ⣀⡠⠤⠤⠒⠒⠒⠉⠉⠁⢠⠇
    ⠤⠤⠤⠤⠤⠤⠤⠤⠤⠤⠼⣦⠤⠤⠤⠤⠤⠤⠤⠤⠤⠄        ⠑⡔⠁        ⠤⠤⠤⠤⠤⠤⠤⠤⠤⢤⡾⠤⠤⠤⠤⠤⠤⠤⠤⠤⠤⠄
               ⠘⣆ ⢀⣀⣀⡠⠤⠤⠒⠂   ⡄     ⡇     ⡄   ⠒⠢⠤⠤⣀⣀⣀ ⢀⡞
        ⣀⣀⣀⠤⠤⠔⠒⠒⠉⠻⣅          ⠹⣄⡀ ⣀⡼⠹⣄⡀ ⣀⡼⠁         ⢀⡽⠋⠑⠒⠒⠤⠤⢄⣀⣀⡀
    ⠒⠊⠉⠉          ⠈⠳⢤⡀         ⠉⠉⠁   ⠉⠉⠁         ⣠⠴⠋          ⠈⠉⠉⠒⠂
                     ⠉⠓⠦⣄⡀                   ⣀⡤⠖⠋⠁
                         ⠉⠙⠒⠲⠤⠤⣄⣀⣀⣀⣀⣀⣀⣀⡤⠤⠴⠒⠚⠉⠁
    The picture's top left is at 3063,3086, and its scale is 1:1.
    Located 847 glimpses, and flagged 0 strays and 0 jumps.

The pen sends one line for each glimpse. The line has the window's rows from the top, with a digit for
each dot. A blank line lifts the pen, and the glimpses between two lifts are a *stroke*. `locate` prints
the x and y of each window's top left dot:

    $ printf '%s\n' 33/34/24/32/41 41/11/40/23/13 02/40/03/22/10 30/23/23/31/40 | out/dotpen locate
    100,100
    103,100
    1234,567 stray
    106,100
    Located 4 glimpses, and flagged 1 stray and 0 jumps.

The pen can't have been at the third place, so that glimpse is flagged. Run `out/dotpen` by itself for
a guided tour, which works through the decoding of one window.

## Options and limits

Each command lists its options when you give it `--help`.

- `paper` prints a patch of the paper, or all of it with `--whole`. The dots `· ● ○ + ×` are the digits
  0 to 4.
- `pen` prints the glimpses along a cat, a flower or a scribble. `--misread 5` gives 5% of them a wrong
  dot, and `--unread 5` puts a `?` for a dot that the pen couldn't read. `--truth` prints where the pen
  really was.
- `locate` prints a line for each line that it reads, from a file or from standard input.
- `draw` reads the same input, and draws the doodle in at most `--size` characters.
- `demo` gives the tour, and scores the decoder against the real doodle.

### Choosing the paper

Every column of the paper is the same de Bruijn sequence, shifted, and the shifts between neighbors
follow a second one. So the shifts inside a window give x, and its place in the column then gives y.

The standard paper has 5 kinds of dot and a window that's 2 wide and 5 high. That makes a square of
3125 x 3125, or 9,765,625 dots, and locating a window takes only 31 KB of tables.

For another paper, give the same `--kinds K --window WxH` to each command. It will be K^H dots high and
K^(H(W-1)) wide, and neither may be over 65,536. K may be 2 to 10, and has to be odd if W is 2.

### Misread dots

Every window is somewhere, so a misread dot gives a valid place, but a wrong one. That place is usually
beyond the pen's *reach*, which is `--max-step` dots for each glimpse (3 by default). There are two flags:

- A **stray** is a glimpse that the pen can't have been at. It's left out of the picture.
- A **jump** is a move that's too far, after which the pen carries on from the new place. It's drawn.

With 1% of a million glimpses misread on the standard paper, 9,866 of the 9,867 were flagged, and no
clean one was. Smaller papers and worse pens hide more. A hand that's quicker than `--max-step` gets
flagged too, so `locate` and `draw` suggest a larger one when there are many flags.

### Mending flawed glimpses

The pen was nearby a moment ago, so usually only one place fits a flawed glimpse. `locate`, `draw` and
`demo` look for it if you give them `--mend`, and a glimpse may then have `?` for any dot.

    $ printf '%s\n' 33/34/24/32/41 '?4/41/44/20/14' '?4/11/44/02/41' '??/??/40/23/13' | out/dotpen locate --mend
    100,100
    101,100 mended
    102,100 mended
    ?,? lost
    Located 4 glimpses, and flagged 0 strays and 0 jumps, with 2 mended and 1 lost.

A glimpse that will be drawn is called *kept*. One that has a `?` or is out of reach is tried from its
stroke's last kept glimpse, if that's at most 8 lines back. A *fit* is a place within reach whose window
differs from the glimpse only at its `?` dots (three at most) or, if it has none, in exactly one dot.

- With exactly one fit, the glimpse is **mended**, and is drawn there.
- Otherwise a glimpse with `?` is **lost**, and isn't drawn. One without `?` is kept or flagged as usual.
- While a stroke has no kept glimpse, one without `?` is also kept if two nearby ones with `?` *confirm*
  it, by each having just one fit from it. The 8 lines before a stroke's first kept glimpse are tried
  too, going backward.

With 5% of a million glimpses misread and 5% unread on the standard paper, 97,077 were mended, all
rightly, and 11 were left out. A smaller paper or a larger `--max-step` gives more glimpses several
fits, so fewer are mended.

### Joining the dots

A real hand moves several dots between glimpses, so its drawing comes back as a scatter of points. With
`--join`, `draw` and `demo` draw a straight line to each point from the drawn point before it in its
stroke, if that's at most 8 lines back. No line leads to a jump. To see the cat from a quick hand, run
`out/dotpen pen | awk '!NF || NR % 3 == 0' | out/dotpen draw --join`.

### What the glimpses can't settle

- A misread isn't flagged if it lands within the pen's reach.
- A misread tap, which is a stroke of one glimpse, is drawn unflagged, and can shrink the picture.
- Two misreads that agree at either end of a stroke are drawn, and can shrink it too.
- A mend can be wrong. A real jump, or a glimpse with two wrong dots, can happen to have one fit. So can
  a glimpse that's tried from a wrong one.
- If a resting pen's stroke starts with the same misread twice, `--mend` moves its clean glimpses there.

### When something goes wrong

Summaries and errors go to standard error. A line that isn't a glimpse stops the run before anything is
printed, with exit code 1. The code is 2 for a bad option or unreadable input, 3 if output was lost, 102
if memory ran out, and 141 if the output's reader went away, as `head` does.

A file that changes or grows while it's read is refused, with exit code 2. So pipe in a recording that's
still being written, as in `cat recording | out/dotpen draw`.

### Speed and memory

These figures are for 40 million glimpses (600 MB) on the standard paper, with 1% misread, on 4 cores
with AVX-512. `slow/time.sh` measures them.

| Command | From a file | From a pipe |
|-|-|-|
| `locate` | 0.1 s and 7 MB | 0.5 s and 65 MB |
| `draw` | 0.07 s and 6 MB | 0.35 s and 3 MB |
| `locate --mend` | 3.6 s and 55 MB | 4.7 s and 55 MB |
| `draw --mend` | 3.8 s and 3 MB | 4.0 s and 3 MB |
| `draw --join` | 1.1 s and 3 MB | 1.5 s and 3 MB |

A large file is read on every core. A pipe is read on one, as is any input with `--mend` or `--join`,
and its answers are then held in memory, at about 1.5 bytes for each clean glimpse. `draw` stops holding
them once the doodles reach every row and column of the paper, as they do here.

Some inputs are slower:

- Windows other than 2x5, and lines with spaces or CR LF, take up to about 20 times as long.
- Mending a million glimpses takes about 1 s if all are misread, or if most have three `?`. With 9 or 10
  kinds of dot, the latter takes about 20 s at a large `--max-step`, and up to 10 s if most have no fit.
- Long lines take long to join. A million misreads at `--max-step 65536` take about 12 s.

## What's proved and what's only tested

Each stage is proved by itself, and no proof covers a whole command. `demo` uses a plain decoder, and
`locate` and `draw` use a fast one. With `--mend`, all three use the mender. Each is proved to agree with
a *model*, which is the rules written out for the prover, in src/meaning.stet, src/rulings.stet and
src/mend_model.stet. NOTES.md gives the finer rules in words.

**These are proved** for every paper, unless the program panics or never finishes:

- Every possible window is on the paper exactly once, and is located there, even across the edges. So a
  misread window gets a place on the paper, and never the right one. The plain decoder's tables take 4
  bytes for each row of the paper and 6 for each column.
- The simulated pen sees the window that's under it, except when it misreads on purpose. A glimpse reads
  back as it was written, even with `?`. Both decoders give a line the same place, and refuse it just if
  it's neither blank nor a glimpse.
- Without `--mend`, both decoders give the model's flags, and lose or move no point. The fast one also
  counts the flags rightly. The model's flags have these properties:
  - Clean glimpses from a pen that keeps to its speed are never flagged.
  - If two glimpses in a row of one stroke are too far apart, at least one is flagged.
  - After a kept glimpse and any strays, the next is flagged just if the pen can't have got there.
  - A glimpse is kept if the pen goes on from it within its speed, for 8 more glimpses or to the stroke's
    end. The exception looks like a lone misread: the glimpses before and after it are within reach of
    each other. It may then be a stray, and the next is kept.
  - If a pen keeps to its speed and misreads just one glimpse, that one is a stray, and the only flag.
    Its stroke must have three or more, and it must land out of reach of the one before and the 2 after.
- Given a recording's lines in order, the mender gives the model's answer for each. A glimpse that's
  tried is mended just if it has exactly one fit. The model's mends have these properties:
  - A mend is the only fit within reach of a kept glimpse of its stroke, at most 8 lines away.
  - A mend is exactly where the pen was, if the pen kept to its speed, the glimpse that it's mended from
    is right, and the only flaw is unread dots or one wrong dot.
  - While a stroke has no kept glimpse, a clean one is kept if the pen keeps to its speed, and two others
    confirm it with the pen's true places.
  - Clean glimpses from a pen that keeps to its speed get the same answers as without `--mend`.
  - If two lines in a row are both kept, and too far apart, the second is flagged as a jump.
- Given a recording's answers in order, the joiner picks just the pairs of points that "Joining the
  dots" says. So no line goes over a lifted pen, to a jump, or to or from a glimpse that was left out. A
  line has just the dots that NOTES.md says, with no gap from one end to the other.
- Without `--mend`, a recording that's accepted from a pipe gets the model's answers however its bytes
  arrive, and holding them loses nothing. Cutting a large file into pieces for the cores loses, repeats
  and splits no line, provided that the file doesn't change.
- The text that `locate` makes from the answers is exactly their places and flags.
- The picture's *frame*, which is the part of the paper that it shows, has every point that it was made
  for, and is shrunk just enough to fit. If the kept points are in the frame, drawing lights their pixels
  and no others.

The proofs rest on two checks that run each time a paper is made, and panic if they fail: each
sequence's table finds every word in it, and the edges join.

**These are only tested:**

- Every allowed paper passes those two checks, and its pattern doesn't change. The tests pin all of two
  papers, and a patch of each of the 124.
- Each stage's results are handed to the next, and printed. Tests follow clean doodles from the pen to
  `locate`'s lines and `draw`'s picture, and locate every window of the printed standard paper.
- A good recording is accepted as a whole, and nothing is printed for one with a bad line.
- A file gives the same answers and picture as a pipe, on any number of cores, and with `--mend` or
  `--join` too. A file that changes while it's read is refused.
- With `--mend`, the input is cut into the right lines, and clean glimpses give the same picture. The
  mender is also compared with a slow model that searches the paper.
- With `--join`, the lines reach the picture, no point is lost and no count changes.
- `draw` makes the smallest frame for the kept points and any lines, and turns its pixels into the right
  Braille characters.
- The simulated pen misreads and hides dots as often as it's asked to, and the demo counts and scores
  rightly. When there are several misreads, nearly all are caught.
- The messages, the hint about `--max-step`, the exit codes and a bad line's number are right.
- Nothing panics or runs forever. Only locating a window and measuring a distance are proved not to panic.
- A million of the simulated pen's glimpses take under 5 s on the standard paper, with `--mend` or
  `--join` too. So do a million with three `?` in most of them, with 9 or 10 kinds of dot. Memory is only
  measured by hand.
