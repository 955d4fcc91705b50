# dotpen

How can a toy pen know where it is, when it sees only ten dots? dotpen prints paper on which every
possible small window of dots appears exactly once (a de Bruijn torus). It moves a simulated pen
along a doodle, and redraws the doodle in your terminal from the pen's glimpses alone.

    stet release -o out/dotpen    # builds it
    out/dotpen                    # a guided tour

## Commands

    out/dotpen paper --at 3120,3120 --size 12x8         # a patch across the wrapped corner
    out/dotpen paper --kinds 3 --window 2x2 --digits    # all of a paper that you can check by eye
    out/dotpen pen | out/dotpen draw                    # a cat, from its glimpses
    out/dotpen pen --doodle flower --misread 5 | out/dotpen locate | grep stray
    out/dotpen pen --unread 5 | out/dotpen locate --mend | grep mended
    echo 02/40/03/22/10 | out/dotpen locate             # prints 1234,567
    out/dotpen demo --doodle scribble --length 1000000 --misread 1

Each command has `--help`. A glimpse is one line: the window's rows from the top, with a digit for
each dot. The dots `· ● ○ + ×` are 0 to 4. A blank line lifts the pen. `locate` prints a line for each
line that it reads, with the x and y of the window's top left dot, and `pen --truth` prints what
those should be. Summaries go to standard error. The exit code is 1 for a line that isn't a glimpse,
2 for a bad option or unreadable input, 3 if output was lost, 102 if memory ran out, and 141 if the
output's reader went away, as `head` does.

If a file changes in size or modification time while `locate` or `draw` reads it, they say so and exit
with 2, whether it's named or on standard input. `locate` may have printed some lines by then, but
there's no picture or summary. Renaming another file over it doesn't count. Growing does, so **pipe in
a recording that's still being written,** as in `cat recording | out/dotpen draw`.

## The paper

Every column is the same de Bruijn sequence, shifted, and the shifts between neighbors follow a
second one. So the shifts inside a window give x, and its place in the column then gives y.

The standard paper has 5 kinds of dot and a window that's 2 wide and 5 high. That makes a square of
3125 x 3125, or 9,765,625 dots, and the decoder needs only 31 KB of tables. `locate` and `draw` add
a 25 KB copy of them for vector instructions.

For another paper, give the same `--kinds K --window WxH` to each command. It will be K^H dots high
and K^(H(W-1)) wide, and neither may be over 65,536. With W = 2, K has to be odd.

## Misread dots

Every window is somewhere, so a misread dot gives a valid position, but a wrong one. It's usually
far away, and the pen can only move `--max-step` dots for each glimpse (3 by default). There are two
flags:

- A **stray** is a glimpse that the pen can't have been at. It's left out of the picture.
- A **jump** is a move that's too far, after which the pen carries on from the new place. It's drawn.

A hand that's quicker than `--max-step` gets flagged too. So when strays and jumps together number at
least 10, and at least a tenth of the glimpses, `locate` and `draw` add a line after the summary. It
gives the top speed in use, and suggests a larger `--max-step`.

A misread goes unnoticed if it lands within the pen's reach, is the only glimpse of its stroke, or
starts a stroke and agrees with another misread. With 1% of a million glimpses misread on the
standard paper, 9,866 of the 9,867 were flagged, and no clean one was. Smaller papers and worse pens
hide more.

## Mending

The pen was nearby a moment ago, so usually only one place fits a flawed glimpse. `locate`, `draw`
and `demo` look for it if you give them `--mend`, and a glimpse may then have `?` for any dot that the
pen couldn't read. Here's a cat with a quarter of its glimpses misread:

    $ out/dotpen pen --misread 25 | out/dotpen draw
                 ⢘⠒⢄                               ⠔⢂
                 ⢸  ⠉⠠⢀                        ⢀⡀⠈⠁ ⠘
                 ⠸ ⢰⢀  ⠑⠢⡀                   ⡠⠒⠁ ⢀⠔ ⢸
                 ⢸ ⢨  ⠂  ⠈⠑⠄    ⣀⣀⢀⢀ ⣀ ⡀  ⣀⠐⠁  ⠠⠒⠁⢠ ⠨⡀
                 ⠆ ⢸         ⠉⠁⠁       ⠁⠉⠈    ⠂   ⠸  ⡂
                 ⠂ ⠸                              ⠘  ⠅
                 ⡀                                   ⡃
                ⢠⠅                                   ⢧
               ⣰⠃      ⡀⠒⠋⣡⡈⠑⠢⡀         ⡀⠖⠉⢨⡉⠓⠦       ⠠
              ⢰⠃      ⠘⠁  ⠇⡆  ⢩        ⢰⠁  ⡅⡅  ⢸       ⢳
     ⡀        ⡎       ⠈⠣⣀⡀⠳⠂ ⡤⠋        ⠈⠡⡄⡀⠱⠃⢀⡤⠋        ⡅        ⣀⡀
     ⠈⠁⠁⠒⠒⠂⠠⠤⢀⣃⣀          ⠉⠉              ⠉⠉⠉⠁        ⢀⣀⡅ ⠤⠔⠒⠒⠊⠉⠉
              ⢣ ⠉ ⠑⠒⠂ ⠤⠠⣀        ⢆⠂⠒⢒⠒       ⡀⡠⠄⠤⠐⠐⠒⠉⠉⠁⢠⠅
    ⠤⠤⠤⠄⠤⠄⠤⠤⠠ ⠬⣦⠤ ⠤⠠⠤⠤⠠⠠⠤⠄        ⠁⡄         ⠤⠠⠤⠠⠄⠤⠄⠄ ⢤⡜⠠⠄⠠⠤ ⠤⠤⠤⠤⠤⠄
               ⠈⣆ ⢀⢀⣀⡠⠤⠠⠒    ⠄     ⡇     ⡄   ⠒⠢⠤⠤⣀⣀⢀  ⠜
        ⡀⣀ ⠤⠤ ⠒⠂⠉⠹⢅          ⠹⣄⡀ ⢀⡄⠩⡄  ⣀⡴⠁         ⢀⡽⠋⠑⠐⠒⠄⠠⠄⣀⢀⡀
    ⠒⠊⠁⠉           ⠡⢤          ⠉⠉⠁   ⠁⠉⠁         ⣠⠰⠋          ⠈⠉⠁⠒⠂
                     ⠉⠓⠦⣄⡀                   ⣀⡠⠖⠋⠁
                         ⠁⠑⠂⠲⠠ ⣄⢀ ⣀⣀⣀⢀⣀⡠⠄⠠⠒⠊⠉⠁
    The picture's top left is at 3063,3086, and its scale is 1:1.
    Located 847 glimpses, and flagged 223 strays and 0 jumps.
    The top speed is 3 dots for each glimpse. If the pen moves faster, try a larger --max-step.

Here it is mended, though `--unread` also hides a dot in a quarter of the other glimpses:

    $ out/dotpen pen --misread 25 --unread 25 | out/dotpen draw --mend
                 ⢸⠒⢄                              ⢀⠔⢺
                 ⢸  ⠉⠢⣀                        ⢀⡠⠊⠁ ⢸
                 ⢸ ⢰⢄  ⠑⠢⡀                   ⡠⠒⠁ ⢀⢴ ⢸
                 ⢸ ⢸ ⠑⠢⡀ ⠈⠑⢄⡀  ⣀⣀⣀⣀⣀⣀⣀⣀⡀  ⣀⠔⠉  ⡠⠒⠁⢸ ⠸⡀
                 ⡇ ⢸   ⠈⠂   ⠈⠉⠉⠁       ⠉⠉⠉    ⠊   ⢸  ⡇
                 ⡇ ⠸                              ⠸  ⡇
                 ⡇                                   ⡇
                ⢠⠇                                   ⢧
               ⣰⠃      ⡠⠖⠋⣩⡉⠓⠦⡀         ⡠⠖⠋⣩⡉⠓⠦⡀      ⢳⡀
              ⢰⠃      ⢸⠁  ⡇⡇  ⢹        ⢸⠁  ⡇⡇  ⢹       ⢳
    ⣀⡀        ⡏       ⠈⠣⣄⡀⠳⠃⣀⡤⠋        ⠈⠣⣄⡀⠳⠃⣀⡤⠋       ⠈⡇        ⣀⡀
     ⠈⠉⠉⠒⠒⠒⠤⠤⢄⣇⣀         ⠉⠉⠉⠁             ⠉⠉⠉⠁        ⢀⣀⣇⠤⠤⠔⠒⠒⠊⠉⠉
              ⢧ ⠉⠉⠑⠒⠒⠢⠤⠤⣀⡀      ⠐⢖⠒⠒⢒⠖       ⣀⡠⠤⠤⠒⠒⠒⠉⠉⠁⢠⠇
    ⠤⠤⠤⠤⠤⠤⠤⠤⠤⠤⠼⣦⠤⠤⠤⠤⠤⠤⠤⠤⠤⠄        ⠑⡔⠁        ⠤⠤⠤⠤⠤⠤⠤⠤⠤⢤⡾⠤⠤⠤⠤⠤⠤⠤⠤⠤⠤⠄
               ⠘⣆ ⢀⣀⣀⡠⠤⠤⠒⠂   ⡄     ⡇     ⡄   ⠒⠢⠤⠤⣀⣀⣀ ⢀⡞
        ⣀⣀⣀⠤⠤⠔⠒⠒⠉⠻⣅          ⠹⣄⡀ ⣀⡼⠹⣄⡀ ⣀⡼⠁         ⢀⡽⠋⠑⠒⠒⠤⠤⢄⣀⣀⡀
    ⠒⠊⠉⠉          ⠈⠳⢤⡀         ⠉⠉⠁   ⠉⠉⠁         ⣠⠴⠋          ⠈⠉⠉⠒⠂
                     ⠉⠓⠦⣄⡀                   ⣀⡤⠖⠋⠁
                         ⠉⠙⠒⠲⠤⠤⣄⣀⣀⣀⣀⣀⣀⣀⡤⠤⠴⠒⠚⠉⠁
    The picture's top left is at 3063,3086, and its scale is 1:1.
    Located 847 glimpses, and flagged 0 strays and 0 jumps, with 375 mended and 0 lost.

A glimpse is tried if it has a `?` or is out of the pen's reach, and its stroke's last kept glimpse is
at most 8 lines back. A **fit** is a place within reach of that one, whose window differs from the
glimpse only at its `?` dots (three at most) or, if it has none, in exactly one dot.

- With exactly one fit, the glimpse is **mended**. It's printed as `12,34 mended`, and drawn there.
- Otherwise a glimpse with `?` is **lost**. It's printed as `?,? lost`, and isn't drawn. One without
  `?` is kept or flagged as above.
- While a stroke has no kept glimpse, one without `?` is also kept if at least two others confirm it.
  Each must have a `?`, be in its stroke, at most 2 lines before or after it, and have exactly one fit
  within reach of it. That fit mustn't be the confirmed glimpse's own place, since a resting pen's `?`
  may hide the very dot that was misread.
- The 8 lines before a stroke's first kept glimpse are tried too, going backward from it.

**A mend can be wrong.** A real jump, or a glimpse with two wrong dots, can happen to have one fit, and
is then mended to the wrong place. So can a glimpse that's tried from a wrong one. `demo --mend` knows
the truth, and says how many mends were right. With 5% of a million glimpses misread and 5% unread on
the standard paper, 97,077 were mended, all rightly, and 11 were left out. A smaller paper or a larger
`--max-step` gives more glimpses several fits, so fewer are mended.

## Joining the dots

A real hand moves several dots between glimpses, so its drawing comes back as a scatter of points.
Here's the cat from a quick hand, which gives only every third glimpse:

    $ out/dotpen pen | awk '!NF || NR % 3 == 0' | out/dotpen draw
                 ⢈⠈ ⡀                             ⡀⠈⢈
                 ⠠   ⠐ ⡀                       ⡀⠐   ⠠
                 ⠐ ⠠⠂   ⠐ ⡀                 ⡀⠐    ⠢ ⠐
                 ⡈ ⠐ ⠈ ⠄   ⠠ ⢀ ⡀⠄⠠ ⠄⠠ ⠄⡀⢀ ⠠    ⠄⠈ ⠐ ⠈⡀
                 ⠄ ⢈                              ⢈  ⠄
                 ⠂                                   ⠂
                 ⡁                                   ⡁
                ⠠         ⡀⢀               ⡀⢀        ⠠
               ⠌       ⡀⠂⠁⠠⠄⠈⠐⢀         ⡀⠂⠁⠠⠄⠈⠐⢀      ⠈⠄
              ⢈       ⠐⡀  ⡁⡂  ⢀        ⠐⡀  ⡁⡂  ⢀       ⢈
    ⠠ ⡀⢀      ⠂         ⠂⠄⡐⢀⠠⠐           ⠂⠄⡐⢀⠠⠐         ⠂     ⢀ ⡀⠠
         ⠁⠈ ⠂⠠⡁⠄⢀ ⡀                                 ⡀⢀ ⠄⡡ ⠂⠈ ⠁
              ⠐    ⠈ ⠁⠐ ⠄        ⠊ ⠁⠈⠂        ⠄⠐ ⠁⠈    ⠐
    ⠂⠐ ⠂⠐ ⠂⠐ ⠂⠘⠄⠂⠐ ⠂⠐ ⠂⠐ ⠂        ⠈⡈         ⠂⠐ ⠂⠐ ⠂⠐ ⠂⠜ ⠂⠐ ⠂⠐ ⠂⠐ ⠂
               ⠈⠄⡀⠠ ⠄⠐ ⠂⠈    ⡀     ⡄     ⠄   ⠈ ⠂⠐ ⠄⠠ ⡀⠌
      ⢀ ⠄⠠ ⠂⠐ ⠁⠈ ⠐⠠          ⠐⠠⢀ ⡀⠌⠐⠠⢀ ⡀⠌          ⠠⠐ ⠈ ⠁⠐ ⠂⠠ ⠄⢀
     ⠁             ⠁⠂⠄⡀                         ⡀⠄⠂⠁             ⠁
                       ⠁⠂⠄⡀                 ⡀⠄⠂⠁
                           ⠁⠈⠐ ⠂⠄⠠ ⠄⠠ ⠄⠂⠐⠈ ⠁
    The picture's top left is at 3063,3087, and its scale is 1:1.
    Located 276 glimpses, and flagged 0 strays and 0 jumps.

`draw` and `demo` join the points by straight lines if you give them `--join`:

    $ out/dotpen pen | awk '!NF || NR % 3 == 0' | out/dotpen draw --join
                 ⢸⠉⠢⡀                             ⡠⠊⢹
                 ⢸  ⠈⠑⠤⡀                       ⡠⠔⠉  ⢸
                 ⢸ ⢠⠢⡀ ⠈⠑⠤⡀                 ⡠⠔⠉  ⡠⢢ ⢸
                 ⡜ ⢸ ⠈⠒⠄  ⠈⠢ ⢀⣀⡠⠤⠤⠤⠤⠤⠤⢄⣀⣀ ⠠⠊   ⠔⠊ ⢸ ⠘⡄
                 ⡇ ⢸                              ⢸  ⡇
                 ⡇                                   ⡇
                 ⡇                                   ⡇
                ⡠        ⢀⣀⣀              ⢀⣀⣀        ⠠⡀
               ⡜       ⡠⠊⠁⢠⡄⠉⠒⢄         ⡠⠊⠁⢠⡄⠉⠒⢄      ⠈⢆
              ⢸       ⠰⡁  ⡇⡃  ⢀        ⠰⡁  ⡇⡃  ⢀       ⢸
    ⠠⢄⣀⣀⡀     ⡎        ⠈⠒⠤⣙⣀⡠⠔⠁         ⠈⠒⠤⣙⣀⡠⠔⠁        ⡇     ⣀⣀⣀⠤
        ⠈⠉⠉⠑⠒⠤⡧⠤⣀⣀⣀                                ⢀⣀⣀⡠⠤⡧⠔⠒⠉⠉⠉
              ⢱    ⠉⠉⠉⠒⠢⠄        ⠪⡉⠉⡩⠂        ⠤⠒⠊⠉⠉⠁   ⢸
    ⠒⠒⠒⠒⠒⠒⠒⠒⠒⠒⠚⡖⠒⠒⠒⠒⠒⠒⠒⠒⠒⠂        ⠘⡌         ⠒⠒⠒⠒⠒⠒⠒⠒⠒⢒⠞⠒⠒⠒⠒⠒⠒⠒⠒⠒⠒⠂
               ⠘⢤⣀⠤⠤⠤⠒⠒⠒⠉    ⡀    ⢀⡄    ⢀⠄   ⠈⠑⠒⠒⠢⠤⠤⢄⣀⠎
      ⣀⡠⠤⠤⠔⠒⠒⠊⠉⠉⠁⠑⢢          ⠑⠢⢄⣀⣀⠎⠑⠢⢄⣀⣀⠎          ⡠⠜ ⠉⠉⠉⠒⠒⠒⠤⠤⠤⣀⡀
     ⠉             ⠉⠒⠤⣀                         ⣀⠤⠒⠁            ⠈⠁
                       ⠉⠒⠤⣀                 ⣀⠤⠒⠉
                           ⠉⠉⠑⠒⠒⠤⠤⠤⠤⠤⠤⠤⠒⠒⠊⠉⠉
    The picture's top left is at 3063,3087, and its scale is 1:1.
    Located 276 glimpses, and flagged 0 strays and 0 jumps.

- Each drawn point, mended or not, is joined from the drawn point before it in its stroke, if that's at
  most 8 lines back. So a line passes over strays and lost glimpses.
- No line crosses a blank line or leads to a jump, though one may lead on from a jump.
- A line is made of the paper's dots, and goes the short way around, even across an edge. It takes n
  steps, where n is the larger of the move's width and height. Each is rounded to the nearest dot, and a
  half toward the later point. Those dots are framed and shrunk like any others.
- A move of exactly half the paper doesn't cross the edge.

It works with or without `--mend`, and changes no flag, count or exit code.

## Limits

The glimpses can't settle these:

- A misread tap is drawn unflagged, and can shrink the picture.
- Two misreads that agree at either end of a stroke are drawn, and can shrink it too.
- If a resting pen's stroke starts with the same misread twice, `--mend` moves its clean glimpses there.

## Speed

These are for 40 million glimpses (600 MB) on the standard paper, on 4 cores with AVX-512.
`slow/time.sh` measures them, along with some unusual inputs.

| | From a file | From a pipe |
|-|-|-|
| `locate` | 0.13 s and 7 MB, or 0.23 s into a file | 0.6 s and 62 MB |
| `draw` | 0.09 s and 6 MB | 0.5 s and 3 MB |

- A large file is read in pieces, on every core. `locate` reads it twice, first to check it.
- `draw` also reads it twice, first to find what to show. That stops early if the doodles reach every
  row and column of the paper, as they do here. Otherwise `draw` takes about twice as long.
- A pipe is read on one core, and its glimpses are held at about 1.5 bytes each. A blank line takes
  about 10, and a stray about 17. `draw` stops holding them once they've reached every row and column.
- Lines of a 2x5 window, as the pen writes them, are decoded 16 at a time. Other windows, and lines
  with spaces or CR LF, take up to 20 times as long.
- `--mend` reads a line at a time on one core, and holds a file's answers as it does a pipe's. The 40
  million take 8 s. A million take about 0.3 s with 5% misread and 5% unread, at any `--max-step`, and
  2 s if all are misread. It finds fits by locating the windows that a glimpse could stand for or, for
  `?` dots, by looking at each spot in reach if that's less work. So it needs no more tables.
- With three `?` in three quarters of a million glimpses, mending takes about 1 s, even with 9 or 10
  kinds of dot. **It stays slow on such paper when the reach is long.** That's about 20 s with a large
  `--max-step`, and about 10 s if most of the glimpses have no fit, since each lost one adds to the reach.
- `--join` also reads on one core, and holds a file's answers as it does a pipe's. It holds the dots of
  just one line at a time. A quick hand's million glimpses take 0.1 s, or 0.3 s with `--mend`. Longer
  lines take longer: a million misreads at `--max-step 65536` are a billion dots, and take 11 s.

## What's proved and what's tested

Each stage is proved by itself, and no proof covers a whole command. `demo` uses a plain decoder, which
reads a line at a time, and `locate` and `draw` use a fast one. With `--mend`, all three use the mender.
Each is proved to agree with a **model**, which is the rules written out for the prover, in
src/meaning.stet, src/rulings.stet and src/mend_model.stet. Claims sit beside the code, and most lemmas are in
src/proofs/. Below, a glimpse is **kept** if it's neither a stray nor lost, and the **frame** is the part
of the paper that the picture shows.

**Proved,** for every paper, unless the program panics or never finishes:

- **The paper.** Every possible window is on it exactly once, and is located there, even across the
  edges. So a misread window gets a place on the paper, and never the right one. The plain decoder's
  tables take 4 bytes for each row of the paper and 6 for each column.
- **Glimpses.** The simulated pen sees the window that's under it, except when it misreads on purpose.
  A glimpse reads back as it was written, even with `?`. Both decoders give a line the same position.
  They refuse a line just if it's neither blank nor a glimpse.
- **Flags,** without `--mend`. Both decoders give the model's flags, and lose or move no point. The fast
  one also counts the flags rightly. In the model:
  - Clean glimpses from a pen that keeps to its speed are never flagged.
  - If two glimpses in a row of one stroke are too far apart, at least one is flagged.
  - After a kept glimpse and any strays, the next is flagged just if the pen can't have got there.
  - A glimpse is kept if the pen carries on from it within its speed, for 8 more glimpses or to the
    stroke's end. The exception looks like a lone misread: the glimpses before and after it are within
    reach of each other. It may then be a stray, and the next is kept.
  - If a pen keeps to its speed and misreads just one glimpse, that one is a stray, and the only flag.
    Its stroke must have three or more, and it must land out of reach of the one before and the 2 after.
- **Mends.** Given a recording's lines in order, the mender gives the model's answer for each. A glimpse
  that's tried is mended just if it has exactly one fit. In the model:
  - A mend is the only fit within reach of a kept glimpse of its stroke, at most 8 lines away.
  - A mend is exactly where the pen was, if the pen kept to its speed, the glimpse that it's mended from
    is right, and the only flaw is unread dots or one wrong dot.
  - While a stroke has no kept glimpse, a clean one is kept if the pen keeps to its speed, and two others
    confirm it with the pen's true places.
  - Clean glimpses from a pen that keeps to its speed get the same answers as without `--mend`.
  - If two lines in a row are both kept, and too far apart, the second is flagged as a jump.
- **Joins.** Given a recording's answers in order, the joiner picks just the pairs of points that
  "Joining the dots" says. So no line goes over a lifted pen, to a jump, or to or from a glimpse that was
  left out. A line has just the dots that those rules give, with no gap from one end to the other.
- **Input,** without `--mend`. If a pipe's recording is accepted, it gets the model's answers however its
  bytes arrive, and holding them loses nothing. Cutting a large file into pieces loses, repeats and
  splits no line, provided that the file doesn't change.
- **`locate`'s lines.** The text that's made from the answers is exactly their positions and flags.
- **`draw`'s pixels.** The frame shows every point that it was made for, and is shrunk just enough
  to fit. If the kept points are in the frame, drawing lights their pixels and no others.

**Checked each time a paper is made,** with a panic if it fails: each sequence's table finds every word
in it, and the edges join. The proofs rest on those two checks. That every allowed design passes them
is tested.

**Only tested:**

- That each stage's results are handed to the next, and printed. Tests follow clean doodles point for
  point, from the pen to `locate`'s lines and to `draw`'s picture, and locate every window of the
  printed standard paper.
- That a good recording is accepted as a whole, and that nothing is printed for one with a bad line.
- That a file gives the same answers and picture as a pipe, on any number of cores, and with `--mend`
  or `--join` too.
- With `--mend`: cutting the input into lines for the mender, and that clean glimpses give the same
  picture. The mender is also compared with a slow model that searches the paper.
- With `--join`: that the lines reach the picture, and that joining loses no point and changes no
  count. The picture is also compared with a plain model's.
- How often the simulated pen misreads, the dots that `--unread` hides, and the demo's counts and score.
- That `draw` makes its frame for just the kept points and any lines, that no smaller frame would do,
  and turning pixels into Braille characters.
- That a file that changes while it's read is refused, and when `--max-step` is suggested.
- Messages, the picture's caption, exit codes, and a bad line's number in the whole recording.
- That nothing panics or runs forever. Only `Paper.locate` and its helpers, and measuring a distance,
  are proved not to panic.
- How many misreads are caught when there are several.
- The pattern doesn't change: all of two papers is pinned, and a patch of each of the 124.
- On the standard paper, a million of the simulated pen's glimpses take under 5 s, with `--mend` or
  `--join` too, and usual lines are decoded 16 at a time. So do a million with three `?` in most of them,
  with 9 or 10 kinds of dot. Memory is only measured by hand.
