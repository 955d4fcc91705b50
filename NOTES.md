# Notes

## Open questions
None.

## Rules that must always hold
1. Every possible window is on the paper exactly once.
2. A cleanly seen window decodes to exactly where it came from, even across the wrapped edges.
3. Clean glimpses give back the doodle point for point, with nothing flagged or left out.
4. A window with a misread dot still decodes to a place on the paper, and never to the right one.
5. No jump that's too far for the pen goes unflagged.
6. The decoder never holds the paper. Its tables grow with the paper's sides, and not with its area.
7. The same options always print the same paper, so paper that's been printed stays readable.
8. The answers don't depend on the number of cores, or on whether the input is a file or a pipe.
9. A mend is never a guess: its place is the only fit. If the pen kept to its speed, the glimpse that
   it's mended from is right, and its only flaw is unread dots or one wrong dot, that's exactly where
   the pen was.
10. Clean glimpses from a pen that keeps to its speed give the same places and picture with `--mend`
    as without.
11. Joining only adds: every point that's drawn without `--join` is still drawn, and no flag or count
    changes.
12. No line is drawn over a lifted pen, to a jump, or to a glimpse that was left out.
13. A file that's seen to change while it's read never gives exit code 0.

Rules 6 and 8 hold with `--mend` and `--join` too. Rules 2, 4 and 5 are about glimpses before they're
mended: a real jump can happen to have one fit, and is then mended wrongly. The owner accepts that.

## Other rules
- There's a standard paper, and the toy's designer has options for making others. A thin paper is
  allowed, though `--kinds 2 --window 5x4` takes 393 KB of tables for a million dots.
- A move is implausible if it needs more than the pen's top speed, in dots for each glimpse.
- `--length`, a line and a pipe have no limit, so too much of any runs out of memory.
- The picture shows the smallest part of the paper that has the whole doodle, even across the edges.
  It's shrunk by a whole factor if it doesn't fit in `--size`.
- A doodle that's larger than the paper wraps around onto itself.
- `--at` is the middle of the cat or the flower, and the start of the scribble. By default it's 0,0,
  so the doodle crosses both edges.
- The simulated pen moves one dot for each glimpse, and a misread glimpse has exactly one wrong dot.
- The pen's reach grows by `--max-step` for each stray or lost glimpse since the last that was kept,
  with no cap. So 1.5% of a recording that's all misreads goes unflagged.
- Up to 8 wrong glimpses in a row are strays even if they agree, provided that the pen then comes
  back, by a step that's too long for it. A longer run that agrees is a jump there and a jump back.
- A jump that's so short that the pen could have gone from the glimpse before it to the one after
  looks like a lone misread, and is a stray.
- The first glimpse of a stroke is a stray unless it's the only one, or one of the next 2 is within
  reach of it, or the pen comes back within reach in the next 8. So in a stroke of two glimpses that
  are too far apart, both are strays.
- Flags don't change the exit code. A line that isn't a glimpse stops the run before anything is
  printed, and spaces around a glimpse are ignored.
- The hint about `--max-step` goes by the summary's counts. So mended and lost glimpses are among the
  glimpses, but not among the flagged.
- `pen` holds its strokes in memory, at about 4 bytes for each glimpse, and `demo` at about 20, or
  25 with `--mend`. `--join` adds about 10 to the demo's.
- A line is held whole, however long it is.
- A change to a file doesn't count once the reading is over. That's before anything is printed, except
  when `locate` reads a file of over 512 KB without `--mend`. Then it's when the last line is printed.

### With `--mend`
- A glimpse may have `?` for any dot. Without `--mend`, such a line is bad, and its message suggests
  the option, unless the line has another fault too.
- A glimpse without `?` that's within reach of the last kept one stays where it is. Any other is
  tried for a mend, before any flag, if the stroke's last kept glimpse is at most 8 lines back.
- A fit is a place within reach of that kept glimpse whose window differs from the glimpse only at
  its `?` dots or, if it has none, in exactly one dot. A glimpse with more than three `?` has no fit.
- With exactly one fit, the glimpse is mended, and is the last kept one, at that place. Otherwise
  it's lost if it has a `?`, and is kept or flagged as usual if it doesn't.
- Flags look ahead at glimpses as they were read, and one with `?` is out of reach of everything.
- While a stroke has no kept glimpse, one without `?` is also kept if at least two others confirm it.
  Each has a `?`, is in its stroke, at most 2 lines before or after it, and has exactly one fit within
  reach of it, which isn't that glimpse's own place. The two may have the same fit.
- The 8 lines before a stroke's first kept glimpse are then tried, going backward, each from the
  nearest kept or mended one after it. No mend crosses a blank line.
- The summary counts the mended and the lost, and both are among its glimpses. Neither changes the
  exit code.
- `--unread` hides one dot, in that share of the glimpses that aren't misread, and doesn't change
  which are misread. `demo` refuses it without `--mend`, even if it's 0.

### With `--join`
- Only `draw` and `demo` have it. Each drawn point, mended or not, is joined from the drawn point
  before it in its stroke, if that's at most 8 lines back. Strays and lost glimpses are passed over,
  but count among the 8.
- No line leads to a jump, though one may lead on from it.
- A line takes n steps, where n is the larger of the move's width and height. Step i is i/n of the way
  along, with x and y each rounded to the nearest dot, and a half toward the later point.
- A line goes the short way around the paper, as the pen's moves are measured, so it may cross an edge.
  A move of exactly half the paper's width or height doesn't.
- A line's dots are framed and shrunk like any other points. So they can move the picture's corner, or
  make it shrink further.
