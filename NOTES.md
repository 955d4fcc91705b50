# Notes

## Rules that must always hold
1. Every possible window is on the paper exactly once, and decodes to that place, even across the
   wrapped edges. So a window with a misread dot decodes to a place on the paper, and never the right one.
2. The same options always print the same paper, so paper that's been printed stays readable.
3. The decoder never holds the paper. Its tables grow with the paper's sides, and not with its area.
4. Clean glimpses from a pen that keeps to its speed give back the doodle point for point, with nothing
   flagged or left out, with or without `--mend`.
5. No jump that's too far for the pen goes unflagged.
6. A mend is never a guess: its place is the only fit. If the pen kept to its speed, the glimpse that
   it's mended from is right, and its only flaw is unread dots or one wrong dot, that's exactly where
   the pen was.
7. Joining only adds: every point that's drawn without `--join` is still drawn, and no flag or count
   changes. No line is drawn over a lifted pen, to a jump, or to a glimpse that was left out.
8. With any options, the answers don't depend on the number of cores, or on whether the input is a file
   or a pipe.
9. A file that's seen to change while it's read never gives exit code 0.

Rules 1 and 5 are about glimpses before they're mended: a real jump can happen to have one fit, and is
then mended wrongly. The owner accepts that.

## Other rules

### The paper and the pen
- A thin paper is allowed, though `--kinds 2 --window 5x4` takes 393 KB of tables for a million dots.
- `--at` is the middle of the cat or the flower, and the start of the scribble. By default it's 0,0, so
  the doodle crosses both edges. A doodle that's larger than the paper wraps around onto itself.
- The simulated pen moves one dot for each glimpse, and a misread glimpse has exactly one wrong dot.
- `--unread` hides one dot, in that share of the glimpses that aren't misread, and doesn't change which
  are misread. `demo` refuses it without `--mend`, even if it's 0.

### Input
- Spaces around a glimpse are ignored, and so is a byte-order mark at the start of a recording.
- Without `--mend`, a line with a `?` is bad. Its message suggests the option, unless the line has
  another fault too.
- A file has changed if its size or its modification time has, whether it's named or on standard input.
  Renaming another file over it doesn't count.
- A change doesn't count once the reading is over. That's before anything is printed, except when
  `locate` reads a file of over 512 KB without `--mend`. Then it's when the last line is printed, so some
  lines may come before the refusal, though no summary does.

### Flags
- The pen's reach grows by `--max-step` for each stray or lost glimpse since the last that was kept,
  with no cap. So 1.5% of a recording that's all misreads goes unflagged.
- Up to 8 wrong glimpses in a row are strays even if they agree, provided that the pen then comes
  back, by a step that's too long for it. A longer run that agrees is a jump there and a jump back.
- A jump that's so short that the pen could have gone from the glimpse before it to the one after
  looks like a lone misread, and is a stray.
- The first glimpse of a stroke is a stray unless it's the only one, or one of the next 2 is within
  reach of it, or the pen comes back within reach in the next 8. So in a stroke of two glimpses that
  are too far apart, both are strays.
- Flags, mends and lost glimpses don't change the exit code.
- The hint about `--max-step` comes when strays and jumps together number at least 10, and at least a
  tenth of the summary's glimpses. The mended and the lost are among those, but aren't flagged.

### Mending
- Mending comes before any flag. Flags look ahead at glimpses as they were read, and one with `?` is out
  of reach of everything.
- A mended glimpse is the last kept one, at its new place.
- To confirm a glimpse, another must have a `?`, be in its stroke, at most 2 lines before or after it,
  and have exactly one fit within reach of it. That fit mustn't be the confirmed glimpse's own place,
  since a resting pen's `?` may hide the very dot that was misread. Two may have the same fit.
- The lines before a stroke's first kept glimpse are each tried from the nearest kept or mended one
  after them.

### Pictures
- The picture shows the smallest part of the paper that has the whole doodle, even across the edges.
  It's shrunk by a whole factor if it doesn't fit in `--size`. A line's dots count like any other
  points, so they can move the picture's corner, or make it shrink further.
- A line takes n steps, where n is the larger of the move's width and height. Step i is i/n of the way
  along, with x and y each rounded to the nearest dot, and a half toward the later point.
- A line goes the short way around the paper, as the pen's moves are measured, so it may cross an edge.
  A move of exactly half the paper's width or height doesn't.
- A line may lead on from a jump. Strays and lost glimpses count among the 8 lines that it may go back.

### Memory
- `--length`, a pipe and a line of input have no limit, so too much of any runs out of memory.
- `pen` holds its strokes at about 4 bytes for each glimpse, and `demo` at about 20, or 30 with
  `--join`.
- Where answers are held, a blank line takes about 11 bytes, and a stray about 17.
