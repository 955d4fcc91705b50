# Notes

## Open questions
- SPEC.md says that "the builder" picks the kinds of dot, the window and the paper's proportions.
  That could be whoever writes the program, or the toy's designer. So there's a standard paper, and
  options for making others.
- SPEC.md doesn't say which jumps are implausible. Here the pen has a top speed, in dots for each
  glimpse, and a move is implausible if it needs more than that.
- Should the pen's reach stop growing during a long run of strays? It doesn't, so that a pen is found
  again without a jump. The price is that 1.5% of a recording that's all misreads goes unflagged.
- Should `--length`, a line or a pipe have a limit? SPEC.md gives none, so too much of any runs out
  of memory, as `locate /dev/zero` would. A limit would give a plain message, but refuse some input.
- Must every paper's tables be far smaller than it? The standard one's are. But a thin paper is
  allowed, and `--kinds 2 --window 5x4` takes 393 KB for a million dots.

## Rules that must always hold
1. Every possible window is on the paper exactly once.
2. A cleanly seen window decodes to exactly where it came from, even across the wrapped edges.
3. Clean glimpses give back the doodle point for point, with nothing flagged or left out.
4. A window with a misread dot still decodes to a place on the paper, and never to the right one.
5. No jump that's too far for the pen goes unflagged.
6. The decoder never holds the paper. Its tables grow with the paper's sides, and not with its area.
7. The same options always print the same paper, so paper that's been printed stays readable.
8. The answers don't depend on the number of cores, or on whether the input is a file or a pipe.

## Other rules
- The picture shows the smallest part of the paper that has the whole doodle, even across the edges.
  It's shrunk by a whole factor if it doesn't fit in `--size`, and points aren't joined by lines.
- A doodle that's larger than the paper wraps around onto itself.
- `--at` is the middle of the cat or the flower, and the start of the scribble. By default it's 0,0,
  so the doodle crosses both edges.
- The simulated pen moves one dot for each glimpse, and a misread glimpse has exactly one wrong dot.
- The pen's reach grows by `--max-step` for each stray since the last glimpse that was kept.
- Up to 8 wrong glimpses in a row are strays even if they agree, provided that the pen then comes
  back, by a step that's too long for it. A longer run that agrees is a jump there and a jump back.
- A jump that's so short that the pen could have gone from the glimpse before it to the one after
  looks like a lone misread, and is a stray.
- The first glimpse of a stroke is a stray unless it's the only one, or one of the next 2 is within
  reach of it, or the pen comes back within reach in the next 8. So in a stroke of two glimpses that
  are too far apart, both are strays.
- Flags don't change the exit code. A line that isn't a glimpse stops the run before anything is
  printed, and spaces around a glimpse are ignored.
- `pen` holds its strokes in memory, at about 4 bytes for each glimpse, and `demo` at about 20.
- A line is held whole, however long it is.
- A file of over 512 KB is read twice, up to the size that it had at the start, and mustn't be
  rewritten meanwhile. If it is, `locate` may print some lines and then stop with an error.
