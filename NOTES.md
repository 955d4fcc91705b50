# Notes

## Open questions
- SPEC.md says that "the builder" picks the kinds of dot, the window and the paper's proportions.
  That could be whoever writes the program, or the toy's designer. So there's a standard paper, and
  options for making others.
- SPEC.md doesn't say which jumps are implausible. Here the pen has a top speed, in dots for each
  glimpse, and a move is implausible if it needs more than that.

## Rules that must always hold
1. Every possible window is on the paper exactly once.
2. A cleanly seen window decodes to exactly where it came from, even across the wrapped edges.
3. Clean glimpses give back the doodle point for point, with nothing flagged or left out.
4. A window with a misread dot still decodes to a place on the paper, and never to the right one.
5. No jump that's too far for the pen goes unflagged.
6. The decoder never holds the paper. Its tables grow with the paper's sides, and not with its area.
7. The same options always print the same paper, so paper that's been printed stays readable.
