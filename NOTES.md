# Notes

## Open questions
- The spec doesn't say how common "very common" is. Here it's four or more times in either file,
  ignoring case, spacing and punctuation.
- "Exactly its own file" can't include what a terminal doesn't draw. Line endings and a byte-order
  mark are named in the pane's heading, and aren't counted as changes, so that a document which came
  back with CR LF doesn't differ on every line.

## Rules that must always hold
1. Each pane, read without its padding, is exactly its own file.
2. Matched lines begin on the same row, however they wrap.
3. A line belongs to at most one move.
4. Blank or very common lines never establish a move alone.
5. A line that's shown as unchanged really is unchanged.
6. I can't miss a change: each one is on the overview strip, and the next-change key stops at each.
7. A move's link takes me to its other end, and from there back again.
