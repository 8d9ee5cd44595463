# Notes

## Open questions
- **Who writes the key signature?** The spec has the caller push only notes, rests and bar lines. So
  the key is a setting beside the tables, the caller embosses it in its own heading, and reading
  "under the same tables" includes that key. A change of key is written with accidentals, or by
  starting a new writer.
- **Which other signs are wanted?** There are none for ties, slurs, tuplets, breves, print repeats or
  measure numbers, since the spec names none.
- **May a line begin with the repeat sign?** It would stand for a first note that has no octave sign,
  so it may not, and the measure is written out again.

## Rules that must always hold
1. Reading the lines under the same tables gives back every pitch exactly.
2. The first note on each line has an octave sign.
3. No line has more cells than I asked for.
4. A note is never separated from its accidental, its octave sign or its dots.
5. Every note and rest that I push comes back in one link, in order, which points at its cells.
6. An octave sign or an accidental is written only where the reader needs it.
