# Notes

## Open questions
- **Who writes the key signature?** The spec has the caller push only notes, rests and bar lines. So
  the key is a setting beside the tables, the caller embosses it in its own heading, and reading
  "under the same tables" includes that key. A change of key is written with accidentals, or by
  starting a new writer.
- **Which other signs are wanted?** There are none for ties, slurs, tuplets, breves, print repeats or
  measure numbers, since the spec names none. So tied notes read as struck twice, and a double bar
  always ends its measure, even if the score has it in the middle of one.
- **Should lengths read back too?** The spec asks only for pitches. A half note and two 32nds give the
  same cells wherever the half comes, and counting the beats can't settle it. Braille has value signs
  for that, which would need entries in the tables and a rule for when to write them.
- **May the hyphen be a blank cell?** It's accepted, as the only way to have no hyphen. The pitches
  still read back, but on paper each divided measure seems to have a bar line that wasn't pushed. The
  alternative is to refuse a hyphen that's the same as the space.
- **May a line begin with the repeat sign?** It would stand for a first note that has no octave sign,
  so it may not, and the measure is written out again.

## Rules that must always hold
1. Reading the lines under the same tables gives back every pitch exactly.
2. The first note on each line has an octave sign.
3. No line has more cells than I asked for.
4. A note is never separated from its accidental, its octave sign or its dots.
5. Every note and rest that I push comes back in one link, in order, which points at its cells.
6. An octave sign or an accidental is written only where the reader needs it.
7. Every bar line that I push is shown where I pushed it, as the kind that I pushed.

## Other rules
**Tables**
- One sign may begin another only if the very next cell, or the end of the line, tells them apart.
  Tables that would need a reader to look further ahead are refused.

**Octave signs**
- An interval is counted by letters from the note before, across any rests. An octave or more is
  always marked, and so is the first note after a double bar.

**Accidentals**
- One lasts to the end of its measure, for that letter in that octave only.
- If a measure is divided while one that departs from the key is in force, the next note of that
  letter and octave gets a sign, whichever way it goes. That counts as needed, since it lets a reader
  start at any line. One that only went back to the key isn't written again.

**Repeats**
- A measure with the same pitches and lengths as the one before becomes one repeat sign. Several in a
  row get a sign each, and not a count.
- It's written out instead if it has only rests, if the sign would be no shorter, if it follows a
  double bar, or if the one before isn't wholly on the same line.

**Lines**
- A single bar line is a space, or a line break. A double bar stays with the sign before it.
- A measure that doesn't fit starts a new line. If it doesn't fit there, it's divided after as many
  notes as fit, with a hyphen. The rest of it is divided again only if it doesn't fit on its line.
- Lines aren't padded or indented, and an empty melody has none.
- Lines keep coming back even if there are no bar lines.
- `finish` ends an open measure as a single bar line would.
- The lengths in a measure aren't checked against a meter.
