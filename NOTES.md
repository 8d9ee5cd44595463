# Notes

## Open questions
None.

## Rules that must always hold
1. Reading the lines under the same tables gives back every pitch exactly, from the top or from any
   line.
2. The first note on each line has an octave sign.
3. No line has more cells than I asked for.
4. A note is never separated from its accidental, its octave sign, its dots, its tie, its slur sign or
   its bracket.
5. Every note and rest that I push comes back in one link, in order, which points at its cells.
6. An octave sign or an accidental is written only where the reader needs it.
7. Every bar line that I push is shown where I pushed it, as the kind that I pushed.
8. Reading the lines gives back every tie and slur, on exactly the notes where I pushed it.
9. A melody without ties or slurs gives the same lines whether or not the tables have their signs.
10. The first note or rest after a break that I push always begins a line.
11. A melody without breaks gives the same lines as it did before there were breaks.

## Other rules
**Tables**
- One sign may begin another only if the very next cell, or the end of the line, tells them apart.
  Tables that would need a reader to look further ahead are refused.
- There are no signs for tuplets, breves, print repeats or measure numbers.

**Ties and slurs**
- The tie sign follows the first of the two notes. It stays if the melody ends there.
- A slur over two to four notes, with no rest, is short: each note but its last is followed by the
  slur sign. Tied notes each count.
- Any other slur is long, with the opening bracket before its first note and the closing bracket after
  its last. One that's left open is long, and has no closing bracket.
- A note's signs are in this order: opening bracket, accidental, octave sign, note, dots, slur sign or
  closing bracket, tie. None is restated on the next line.

**Octave signs**
- An interval is counted by letters from the note before, across any rests. An octave or more is
  always marked, and so is the first note after a double bar. A tie makes no difference.

**Accidentals**
- One lasts to the end of its measure, for that letter in that octave only.
- If a measure is divided while one that departs from the key is in force, the next note of that
  letter and octave gets a sign, whichever way it goes. That counts as needed, since it lets a reader
  start at any line. One that only went back to the key isn't written again.
- A note that a tie reaches has none, unless it begins a line or follows a double bar. There it's
  spelled as if untied.
- If such a note brought a pitch that departs from the key over a bar line without a sign, the
  measure's next note of that letter and octave that no tie reaches gets a sign, whichever way it
  goes. That counts as needed too.
- A change of key is written with accidentals, or by starting a new writer.

**Repeats**
- A measure with the same pitches, lengths, ties and slurs as the one before becomes one repeat sign.
  Several in a row get a sign each, and not a count.
- It's written out instead if it has only rests, if the sign would be no shorter, if it follows a
  double bar, if it has a break inside it, if the one before isn't wholly on the same line, or if a
  slur enters or leaves either. So no line begins with a repeat sign.
- A tie into a measure or out of it isn't compared: the sign stands for the pitches as they sounded.
- A tie out of it is written after the repeat sign, on the same line, and only the last note's link
  covers both. That tie counts on both sides in judging which is shorter.

**Lines**
- A single bar line is a space, or a line break. A double bar stays with the sign before it, and
  always ends its measure.
- A measure that doesn't fit starts a new line. If it doesn't fit there, it's divided after as many
  notes as fit, with a hyphen. The rest of it is divided again only if it doesn't fit on its line.
- Lines aren't padded or indented, and an empty melody has none.
- Lines may wait while a slur's form is undecided. They keep coming back even if there are no bar
  lines, and under a slur or a chain of ties that never ends.
- `finish` ends an open measure as a single bar line would.
- The lengths in a measure aren't checked against a meter.

**Breaks that I push**
- After a bar line, the line simply ends. Inside a measure, it ends with the hyphen, and the measure
  carries on as any divided measure does, with the same rules for accidentals.
- A break between a measure's last note or rest and its bar line counts as one after that bar line.
  So there's no hyphen, and the measure may still be abbreviated. The same goes for one just before
  `finish`.
- The notes of a measure up to its first break stay on the current line if they and the hyphen fit
  there, even if the whole measure wouldn't. Otherwise they start a new line. Lines that grow too
  long between breaks are broken as above.
- Ties and slurs cross a break as they do the end of any line. It doesn't change a slur's form.
- A break at the start, after the last bar line, or straight after another does nothing. No line is
  empty.
- A break is never refused, and doesn't change what else is. It still holds after a refused push.

**The small caller**
- It stops at the first bad word, prints no lines, and gives the word's number and text. Of one that it
  can't read, it says `not a note, a rest, a bar line or a break`.
