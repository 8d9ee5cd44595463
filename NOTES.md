# Notes

## Rules that must always hold
1. Reading the lines under the same tables gives back every pitch exactly, from the top or from any
   line.
2. The first note on each line has an octave sign.
3. No line has more cells than I asked for.
4. A note is never separated from its accidental, its octave sign, its dots, its tie, its slur sign or
   its bracket.
5. Every note and rest that I push comes back in one link, in order, which points at its cells.
6. An octave sign or an accidental is written only where the reader needs it.
7. Every bar line that I push is shown where I pushed it, as the kind that I pushed.
8. Reading the lines gives back every tie and slur, on exactly the notes where I pushed it.
9. A melody without ties or slurs gives the same lines whether or not the tables have their signs.
10. The first note or rest after a break that I push always begins a line.

## Other rules
**Signs**
- A note's signs are in this order: opening bracket, accidental, octave sign, note, dots, slur sign or
  closing bracket, tie.
- There are no signs for tuplets, breves, print repeats or measure numbers.

**Ties and slurs**
- The tie sign follows the first of the two notes. It stays if the melody ends there.
- A slur over two to four notes, with no rest, is short: each note but its last is followed by the
  slur sign. Tied notes each count.
- Any other slur is long, with the opening bracket before its first note and the closing bracket after
  its last. One that's left open is long, and has no closing bracket.
- Where a line ends, at a break or because it's full, a slur keeps its form, and no tie or slur is
  restated on the next line.

**Octave signs**
- An interval is counted by letters from the note before, across any rests, whether or not the notes
  are tied. An octave or more is always marked, and so is the first note after a double bar.

**Accidentals**
- One lasts to the end of its measure, for that letter in that octave only.
- A note that a tie reaches has none, unless it begins a line or follows a double bar. There it's
  spelled as if untied.
- A pitch that departs from the key is in doubt if it's in force where its measure is divided, at a
  break or for want of room, or if a tie brings it over a bar line without a sign. The measure's next
  note of that letter and octave, unless a tie spares it, then gets a sign whichever way it goes. That
  counts as needed. An accidental that only went back to the key isn't written again.
- A change of key is written with accidentals, or by starting a new writer.

**Repeats**
- A measure with the same pitches, lengths, ties and slurs as the one before becomes one repeat sign.
  Several in a row get a sign each, and not a count.
- It's written out instead if it has only rests, if the sign would be no shorter, if it follows a
  double bar, if it has a break inside it, if the one before isn't wholly on the same line, or if a
  slur enters or leaves either. So no line begins with a repeat sign.
- A tie into a measure or out of it isn't compared: the sign stands for the pitches as they sounded.
  A tie out of it is written after the repeat sign, on the same line, and counts on both sides in
  judging which is shorter.

**Lines**
- A single bar line is a space, or the end of a line. A double bar stays with the sign before it, and
  always ends its measure.
- A measure that doesn't fit starts a new line. If it has a break inside it, only the notes up to its
  first break, and the hyphen, have to fit.
- What doesn't fit on a line of its own is divided after as many notes as fit, with a hyphen. The rest
  is divided again only if it doesn't fit on its line.
- If the last measure has no bar line, `finish` ends it as a single bar line would.
- A break between a measure's last note or rest and its bar line, or `finish`, counts as one after
  that bar line. So there's no hyphen, and the measure may still be abbreviated.
- Lines aren't padded or indented, and an empty melody has none.
- The lengths in a measure aren't checked against a meter.

**The small caller**
- It stops at the first bad word, prints no lines, and gives the word's number and text. Of one that it
  can't read, it says `not a note, a rest, a bar line or a break`.
