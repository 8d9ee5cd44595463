# Reviews

## 2027-01-09, after line breaks were added (4e77e30)
**No bug found.** All of this was tried through the built Rust crate.

- 100,000 random melodies gave the same cells, links and refusals as a new model, written for this
  review. They had every key, widths from the least allowed up, the standard tables, other interval
  rules, and signs of up to eight cells. They mixed ties, slurs, repeats, double bars and measures of
  about a line's length with breaks at any place, and carried on after each refused push.
- A million pushes took under half a second at each width from 16 to 2^56, including with no bar
  lines, with a slur or ties that never end, and with a break after every note. At ordinary widths,
  lines kept coming and memory stayed under 3 MB.
- Eight writers at once agreed with one alone. A writer moved between threads finished its line, and
  20,000 that were finished or dropped left the process no larger.
- Keys, widths, octaves and dots out of range were refused with a reason. The small caller took empty
  input, breaks alone, tabs and CR LF, and named each bad word.

**Gaps that the documents name.** Each behaves as they say, and none needs a new decision.
- `c4:1 | c4:16` shows both notes as `Y`, and the second line of `(c4 / d4 e4)`, read alone, shows a
  slur from d4. The ticket for ties and slurs settled both.
- `c4 d4 | e4 f4 / | g4` has no hyphen, since the break counts as one after the bar line.

**What's called proved.** README.md said too much about notes staying on their line. In a scratch
copy, each of these slips left all 209 claims proved, though the tests caught both. README.md now says
that ending a line too soon is ruled out only by tests.
- `push_break` ends the line before it places the waiting notes. Then `c4 d4 | e4 f4 / g4` takes three
  lines in place of two, and `c4 d4 | e4 f4 / | g4` does too.
- A line is ended straight after a measure that had to start it. Then the next measure goes on a new
  line, though it would have fitted. That needs no break and no slur.

## 2027-01-09, a second look at the same code (f3dbb21)
**No bug found.** This went where the first review didn't, through a release of the Rust crate.

- **Other readers.** Every accepted melody of up to eight words from `f4 f#4 f4~ f#4~ r | || /`, 2.7
  million each in C and G major, gave the right pitches to eight new readers. They differed on whether
  an accidental outlasts a hyphen, whether one that a tie brings in lasts, and whether a tie holds
  across a line or a double bar. Each started at the top and at each of the next three lines.
- **Signs that overlap.** 2,000 accepted tables had an average of 34 pairs in which one sign begins or
  equals another. In 60,000 melodies, a search of every way to split a line into signs found just one,
  and it gave the right pitches.
- **All 2,187 interval rules.** Just the ambiguous ones were refused. The other 648 put the right octave
  signs on every pair of natural notes in octaves 0 to 8.
- **Older builds.** 3,000 melodies printed the same as before ties and slurs (5affdbd), and 3,000 with
  them printed the same as before breaks (1f2a4c8).
- **Breaks that should change nothing** didn't, in 50,000 melodies: one wherever a line ended anyway,
  each one doubled, and each moved from after its bar line to before it.
- **The caller's side.** Ids of 0 and `u64::MAX` came back, as did repeated ones. 100,000 writers in use
  at once stayed apart, at about 8 KB each. A writer carried on after 500,000 refusals, and a hyphen of
  1,000 cells was no slower than one of 10. A thread with a 48 KB stack worked, and one with 32 KB was
  refused with a reason. The small caller's Unicode agrees with `iconv` for all 64 cells.

**Gaps that could mislead a reader.** The ticket for ties and slurs settled both, so they need a
decision only if the owner has second thoughts.
- `f#4~ | f#4 g4 | f#4 g4` gives `%"]@C ]\ 7`. The repeat sign stands for F sharp, as it sounded. Someone
  who goes back and reads just the cells of the second measure again finds no sharp, and gets F natural.
- With a blank cell as the hyphen, `c4 f#4 / f4 g4` gives `"?%] ` and `*"]\`. On paper that's two
  measures, though the pitches are right.

**A small thing.** A width of `usize::MAX` is rightly refused, and the reason gives the range, but it
quotes the width as -1.
