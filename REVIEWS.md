# Reviews

## 2027-01-09, after line breaks were added (4e77e30)
**No bug found.** All of this was tried through the built Rust crate.

- 100,000 random melodies gave the same cells, links and refusals as a new model, written for this
  review. They had every key, widths from the least allowed up, the standard tables, other interval
  rules, and signs of up to eight cells. They mixed ties, slurs, repeats, double bars and measures of
  about a line's length with breaks at any place, and carried on after each refused push.
- A million pushes took under half a second at each width from 16 to 2^56, including with no bar
  lines, with a slur or ties that never end, and with a break after every note. At ordinary widths,
  lines kept coming and memory stayed under 3 MB.
- Eight writers at once agreed with one alone. A writer moved between threads finished its line, and
  20,000 that were finished or dropped left the process no larger.
- Keys, widths, octaves and dots out of range were refused with a reason. The small caller took empty
  input, breaks alone, tabs and CR LF, and named each bad word.

**Gaps that the documents name.** Each behaves as they say, and none needs a new decision.
- `c4:1 | c4:16` shows both notes as `Y`, and the second line of `(c4 / d4 e4)`, read alone, shows a
  slur from d4. The ticket for ties and slurs settled both.
- `c4 d4 | e4 f4 / | g4` has no hyphen, since the break counts as one after the bar line.

**What's called proved.** README.md said too much about notes staying on their line. In a scratch
copy, each of these slips left all 209 claims proved, though the tests caught both. README.md now says
that ending a line too soon is ruled out only by tests.
- `push_break` ends the line before it places the waiting notes. Then `c4 d4 | e4 f4 / g4` takes three
  lines in place of two, and `c4 d4 | e4 f4 / | g4` does too.
- A line is ended straight after a measure that had to start it. Then the next measure goes on a new
  line, though it would have fitted. That needs no break and no slur.
