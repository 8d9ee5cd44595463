# Braille Melody Line Writer
A library, called from Rust, that turns a stream of melody notes into lines of braille music. You
supply the sign tables and the interval rules, and push notes, rests and bar lines. It chooses the
octave signs and accidentals, writes ties and slurs, abbreviates repeated measures and breaks the
lines, both where you say and where they're full. Each finished line comes back with links from its
cells to your notes.

## Try it
Build the crate, and run the small caller in hosts/rust with a key (2 sharps) and a width (16 cells):

```sh
stet release --lib rust braille.stet -o dist/rust
echo 'd4 f#4 a4 | d4 f#4 a4 | c5:4. b4:8 a4 | g4 e4 a3 | d4:2 r |]' |
  cargo run --quiet --manifest-path hosts/rust/Cargo.toml -- 2 16
```
```text
⠩⠩
⠐⠱⠻⠪⠀⠶⠀⠡⠹⠄⠚⠪  words 1-11
⠐⠳⠫⠸⠪⠀⠐⠕⠧⠣⠅  words 13-18
```

It takes `(` before a note to begin a slur, and after one `)` to end it and then `~` for a tie, as in
`(c4 d4:2)~ d4`. The word `/` is a line break, as in `g4:2 e4 | d4:2 / d4 | g4:2.`.

## Use it
Add `stet_braille = { path = "dist/rust" }` to your dependencies. This is
hosts/rust/examples/scale.rs, and hosts/rust/src/tables.rs has the standard tables to start from.

```rust
use stet_braille::{Alteration, Bar, Length, Letter, Pitch, Value, Writer};
use transcribe::tables::{standard_style, to_unicode};

fn main() -> Result<(), Box<dyn std::error::Error>> {
    let mut writer = Writer::new(&standard_style(0, 40))?; // C major, 40 cells to a line.
    let quarter = Length { value: Value::Quarter, dots: 0 };
    let mut lines = Vec::new();
    for (id, letter) in (1..).zip([Letter::C, Letter::D, Letter::E]) {
        let pitch = Pitch { letter, alteration: Alteration::Natural, octave: 4 };
        lines.extend(writer.push_note(id, &pitch, &quarter)?);
    }
    lines.extend(writer.push_rest(4, &quarter)?);
    lines.extend(writer.push_bar(Bar::Final)?);
    lines.extend(writer.finish()?);

    for line in lines {
        for link in line.links {
            println!("{}: {}", link.item.id, to_unicode(&line.cells[link.start..link.end]));
        }
    }
    Ok(())
}
```

- **Keep what every call returns.** Any of them may finish lines, and `finish` returns the last.
- **Push pitches as they sound.** An F sharp is `Sharp` even in G major. Octaves run from 0 to 8,
  with middle C in 4. They go by the letter, so the B sharp that sounds as middle C is in 3. A note or
  a rest has up to 4 dots.
- **Emboss the key signature yourself,** in the heading. The lines rely on it, and don't show it.
- **A cell is any byte,** such as a dot pattern or Braille ASCII. The library doesn't know which one
  is blank, so don't use that as the hyphen: on paper, a divided measure would look like two.
- **Push ties and slurs with `push_marked_note`.** Its `Marks` say whether the note `is_tied` to the
  next, `begins_slur` or `ends_slur`, and come back in `link.item.marks`. Ties and slurs may cross any
  bar line or line break. Lines wait while a slur may still be short, which is for up to three notes.
- **End a line yourself with `push_break`,** after any note, rest or bar line. The next note or rest
  begins a new line. Inside a measure, the line ends with the hyphen and the measure carries on, as do
  ties and slurs. A break has no link, and its line may come back from a later call. It needs no signs
  of its own, and one at the start, at the end or straight after another does nothing.
- **For lines that end only at your breaks, use a width of `1 << 56`.** That's 2^56, or
  72057594037927936, and is the limit. Any larger width, such as `usize::MAX`, is refused.
- **The tables' `phrasing`** has the tie, the slur sign and the two brackets. It may be `None`.
- **`Writer::new` refuses a style** whose signs or intervals a reader could confuse, or whose lines
  can't hold the widest note with a tie and a slur sign or bracket. With the standard signs that's 16
  cells, or 12 if `phrasing` is `None`.

After that, only these are refused. Each refusal says why, and the writer carries on as it was.
- After a tie, a rest, or a note with another letter, alteration or octave.
- Beginning a slur while one is open, ending one when none is, or both on one note.
- Any tie or slur, if the tables have no signs for them.
- A bar line with nothing before it, or a number out of range.

NOTES.md has the rules for ties, slurs, breaks, repeats and accidentals.

## What's proved
For any melody, and any tables, rules, key and width that `Writer::new` accepts:
- **The lines read back.** A reader who has only the cells and the style, and starts at the top, gets
  every pitch exactly, with every rest and dot, through repeat signs and divided measures. That
  reader is in reading.stet. Lengths don't read back exactly: a whole note looks like a 16th, a half
  like a 32nd and so on, and no value sign is written to tell them apart.
- **That reader gets every tie and slur,** on exactly the notes where you pushed it.
- **A reader can start at any line,** even in the middle of a divided measure, and get its notes, rests
  and tie signs without the lines before it. That leaves out slurs, since one that began earlier isn't
  restated. That reader is in starting.stet.
- **No accidental or octave sign is needless.** Without it, the reader who starts at the top would get
  the note wrong or be unsure of it. That reader forgets the octave and any tie at a new line and after
  a double bar. It's also unsure of an accidental from before a hyphen, or one that a tie brought over
  a bar line. strictness.stet proves that it's strict: it rejects a line with a needless sign, a first
  note with no octave sign, or a note parted from its signs.
- **The first note on each line has an octave sign.**
- **No line has more cells than the width,** and none is empty.
- **The first note or rest after a break that you push begins a line.**
- **Each note and rest comes back in exactly one link,** unchanged and in order.
- **A link points at all of its item's cells, side by side in one line,** and they're the right
  entries of your tables. In an abbreviated measure, all the links point at one repeat sign, and only
  the last may cover a tie too.
- **Each bar line is shown where you pushed it, as the kind that you pushed.** Outside its links, a
  line has nothing else but a hyphen where a measure is divided. So a note is never separated from
  its signs. layout.stet states this and the links' cells, without the reader.
- **A note or a rest whose octave and dots are in range is refused exactly when it breaks the limits
  above** on ties and slurs. Then nothing has changed.
- **`push_bar` is refused exactly when no note or rest has come since the last,** or since the start.
- **No call panics.**

Three rules for filling a line are proved in part:
- **A measure stays on the current line if it fits there.**
- **A measure is abbreviated if NOTES.md allows that and the repeat sign fits.**
- **The notes of a measure before a break stay on the current line if they and the hyphen fit there.**

Each is proved of the step that places the notes, given the line as that step finds it. It's only
tested that the line wasn't ended too soon before then, and that notes which wait for a slur's form
are placed at the right time.

**`Writer::new` refuses a style only for a reason:** the rules leave some letter unmarked in two
octaves, the widest note or rest wouldn't fit with the widest ending, a sign is empty, or one sign
begins another and the next cell may not tell them apart. That last test is the library's own. It's
proved to be strict enough, and to pass all tables in which no sign begins another.

## What's only tested
Generated melodies, with and without ties, slurs and breaks, are compared, cell for cell and link for
link, with a plain model of NOTES.md (model.tests). They're written with the standard signs, and with
generated interval rules and signs of one to four cells. Separate readers who know the standard signs
also read them back (proofreading.tests). These and the fixed cases are all that check:
- That no line ends sooner than NOTES.md says, and so that at a width of 2^56 they end only at breaks.
- That a measure which doesn't fit starts a new line, and where it's divided.
- That a measure is written out when NOTES.md says so, and how `finish` places one with no bar line.
- Which slurs are short and which are long. Either form is proved to read back.
- That lines keep coming if there are no bar lines, or under a slur or ties that never end.
- That a melody without ties or slurs gives the same lines whether or not the tables have their signs.
- That a melody without breaks gives the same lines as before there were breaks, and that a break
  changes no slur's form.
- That the standard tables are accepted, and which reason a refusal gives.

The Rust caller is only tested too. It writes a million notes in about half a second.

## What's checked at run time
An octave, a count of dots, a key and a width are checked against their ranges as each call comes in
from Rust.

The reason for refusing a width above 2^56 gives that limit, as `1 << 56`. **It quotes a width of 2^63
(9223372036854775808) or more as a negative number,** which is your width minus 2^64. So `usize::MAX`
gets `style.width: -1 isn't a Size, where 0 <= it <= 1 << 56`. That check is Stet's own, and comes
before the library's code runs. It can't be reworded while a width is a `usize`.
