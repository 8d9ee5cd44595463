# Braille Melody Line Writer
This library turns a stream of melody notes into lines of braille music, for a program in Rust to
emboss. You supply the sign tables and the rules for octave signs, and push notes, rests and bar
lines. The library chooses the octave signs and accidentals, writes ties and slurs, and abbreviates
repeated measures. It ends a line when it's full, or where you ask. Each finished line comes back
with links from its cells to your notes.

## Try it
You need `stet` and `cargo`. From this folder, build the library as a crate, and give a melody to the
small caller in hosts/rust. Its arguments are the key and the width. Here the key has 2 sharps (a
negative number counts flats), and a line has at most 16 cells.

```sh
stet release --lib rust braille.stet -o dist/rust
echo 'd4 f#4 a4 | d4 f#4 a4 | c5:4. b4:8 a4 | g4 e4 a3 | d4:2 r |]' |
  cargo run --quiet --manifest-path hosts/rust/Cargo.toml -- 2 16
```

The small caller prints this:

```text
⠩⠩
⠐⠱⠻⠪⠀⠶⠀⠡⠹⠄⠚⠪  words 1-11
⠐⠳⠫⠸⠪⠀⠐⠕⠧⠣⠅  words 13-18
```

The first line is the key signature, which is left out in C major. Each of the others is a line of
braille, followed by the numbers of the words that gave its first and last note or rest. Bar lines
count as words. A blank cell separates two measures, and the second measure has become the repeat
sign, `⠶`. Each line's first note has an octave sign, which is `⠐` here.

The melody is made of these words:

| Word | What it means |
|-|-|
| `d4`, `f#4`, `bb3` | A note is its letter, then perhaps `#`, `##`, `b` or `bb`, and then its octave. Middle C is `c4`. |
| `r` | This is a rest. |
| `b4:8`, `r:2` | A value may follow a colon: 1 for a whole note, 2 for a half, and so on to 128. Without one, it's a quarter. |
| `c5:4.` | Dots follow the value, so this is a dotted quarter. |
| `\|`, `\|\|`, `\|]` | These are a bar line, a thin double bar and the final bar. |
| `(c4 d4:2)~ d4` | `(` before a note begins a slur. After a note, `)` ends the slur, and then `~` ties the note to the next. |
| `/` | This is a break, which ends the line there. |

## Use it from Rust
The library is the crate `stet_braille`, which the first command above built. This example also takes
the standard tables from `transcribe`, the small caller's crate. Your own program can do without that
one, by filling in a `Style` as hosts/rust/src/tables.rs does.

Run `cargo new demo` in this folder, and put both crates under `[dependencies]` in demo/Cargo.toml:

```toml
stet_braille = { path = "../dist/rust" }
transcribe = { path = "../hosts/rust" }
```

Put this program, which is also hosts/rust/examples/scale.rs, in demo/src/main.rs:

```rust
use stet_braille::{Alteration, Bar, Length, Letter, Pitch, Value, Writer};
use transcribe::tables::{standard_style, to_unicode};

fn main() -> Result<(), Box<dyn std::error::Error>> {
    let mut writer = Writer::new(&standard_style(0, 40))?; // C major, 40 cells to a line.
    let quarter = Length { value: Value::Quarter, dots: 0 };
    let mut lines = Vec::new();
    for (id, letter) in (1..).zip([Letter::C, Letter::D, Letter::E]) {
        let pitch = Pitch { letter, alteration: Alteration::Natural, octave: 4 };
        lines.extend(writer.push_note(id, &pitch, &quarter)?);
    }
    lines.extend(writer.push_rest(4, &quarter)?);
    lines.extend(writer.push_bar(Bar::Final)?);
    lines.extend(writer.finish()?);

    for line in lines {
        for link in line.links {
            println!("{}: {}", link.item.id, to_unicode(&line.cells[link.start..link.end]));
        }
    }
    Ok(())
}
```

In demo, `cargo run --quiet` then prints the id of each note and rest, and the cells that it links to:

```text
1: ⠐⠹
2: ⠱
3: ⠫
4: ⠧
```

### What to know
- **Keep what every call returns.** Any call may finish lines, and `finish` returns the last ones.
- **Push pitches as they sound.** An F sharp is `Sharp` even in G major. Octaves run from 0 to 8,
  with middle C in 4. They go by the letter, so the B sharp that sounds as middle C is in 3. A note or
  a rest has up to 4 dots.
- **Emboss the key signature yourself,** in the heading. The lines rely on it, and don't show it.
- **A cell is any byte,** such as a dot pattern or Braille ASCII. The library doesn't know which one
  is blank, so don't use that as the hyphen: on paper, a divided measure would look like two.
- **Push ties and slurs with `push_marked_note`.** Its `Marks` say whether the note `is_tied` to the
  next, `begins_slur` or `ends_slur`, and come back in `link.item.marks`. Ties and slurs may cross any
  bar line or the end of any line. Lines wait while a slur may still be short, which is for up to
  three notes. The tables' `phrasing` has the tie, the slur sign and the two brackets, and may be
  `None`.
- **End a line yourself with `push_break`,** after any note, rest or bar line. The next note or rest
  begins a new line. Inside a measure, the line ends with the hyphen and the measure carries on. A
  break has no link, and its line may come back from a later call. It needs no signs of its own, and
  one at the start, at the end or straight after another does nothing.
- **For lines that end only at your breaks, use a width of `1 << 56`.** That's 2^56, or
  72057594037927936, and is the limit. Any larger width, such as `usize::MAX`, is refused.

NOTES.md has the other rules for signs, ties, slurs, accidentals, repeats and lines.

### What's refused
`Writer::new` refuses a style, and says why, in these cases:
- The rules for octave signs leave some letter unmarked in two octaves.
- A sign is empty, or one sign begins another and the very next cell, or the end of the line, may not
  tell them apart.
- A line can't hold the widest note or rest with the widest ending, counting a note's tie and its slur
  sign or bracket. With the standard signs that takes 16 cells, or 12 if `phrasing` is `None`.
- The key isn't from -7 to 7, or the width is over the limit.

After that, only the pushes below are refused. Each refusal says why, and the writer carries on as it
was. A break is never refused, and doesn't change what else is.
- A tie can't be followed by a rest, or by a note with another letter, alteration or octave.
- A slur can't begin while one is open, end when none is, or begin and end on one note.
- There can be no tie or slur if the tables have no signs for them.
- A bar line needs a note or a rest since the last one, or since the start.
- An octave and a count of dots have to be in range.

The reason for refusing a width above 2^56 gives that limit, as `1 << 56`. **It quotes a width of 2^63
(9223372036854775808) or more as a negative number,** which is your width minus 2^64. So `usize::MAX`
gets `style.width: -1 isn't a Size, where 0 <= it <= 1 << 56`. That check is Stet's own, and comes
before the library's code runs. It can't be reworded while a width is a `usize`.

## What's proved
`stet prove` proves the following for any melody, in any style that `Writer::new` accepts.

### The brief's promises
1. **Reading the lines under the same tables recovers every pitch exactly.**
2. **The first note on each line has an octave sign.**
3. **No line has more cells than the width.**
4. **A note is never separated from its own signs.**
5. **Each note and rest comes back in exactly one link,** unchanged and in order.

### More about reading
The proofs have a reader, in reading.stet, who has only the cells and the style, and starts at the
top. That reader also gets every rest and dot, and every tie and slur on exactly the notes where you
pushed it, through repeat signs and divided measures. **Lengths don't read back exactly:** a whole
note looks like a 16th, a half like a 32nd and so on, and no value sign is written to tell them apart.

A second reader, in starting.stet, can start at any line, even in the middle of a divided measure,
and get its notes, rests and tie signs. That leaves out slurs, since one that began earlier isn't
restated.

No accidental or octave sign is needless. Without it, the first reader would get the note wrong or be
unsure of it. That reader forgets the octave and any tie at a new line and after a double bar. It's
also unsure of an accidental from before a hyphen, or one that a tie brought over a bar line.
strictness.stet proves that it rejects a line with a needless sign, a first note with no octave sign,
or a note parted from its signs.

### More about lines and links
A link points at all of its item's cells, side by side in one line, and they're the right entries of
your tables. In an abbreviated measure, all the links point at one repeat sign, and only the last may
cover a tie too. Each bar line is shown where you pushed it, as the kind that you pushed. Outside its
links, a line has nothing else but a hyphen where a measure is divided. layout.stet states all this
without a reader.

No line is empty, and the first note or rest after a break begins a line.

Three rules for filling a line are proved only in part:
- A measure stays on the current line if it fits there.
- A measure is abbreviated if NOTES.md allows that and the repeat sign fits.
- The notes of a measure before a break stay on the current line if they and the hyphen fit there.

Each is proved of the step that places the notes, given the line as that step finds it. It's only
tested that the line wasn't ended too soon before then, and that notes which wait for a slur's form
are placed at the right time.

### More about refusals
When its numbers are in range, a style, a note, a rest or a bar line is refused exactly in the cases
listed above, and a refused push changes nothing. The test of whether the next cell tells two signs
apart is the library's own. It's proved to be strict enough, and to pass all tables in which no sign
begins another. No call panics.

The ranges of an octave, a count of dots, a key and a width are checked at run time, as each call
comes in from Rust.

## What's only tested
`stet test --scripts` runs the tests, including those of the Rust caller.

Generated melodies, with and without ties, slurs and breaks, are compared, cell for cell and link for
link, with a plain model of the rules (model.tests). They're written with the standard signs, and with
generated interval rules and signs of one to four cells. Separate readers who know the standard signs
also read them back (proofreading.tests). Only these and the fixed cases check the following:
- No line ends sooner than NOTES.md says, so at a width of 2^56 lines end only at breaks.
- A measure that doesn't fit starts a new line, and is divided at the right place.
- A measure is written out when NOTES.md says so, and `finish` places a last one that has no bar line
  as it would any other.
- The right slurs are short or long, and a break changes no slur's form. Either form is proved to read
  back.
- Lines keep coming back if there are no bar lines, and under a slur or ties that never end.
- A melody without ties or slurs gives the same lines whether or not the tables have their signs.
- The standard tables are accepted, and each refusal gives the right reason.

The small caller is only tested too. It writes a million notes in about half a second.
