# Braille Melody Line Writer
A library, called from Rust, that turns a stream of melody notes into lines of braille music. You
supply the sign tables and the interval rules, and push notes, rests and bar lines. It chooses the
octave signs and accidentals, abbreviates repeated measures and breaks the lines. Each finished line
comes back with links from its cells to your notes.

## Try it
Build the crate, and run the small caller in hosts/rust with a key (2 sharps) and a width (16 cells):

```sh
stet release --lib rust braille.stet -o dist/rust
echo 'd4 f#4 a4 | d4 f#4 a4 | c5:4. b4:8 a4 | g4 e4 a3 | d4:2 r |]' |
  cargo run --quiet --manifest-path hosts/rust/Cargo.toml -- 2 16
```
```text
⠩⠩
⠐⠱⠻⠪⠀⠶⠀⠡⠹⠄⠚⠪  words 1-11
⠐⠳⠫⠸⠪⠀⠐⠕⠧⠣⠅  words 13-18
```

## Use it
Add `stet_braille = { path = "dist/rust" }` to your dependencies. This is
hosts/rust/examples/scale.rs, and hosts/rust/src/tables.rs has the standard tables to start from.

```rust
use stet_braille::{Alteration, Bar, Length, Letter, Pitch, Value, Writer};
use transcribe::tables::{standard_style, to_unicode};

fn main() -> Result<(), Box<dyn std::error::Error>> {
    let mut writer = Writer::new(&standard_style(0, 40))?; // C major, 40 cells to a line.
    let quarter = Length { value: Value::Quarter, dots: 0 };
    let mut lines = Vec::new();
    for (id, letter) in (1..).zip([Letter::C, Letter::D, Letter::E]) {
        let pitch = Pitch { letter, alteration: Alteration::Natural, octave: 4 };
        lines.extend(writer.push_note(id, &pitch, &quarter)?);
    }
    lines.extend(writer.push_rest(4, &quarter)?);
    lines.extend(writer.push_bar(Bar::Final)?);
    lines.extend(writer.finish()?);

    for line in lines {
        for link in line.links {
            println!("{}: {}", link.item.id, to_unicode(&line.cells[link.start..link.end]));
        }
    }
    Ok(())
}
```

- **Keep what every call returns.** Any of them may finish lines, and `finish` returns the last.
- **Push pitches as they sound.** An F sharp is `Sharp` even in G major. Octaves run from 0 to 8,
  with middle C in 4, and a note or a rest has up to 4 dots.
- **Emboss the key signature yourself,** in the heading. The lines rely on it, and don't show it.
- **A cell is any byte,** such as a dot pattern or Braille ASCII.
- **`Writer::new` refuses a style** whose signs or intervals a reader could confuse, or whose lines
  can't hold the widest note (12 cells, with the standard signs). After that, only a number out of
  range or a bar line with nothing before it is refused, and the writer carries on as it was.

NOTES.md has the rules for breaks, repeats and accidentals.

## What's proved
For any melody, and any tables, rules, key and width that `Writer::new` accepts:
- **The lines read back.** A reader who has only the cells and the style gets every pitch exactly,
  with every rest and dot, through repeat signs and divided measures. That reader is in reading.stet.
- **The first note on each line has an octave sign, and a note's own signs are on its line.** The
  reader carries no octave and no sign from one line to the next, so it would fail otherwise.
- **No line has more cells than the width.**
- **Each note and rest comes back in exactly one link,** unchanged and in order.
- **No call panics.**

## What's only tested
- That each sign is taken from the right entry of the tables, since the proof's reader looks signs up
  with the library's own code. Separate readers that know the standard signs check it on generated
  melodies.
- That a link's `start` and `end` are right, that no sign is written needlessly, and that a reader can
  start at any line. The same readers check these.
- Where lines break, which measures are abbreviated, that bar lines are shown as they were pushed, and
  that good styles are accepted.
- The Rust caller. It writes a million notes in about half a second.
