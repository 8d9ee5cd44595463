// Writes music for the other tests, by the calls that a user has.

import ./braille { Writer }
import ./line { Line }
import ./music { Item, Key, Marks }
import ./samples { bar, item, plain_style, standard_style }
import ./style { Style }

pub fn push_item(edit writer: Writer, pushed: Item) -> List<Line> {
  Item { id, pitch: sound, length, marks } = pushed
  pitch = sound else return writer.push_rest(id, length)
  if marks == Marks {} {
    writer.push_note(id, pitch, length)
  } else {
    writer.push_marked_note(id, pitch, length, marks)
  }
}

// Pushes a note, a rest, a bar line or, for "/", a break.
pub fn push_word(edit writer: Writer, word: Str, id: u64 = 0) -> List<Line> {
  if word == "/" { return writer.push_break() }
  if bar(word) is some(kind) {
    writer.push_bar(kind)
  } else {
    push_item(edit writer, item(word, id))
  }
}

// Each item's id is the position of its word.
pub fn lines_of(melody: Str, style: Style = plain_style()) -> List<Line> {
  var writer = Writer(style), lines = List<Line>()
  for at, word in melody.words().list() { lines += push_word(edit writer, word, u64(at)) }
  lines + writer.finish()
}

// Returns the lines in Braille ASCII.
pub fn written(melody: Str, style: Style = plain_style()) -> List<Text> {
  lines_of(melody, style).map(line => line.cells.utf8_lossy())
}

// Does the same in the standard style, which has the signs for ties and slurs.
pub fn phrased(melody: Str, width: Size = 40, key: Key = 0) -> List<Text> {
  written(melody, standard_style(width, key))
}

// Returns the cells that each link covers.
pub fn covered(melody: Str) -> List<Text> {
  lines_of(melody, standard_style())
    .flat_map(line => line.links.map(link => line.cells[link.start..link.end].utf8_lossy()))
}
