// Writes generated melodies, and reads them back as a person would. The readers here know the
// standard signs and rules by heart, and call none of the library's code.

import ./braille { Writer }
import ./line { Line }
import ./music { Alteration, Bar, Item, Key, Length, Letter, Pitch, Value }
import ./samples { standard_style }

// One measure of a melody, and how many more times it's played.
data Measure { first: Step, others: List<Step>, bar: Bar, repeats: u8 where it <= 3 }

// Mostly small moves among the key's own notes, so that signs are often left out.
data Step { move: Move, alteration: Alteration?, length: Length }

type Move = rest | by(Steps) | to(Position)
type Steps = Int where -8 <= it <= 8
type Position = Int where 0 <= it <= 62
type Width = Int where 12 <= it <= 42

// `measures` has, for each item, the number of its measure.
data Transcript { items: List<Item> = [], measures: List<Int> = [], lines: List<Line> = [] }

fn transcribe(melody: [Measure], key: Key, width: Width) -> Transcript {
  var writer = Writer(standard_style(width, key)), out = Transcript {}, position = 28, number = 0
  for measure in melody {
    var sounds = List<(Pitch?, Length)>()
    for step in [measure.first] + measure.others {
      position = match step.move {
        :rest => position
        :by(steps) => (position + steps).clamp(0, 62)
        :to(target) => target
      }

      letter = Letter.all[position % 7]
      alteration = step.alteration else in_key(key, letter)
      pitch = Pitch { letter, alteration, octave: u8(position / 7) }
      sounds.push((if step.move is :rest { none } else { pitch }, step.length))
    }

    for time in 0..=measure.repeats {
      for (sound, length) in sounds {
        id = u64(out.items.size)
        out.items.push(Item { id, pitch: sound, length })
        out.measures.push(number)
        out.lines += if sound is some(pitch) {
          writer.push_note(id, pitch, length)
        } else {
          writer.push_rest(id, length)
        }
      }

      out.lines += writer.push_bar(if time == measure.repeats { measure.bar } else { :single })
      number += 1
    }
  }

  out.lines += writer.finish()
  out
}

fn in_key(key: Key, letter: Letter) -> Alteration {
  if "fcgdaeb"[..max(key, 0)].contains(letter.name) { return :sharp }
  if "beadgcf"[..max(-key, 0)].contains(letter.name) { :flat } else { :natural }
}

// A note or a rest as it was read. `value` is 0 for a whole or a 16th, and 3 for an eighth.
data Heard { pitch: Pitch?, value: Int, dots: Int, start: Int, end: Int }

fn expected(line: Line) -> List<Heard> {
  line.links.map(link => Heard {
    pitch: link.item.pitch,
    value: Int(link.item.length.value) % 4,
    dots: link.item.length.dots,
    start: link.start,
    end: link.end,
  })
}

data Reader {
  key: Key,
  // Only such a reader can tell whether a runover's accidental is needed.
  has_read_from_top: Bool,
  // The accidentals of this measure, by letter and octave.
  altered: Map<(Letter, u8), Alteration> = Map(),
  previous: Pitch? = none,
  is_runover: Bool = false,
}

fn Reader.read_line(edit self, cells: [u8]) -> List<Heard> {
  var heard = List<Heard>(), before = List<Heard>(), at = 0
  @previous = none
  for word in cells.split(' ') {
    is_divided = word.ends_with(`"`)
    music =
      word.strip_suffix(`"`) else word.strip_suffix("<K'") else word.strip_suffix("<K") else word
    expect not music.is_empty()
    if music == "7" {
      expect not before.is_empty()
      before = before.map(each => Heard { ..each, start: at, end: at + 1 })
    } else {
      before = []
      var next = at
      while next < at + music.size {
        before.push(@read_item(cells[..at + music.size], next))
        next = before[before.size - 1].end
      }
    }

    heard += before
    at += word.size + 1
    if is_divided { expect at > cells.size } else { @altered.clear() }
    if music.size < word.size { @previous = none }
    if music.size < word.size or @is_runover { before = [] }
    @is_runover = is_divided
  }

  heard
}

// Also expects that each sign was needed, though a runover may restate an accidental.
fn Reader.read_item(edit self, cells: [u8], start: Int) -> Heard {
  octave_at = cells.skip(start, ascii_set("<*%"))
  note_at = cells.skip(octave_at, ascii_set(`@^_".;,`))
  end = cells.skip(note_at + 1, "'")
  dots = end - note_at - 1
  if "MUVX".find(cells[note_at]) is some(value) {
    expect note_at == start
    return Heard { pitch: none, value, dots, start, end }
  }

  index = `YZ&=(!)NOPQRST?:$]\[WDEFGHIJ`.find(cells[note_at]) else panic("not a note")
  letter = Letter.all[index % 7]
  marked =
    ["@@", "@", "^", "_", `"`, ".", ";", ",", ",,"].find(cells[octave_at..note_at].utf8_lossy())
  implied = @previous.map(previous => implied_octave(previous, letter))
  expect marked != implied
  octave = u8(marked else implied else panic("nothing gives the octave"))

  signed = ["<<", "<", "*", "%", "%%"].find(cells[start..octave_at].utf8_lossy())
  in_force = @altered.get((letter, octave)) else in_key(@key, letter)
  alteration = signed.map(place => Alteration.all[place]) else in_force
  if signed is not none {
    is_restated = @is_runover and @altered.has((letter, octave))
    if @has_read_from_top { expect alteration != in_force or is_restated }
    @altered[(letter, octave)] = alteration
  }

  @previous = Pitch { letter, alteration, octave }
  Heard { pitch: @previous, value: index / 7, dots, start, end }
}

// An unmarked note is a second or a third away if it can be, and otherwise in the same octave.
fn implied_octave(previous: Pitch, letter: Letter) -> Int {
  rise = Int(letter) - Int(previous.letter)
  Int(previous.octave) + if rise >= 5 { -1 } else if rise <= -5 { 1 } else { 0 }
}

test "someone who reads from the top finds each item where its link says" (
  melody: List<Measure>,
  key: Key,
  width: Width,
) {
  transcript = transcribe(melody, key, width)
  var reader = Reader { key, has_read_from_top: true }
  for line in transcript.lines { expect reader.read_line(line.cells) == expected(line) }
  expect transcript.lines.flat_map(line => line.links.map(link => link.item)) == transcript.items
}

test "so does someone who starts at any line" (melody: List<Measure>, key: Key, width: Width) {
  for line in transcribe(melody, key, width).lines {
    var reader = Reader { key, has_read_from_top: false }
    expect reader.read_line(line.cells) == expected(line)
  }
}

test "lines fit, and have a hyphen just where a measure is divided" (
  melody: List<Measure>,
  key: Key,
  width: Width,
) {
  transcript = transcribe(melody, key, width)
  var done = 0
  for line in transcript.lines {
    expect 0 < line.cells.size <= width
    done += line.links.size
    is_divided = transcript.measures.get(done) == transcript.measures[done - 1]
    expect line.cells.ends_with(`"`) == is_divided

    // A divided measure starts its own line, and fills it but for less than the widest note.
    if is_divided {
      expect not line.cells.has(' ') and line.cells.size > width - 11
    }
  }
}
