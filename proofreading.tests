// Writes generated melodies, and reads them back as a person would. The readers here know the
// standard signs and rules by heart, and call none of the library's code.

import ./line { Line }
import ./melodies { Event, Melody, bar_after, in_key, transcribe }
import ./music { Alteration, Bar, Key, Letter, Pitch }
import ./samples { standard_style }

type Width = Int where 12 <= it <= 42

// A note or a rest as it was read, with the bar line after it. `value` is 0 for a whole or a 16th,
// and 3 for an eighth.
data Heard { pitch: Pitch?, value: Int, dots: Int, start: Int, end: Int, bar: Bar? = none }

fn expected(events: [Event], line: Line) -> List<Heard> {
  line.links.map(link => Heard {
    pitch: link.item.pitch,
    value: Int(link.item.length.value) % 4,
    dots: link.item.length.dots,
    start: link.start,
    end: link.end,
    bar: bar_after(events, Int(link.item.id)),
  })
}

data Reader {
  key: Key,
  // Only such a reader can tell whether a runover's accidental is needed.
  has_read_from_top: Bool,
  // The accidentals of this measure, by letter and octave.
  altered: Map<(Letter, u8), Alteration> = Map(),
  previous: Pitch? = none,
  is_runover: Bool = false,
}

fn Reader.read_line(edit self, cells: [u8]) -> List<Heard> {
  var heard = List<Heard>(), before = List<Heard>(), at = 0
  @previous = none
  for word in cells.split(' ') {
    is_divided = word.ends_with(`"`)
    music =
      word.strip_suffix(`"`) else word.strip_suffix("<K'") else word.strip_suffix("<K") else word
    expect not music.is_empty()
    if music == "7" {
      expect not before.is_empty()
      before = before.map(each => Heard { ..each, start: at, end: at + 1 })
    } else {
      before = []
      var next = at
      while next < at + music.size {
        before.push(@read_item(cells[..at + music.size], next))
        next = before[before.size - 1].end
      }
    }

    heard += before
    heard[heard.size - 1].bar = bar_shown_by(word[music.size..])
    at += word.size + 1
    if is_divided { expect at > cells.size } else { @altered.clear() }
    if music.size < word.size { @previous = none }
    if music.size < word.size or @is_runover { before = [] }
    @is_runover = is_divided
  }

  heard
}

fn bar_shown_by(ending: [u8]) -> Bar? {
  match ending.utf8_lossy() {
    "" => :single
    "<K'" => :sectional
    "<K" => :final
    else => none
  }
}

// Also expects that each sign was needed, though a runover may restate an accidental.
fn Reader.read_item(edit self, cells: [u8], start: Int) -> Heard {
  octave_at = cells.skip(start, ascii_set("<*%"))
  note_at = cells.skip(octave_at, ascii_set(`@^_".;,`))
  end = cells.skip(note_at + 1, "'")
  dots = end - note_at - 1
  if "MUVX".find(cells[note_at]) is some(value) {
    expect note_at == start
    return Heard { pitch: none, value, dots, start, end }
  }

  index = `YZ&=(!)NOPQRST?:$]\[WDEFGHIJ`.find(cells[note_at]) else panic("not a note")
  letter = Letter.all[index % 7]
  marked =
    ["@@", "@", "^", "_", `"`, ".", ";", ",", ",,"].find(cells[octave_at..note_at].utf8_lossy())
  implied = @previous.map(previous => implied_octave(previous, letter))
  expect marked != implied
  octave = u8(marked else implied else panic("nothing gives the octave"))

  signed = ["<<", "<", "*", "%", "%%"].find(cells[start..octave_at].utf8_lossy())
  in_force = @altered.get((letter, octave)) else in_key(@key, letter)
  alteration = signed.map(place => Alteration.all[place]) else in_force
  if signed is not none {
    is_restated = @is_runover and @altered.has((letter, octave))
    if @has_read_from_top { expect alteration != in_force or is_restated }
    @altered[(letter, octave)] = alteration
  }

  @previous = Pitch { letter, alteration, octave }
  Heard { pitch: @previous, value: index / 7, dots, start, end }
}

// An unmarked note is a second or a third away if it can be, and otherwise in the same octave.
fn implied_octave(previous: Pitch, letter: Letter) -> Int {
  rise = Int(letter) - Int(previous.letter)
  Int(previous.octave) + if rise >= 5 { -1 } else if rise <= -5 { 1 } else { 0 }
}

test "someone who reads from the top finds each item where its link says, and each bar line" (
  melody: Melody,
  key: Key,
  width: Width,
) {
  events = melody.events(standard_style(width, key))
  lines = transcribe(standard_style(width, key), events)
  var reader = Reader { key, has_read_from_top: true }
  for line in lines {
    expect reader.read_line(line.cells) == expected(events, line)
  }

  expect lines.flat_map(line => line.links.map(link => link.item))
    == events.map(event => event.item)
}

test "so does someone who starts at any line" (melody: Melody, key: Key, width: Width) {
  events = melody.events(standard_style(width, key))
  for line in transcribe(standard_style(width, key), events) {
    var reader = Reader { key, has_read_from_top: false }
    expect reader.read_line(line.cells) == expected(events, line)
  }
}

test "lines fit, and have a hyphen just where a measure is divided" (
  melody: Melody,
  key: Key,
  width: Width,
) {
  events = melody.events(standard_style(width, key))
  var done = 0
  for line in transcribe(standard_style(width, key), events) {
    expect 0 < line.cells.size <= width
    done += line.links.size
    is_divided = bar_after(events, done - 1) is none
    expect line.cells.ends_with(`"`) == is_divided

    // A divided measure starts its own line, and fills it but for less than the widest note.
    if is_divided {
      expect not line.cells.has(' ') and line.cells.size > width - 11
    }
  }
}
