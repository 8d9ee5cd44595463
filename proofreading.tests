// Writes generated melodies, and reads them back as a person would. The readers here know the
// standard signs and rules by heart, and call none of the library's code.

import ./generated_styles { Spare }
import ./line { Line }
import ./melodies { Break, Event, Melody, bar_after, in_key, transcribe, with_breaks }
import ./music { Alteration, Bar, Key, Letter, Marks, Pitch }
import ./samples { plain_style, standard_style }
import ./style { Style }

// The cells of the widest note and a double bar, which is the least that a line may have.
fn widest_with_bar(is_phrased: Bool) -> Int {
  if is_phrased { 16 } else { 12 }
}

fn style_of(spare: Spare, key: Key, is_phrased: Bool) -> Style {
  width = widest_with_bar(is_phrased) + spare
  if is_phrased { standard_style(width, key) } else { plain_style(width, key) }
}

// A note or a rest as it was read, with the bar line after it. `value` is 0 for a whole or a 16th,
// and 3 for an eighth.
data Heard {
  pitch: Pitch?,
  value: Int,
  dots: Int,
  marks: Marks = Marks {},
  start: Int,
  end: Int,
  bar: Bar? = none,
}

fn expected(events: [Event], line: Line) -> List<Heard> {
  line.links.map(link => Heard {
    pitch: link.item.pitch,
    value: Int(link.item.length.value) % 4,
    dots: link.item.length.dots,
    marks: link.item.marks,
    start: link.start,
    end: link.end,
    bar: bar_after(events, Int(link.item.id)),
  })
}

data Reader {
  key: Key,
  // Only such a reader can tell whether a runover's accidental is needed.
  has_read_from_top: Bool,
  // The accidentals of this measure, by letter and octave.
  altered: Map<(Letter, u8), Alteration> = Map(),
  previous: Pitch? = none,
  is_runover: Bool = false,
  // The last note had a tie, or a slur sign.
  is_tied: Bool = false,
  is_slurred: Bool = false,
  // A tie brought these into the measure with no sign, though they depart from the key.
  carried: Set<(Letter, u8)> = Set(),
}

fn Reader.read_line(edit self, cells: [u8]) -> List<Heard> {
  var heard = List<Heard>(), before = List<Heard>(), at = 0
  @previous = none
  for word in cells.split(' ') {
    is_divided = word.ends_with(`"`)
    music =
      word.strip_suffix(`"`) else word.strip_suffix("<K'") else word.strip_suffix("<K") else word
    expect not music.is_empty()
    if music == "7" or music == "7@C" {
      expect not before.is_empty()
      before = before.map(each => Heard { ..each, start: at, end: at + 1 })
      @is_tied = music == "7@C"
      before[before.size - 1].marks.is_tied = @is_tied
      before[before.size - 1].end = at + music.size
    } else {
      before = []
      var next = at
      while next < at + music.size {
        before.push(@read_item(cells[..at + music.size], next))
        next = before[before.size - 1].end
      }
    }

    heard += before
    heard[heard.size - 1].bar = bar_shown_by(word[music.size..])
    at += word.size + 1
    if is_divided {
      expect at > cells.size
    } else {
      @altered.clear()
      @carried.clear()
    }

    if music.size < word.size { @previous = none }
    if music.size < word.size or @is_runover { before = [] }
    @is_runover = is_divided
  }

  heard
}

fn bar_shown_by(ending: [u8]) -> Bar? {
  match ending.utf8_lossy() {
    "" => :single
    "<K'" => :sectional
    "<K" => :final
    else => none
  }
}

fn Reader.read_item(edit self, cells: [u8], start: Int) -> Heard {
  has_opening = cells[start..].starts_with(";B")
  sound = @read_sound(cells, if has_opening { start + 2 } else { start })
  var end = sound.end
  has_slur = cells[end..].starts_with("C")
  has_closing = cells[end..].starts_with("^2")
  end += if has_slur { 1 } else if has_closing { 2 } else { 0 }
  @is_tied = cells[end..].starts_with("@C")
  if @is_tied { end += 2 }

  marks = Marks {
    is_tied: @is_tied,
    begins_slur: has_opening or (has_slur and not @is_slurred),
    ends_slur: has_closing or (@is_slurred and not has_slur),
  }

  @is_slurred = has_slur
  Heard { ..sound, marks, start, end }
}

// Also expects that each sign was needed, though a runover may restate an accidental.
fn Reader.read_sound(edit self, cells: [u8], start: Int) -> Heard {
  octave_at = cells.skip(start, ascii_set("<*%"))
  note_at = cells.skip(octave_at, ascii_set(`@^_".;,`))
  end = cells.skip(note_at + 1, "'")
  dots = end - note_at - 1
  if "MUVX".find(cells[note_at]) is some(value) {
    expect note_at == start
    return Heard { pitch: none, value, dots, start, end }
  }

  index = `YZ&=(!)NOPQRST?:$]\[WDEFGHIJ`.find(cells[note_at]) else panic("not a note")
  letter = Letter.all[index % 7]
  marked =
    ["@@", "@", "^", "_", `"`, ".", ";", ",", ",,"].find(cells[octave_at..note_at].utf8_lossy())
  implied = @previous.map(previous => implied_octave(previous, letter))
  expect marked != implied
  octave = u8(marked else implied else panic("nothing gives the octave"))

  signed = ["<<", "<", "*", "%", "%%"].find(cells[start..octave_at].utf8_lossy())
  in_force = @altered.get((letter, octave)) else in_key(@key, letter)
  var alteration = signed.map(place => Alteration.all[place]) else in_force
  if @is_tied and @previous is some(held) {
    expect signed is none and (letter, octave) == (held.letter, held.octave)
    alteration = held.alteration
    if alteration != in_force { @carried.add((letter, octave)) }
  } else if signed is not none {
    is_restated = @carried.has((letter, octave)) or (@is_runover and @altered.has((letter, octave)))
    if @has_read_from_top { expect alteration != in_force or is_restated }
    @altered[(letter, octave)] = alteration
    _ = @carried.swap_remove((letter, octave))
  } else {
    expect not @carried.has((letter, octave))
  }

  @previous = Pitch { letter, alteration, octave }
  Heard { pitch: @previous, value: index / 7, dots, start, end }
}

// An unmarked note is a second or a third away if it can be, and otherwise in the same octave.
fn implied_octave(previous: Pitch, letter: Letter) -> Int {
  rise = Int(letter) - Int(previous.letter)
  Int(previous.octave) + if rise >= 5 { -1 } else if rise <= -5 { 1 } else { 0 }
}

test "someone who reads from the top finds each item where its link says, and each bar line" (
  melody: Melody,
  key: Key,
  spare: Spare,
  breaks: List<Break>,
) {
  style = style_of(spare, key, each(false, true))
  events = with_breaks(melody.events(style), breaks[..each(0, breaks.size)])
  lines = transcribe(style, events)
  var reader = Reader { key, has_read_from_top: true }
  for line in lines {
    expect reader.read_line(line.cells) == expected(events, line)
  }

  expect lines.flat_map(line => line.links.map(link => link.item))
    == events.map(event => event.item)
}

fn without_first_slur(take heard: List<Heard>) -> List<Heard> {
  var kept = heard
  kept[0].marks = Marks { is_tied: kept[0].marks.is_tied }
  kept
}

test "someone who starts at any line finds each item where its link says, and each bar line" (
  melody: Melody,
  key: Key,
  spare: Spare,
  breaks: List<Break>,
) {
  style = style_of(spare, key, each(false, true))
  events = with_breaks(melody.events(style), breaks[..each(0, breaks.size)])
  for line in transcribe(style, events) {
    var reader = Reader { key, has_read_from_top: false }

    // No slur is restated, so this reader can't tell whether one reaches the line's first note.
    heard = reader.read_line(line.cells)
    pushed = expected(events, line)
    expect without_first_slur(heard) == without_first_slur(pushed)
  }
}

// A line's cells, and the events that it has links for.
data Passage { cells: List<u8>, events: List<Event>, is_divided: Bool, is_last: Bool }

// Writes the events, and expects that the lines have a link for each.
fn passages(style: Style, events: [Event]) -> List<Passage> {
  var found = List<Passage>(), done = 0
  for line in transcribe(style, events) {
    first = done
    done += line.links.size
    found.push(Passage {
      cells: line.cells,
      events: events[first..done],
      is_divided: bar_after(events, done - 1) is none,
      is_last: done == events.size,
    })
  }

  expect done == events.size
  found
}

fn Passage.expect_fit_and_hyphen(self, style: Style) {
  expect 0 < @cells.size <= style.width
  expect @cells.ends_with(`"`) == @is_divided
}

test "lines fit, and have a hyphen just where a measure is divided" (
  melody: Melody,
  key: Key,
  spare: Spare,
) {
  is_phrased = each(false, true)
  style = style_of(spare, key, is_phrased)
  for passage in passages(style, melody.events(style)) {
    passage.expect_fit_and_hyphen(style)

    // A divided measure starts its own line, and fills it so far that the widest note and a double
    // bar wouldn't fit in place of the hyphen.
    if passage.is_divided {
      room = style.width - passage.cells.size + style.signs.hyphen.size
      expect not passage.cells.has(' ') and room < widest_with_bar(is_phrased)
    }
  }
}

test "a line ends at each break, and has a hyphen only if its measure goes on" (
  melody: Melody,
  key: Key,
  spare: Spare,
  breaks: List<Break>,
) {
  style = style_of(spare, key, each(false, true))
  for passage in passages(style, with_breaks(melody.events(style), breaks)) {
    passage.expect_fit_and_hyphen(style)
    expect passage.events[..passage.events.size - 1].all(event => event.breaks is none)
  }
}

test "at the largest width, a line ends only at a break" (
  melody: Melody,
  key: Key,
  breaks: List<Break>,
) {
  style = standard_style(1 << 56, key)
  events = with_breaks(melody.events(style), breaks[..each(0, breaks.size)])
  for passage in passages(style, events) {
    expect passage.is_last or passage.events[passage.events.size - 1].breaks is not none
  }
}
