// The standard tables, and a short way to write music, for the other tests.

import ./music { Alteration, Bar, Item, Key, Length, Letter, Marks, Pitch, Value }
import ./octaves { IntervalRules }
import ./signs { Cell, PhrasingSigns, SignTables }
import ./style { Style }

pub fn cells(ascii: Str) -> List<Cell> { copy ascii.bytes }

fn note_row(ascii: Str) -> [List<Cell>; 7] {
  [[ascii[0]], [ascii[1]], [ascii[2]], [ascii[3]], [ascii[4]], [ascii[5]], [ascii[6]]]
}

// The standard signs in Braille ASCII, without those for ties and slurs.
pub fn plain_signs() -> SignTables {
  SignTables {
    notes: [note_row("YZ&=(!)"), note_row("NOPQRST"), note_row(`?:$]\[W`), note_row("DEFGHIJ")],
    rests: [cells("M"), cells("U"), cells("V"), cells("X")],
    dot: cells("'"),
    accidentals: [cells("<<"), cells("<"), cells("*"), cells("%"), cells("%%")],
    octaves: [cells("@@"), ['@'], ['^'], ['_'], ['"'], ['.'], [';'], [','], cells(",,")],
    space: cells(" "),
    sectional_bar: cells("<K'"),
    final_bar: cells("<K"),
    repeat: cells("7"),
    hyphen: cells(`"`),
  }
}

pub fn standard_phrasing() -> PhrasingSigns {
  PhrasingSigns {
    tie: cells("@C"),
    slur: cells("C"),
    opening_bracket: cells(";B"),
    closing_bracket: cells("^2"),
  }
}

pub const standard_intervals = IntervalRules {
  unison: :unmarked,
  second: :unmarked,
  third: :unmarked,
  fourth: :across_octaves,
  fifth: :across_octaves,
  sixth: :marked,
  seventh: :marked,
}

// The standard style without the signs for ties and slurs, which allows narrower lines.
pub fn plain_style(width: Size = 40, key: Key = 0) -> Style {
  Style { signs: plain_signs(), intervals: standard_intervals, key, width }
}

// It has the signs for ties and slurs, as in the small caller's tables.rs.
pub fn standard_style(width: Size = 40, key: Key = 0) -> Style {
  var style = plain_style(width, key)
  style.signs.phrasing = standard_phrasing()
  style
}

// Reads a pitch such as "c4", "f#5" or "bb3".
pub fn pitch(name: Str) -> Pitch {
  letter = Letter.from_name(name[..1]) else panic("a pitch begins with its letter")
  alteration: Alteration = match name[1..name.size - 1] {
    "bb" => :double_flat
    "b" => :flat
    "" => :natural
    "#" => :sharp
    "##" => :double_sharp
    else => panic("not an accidental")
  }

  Pitch { letter, alteration, octave: name[name.size - 1] - '0' }
}

// Reads a note or a rest, such as "f#4:8.", "(c4", "d4)~" or "r:2". With no value, it's a quarter.
pub fn item(word: Str, id: u64 = 0) -> Item {
  (name, written_length) = word.trim_chars(ascii_set("()~")).cut(':')
  length = written_length else "4"
  at = ["1", "2", "4", "8", "16", "32", "64", "128"].find(length.trim_chars("."))
    else panic("not a value")

  Item {
    id,
    pitch: if name == "r" { none } else { pitch(name) },
    length: Length { value: Value.all[at], dots: u8(length.count(".")) },
    marks: Marks { is_tied: word.has('~'), begins_slur: word.has('('), ends_slur: word.has(')') },
  }
}

// Reads "|", "||" or "|]".
pub table bar(word: Str) -> Bar? {
  "|"  => some(:single)
  "||" => some(:sectional)
  "|]" => some(:final)
  else => none
}
