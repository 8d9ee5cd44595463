// What it means for a reader to start at any line. It's here so that claims can use it, and is
// never built.

import ./line { Line }
import ./reading { Reader, Sound, proofread, reads_back, sound_of }
import ./signs { Sign }
import ./splitting { split }
import ./style { Style }

// Someone who has seen no other line gets the items of this one's links, apart from slurs. They
// aren't restated, so one may have begun on an earlier line.
pub spec fn reads_alone(style: Style, line: Line) -> Bool {
  split(style.signs, line.cells) is some(signs)
    and newcomer(style, signs) is some(reader)
    and are_alike(reader.heard, line.links.map(link => sound_of(link.item)))
}

// They're the same in all but their slurs.
spec fn are_alike(sounds: [Sound], others: [Sound]) -> Bool {
  sounds.size == others.size and every at, sound in sounds {
    other = others[at]
    sound.pitch == other.pitch
      and sound.shape == other.shape
      and sound.dots == other.dots
      and sound.marks.is_tied == other.marks.is_tied
  }
}

// Reads a line as if it began the melody. An accidental may be there only for those who have read
// the line before, so this reader passes over one that tells it nothing. It ignores slurs.
spec fn newcomer(style: Style, signs: [Sign]) -> Reader? {
  last = signs.last() else return Reader {}
  follow(style, try newcomer(style, signs[..signs.size - 1]), last)
}

spec fn follow(style: Style, reader: Reader, sign: Sign) -> Reader? {
  if sign is :slur | :closing_bracket { return reader }

  unsigned = Reader { ..reader, accidental: none }
  if sign is :note(_, letter)
      and unsigned.pitch_of(style, letter) == reader.pitch_of(style, letter) {
    unsigned.read_sign(style, sign)
  } else {
    reader.read_sign(style, sign)
  }
}

// If lines read back from the top, then each of them can be read without the others.
pub proof fn any_line_reads_alone(style: Style, lines: [Line]) {
  require reads_back(style, lines)
  claim every line in lines { reads_alone(style, line) }
  decreases lines.size

  if lines.last() is some(line) {
    earlier = lines[..lines.size - 1]
    any_line_reads_alone(style, earlier)
    if split(style.signs, line.cells) is some(signs) and proofread(style, earlier) is some(start) {
      // All that the reader from the top brings to a line is doubt about some accidentals, and
      // perhaps a slur.
      prove keeps_up(Reader {}, start)
      newcomer_keeps_up(style, start, signs)
    }
  }
}

// The newcomer knows all that the reader from the top is sure of.
spec fn keeps_up(new: Reader, top: Reader) -> Bool {
  are_alike(new.heard, top.heard)
    and new.is_tied == top.is_tied
    and not new.is_slurred
    and new.previous == top.previous
    and new.accidental == top.accidental
    and new.octave == top.octave
    and (top.measure_start is none or new.measure_start == top.measure_start)
    and (top.repeat_start is none or new.repeat_start == top.repeat_start)
    and every at, each in top.in_force { each is :in_doubt or new.in_force[at] == each }
}

proof fn newcomer_keeps_up(style: Style, start: Reader, signs: [Sign]) {
  require keeps_up(Reader {}, start)
  claim if start.read(style, signs) is some(top) {
    newcomer(style, signs) is some(new) and keeps_up(new, top)
  }

  decreases signs.size

  if signs.last() is some(sign) {
    before = signs[..signs.size - 1]
    newcomer_keeps_up(style, start, before)
    if start.read(style, before) is some(top) and newcomer(style, before) is some(new) {
      sign_is_followed(style, new, top, sign)
    }
  }
}

proof fn sign_is_followed(style: Style, new: Reader, top: Reader, sign: Sign) {
  require keeps_up(new, top)
  claim if top.read_sign(style, sign) is some(next_top) {
    follow(style, new, sign) is some(next_new) and keeps_up(next_new, next_top)
  }
}
