// Lines that the reader rejects, whatever came before them and whatever their links say. If the
// reader were made more lenient, "the lines read back" would say less, and these would fail.

import ./line { Line }
import ./reading { Reader, proofread, reads_back }
import ./signs { Sign }
import ./splitting { split }
import ./style { Style }

// The line's first note has no octave sign.
pub proof fn unmarked_first_note_is_rejected(
  style: Style,
  earlier: [Line],
  line: Line,
  signs: [Sign],
  at: Int,
) {
  require split(style.signs, line.cells) is some(found) and found == signs
  require 0 <= at < signs.size, signs[at] is :note(_, _)
  require every sign in signs[..at] { sign is not :note(_, _) | :octave(_) }
  claim not reads_back(style, earlier + [line])

  if proofread(style, earlier) is some(start) {
    no_octave_is_known(style, start, signs[..at])
    rejection_is_final(style, start, signs, at)
  }
}

// The line ends before a note that has an opening bracket, an accidental or an octave sign, or
// begins with a sign that follows a note.
pub proof fn parted_note_is_rejected(style: Style, earlier: [Line], line: Line, signs: [Sign]) {
  require split(style.signs, line.cells) is some(found) and found == signs
  require signs.first() is some(:dot | :slur | :closing_bracket | :tie)
    or signs.last() is some(:opening_bracket | :accidental(_) | :octave(_))
    or any at in 1..signs.size {
      signs[at - 1] is :opening_bracket | :accidental(_) | :octave(_) and signs[at] is :hyphen
    }

  claim not reads_back(style, earlier + [line])
}

// One of the line's notes would be read the same without its accidental or its octave sign.
pub proof fn needless_sign_is_rejected(
  style: Style,
  earlier: [Line],
  line: Line,
  signs: [Sign],
  at: Int,
) {
  require split(style.signs, line.cells) is some(found) and found == signs
  require 0 <= at < signs.size
  require signs[at] is :note(_, letter)
    and proofread(style, earlier) is some(start)
    and start.read(style, signs[..at]) is some(reader)
    and reader.has_needless_sign(style, letter)
  claim not reads_back(style, earlier + [line])

  if proofread(style, earlier) is some(start) { rejection_is_final(style, start, signs, at) }
}

proof fn no_octave_is_known(style: Style, start: Reader, signs: [Sign]) {
  require start.previous is none, start.octave is none
  require every sign in signs { sign is not :note(_, _) | :octave(_) }
  claim if start.read(style, signs) is some(reader) {
    reader.previous is none and reader.octave is none
  }
}

proof fn rejection_is_final(style: Style, start: Reader, signs: [Sign], at: Int) {
  require 0 <= at < signs.size
  require if start.read(style, signs[..at]) is some(reader) {
    reader.read_sign(style, signs[at]) is none
  }

  claim start.read(style, signs) is none
}
