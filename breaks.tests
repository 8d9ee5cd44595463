// The breaks that the caller pushes.

import ./braille { EmptyMeasure, Writer }
import ./phrasing { max_short_slur }
import ./samples { plain_style, standard_style }
import ./writing { lines_of, phrased, push_word, written }

test "a song's lines end where its words do, just before an upbeat" {
  song = "d4 | (g4:2 b4:8 g4:8) | b4:2 a4 | g4:2 e4 | d4:2 / "
    + "d4 | (g4:2 b4:8 g4:8) | b4:2 (a4:8 b4:8) | d5:2. |]"
  expect phrased(song, key: 1) == [`": RCJCH T[ R$ O"`, `": RCJCH TICJ O'<K`]
}

test "at a break after a bar line, the line simply ends" {
  expect phrased("c4 d4 | e4 f4 || / g4 a4 | / b4 c5 |]") == [`"?: $]<K'`, `"\[`, `"W?<K`]
}

test "after a break inside a measure, accidentals are as in any divided measure" {
  expect phrased("c4 f#4 bb4 / f#4 b4 | f4") == [`"?%]<W"`, `%"]*W ]`]
  expect phrased("f#4~ | f#4 / g4 / f4") == [`%"]@C ]"`, `"\"`, `*"]`]
}

test "ties and slurs cross a break, and a slur keeps its form" {
  expect phrased("(c4 d4 / e4) f#4~ | / f#4 f#4 g4") == [`"?C:C"`, `"$%]@C`, `%"]]\`]
  expect phrased("(c4 / d4 | / e4 / f4)") == [`"?C"`, `":C`, `"$C"`, `"]`]
  expect phrased("(c4 / d4 | / e4 / f4 / g4)") == [`;B"?"`, `":`, `"$"`, `"]"`, `"\^2`]
  expect phrased("(c4 / d4 /") == [`;B"?"`, `":`]
}

test "a rest after a break makes the slur long, and may have a line to itself" {
  expect phrased("(c4 / r | / d4) e4") == [`;B"?"`, "V", `":^2$`]
}

test "a measure with a break inside it isn't abbreviated, nor is the next" {
  expect phrased("c4 e4 g4 | c4 e4 g4 | / c4 e4 g4 | c4 / e4 g4 | c4 e4 g4")
    == [`"?$\ 7`, `"?$\ ?"`, `"$\ ?$\`]
  expect phrased("c4 e4 | c4 e4 / c4 e4 | c4 e4") == [`"?$ ?$"`, `"?$ ?$`]
}

test "the notes before a measure's first break stay on the line if they and the hyphen fit" {
  start = "c4 d4 e4 f4 | g4 a4 b4 c5 | d5 c5"
  expect phrased("{start} / b4 a4 g4 f4 e4 d4 | c4", 16) == [`"?:$] \[W? :?"`, `"W[\]$: ?`]
  expect phrased("{start} b4 a4 g4 f4 e4 / d4 | c4", 16) == [`"?:$] \[W?`, `.:?W[\]$"`, `": ?`]
  expect phrased("{start} b4 a4 / g4", 16) == [`"?:$] \[W? :?W["`, `"\`]
  expect phrased("{start} b4 a4 g4 / f4", 16) == [`"?:$] \[W?`, `.:?W[\"`, `"]`]
}

test "a line that grows too long between breaks is divided, with no signs for ties or slurs" {
  for count in [11, 12, 13, 20] {
    expect written("c4 / {"d4 ".repeat(count)} / e4", plain_style(12))
      == [`"?"`, `"::::::::::"`, `"` + ":".repeat(count - 10) + `"`, `"$`]
  }
}

test "a measure between two breaks may take several lines" {
  full_line = `"$$$$$$$$$$$$$$"`
  expect phrased("c4 d4 | / {"e4 ".repeat(30)} / f4", 16)
    == [`"?:`, full_line, full_line, `"$$"`, `"]`]
}

test "a break at the start, at the end or after another does nothing, and none has a link" {
  melody = "/ c4 r / / r d4 | /"
  expect phrased(melody) == [`"?V"`, `V":`]
  expect lines_of(melody).map(line => line.links.map(link => link.item.id)) == [[1, 2], [5, 6]]
  expect written("/ /") == []
}

test "a break just before a bar line or the end counts as one after it" {
  expect written("c4 d4 / | e4 / || / f4 /") == [`"?:`, `"$<K'`, `"]`]
  expect written("c4 d4 | c4 d4 / | c4 d4 | c4 d4 /") == [`"?: 7`, `"?: 7`]
  expect phrased("(c4 / | d4 / |] e4)") == [`"?C`, `":C<K`, `"$`]
}

test "a break changes no refusal, and outlasts one" {
  var writer = Writer(standard_style())
  var lines = writer.push_break()
  expect writer.push_bar(:single) fails EmptyMeasure {}
  (first, next, sign) = each(("c4~", "c4", ""), ("(c4~", "c4)", "C"))
  lines += push_word(edit writer, first) + writer.push_break()
  has_bar = each(false, true)
  if has_bar {
    lines += writer.push_bar(:single) + writer.push_break()
    expect writer.push_bar(:single) fails EmptyMeasure {}
  }

  expect push_word(edit writer, "d4") fails :broken_tie
  lines += push_word(edit writer, next)
  hyphen = if has_bar { "" } else { `"` }
  expect (lines + writer.finish()).map(line => line.cells.utf8_lossy())
    == [`"?` + "{sign}@C{hyphen}", `"?`]
}

test "lines keep coming between breaks, however wide they may be" {
  var writer = Writer(standard_style(10_000)), returned = 0
  first = each("c4", "(c4")
  for id in 0..100 {
    returned += push_word(edit writer, if id == 0 { first } else { "d4" }).size
    returned += writer.push_break().size
    expect id - returned < max_short_slur
  }
}
