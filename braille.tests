import ./line { Link }
import ./samples { cells, item, pitch, plain_style, standard_style }
import ./writing { braille, covered, lines_of, phrased, push_word }

const quarter = Length { value: :quarter }

test "a tune is written as a transcriber would" {
  ode = "f#4 f#4 g4 a4 | a4 g4 f#4 e4 | d4 d4 e4 f#4 | f#4:4. e4:8 e4:2 |]"
  expect braille(ode, plain_style(key: 2)) == [`"]]\[ [\]$ ::$] ]'FP<K`]
}

test "octaves and intervals go by the letter, and not by the sound" {
  expect phrased("b#3 cb4 b#3 c4 b4") == [`%_W<?W*?"W`]
}

test "an empty melody has no lines" { expect braille("") == [] }

test "a measure that doesn't fit moves to the next line, where it gets an octave sign" {
  expect braille("c4 d4 e4 f4 | g4 a4 b4 c5 | d5 c5 |", plain_style(12)) == [`"?:$] \[W?`, `.:?`]
  expect braille("c4 d4 e4 f4 | g4 a4 b4 c5 | d5 c5 |", plain_style(13)) == [`"?:$] \[W? :?`]
}

test "a line that begins with rests has an octave sign on its first note" {
  expect braille("{"c4 ".repeat(11)} | r:1 | r d4", plain_style(12)) == [`"???????????`, `M V":`]
}

test "a measure that's too long for a line starts a new one, and is divided" {
  for count in [12, 13, 18] {
    expect braille("c4 | {"d4 ".repeat(count)} | e4", plain_style(12))
      == [`"?`, `"::::::::::"`, `"` + ":".repeat(count - 10) + " $"]
  }
}

test "a measure that fits isn't divided for want of room for a hyphen" {
  var style = plain_style(13)
  style.signs.hyphen = cells("---")
  expect braille("c4 ".repeat(12), style) == [`"????????????`]
}

test "nor is the rest of a divided measure, however long the measure is" {
  var style = plain_style(13)
  style.signs.hyphen = cells("---")
  full_lines = each(1..=14)
  expect braille("c4 ".repeat(9 * full_lines + 12), style)
    == List<Text>.filled(full_lines, `"?????????---`) + [`"????????????`]
}

test "after a hyphen, an accidental is written again unless the note had gone back to the key" {
  rests = "r ".repeat(8)
  expect braille("f#4 f#4 {rests} f#4", plain_style(12)) == [`%"]]VVVVVVV"`, `V%"]`]
  expect braille("f#4 f#4 {rests} f4", plain_style(12)) == [`%"]]VVVVVVV"`, `V*"]`]
  expect braille("f#4 f4 {rests} f4", plain_style(12)) == [`%"]*]VVVVVV"`, `VV"]`]
}

test "each measure that's the same as the one before is a repeat sign" {
  expect braille("c4 e4 g4 | c4 e4 g4 | c4 e4 g4 | a4 g4 | a4 g4 |]") == [`"?$\ 7 7 [\ 7<K`]
  expect braille("f#4 r | f#4 r | f4 r") == [`%"]V 7 ]V`]
}

test "every item of a repeated measure links to the sign" {
  expect lines_of("c4 r | c4 r")[0].links[2..] == [
    Link { item: item("c4", 3), start: 4, end: 5 },
    Link { item: item("r", 4), start: 4, end: 5 },
  ]
}

test "a measure that only looks the same isn't abbreviated" {
  expect braille("c4 d4 | c5 d5") == [`"?: .?:`]
  expect braille("c4:1 d4 | c4:16 d4") == [`"Y: Y:`]
  expect braille("c4 d4 | c4 d4 d4 | c4 d4") == [`"?: ?:: ?:`]
}

test "rests, and a measure of one cell, are written out" {
  expect braille("r:2 r | r:2 r | c4:1 | c4:1") == [`UV UV "Y Y`]
}

test "a repeat sign doesn't refer to another line or another section" {
  expect braille("c4 d4 e4 | ".repeat(7), plain_style(12)) == [`"?:$ 7 7 7 7`, `"?:$ 7`]
  expect braille("c4 d4 || c4 d4") == [`"?:<K' "?:`]
  expect braille("{"c4 ".repeat(10)} d4 e4 | d4 e4", plain_style(12)) == [`"??????????"`, `":$ :$`]
}

test "a repeat sign needs room for its double bar" {
  melody = "c4 d4 e4 | ".repeat(5) + "c4 d4 e4 ||"
  expect phrased(melody, 17) == [`"?:$ 7 7 7 7 7<K'`]
  expect phrased(melody, 16) == [`"?:$ 7 7 7 7`, `"?:$<K'`]
}

test "lines come back as the melody goes on, even with no bar lines" {
  var writer = Writer(plain_style(12)), returned = 0
  for id in 0..1000 {
    returned += writer.push_note(u64(id), pitch("c4"), quarter).sum(line => line.links.size)
    expect id - returned <= 2 * 12
  }
}

test "a bar line with nothing before it is refused, and changes nothing" {
  var writer = Writer(plain_style())
  expect writer.push_bar(:single) fails EmptyMeasure {}
  expect writer.push_rest(7, quarter) == [] and writer.push_bar(:single) == []
  expect writer.push_bar(:final) fails EmptyMeasure {}
  expect writer.finish().map(line => line.cells) == [cells("V")]
}

test "a bad style is refused" { expect Writer(plain_style(11)) fails :too_narrow(12) }

test "a tie follows its first note, inside the link, and stays if the melody ends there" {
  expect covered("f#4:2.~ f#4 g4~ |]") == [`%"Q'@C`, "]", `\@C`]
  expect lines_of("c4~", standard_style())[0].links[0].item.marks == Marks { is_tied: true }
}

test "a tie carries an accidental over a bar line, and the next such note is signed either way" {
  expect phrased("c4:2 f#4:2~ | f#4 f#4 g4 f#4~ | f#4~ f#4 f4:2") == [`"N%Q@C ]%]\]@C ]@C]*Q`]
  expect phrased("f#4~ | f#4 f5 f4 f4") == [`%"]@C ].]*"]]`]
  expect phrased("f#4~ | f#4 f#4", key: 1) == [`"]@C ]]`]
  expect phrased("f#4~ f#4 f#4") == [`%"]@C]]`]
}

test "a tied note that begins a line or follows a double bar is spelled as if untied" {
  expect phrased("c4 d4 e4 f4 | g4 a4 b4 c#5~ | c#5 c#5 d5 eb5~ || eb5:1", 16)
    == [`"?:$] \[W%?@C`, `%.??:<$@C<K' <.&`]
  expect phrased("{"r ".repeat(10)} f#4~ f#4 f#4", 16) == [`VVVVVVVVVV%"]@C"`, `%"]]`]
}

test "a tie makes no difference to octave signs" {
  var style = standard_style()
  style.intervals.unison = :marked
  expect braille("f#4~ | f#4:2", style) == [`%"]@C "Q`]
}

test "ties inside a repeat have to match, and those into it and out of it don't" {
  expect phrased("c4~ c4 | c4~ c4 | c4 c4") == [`"?@C? 7 ??`]
  expect phrased("f#4 g4 f#4~ | f#4 g4 f#4 | f#4 g4 f#4~ | f#4 f4") == [`%"]\]@C 7 7@C ]*]`]
  expect covered("c4 d4 | c4 d4~") == [`"?`, ":", "7", "7@C"]
}

test "a tie out of a measure counts on both sides in judging which is shorter" {
  expect phrased("c4:1~ | c4:1~ | c4:1") == [`"Y@C Y@C Y`]
  expect phrased("c4:2.~ | c4:2.~ | c4:2.") == [`"N'@C 7@C 7`]
  expect phrased("f#4:1~ | f#4:1 | f#4:1") == [`%"=@C = 7`]
}

test "a repeat sign isn't parted from its tie" {
  melody = "c4 d4 e4 | ".repeat(6) + "c4 d4 e4~"
  expect phrased(melody, 18) == [`"?:$ 7 7 7 7 7 7@C`]
  expect phrased(melody, 17) == [`"?:$ 7 7 7 7 7`, `"?:$@C`]
}

test "a tie has to reach the same pitch, even over a bar line" {
  var writer = Writer(standard_style())
  _ = push_word(edit writer, "c#4~")
  if each(false, true) { _ = writer.push_bar(:sectional) }
  before = writer
  expect push_word(edit writer, each("r", "d#4", "db4", "c4", "c#5")) fails :broken_tie
  expect writer.finish() == before.finish()
}

test "a slur of two to four notes has slur signs" {
  expect phrased("d4 | (g4:2 b4:8 g4:8) | b4:2 (a4:8 b4:8) | d5:2.~ | d5:2 r |]", key: 1)
    == [`": RCJCH TICJ O'@C OV<K`]
  expect phrased("(c4 | d4 || e4 |] f4) | g4") == [`"?C :C<K' "$C<K "] \`]
  expect covered("(f#4:4.~ f#4) (g4 a4)~") == [`%"]'C@C`, "]", `\C`, "[@C"]
}

test "one that has five notes or a rest, or is left open, has brackets" {
  melody = "(c4 d4 e4 f4) | (g4 a4 b4 c5 | d5:2)~ d5:2 | (c5 r b4) (a4"
  expect phrased(melody) == [`"?C:C$C] ;B\[W? O^2@CO ;B?VW^2;B[`]
  expect covered(melody)[4] == `;B\` and covered(melody)[8] == "O^2@C"
  expect phrased("(c#4~ c#4~ c#4~ c#4~ c#4)") == [`;B%"?@C?@C?@C?@C?^2`]
  expect phrased("(c4 | d4 e4 |]") == [`;B"? :$<K`]
}

test "no tie or slur is restated on the next line" {
  expect phrased("(c4 d4 e4 f4 g4 a4) bb4~ bb4 c5~", 16) == [`;B"?:$]\[^2<W@C"`, `<"W?@C`]
  expect phrased("{"r ".repeat(12)} (c4 d4 e4)", 16) == [`VVVVVVVVVVVV"?C"`, `":C$`]
}

test "a repeat's slurs have to match, and stay inside it" {
  melody = "(c4 e4) g4 c4~ | (c4 e4) g4 c4~ | (c4 e4) g4 c4 | c4 e4 g4 c4 | "
    + "c4 d4 (e4 | c4) d4 (e4 | c4) d4 e4"
  expect phrased(melody) == [`"?C$\?@C 7@C 7 ?$\? ?:$C ?:$C ?:$`]
  expect covered(melody)[4..8] == ["7", "7", "7", "7@C"]
  expect phrased("(c4 r e4) | (c4 r e4)") == [`;B"?V$^2 7`]
  expect phrased("(e4 | c4 d4 | c4 d4 | e4)") == [`;B"$ ?: ?: $^2`]
  expect phrased("(e4 | c4) (d4 | c4) (d4 | e4)") == [`"$C ?:C ?:C $`]
}

test "the writer carries on after each refusal" {
  var writer = Writer(standard_style()), lines = List<Line>(), refused = List<Text>()
  for at, word in "c4~ r c#4 c5 | c4 d4) (e4 (f4 (f4) g4)".words().list() {
    lines += push_word(edit writer, word, u64(at)) catch BadPhrasing(reason) {
      refused.push("{word} {reason.name}")
      continue
    }
  }

  [line] = (lines + writer.finish()) else panic("it fits on one line")
  expect line.cells == cells(`"?@C ?$C\`)
  expect line.links.map(link => link.item.id) == [0, 5, 7, 10]
  expect refused == [
    "r broken_tie",
    "c#4 broken_tie",
    "c5 broken_tie",
    "d4) no_slur_open",
    "(f4 slur_already_open",
    "(f4) slur_over_one_note",
  ]
}

test "a slur that's undecided still refuses a second bar line, and a broken tie" {
  var writer = Writer(standard_style())
  expect push_word(edit writer, "(c4~") == [] and writer.push_bar(:single) == []
  expect writer.push_bar(:final) fails EmptyMeasure {}
  expect push_word(edit writer, each("r", "d4)")) fails :broken_tie
  expect push_word(edit writer, "c4)") == []
  expect writer.finish().map(line => line.cells) == [cells(`"?C@C ?`)]
}

test "tables without the signs refuse any tie or slur" {
  var writer = Writer(plain_style(12))
  expect push_word(edit writer, each("c4~", "(c4", "c4)")) fails :no_signs
  expect push_word(edit writer, "c4") == [] and push_word(edit writer, "d4") == []
  expect writer.finish().map(line => line.cells) == [cells(`"?:`)]
}

test "lines keep coming under a slur or a chain of ties that never ends" {
  var writer = Writer(standard_style(16)), returned = 0
  (first, next) = each(("(c4", "d4"), ("c4~", "c4~"), ("(c4~", "c4~"))
  has_bars = each(false, true)
  for id in 0..1000 {
    returned += push_word(edit writer, if id == 0 { first } else { next })
      .sum(line => line.links.size)
    if has_bars {
      returned += writer.push_bar(:single).sum(line => line.links.size)
    }

    expect id - returned <= 2 * 16
  }
}

test "a song's lines end where its words do, just before an upbeat" {
  song = "d4 | (g4:2 b4:8 g4:8) | b4:2 a4 | g4:2 e4 | d4:2 / "
    + "d4 | (g4:2 b4:8 g4:8) | b4:2 (a4:8 b4:8) | d5:2. |]"
  expect phrased(song, key: 1) == [`": RCJCH T[ R$ O"`, `": RCJCH TICJ O'<K`]
}

test "at a break after a bar line, the line simply ends" {
  expect phrased("c4 d4 | e4 f4 || / g4 a4 | / b4 c5 |]") == [`"?: $]<K'`, `"\[`, `"W?<K`]
}

test "after a break inside a measure, accidentals are as in any divided measure" {
  expect phrased("c4 f#4 bb4 / f#4 b4 | f4") == [`"?%]<W"`, `%"]*W ]`]
  expect phrased("f#4~ | f#4 / g4 / f4") == [`%"]@C ]"`, `"\"`, `*"]`]
}

test "ties and slurs cross a break, and a slur keeps its form" {
  expect phrased("(c4 d4 / e4) f#4~ | / f#4 f#4 g4") == [`"?C:C"`, `"$%]@C`, `%"]]\`]
  expect phrased("(c4 / d4 | / e4 / f4)") == [`"?C"`, `":C`, `"$C"`, `"]`]
  expect phrased("(c4 / d4 | / e4 / f4 / g4)") == [`;B"?"`, `":`, `"$"`, `"]"`, `"\^2`]
  expect phrased("(c4 / d4 /") == [`;B"?"`, `":`]
}

test "a rest after a break makes the slur long, and may have a line to itself" {
  expect phrased("(c4 / r | / d4) e4") == [`;B"?"`, "V", `":^2$`]
}

test "a measure with a break inside it isn't abbreviated, nor is the next" {
  expect phrased("c4 e4 g4 | c4 e4 g4 | / c4 e4 g4 | c4 / e4 g4 | c4 e4 g4")
    == [`"?$\ 7`, `"?$\ ?"`, `"$\ ?$\`]
  expect phrased("c4 e4 | c4 e4 / c4 e4 | c4 e4") == [`"?$ ?$"`, `"?$ ?$`]
}

test "the notes before a measure's first break stay on the line if they and the hyphen fit" {
  start = "c4 d4 e4 f4 | g4 a4 b4 c5 | d5 c5"
  expect phrased("{start} / b4 a4 g4 f4 e4 d4 | c4", 16) == [`"?:$] \[W? :?"`, `"W[\]$: ?`]
  expect phrased("{start} b4 a4 g4 f4 e4 / d4 | c4", 16) == [`"?:$] \[W?`, `.:?W[\]$"`, `": ?`]
  expect phrased("{start} b4 a4 / g4", 16) == [`"?:$] \[W? :?W["`, `"\`]
  expect phrased("{start} b4 a4 g4 / f4", 16) == [`"?:$] \[W?`, `.:?W[\"`, `"]`]
}

test "a line that grows too long between breaks is divided, with no signs for ties or slurs" {
  for count in [11, 12, 13, 20] {
    expect braille("c4 / {"d4 ".repeat(count)} / e4", plain_style(12))
      == [`"?"`, `"::::::::::"`, `"` + ":".repeat(count - 10) + `"`, `"$`]
  }
}

test "a measure between two breaks may take several lines" {
  full_line = `"$$$$$$$$$$$$$$"`
  expect phrased("c4 d4 | / {"e4 ".repeat(30)} / f4", 16)
    == [`"?:`, full_line, full_line, `"$$"`, `"]`]
}

test "a break at the start, at the end or after another does nothing, and none has a link" {
  melody = "/ c4 r / / r d4 | /"
  expect phrased(melody) == [`"?V"`, `V":`]
  expect lines_of(melody).map(line => line.links.map(link => link.item.id)) == [[1, 2], [5, 6]]
  expect braille("/ /") == []
}

test "a break just before a bar line or the end counts as one after it" {
  expect braille("c4 d4 / | e4 / || / f4 /") == [`"?:`, `"$<K'`, `"]`]
  expect braille("c4 d4 | c4 d4 / | c4 d4 | c4 d4 /") == [`"?: 7`, `"?: 7`]
  expect phrased("(c4 / | d4 / |] e4)") == [`"?C`, `":C<K`, `"$`]
}

test "a break changes no refusal, and outlasts one" {
  var writer = Writer(standard_style())
  var lines = writer.push_break()
  expect writer.push_bar(:single) fails EmptyMeasure {}
  (first, next, sign) = each(("c4~", "c4", ""), ("(c4~", "c4)", "C"))
  lines += push_word(edit writer, first) + writer.push_break()
  has_bar = each(false, true)
  if has_bar {
    lines += writer.push_bar(:single) + writer.push_break()
    expect writer.push_bar(:single) fails EmptyMeasure {}
  }

  expect push_word(edit writer, "d4") fails :broken_tie
  lines += push_word(edit writer, next)
  hyphen = if has_bar { "" } else { `"` }
  expect (lines + writer.finish()).map(line => line.cells.utf8_lossy())
    == [`"?` + "{sign}@C{hyphen}", `"?`]
}

test "lines keep coming between breaks, however wide they may be" {
  var writer = Writer(standard_style(10_000)), returned = 0
  first = each("c4", "(c4")
  for id in 0..100 {
    returned += push_word(edit writer, if id == 0 { first } else { "d4" }).size
    returned += writer.push_break().size
    expect id - returned < max_short_slur
  }
}
