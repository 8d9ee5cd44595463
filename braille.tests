import ./line { Link }
import ./music { Key }
import ./samples { bar, cells, item, phrased_style, pitch, standard_style }

const quarter = Length { value: :quarter }

// Each item's id is the position of its word.
fn lines_of(melody: Str, style: Style = standard_style()) -> List<Line> {
  var writer = Writer(style), lines = List<Line>()
  for at, word in melody.words().list() {
    if bar(word) is some(kind) {
      lines += writer.push_bar(kind)
    } else {
      lines += writer.push(item(word, u64(at)))
    }
  }

  lines + writer.finish()
}

fn braille(melody: Str, style: Style = standard_style()) -> List<Text> {
  lines_of(melody, style).map(line => line.cells.utf8_lossy())
}

test "a tune is written as a transcriber would" {
  ode = "f#4 f#4 g4 a4 | a4 g4 f#4 e4 | d4 d4 e4 f#4 | f#4:4. e4:8 e4:2 |]"
  expect braille(ode, standard_style(key: 2)) == [`"]]\[ [\]$ ::$] ]'FP<K`]
}

test "an empty melody has no lines" { expect braille("") == [] }

test "a measure that doesn't fit moves to the next line, where it gets an octave sign" {
  expect braille("c4 d4 e4 f4 | g4 a4 b4 c5 | d5 c5 |", standard_style(12)) == [`"?:$] \[W?`, `.:?`]
  expect braille("c4 d4 e4 f4 | g4 a4 b4 c5 | d5 c5 |", standard_style(13)) == [`"?:$] \[W? :?`]
}

test "a line that begins with rests has an octave sign on its first note" {
  expect braille("{"c4 ".repeat(11)} | r:1 | r d4", standard_style(12)) == [`"???????????`, `M V":`]
}

test "a measure that's too long for a line starts a new one, and is divided" {
  for count in [12, 13, 18] {
    expect braille("c4 | {"d4 ".repeat(count)} | e4", standard_style(12))
      == [`"?`, `"::::::::::"`, `"` + ":".repeat(count - 10) + " $"]
  }
}

test "a measure that fits isn't divided for want of room for a hyphen" {
  var style = standard_style(13)
  style.signs.hyphen = cells("---")
  expect braille("c4 ".repeat(12), style) == [`"????????????`]
}

test "nor is the rest of a divided measure, however long the measure is" {
  var style = standard_style(13)
  style.signs.hyphen = cells("---")
  full_lines = each(1..=14)
  expect braille("c4 ".repeat(9 * full_lines + 12), style)
    == List<Text>.filled(full_lines, `"?????????---`) + [`"????????????`]
}

test "after a hyphen, an accidental is written again unless the note had gone back to the key" {
  rests = "r ".repeat(8)
  expect braille("f#4 f#4 {rests} f#4", standard_style(12)) == [`%"]]VVVVVVV"`, `V%"]`]
  expect braille("f#4 f#4 {rests} f4", standard_style(12)) == [`%"]]VVVVVVV"`, `V*"]`]
  expect braille("f#4 f4 {rests} f4", standard_style(12)) == [`%"]*]VVVVVV"`, `VV"]`]
}

test "each measure that's the same as the one before is a repeat sign" {
  expect braille("c4 e4 g4 | c4 e4 g4 | c4 e4 g4 | a4 g4 | a4 g4 |]") == [`"?$\ 7 7 [\ 7<K`]
  expect braille("f#4 r | f#4 r | f4 r") == [`%"]V 7 ]V`]
}

test "every item of a repeated measure links to the sign" {
  expect lines_of("c4 r | c4 r")[0].links[2..] == [
    Link { item: item("c4", 3), start: 4, end: 5 },
    Link { item: item("r", 4), start: 4, end: 5 },
  ]
}

test "a measure that only looks the same isn't abbreviated" {
  expect braille("c4 d4 | c5 d5") == [`"?: .?:`]
  expect braille("c4:1 d4 | c4:16 d4") == [`"Y: Y:`]
  expect braille("c4 d4 | c4 d4 d4 | c4 d4") == [`"?: ?:: ?:`]
}

test "rests, and a measure of one cell, are written out" {
  expect braille("r:2 r | r:2 r | c4:1 | c4:1") == [`UV UV "Y Y`]
}

test "a repeat sign doesn't refer to another line or another section" {
  expect braille("c4 d4 e4 | ".repeat(7), standard_style(12)) == [`"?:$ 7 7 7 7`, `"?:$ 7`]
  expect braille("c4 d4 || c4 d4") == [`"?:<K' "?:`]
  expect braille("{"c4 ".repeat(10)} d4 e4 | d4 e4", standard_style(12))
    == [`"??????????"`, `":$ :$`]
}

test "lines come back as the melody goes on, even with no bar lines" {
  var writer = Writer(standard_style(12)), returned = 0
  for id in 0..1000 {
    returned += writer.push_note(u64(id), pitch("c4"), quarter).sum(line => line.links.size)
    expect id - returned <= 2 * 12
  }
}

test "a bar line with nothing before it is refused, and changes nothing" {
  var writer = Writer(standard_style())
  expect writer.push_bar(:single) fails EmptyMeasure {}
  expect writer.push_rest(7, quarter) == [] and writer.push_bar(:single) == []
  expect writer.push_bar(:final) fails EmptyMeasure {}
  expect writer.finish().map(line => line.cells) == [cells("V")]
}

test "a bad style is refused" { expect Writer(standard_style(11)) fails :too_narrow(12) }

fn phrased(melody: Str, width: Size = 40, key: Key = 0) -> List<Text> {
  braille(melody, phrased_style(width, key))
}

// Returns the cells that each link covers.
fn covered(melody: Str) -> List<Text> {
  lines_of(melody, phrased_style())
    .flat_map(line => line.links.map(link => line.cells[link.start..link.end].utf8_lossy()))
}

test "a tie follows its first note, inside the link, and stays if the melody ends there" {
  expect covered("f#4:2.~ f#4 g4~ |]") == [`%"Q'@C`, "]", `\@C`]
  expect lines_of("c4~", phrased_style())[0].links[0].item.marks == Marks { is_tied: true }
}

test "a tie carries an accidental over a bar line, and the next such note is signed either way" {
  expect phrased("c4:2 f#4:2~ | f#4 f#4 g4 f#4~ | f#4~ f#4 f4:2") == [`"N%Q@C ]%]\]@C ]@C]*Q`]
  expect phrased("f#4~ | f#4 f5 f4 f4") == [`%"]@C ].]*"]]`]
  expect phrased("f#4~ | f#4 f#4", key: 1) == [`"]@C ]]`]
  expect phrased("f#4~ f#4 f#4") == [`%"]@C]]`]
}

test "a tied note that begins a line or follows a double bar is spelled as if untied" {
  expect phrased("c4 d4 e4 f4 | g4 a4 b4 c#5~ | c#5 c#5 d5 eb5~ || eb5:1", 16)
    == [`"?:$] \[W%?@C`, `%.??:<$@C<K' <.&`]
  expect phrased("{"r ".repeat(10)} f#4~ f#4 f#4", 16) == [`VVVVVVVVVV%"]@C"`, `%"]]`]
}

test "a tie makes no difference to octave signs" {
  var style = phrased_style()
  style.intervals.unison = :marked
  expect braille("f#4~ | f#4:2", style) == [`%"]@C "Q`]
}

test "ties inside a repeat have to match, and those into it and out of it don't" {
  expect phrased("c4~ c4 | c4~ c4 | c4 c4") == [`"?@C? 7 ??`]
  expect phrased("f#4 g4 f#4~ | f#4 g4 f#4 | f#4 g4 f#4~ | f#4 f4") == [`%"]\]@C 7 7@C ]*]`]
  expect covered("c4 d4 | c4 d4~") == [`"?`, ":", "7", "7@C"]
}

test "a tie out of a measure counts on both sides in judging which is shorter" {
  expect phrased("c4:1~ | c4:1~ | c4:1") == [`"Y@C Y@C Y`]
  expect phrased("c4:2.~ | c4:2.~ | c4:2.") == [`"N'@C 7@C 7`]
  expect phrased("f#4:1~ | f#4:1 | f#4:1") == [`%"=@C = 7`]
}

test "a repeat sign isn't parted from its tie" {
  melody = "c4 d4 e4 | ".repeat(6) + "c4 d4 e4~"
  expect phrased(melody, 18) == [`"?:$ 7 7 7 7 7 7@C`]
  expect phrased(melody, 17) == [`"?:$ 7 7 7 7 7`, `"?:$@C`]
}

test "a tie has to reach the same pitch, even over a bar line" {
  var writer = Writer(phrased_style())
  _ = writer.push(item("c#4~"))
  if each(false, true) { _ = writer.push_bar(:sectional) }
  before = writer
  expect writer.push(item(each("r", "d#4", "db4", "c4", "c#5"))) fails :broken_tie
  expect writer.finish() == before.finish()
}
