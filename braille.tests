// The writer as a whole, and what it refuses. The rules for filling lines, repeats, ties, slurs and
// breaks each have a file of their own.

import ./samples { cells, plain_style, standard_style }
import ./writing { phrased, push_word, written }

test "a tune is written as a transcriber would" {
  ode = "f#4 f#4 g4 a4 | a4 g4 f#4 e4 | d4 d4 e4 f#4 | f#4:4. e4:8 e4:2 |]"
  expect written(ode, plain_style(key: 2)) == [`"]]\[ [\]$ ::$] ]'FP<K`]
}

test "octaves and intervals go by the letter, and not by the sound" {
  expect phrased("b#3 cb4 b#3 c4 b4") == [`%_W<?W*?"W`]
}

test "an empty melody has no lines" { expect written("") == [] }

test "a bad style is refused" { expect Writer(plain_style(11)) fails :too_narrow(12) }

test "a bar line with nothing before it is refused, and changes nothing" {
  var writer = Writer(plain_style())
  expect writer.push_bar(:single) fails EmptyMeasure {}
  expect writer.push_rest(7, Length { value: :quarter }) == [] and writer.push_bar(:single) == []
  expect writer.push_bar(:final) fails EmptyMeasure {}
  expect writer.finish().map(line => line.cells) == [cells("V")]
}

test "any tie or slur is refused if the tables have no signs for them" {
  var writer = Writer(plain_style(12))
  expect push_word(edit writer, each("c4~", "(c4", "c4)")) fails :no_signs
  expect push_word(edit writer, "c4") == [] and push_word(edit writer, "d4") == []
  expect writer.finish().map(line => line.cells) == [cells(`"?:`)]
}

test "a tie has to reach the same pitch, even over a bar line" {
  var writer = Writer(standard_style())
  _ = push_word(edit writer, "c#4~")
  if each(false, true) { _ = writer.push_bar(:sectional) }
  before = writer
  expect push_word(edit writer, each("r", "d#4", "db4", "c4", "c#5")) fails :broken_tie
  expect writer.finish() == before.finish()
}

test "a slur that's undecided still refuses a second bar line, and a broken tie" {
  var writer = Writer(standard_style())
  expect push_word(edit writer, "(c4~") == [] and writer.push_bar(:single) == []
  expect writer.push_bar(:final) fails EmptyMeasure {}
  expect push_word(edit writer, each("r", "d4)")) fails :broken_tie
  expect push_word(edit writer, "c4)") == []
  expect writer.finish().map(line => line.cells) == [cells(`"?C@C ?`)]
}

test "the writer carries on after each refusal" {
  var writer = Writer(standard_style()), lines = List<Line>(), refused = List<Text>()
  for at, word in "c4~ r c#4 c5 | c4 d4) (e4 (f4 (f4) g4)".words().list() {
    lines += push_word(edit writer, word, u64(at)) catch BadPhrasing(reason) {
      refused.push("{word} {reason.name}")
      continue
    }
  }

  [line] = (lines + writer.finish()) else panic("it fits on one line")
  expect line.cells == cells(`"?@C ?$C\`)
  expect line.links.map(link => link.item.id) == [0, 5, 7, 10]
  expect refused == [
    "r broken_tie",
    "c#4 broken_tie",
    "c5 broken_tie",
    "d4) no_slur_open",
    "(f4 slur_already_open",
    "(f4) slur_over_one_note",
  ]
}
