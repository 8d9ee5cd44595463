// How measures fill the lines, and where one is divided.

import ./braille { Writer }
import ./samples { cells, plain_style, standard_style }
import ./writing { push_word, written }

test "a measure that doesn't fit moves to the next line, where it gets an octave sign" {
  expect written("c4 d4 e4 f4 | g4 a4 b4 c5 | d5 c5 |", plain_style(12)) == [`"?:$] \[W?`, `.:?`]
  expect written("c4 d4 e4 f4 | g4 a4 b4 c5 | d5 c5 |", plain_style(13)) == [`"?:$] \[W? :?`]
}

test "a line that begins with rests has an octave sign on its first note" {
  expect written("{"c4 ".repeat(11)} | r:1 | r d4", plain_style(12)) == [`"???????????`, `M V":`]
}

test "a measure that's too long for a line starts a new one, and is divided" {
  for count in [12, 13, 18] {
    expect written("c4 | {"d4 ".repeat(count)} | e4", plain_style(12))
      == [`"?`, `"::::::::::"`, `"` + ":".repeat(count - 10) + " $"]
  }
}

test "a measure that fits isn't divided for want of room for a hyphen" {
  var style = plain_style(13)
  style.signs.hyphen = cells("---")
  expect written("c4 ".repeat(12), style) == [`"????????????`]
}

test "the rest of a divided measure isn't divided again for want of room for a hyphen" {
  var style = plain_style(13)
  style.signs.hyphen = cells("---")
  full_lines = each(1..=14)
  expect written("c4 ".repeat(9 * full_lines + 12), style)
    == List<Text>.filled(full_lines, `"?????????---`) + [`"????????????`]
}

test "after a hyphen, an accidental is written again unless the note had gone back to the key" {
  rests = "r ".repeat(8)
  expect written("f#4 f#4 {rests} f#4", plain_style(12)) == [`%"]]VVVVVVV"`, `V%"]`]
  expect written("f#4 f#4 {rests} f4", plain_style(12)) == [`%"]]VVVVVVV"`, `V*"]`]
  expect written("f#4 f4 {rests} f4", plain_style(12)) == [`%"]*]VVVVVV"`, `VV"]`]
}

test "lines come back as the melody goes on, even with no bar lines" {
  var writer = Writer(plain_style(12)), returned = 0
  for id in 0..1000 {
    returned += push_word(edit writer, "c4", u64(id)).sum(line => line.links.size)
    expect id - returned <= 2 * 12
  }
}

test "lines keep coming under a slur or a chain of ties that never ends" {
  var writer = Writer(standard_style(16)), returned = 0
  (first, next) = each(("(c4", "d4"), ("c4~", "c4~"), ("(c4~", "c4~"))
  has_bars = each(false, true)
  for id in 0..1000 {
    returned += push_word(edit writer, if id == 0 { first } else { next })
      .sum(line => line.links.size)
    if has_bars {
      returned += writer.push_bar(:single).sum(line => line.links.size)
    }

    expect id - returned <= 2 * 16
  }
}
