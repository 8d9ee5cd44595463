// How ties are written, and what they do to the next note's signs.

import ./music { Marks }
import ./samples { standard_style }
import ./writing { covered, lines_of, phrased, written }

test "a tie follows its first note, inside the link, and stays if the melody ends there" {
  expect covered("f#4:2.~ f#4 g4~ |]") == [`%"Q'@C`, "]", `\@C`]
  expect lines_of("c4~", standard_style())[0].links[0].item.marks == Marks { is_tied: true }
}

test "a tie carries an accidental over a bar line, and the next such note is signed either way" {
  expect phrased("c4:2 f#4:2~ | f#4 f#4 g4 f#4~ | f#4~ f#4 f4:2") == [`"N%Q@C ]%]\]@C ]@C]*Q`]
  expect phrased("f#4~ | f#4 f5 f4 f4") == [`%"]@C ].]*"]]`]
  expect phrased("f#4~ | f#4 f#4", key: 1) == [`"]@C ]]`]
  expect phrased("f#4~ f#4 f#4") == [`%"]@C]]`]
}

test "a tied note that begins a line or follows a double bar is spelled as if untied" {
  expect phrased("c4 d4 e4 f4 | g4 a4 b4 c#5~ | c#5 c#5 d5 eb5~ || eb5:1", 16)
    == [`"?:$] \[W%?@C`, `%.??:<$@C<K' <.&`]
  expect phrased("{"r ".repeat(10)} f#4~ f#4 f#4", 16) == [`VVVVVVVVVV%"]@C"`, `%"]]`]
}

test "a tie makes no difference to octave signs" {
  var style = standard_style()
  style.intervals.unison = :marked
  expect written("f#4~ | f#4:2", style) == [`%"]@C "Q`]
}
