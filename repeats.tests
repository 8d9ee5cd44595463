// Which measures become a repeat sign.

import ./samples { item, plain_style }
import ./writing { covered, lines_of, phrased, written }

test "each measure that's the same as the one before is a repeat sign" {
  expect written("c4 e4 g4 | c4 e4 g4 | c4 e4 g4 | a4 g4 | a4 g4 |]") == [`"?$\ 7 7 [\ 7<K`]
  expect written("f#4 r | f#4 r | f4 r") == [`%"]V 7 ]V`]
}

test "every item of a repeated measure links to the sign" {
  expect lines_of("c4 r | c4 r")[0].links[2..] == [
    Link { item: item("c4", 3), start: 4, end: 5 },
    Link { item: item("r", 4), start: 4, end: 5 },
  ]
}

test "a measure that only looks the same isn't abbreviated" {
  expect written("c4 d4 | c5 d5") == [`"?: .?:`]
  expect written("c4:1 d4 | c4:16 d4") == [`"Y: Y:`]
  expect written("c4 d4 | c4 d4 d4 | c4 d4") == [`"?: ?:: ?:`]
}

test "rests, and a measure of one cell, are written out" {
  expect written("r:2 r | r:2 r | c4:1 | c4:1") == [`UV UV "Y Y`]
}

test "a repeat sign doesn't refer to another line or another section" {
  expect written("c4 d4 e4 | ".repeat(7), plain_style(12)) == [`"?:$ 7 7 7 7`, `"?:$ 7`]
  expect written("c4 d4 || c4 d4") == [`"?:<K' "?:`]
  expect written("{"c4 ".repeat(10)} d4 e4 | d4 e4", plain_style(12)) == [`"??????????"`, `":$ :$`]
}

test "a repeat sign needs room for its double bar" {
  melody = "c4 d4 e4 | ".repeat(5) + "c4 d4 e4 ||"
  expect phrased(melody, 17) == [`"?:$ 7 7 7 7 7<K'`]
  expect phrased(melody, 16) == [`"?:$ 7 7 7 7`, `"?:$<K'`]
}

test "ties inside a repeat have to match, and those into it and out of it don't" {
  expect phrased("c4~ c4 | c4~ c4 | c4 c4") == [`"?@C? 7 ??`]
  expect phrased("f#4 g4 f#4~ | f#4 g4 f#4 | f#4 g4 f#4~ | f#4 f4") == [`%"]\]@C 7 7@C ]*]`]
  expect covered("c4 d4 | c4 d4~") == [`"?`, ":", "7", "7@C"]
}

test "a tie out of a measure counts on both sides in judging which is shorter" {
  expect phrased("c4:1~ | c4:1~ | c4:1") == [`"Y@C Y@C Y`]
  expect phrased("c4:2.~ | c4:2.~ | c4:2.") == [`"N'@C 7@C 7`]
  expect phrased("f#4:1~ | f#4:1 | f#4:1") == [`%"=@C = 7`]
}

test "a repeat sign isn't parted from its tie" {
  melody = "c4 d4 e4 | ".repeat(6) + "c4 d4 e4~"
  expect phrased(melody, 18) == [`"?:$ 7 7 7 7 7 7@C`]
  expect phrased(melody, 17) == [`"?:$ 7 7 7 7 7`, `"?:$@C`]
}

test "a repeat's slurs have to match, and stay inside it" {
  melody = "(c4 e4) g4 c4~ | (c4 e4) g4 c4~ | (c4 e4) g4 c4 | c4 e4 g4 c4 | "
    + "c4 d4 (e4 | c4) d4 (e4 | c4) d4 e4"
  expect phrased(melody) == [`"?C$\?@C 7@C 7 ?$\? ?:$C ?:$C ?:$`]
  expect covered(melody)[4..8] == ["7", "7", "7", "7@C"]
  expect phrased("(c4 r e4) | (c4 r e4)") == [`;B"?V$^2 7`]
  expect phrased("(e4 | c4 d4 | c4 d4 | e4)") == [`;B"$ ?: ?: $^2`]
  expect phrased("(e4 | c4) (d4 | c4) (d4 | e4)") == [`"$C ?:C ?:C $`]
}
