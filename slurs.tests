// How slurs are written, in their short and long forms.

import ./writing { covered, phrased }

test "a slur of two to four notes has slur signs" {
  expect phrased("d4 | (g4:2 b4:8 g4:8) | b4:2 (a4:8 b4:8) | d5:2.~ | d5:2 r |]", key: 1)
    == [`": RCJCH TICJ O'@C OV<K`]
  expect phrased("(c4 | d4 || e4 |] f4) | g4") == [`"?C :C<K' "$C<K "] \`]
  expect covered("(f#4:4.~ f#4) (g4 a4)~") == [`%"]'C@C`, "]", `\C`, "[@C"]
}

test "a slur that has five notes or a rest, or is left open, has brackets" {
  melody = "(c4 d4 e4 f4) | (g4 a4 b4 c5 | d5:2)~ d5:2 | (c5 r b4) (a4"
  expect phrased(melody) == [`"?C:C$C] ;B\[W? O^2@CO ;B?VW^2;B[`]
  expect covered(melody)[4] == `;B\` and covered(melody)[8] == "O^2@C"
  expect phrased("(c#4~ c#4~ c#4~ c#4~ c#4)") == [`;B%"?@C?@C?@C?@C?^2`]
  expect phrased("(c4 | d4 e4 |]") == [`;B"? :$<K`]
}

test "no tie or slur is restated on the next line" {
  expect phrased("(c4 d4 e4 f4 g4 a4) bb4~ bb4 c5~", 16) == [`;B"?:$]\[^2<W@C"`, `<"W?@C`]
  expect phrased("{"r ".repeat(12)} (c4 d4 e4)", 16) == [`VVVVVVVVVVVV"?C"`, `":C$`]
}
