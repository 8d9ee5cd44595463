import ./samples { item, plain_style }

fn write_all(edit scribe: Scribe, measure: Str, bar: Bar) {
  words = measure.words().list()
  for at, word in words {
    scribe.write(Entry { item: item(word, u64(at)) }, if at == words.size - 1 { bar } else { none })
  }
}

fn finish(edit scribe: Scribe) -> List<Text> {
  scribe.end_line()
  scribe.take_lines().map(line => line.cells.utf8_lossy())
}

test "a bar line is a space, and ends the measure's accidentals" {
  var scribe = Scribe(plain_style())
  write_all(edit scribe, "f#4 f#4", :single)
  write_all(edit scribe, "f#4 f4", :single)
  write_all(edit scribe, "f4", :single)
  expect finish(edit scribe) == [`%"]] %]*] ]`]
}

test "the first note after a double bar has an octave sign" {
  var scribe = Scribe(plain_style())
  write_all(edit scribe, "c4", :sectional)
  write_all(edit scribe, "r c4", :final)
  expect finish(edit scribe) == [`"?<K' V"?<K`]
}

test "a full line ends with a hyphen, and a note's signs go with it to the next" {
  var scribe = Scribe(plain_style(12))
  write_all(edit scribe, "f#4 g4 a4 g4 a4 g4 a4 g#4:4. f#4", :single)
  expect finish(edit scribe) == [`%"]\[\[\["`, `%"\'%]`]
}

test "a measure's last note needs room for its bar line, and none for a hyphen" {
  var scribe = Scribe(plain_style(12))
  write_all(edit scribe, "c4 ".repeat(11), :single)
  write_all(edit scribe, "c4 ".repeat(10), :final)
  expect finish(edit scribe) == [`"???????????`, `"?????????"`, `"?<K`]
}

test "a link covers its note's own signs" {
  var scribe = Scribe(plain_style())
  write_all(edit scribe, "c4", :single)
  write_all(edit scribe, "bb4:2. r", :final)
  scribe.end_line()
  expect scribe.take_lines()[0].links == [
    Link { item: item("c4"), start: 0, end: 2 },
    Link { item: item("bb4:2."), start: 3, end: 7 },
    Link { item: item("r", 1), start: 7, end: 8 },
  ]
}

test "part of a measure is written whole only if it leaves room for a hyphen" {
  var scribe = Scribe(plain_style(12))
  write_all(edit scribe, "c4 d4", :single)
  entries = List.filled(8, Entry { item: item("e4") })
  expect not scribe.try_whole(entries, none)
  expect scribe.try_whole(entries[..7], none)
  expect finish(edit scribe) == [`"?: $$$$$$$"`]
}
