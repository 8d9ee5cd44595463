import ./samples { pitch }

// Returns the notes that get an accidental. A "/" is where the measure is divided.
fn signed(key: Key, measure: Str) -> Text {
  var accidentals = Accidentals {}, names = List<Text>()
  for word in measure.words() {
    if word == "/" {
      accidentals = accidentals.on_next_line()
      continue
    }

    if accidentals.needs_sign(key, pitch(word)) { names.push(word) }
    accidentals.record(key, pitch(word))
  }

  names.join(" ")
}

test "a major scale needs no accidentals in its own key" {
  expect signed(0, "c4 d4 e4 f4 g4 a4 b4") == ""
  expect signed(2, "d4 e4 f#4 g4 a4 b4 c#5") == ""
  expect signed(5, "b3 c#4 d#4 e4 f#4 g#4 a#4") == ""
  expect signed(7, "c#4 d#4 e#4 f#4 g#4 a#4 b#4") == ""
  expect signed(-1, "f4 g4 a4 bb4 c5 d5 e5") == ""
  expect signed(-4, "ab4 bb4 c5 db5 eb5 f5 g5") == ""
  expect signed(-7, "cb4 db4 eb4 fb4 gb4 ab4 bb4") == ""
}

test "an accidental lasts until another replaces it" {
  expect signed(0, "f#4 g4 f#4 f4 f4") == "f#4 f4"
  expect signed(1, "f4 f4 f#4 f##4 f##4") == "f4 f#4 f##4"
}

test "an accidental doesn't reach other octaves" {
  expect signed(0, "f#4 f5 f#5 f#4") == "f#4 f#5"
  expect signed(0, "cb0 b#8 cb0 b#8") == "cb0 b#8"
}

test "after a hyphen, a note that was altered is signed whichever way it goes" {
  expect signed(0, "f#4 / g4 f#4 f#4") == "f#4 f#4"
  expect signed(0, "f#4 / g4 / f4 f4") == "f#4 f4"
  expect signed(0, "f#4 f4 / f4") == "f#4 f4"
}
