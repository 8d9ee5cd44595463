import ./samples { item, plain_style }

// Returns the cells of the items, with a space after each.
fn written(melody: Str) -> Text {
  style = plain_style()
  var context = Context {}, text = ""
  for word in melody.words() {
    entry = Entry { item: item(word) }
    for sign in context.signs_for(style, entry) { text.add(style.signs.cells(sign).utf8_lossy()) }

    context = context.after(style, entry)
    text.add(" ")
  }

  text
}

test "a note is its accidental, its octave sign, itself and its dots" {
  expect written("f#5:2..") == "%.Q'' "
  expect written("bbb0:8") == "<<@@J "
}

test "each small value shares its sign with a large one" {
  expect written("c4:1 c4:2 c4:4 c4:8") == `"Y N ? D `
  expect written("c4:16 c4:32 c4:64 c4:128") == `"Y N ? D `
  expect written("r:1 r:2 r:4. r:8 r:16") == "M U V' X M "
}

test "an interval is counted across a rest" { expect written("c4 r d4 r b4") == `"? V : V "W ` }
