import ./samples { cells, plain_style, standard_style }

// Returns why the style is refused.
fn refusal(style: Style) -> Text {
  style.check() catch problem { return "{problem}" }
  ""
}

test "a line has to hold the widest note and a double bar" {
  plain_style(12).check()
  expect plain_style(11).check() fails :too_narrow(12)
  expect refusal(plain_style(0)) == "a line needs at least 12 cells with these signs"
}

test "a line has to hold a tie and a bracket too, if the tables have them" {
  standard_style(16).check()
  expect standard_style(15).check() fails :too_narrow(16)
}

test "a rest that's wider than any note sets the least width" {
  var style = plain_style(12)
  style.signs.rests[0] = cells("MMMMMMM")
  expect style.check() fails :too_narrow(14)
}

test "bad tables are refused, and the signs are named" {
  var style = plain_style()
  style.signs.repeat = cells("'")
  expect refusal(style) == "the sign repeat could be read as dot"
  style.signs.octaves[3] = []
  expect refusal(style) == "the sign octave(3) has no cells"
}

test "ambiguous rules are refused, and the intervals are named" {
  var style = plain_style()
  style.intervals.sixth = :across_octaves
  expect refusal(style) == "an unmarked third could be read as a sixth"
}
