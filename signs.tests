import ./samples { cells, standard_signs }

test "the standard tables are accepted" { standard_signs().check() }

test "every sign is checked" (sign: Sign) { expect all_signs.count(each => each == sign) == 1 }

test "a sign with no cells is refused" {
  var tables = standard_signs()
  tables.octaves[8] = []
  expect tables.check() fails :empty_sign(:octave(8))
}

test "two signs with the same cells are refused" {
  var tables = standard_signs()
  tables.rests[2] = cells("D")
  expect tables.check() fails :confusable_signs(
    :note(:eighth_or_128th, :c),
    :rest(:quarter_or_64th),
  )
}

test "a sign that reads as two others is refused" {
  var tables = standard_signs()
  tables.accidentals[4] = cells("%.")
  expect tables.check() fails :confusable_signs(:accidental(:sharp), :accidental(:double_sharp))
}

test "the hyphen may share its cells only with a sign that never ends a line" {
  SignTables { ..standard_signs(), hyphen: cells("%") }.check()
  expect SignTables { ..standard_signs(), hyphen: cells("'") }.check() fails :confusable_signs(
    :dot, :hyphen,
  )
}
