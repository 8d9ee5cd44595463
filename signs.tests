import ./samples { cells, plain_signs, standard_phrasing }

test "the plain tables are accepted" { plain_signs().check() }

test "every sign is checked" (sign: Sign) { expect all_signs.count(each => each == sign) == 1 }

test "a sign with no cells is refused" {
  var tables = plain_signs()
  tables.octaves[8] = []
  expect tables.check() fails :empty_sign(:octave(8))
}

test "two signs with the same cells are refused" {
  var tables = plain_signs()
  tables.rests[2] = cells("D")
  expect tables.check() fails :confusable_signs(
    :note(:eighth_or_128th, :c),
    :rest(:quarter_or_64th),
  )
}

test "a sign that reads as two others is refused" {
  var tables = plain_signs()
  tables.accidentals[4] = cells("%.")
  expect tables.check() fails :confusable_signs(:accidental(:sharp), :accidental(:double_sharp))
}

test "the hyphen may share its cells only with a sign that never ends a line" {
  SignTables { ..plain_signs(), hyphen: cells("%") }.check()
  expect SignTables { ..plain_signs(), hyphen: cells("'") }.check() fails :confusable_signs(
    :dot, :hyphen,
  )
}

fn check_with(phrasing: PhrasingSigns) { SignTables { ..plain_signs(), phrasing }.check() }

test "the signs for ties and slurs are refused if they're empty or confusable" {
  signs = standard_phrasing()
  check_with(signs)
  expect check_with(PhrasingSigns { ..signs, slur: [] }) fails :empty_sign(:slur)
  expect check_with(PhrasingSigns { ..signs, tie: cells("C") }) fails :confusable_signs(:tie, :slur)
  expect check_with(PhrasingSigns {
    ..signs,
    opening_bracket: cells(";D"),
  }) fails :confusable_signs(:octave(6), :opening_bracket)

  expect check_with(PhrasingSigns {
    ..signs,
    closing_bracket: cells("C@"),
  }) fails :confusable_signs(:slur, :closing_bracket)
}

test "a tie, a slur sign or a bracket may overlap another sign if the next cell tells them apart" {
  signs = standard_phrasing()
  check_with(PhrasingSigns {
    ..signs,
    closing_bracket: cells(each("CV", "C'", "CC", "@CV", "@C%")),
  })

  check_with(PhrasingSigns { ..signs, closing_bracket: cells(each(";BV", ";B ")) })
  check_with(PhrasingSigns { ..signs, closing_bracket: cells("VC") })
}

test "a sign that the tables leave out can't be confused with any" {
  tables = SignTables { ..plain_signs(), final_bar: cells("DC") }
  tables.check()
  expect SignTables { ..tables, phrasing: standard_phrasing() }.check() fails :confusable_signs(
    :note(:eighth_or_128th, :c),
    :final_bar,
  )
}
