// The first half of reading a line, which is finding the signs in its cells. It's here so that
// claims can use it, and is never built.

import ./signs { Cell, Sign, SignTables, all_signs, all_signs_are_listed, are_in_order }

// Returns none if the cells can't be read as signs.
pub spec fn split(tables: SignTables, cells: [Cell]) -> List<Sign>? {
  decreases cells.size

  if cells.is_empty() { return [] }
  sign = try first_sign(tables, cells)
  [sign] + try split(tables, cells[tables.cells(sign).size..])
}

spec fn first_sign(tables: SignTables, cells: [Cell]) -> Sign? {
  opaque

  claim if result is some(sign) { 0 < tables.cells(sign).size <= cells.size }

  all_signs.first_where(sign => comes_first(tables, cells, sign))
}

// The cells begin with the sign's, and go on with something that may follow it.
spec fn comes_first(tables: SignTables, cells: [Cell], sign: Sign) -> Bool {
  opaque

  own = tables.cells(sign)
  if own.is_empty() or not own.is_prefix_of(cells) { return false }
  if own.size == cells.size { return sign.may_end_line() }
  all_signs.any(next => sign.may_precede(next) and tables.cells(next).first() == cells[own.size])
}

// With tables that pass the check, splitting a line gives the signs that it was spelled from.
pub proof fn split_undoes_spelling(tables: SignTables, signs: [Sign]) {
  require tables.are_distinct(), are_in_order(signs), tables.has_all(signs)
  require if signs.last() is some(last) { last.may_end_line() }
  claim split(tables, tables.spelled(signs)) is some(found) and found == signs
  decreases signs.size

  if signs.first() is some(first) {
    cells = tables.spelled(signs)
    spelled_from_front(tables, signs)
    first_comes_first(tables, signs)
    first_sign_is(tables, cells, first)
    split_undoes_spelling(tables, signs[1..])
  }
}

proof fn first_comes_first(tables: SignTables, signs: [Sign]) {
  require tables.are_distinct(), not signs.is_empty(), tables.has_all(signs)
  require if signs.size == 1 { signs[0].may_end_line() } else { signs[0].may_precede(signs[1]) }
  claim comes_first(tables, tables.spelled(signs), signs[0])

  spelled_from_front(tables, signs)
  if signs.size > 1 { prove all_signs.has(signs[1]) }
}

proof fn first_sign_is(tables: SignTables, cells: [Cell], sign: Sign) {
  require tables.are_distinct(), comes_first(tables, cells, sign)
  claim first_sign(tables, cells) == sign

  all_signs_are_listed()
  if first_sign(tables, cells) is some(other) {
    if tables.cells(other).size <= tables.cells(sign).size {
      one_comes_first(tables, cells, other, sign)
    } else {
      one_comes_first(tables, cells, sign, other)
    }
  }
}

proof fn one_comes_first(tables: SignTables, cells: [Cell], shorter: Sign, longer: Sign) {
  require tables.are_distinct(), tables.cells(shorter).size <= tables.cells(longer).size
  require comes_first(tables, cells, shorter), comes_first(tables, cells, longer)
  claim shorter == longer

  // The one begins the other, and what comes next could follow it, which is what the check refuses.
  prove tables.is_confusable(shorter, longer)
}

proof fn spelled_from_front(tables: SignTables, signs: [Sign]) {
  require not signs.is_empty()
  claim tables.spelled(signs) == tables.cells(signs[0]) + tables.spelled(signs[1..])
}
