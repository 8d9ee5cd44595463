// The caller's sign tables, the order that signs may come in, and the check that a reader can tell
// them apart.

must not panic

import ./music { Alteration, Letter, Octave, Value }

// One braille cell. Cells are only copied and compared, so they can be dot patterns, Braille ASCII
// or an embosser's own codes.
pub type Cell = u8

// Braille has one set of note and rest signs for each of these pairs of values.
pub type Shape = whole_or_16th | half_or_32nd | quarter_or_64th | eighth_or_128th

pub table shape_of(value: Value) -> Shape {
  :whole or :sixteenth              => :whole_or_16th
  :half or :thirty_second           => :half_or_32nd
  :quarter or :sixty_fourth         => :quarter_or_64th
  :eighth or :hundred_twenty_eighth => :eighth_or_128th
}

// The cells of each sign. A sign has one or more.
pub data SignTables {
  // A row for each of whole, half, quarter and eighth notes, with the letters from C to B.
  notes: [[List<Cell>; 7]; 4],
  // The whole, half, quarter and eighth rest.
  rests: [List<Cell>; 4],
  dot: List<Cell>,
  // Double flat, flat, natural, sharp and double sharp.
  accidentals: [List<Cell>; 5],
  // Octaves 0 to 8.
  octaves: [List<Cell>; 9],
  // Goes between the measures of a line. It's usually a blank cell.
  space: List<Cell>,
  sectional_bar: List<Cell>,
  final_bar: List<Cell>,
  // Stands for a measure that's the same as the one before.
  repeat: List<Cell>,
  // Ends a line whose last measure goes on in the next.
  hyphen: List<Cell>,
  // Without these, any tie or slur is refused.
  phrasing: PhrasingSigns? = none,
}

pub data PhrasingSigns {
  tie: List<Cell>,
  // Follows each note of a short slur but the last.
  slur: List<Cell>,
  // These go around a long slur.
  opening_bracket: List<Cell>,
  closing_bracket: List<Cell>,
}

// Names an entry of the tables.
pub type Sign =
  | note(Shape, Letter)
  | rest(Shape)
  | dot
  | accidental(Alteration)
  | octave(Octave)
  | space
  | sectional_bar
  | final_bar
  | repeat
  | hyphen
  | tie
  | slur
  | opening_bracket
  | closing_bracket

pub const all_signs: List<Sign> = list_signs()

fn list_signs() -> List<Sign> {
  var signs = Shape.all.flat_map(shape => Letter.all.map(letter => Sign.note(shape, letter)))
  for shape in Shape.all { signs.push(:rest(shape)) }
  for alteration in Alteration.all { signs.push(:accidental(alteration)) }
  for octave in 0..=8 { signs.push(:octave(u8(octave))) }
  signs += [:dot, :space, :sectional_bar, :final_bar, :repeat, :hyphen]
  signs + [:tie, :slur, :opening_bracket, :closing_bracket]
}

pub fn SignTables.has(self, sign: Sign) -> Bool {
  @phrasing is not none or sign is not :tie | :slur | :opening_bracket | :closing_bracket
}

pub spec fn SignTables.has_all(self, signs: [Sign]) -> Bool {
  every sign in signs { @has(sign) }
}

// A sign that the tables leave out has no cells.
pub fn SignTables.cells(self, sign: Sign) -> [Cell] {
  match sign {
    :note(shape, letter) => @notes[Int(shape)][Int(letter)]
    :rest(shape) => @rests[Int(shape)]
    :dot => @dot
    :accidental(alteration) => @accidentals[Int(alteration)]
    :octave(octave) => @octaves[octave]
    :space => @space
    :sectional_bar => @sectional_bar
    :final_bar => @final_bar
    :repeat => @repeat
    :hyphen => @hyphen
    :tie => if @phrasing is some(signs) { signs.tie } else { [] }
    :slur => if @phrasing is some(signs) { signs.slur } else { [] }
    :opening_bracket => if @phrasing is some(signs) { signs.opening_bracket } else { [] }
    :closing_bracket => if @phrasing is some(signs) { signs.closing_bracket } else { [] }
  }
}

// The cells of the signs, one after another.
pub spec fn SignTables.spelled(self, signs: [Sign]) -> [Cell] {
  last = signs.last() else return []
  @spelled(signs[..signs.size - 1]) + @cells(last)
}

pub proof fn spelled_in_two(tables: SignTables, first: [Sign], second: [Sign]) {
  claim tables.spelled(first + second) == tables.spelled(first) + tables.spelled(second)
}

pub proof fn all_signs_are_listed() {
  claim every sign: Sign { all_signs.has(sign) }
}

pub fn Sign.may_begin_line(self) -> Bool {
  self is :opening_bracket | :accidental(_) | :octave(_) | :note(_, _) | :rest(_)
}

pub fn Sign.may_end_line(self) -> Bool {
  self is not :opening_bracket | :accidental(_) | :octave(_) | :space
}

// Says whether `next` may come straight after this sign, on the same line.
pub fn Sign.may_precede(self, next: Sign) -> Bool {
  match self {
    :opening_bracket => next is :accidental(_) | :octave(_) | :note(_, _)
    :accidental(_) => next is :octave(_) | :note(_, _)
    :octave(_) => next is :note(_, _)
    :note(_, _) | :dot => next is not :repeat
    :rest(_) => next is not :repeat | :slur | :closing_bracket | :tie
    :slur => next is :tie | :accidental(_) | :octave(_) | :note(_, _) or next.is_bar_or_hyphen()
    :closing_bracket => next is :tie or next.may_begin_line() or next.is_bar_or_hyphen()
    :tie => next is :opening_bracket | :octave(_) | :note(_, _) or next.is_bar_or_hyphen()
    :space => next.may_begin_line() or next is :repeat
    :repeat => next is :tie | :space | :sectional_bar | :final_bar
    :sectional_bar | :final_bar => next is :space
    :hyphen => false
  }
}

fn Sign.is_bar_or_hyphen(self) -> Bool { self is :space | :sectional_bar | :final_bar | :hyphen }

pub spec fn are_in_order(signs: [Sign]) -> Bool {
  every at in 1..signs.size { signs[at - 1].may_precede(signs[at]) }
}

pub type BadTables =
  | empty_sign(Sign)
  // A reader could take the second sign, or the start of it, for the first.
  | confusable_signs(Sign, Sign)

// A line's cells can only be split into signs in one way, as splitting.stet proves.
pub spec fn SignTables.are_distinct(self) -> Bool {
  every sign: Sign {
    if @has(sign) { not @cells(sign).is_empty() and @is_unmistakable(sign) }
  }
}

pub spec fn SignTables.is_unmistakable(self, sign: Sign) -> Bool {
  opaque

  every other: Sign { other == sign or not @is_confusable(sign, other) }
}

// Fails if a sign is empty, or could be mistaken for another.
pub fn SignTables.check(self) fails BadTables {
  claim succeeds == @are_distinct()

  proof all_signs_are_listed()
  if all_signs.first_where(sign => @has(sign) and @cells(sign).is_empty()) is some(sign) {
    fail :empty_sign(sign)
  }

  for at, sign in all_signs {
    invariant every done in all_signs[..at] {
      if @has(done) { @is_unmistakable(done) }
    }

    if @has(sign) and @find_confusable(sign) is some(other) { fail :confusable_signs(sign, other) }
  }
}

fn SignTables.find_confusable(self, sign: Sign) -> Sign? {
  claim (result is none) == @is_unmistakable(sign)

  proof all_signs_are_listed()
  all_signs.first_where(other => other != sign and @is_confusable(sign, other))
}

// It's too much to ask that no sign begins another. In the standard tables a flat begins the final
// bar, and the hyphen is the sign for octave 4. The next cell, or the end of the line, tells them
// apart.
pub fn SignTables.is_confusable(self, sign: Sign, other: Sign) -> Bool {
  remainder = @cells(other).strip_prefix(@cells(sign)) else return false
  if remainder.first() is some(cell) {
    return all_signs.any(next => sign.may_precede(next) and @cells(next).first() == cell)
  }

  (sign.may_end_line() and other.may_end_line()) or (sign is not :hyphen and other is not :hyphen)
}

// Tables are never refused if each sign has cells, and none begins another.
pub proof fn prefix_free_tables_are_distinct(tables: SignTables) {
  require every sign: Sign {
    if tables.has(sign) { not tables.cells(sign).is_empty() }
  }

  require every sign: Sign, other: Sign {
    if tables.has(sign) and other != sign {
      not tables.cells(sign).is_prefix_of(tables.cells(other))
    }
  }

  claim tables.are_distinct()
}
