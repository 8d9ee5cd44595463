// All that the caller chooses about how a melody is written.

must not panic

import ./music { Alteration, Key, Letter, Octave, max_dots }
import ./octaves { Interval, IntervalRules }
import ./signs { BadTables, Shape, Sign, SignTables, all_signs, all_signs_are_listed }

pub data Style {
  signs: SignTables,
  intervals: IntervalRules,
  // The lines don't show the key, so put its signature in the piece's heading.
  key: Key,
  // The most cells that a line may have. For lines that end only at breaks, use the limit, 2^56.
  width: Size,
}

pub type BadStyle =
  | bad_tables(BadTables)
  // The rules can leave both of these unmarked, and they lead to the same letter.
  | ambiguous_intervals(Interval, Interval)
  // This is the least width that the tables allow.
  | too_narrow(Int)

BadStyle is Shown {
  fn text(self) -> Text {
    match self {
      :bad_tables(:empty_sign(sign)) => "the sign {sign} has no cells"
      :bad_tables(:confusable_signs(sign, other)) => "the sign {other} could be read as {sign}"
      :ambiguous_intervals(interval, inversion) => {
        "an unmarked {interval.name} could be read as a {inversion.name}"
      }
      :too_narrow(least) => "a line needs at least {least} cells with these signs"
    }
  }
}

// An item of this size fits on a line by itself, however that line ends.
pub spec fn Style.has_room_for(self, size: Int) -> Bool {
  size + max(@signs.hyphen.size, max(@signs.sectional_bar.size, @signs.final_bar.size)) <= @width
}

// The size of a tie, and the widest of the slur sign and the brackets.
pub spec fn Style.room_for_phrasing(self) -> Int {
  opaque

  signs = @signs.phrasing else return 0
  signs.tie.size + max(signs.slur.size, max(signs.opening_bracket.size, signs.closing_bracket.size))
}

// A line has room for any note or rest, with every sign that it could need.
pub spec fn Style.holds_any_item(self) -> Bool {
  dots = max_dots * @signs.dot.size
  phrasing = @room_for_phrasing()
  every shape: Shape {
    @has_room_for(@signs.cells(:rest(shape)).size + dots)
      and every alteration: Alteration, octave: Octave, letter: Letter {
        @has_room_for(
          @signs.cells(:accidental(alteration)).size
            + @signs.cells(:octave(octave)).size
            + @signs.cells(:note(shape, letter)).size
            + dots
            + phrasing
        )
      }
  }
}

pub spec fn Style.is_valid(self) -> Bool {
  @signs.are_distinct() and @intervals.find_ambiguity() is none and @holds_any_item()
}

// Fails unless any melody can be written in this style and read back.
pub fn Style.check(self) fails BadStyle {
  claim succeeds == @is_valid()

  @signs.check() catch problem { fail BadStyle.bad_tables(problem) }

  if @intervals.find_ambiguity() is some((interval, inversion)) {
    fail :ambiguous_intervals(interval, inversion)
  }

  least = @least_width()
  if @width < least { fail :too_narrow(least) }
}

// Returns the room for the widest note or rest, with all its signs and whatever ends its line.
fn Style.least_width(self) -> Int {
  claim (result <= @width) == @holds_any_item()

  tables = @signs
  accidental = widest(tables, :accidental(:natural), sign => sign is :accidental(_))
  octave = widest(tables, :octave(0), sign => sign is :octave(_))
  note = widest(tables, :note(:whole_or_16th, :c), sign => sign is :note(_, _))
  rest = widest(tables, :rest(:whole_or_16th), sign => sign is :rest(_))
  signed_note = tables.cells(accidental).size
    + tables.cells(octave).size
    + tables.cells(note).size
    + @widest_phrasing()
  max(signed_note, tables.cells(rest).size) + max_dots * tables.dot.size + @widest_ending()
}

// Returns the most cells that ties and slurs add to a note.
fn Style.widest_phrasing(self) -> Int {
  claim result == @room_for_phrasing()

  slur = widest(@signs, :slur, sign => sign is :slur | :opening_bracket | :closing_bracket)
  @signs.cells(slur).size + @signs.cells(:tie).size
}

// Returns the most cells that can follow a line's last item.
fn Style.widest_ending(self) -> Size {
  claim result == max(@signs.hyphen.size, max(@signs.sectional_bar.size, @signs.final_bar.size))

  ending = widest(@signs, :hyphen, sign => sign is :hyphen | :sectional_bar | :final_bar)
  @signs.cells(ending).size
}

// Returns the widest sign of a kind, of which `example` is one.
fn widest(tables: SignTables, example: Sign, is_of_kind: pure fn(Sign) -> Bool) -> Sign {
  claim result == example or is_of_kind(result)
  claim every sign: Sign {
    if is_of_kind(sign) { tables.cells(sign).size <= tables.cells(result).size }
  }

  proof all_signs_are_listed()
  var best = example
  for at, sign in all_signs {
    invariant every done in all_signs[..at] {
      if is_of_kind(done) { tables.cells(done).size <= tables.cells(best).size }
    }

    if is_of_kind(sign) and tables.cells(sign).size > tables.cells(best).size { best = sign }
  }

  best
}
