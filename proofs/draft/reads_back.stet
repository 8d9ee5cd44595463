// Why a draft's cells read back. A reader follows the draft, sign by sign, and the two always
// agree.

part of draft

// The reader who has read the earlier lines, and this one so far.
spec fn Draft.reader(self, style: Style) -> Reader? {
  (try proofread(style, @earlier)).read(style, @signs)
}

// The reader has got every item so far, and remembers what the draft's context says.
spec fn Draft.agrees_with_reader(self, style: Style) -> Bool {
  reader = @reader(style) else return false
  @cells == style.signs.spelled(@signs)
    and are_in_order(@signs)
    and (@signs.is_empty() or @signs[0].may_begin_line())
    and @signs.is_empty() == @cells.is_empty()
    and reader.heard == @links.map(link => sound_of(link.item))
    and reader.previous == @context.previous
    and reader.is_tied == @context.is_tied_over()
    and reader.is_slurred == (@context.open.slur == :short)
    and (not reader.is_tied or @context.previous == @context.open.tie)
    and (@signs.last() != :tie or reader.is_tied)
    and (@signs.last() != :slur or reader.is_slurred)
    and style.signs.has_all(@signs)
    and @remembers_last_note()
    and not reader.has_opening_bracket
    and reader.accidental is none
    and reader.octave is none
    and if @is_in_measure {
      reader.in_force == @context.accidentals.in_force and reader.measure_start == @measure_start
    } else if @signs.is_empty() {
      @context.accidentals == Accidentals {}
        and reader == Reader { is_slurred: reader.is_slurred }
        and @measure_start is none
    } else {
      @context.accidentals == Accidentals {} and reader.measure_start == @measure_start
    }
}

// If a measure that can be repeated ends on a note, a tie after the repeat sign leads on from it.
spec fn Draft.remembers_last_note(self) -> Bool {
  start = @measure_start else return true
  last = @links.last() else return true
  start >= @links.size or last.item.pitch is none or @context.previous == last.item.pitch
}

// The line is empty, or stops after a whole item or a measure's end.
spec fn Draft.may_end_line(self) -> Bool {
  match @signs.last() {
    none => @links.is_empty()
    some(:note(_, _) | :rest(_) | :dot | :slur | :closing_bracket | :tie) => not @links.is_empty()
    some(:repeat | :sectional_bar | :final_bar) => not @links.is_empty() and not @is_in_measure
    else => false
  }
}

pub spec fn Draft.ends_with_item(self) -> Bool {
  not @links.is_empty()
    and @signs.last()
      is some(:note(_, _) | :rest(_) | :dot | :slur | :closing_bracket | :tie | :repeat)
}

// Writing an item's signs and adding its link keeps a draft in step with its reader.
proof fn item_is_followed(style: Style, before: Draft, after: Draft, entry: Entry) {
  spec signs = before.context.signs_for(style, entry)

  require style.is_valid(), before.agrees_with_reader(style), before.is_in_measure
  require before.context.open.allows(style.signs, entry)
  require before.signs.last() is none
    | some(:space | :note(_, _) | :rest(_) | :dot | :slur | :closing_bracket | :tie)
  require after.signs == before.signs + signs, after.cells == style.signs.spelled(after.signs)
  require after.links.map(link => sound_of(link.item))
    == before.links.map(link => sound_of(link.item)) + [sound_of(entry.item)]
  require after.context == before.context.after(style, entry), after.is_in_measure
  require after.earlier == before.earlier, after.measure_start == before.measure_start

  claim after.agrees_with_reader(style) and after.may_end_line() and after.ends_with_item()

  if proofread(style, before.earlier) is some(start) and before.reader(style) is some(reader) {
    item_reads_back(style, before.context, entry, reader)
    read_in_two(style, start, before.signs, signs)
  }
}

// So does writing a repeat sign, with any tie, for the same music as the measure before.
proof fn repeat_is_followed(style: Style, before: Draft, after: Draft, entries: [Entry]) {
  spec start = before.links.size - entries.size
  spec last = entries[entries.size - 1]
  spec signs = [Sign.repeat] + trailing_tie(last)

  require before.agrees_with_reader(style), before.is_in_measure, before.signs.last() == :space
  require not entries.is_empty(), entries.size <= before.links.size
  require before.reader(style) is some(reader) and reader.repeat_start == start
  require is_same_music(before.links[start..], entries)
  require before.context.open.slur is none, last.leaves_open().slur is none
  require last.item.pitch is none or before.context.previous == last.item.pitch
  require last.is_possible(), style.signs.phrasing is not none or not last.item.marks.is_tied
  require after.signs == before.signs + signs, after.cells == style.signs.spelled(after.signs)
  require after.items() == before.items() + items_of(entries), after.cells.size > 0
  require after.context == Context { ..before.context, open: last.leaves_open() },
    after.is_in_measure
  require after.earlier == before.earlier, after.measure_start == before.measure_start

  claim after.agrees_with_reader(style)

  if proofread(style, before.earlier) is some(first) and before.reader(style) is some(reader) {
    heard = with_marks(reader.heard + reader.heard[start..], last.item.marks)
    prove reader.read(style, signs) == Reader { ..reader, heard, is_tied: last.item.marks.is_tied }
    prove after.links.size == after.items().size
    prove every at, link in after.links { heard[at] == sound_of(link.item) } by {
      prove link.item == after.items()[at]
      if at < before.links.size {
        prove link.item == before.links[at].item
      } else {
        prove link.item == entries[at - before.links.size].item
        prove before.links[start..][at - before.links.size] == before.links[at - entries.size]
      }
    }

    read_in_two(style, first, before.signs, signs)
  }
}

// If the reader and the context agree on the accidentals in force, they still do after a hyphen.
proof fn runover_has_same_doubts(style: Style, draft: Draft) {
  spec accidentals = draft.context.accidentals
  claim if draft.reader(style) is some(reader) and reader.in_force == accidentals.in_force {
    reader.in_runover().in_force == accidentals.on_next_line().in_force
  }
}

// A reader who remembers what the context says gets the item from the signs that it chose.
proof fn item_reads_back(style: Style, context: Context, entry: Entry, reader: Reader) {
  require style.intervals.find_ambiguity() is none
  require reader.previous == context.previous, reader.in_force == context.accidentals.in_force
  require reader.accidental is none, reader.octave is none, not reader.has_opening_bracket
  require context.open.allows(style.signs, entry)
  require reader.is_tied == context.is_tied_over(),
    reader.is_slurred == (context.open.slur == :short)
  require not reader.is_tied or context.previous == context.open.tie

  spec after = context.after(style, entry)
  claim reader.read(style, context.signs_for(style, entry)) == Reader {
    ..reader,
    heard: reader.heard + [sound_of(entry.item)],
    previous: after.previous,
    in_force: after.accidentals.in_force,
    is_tied: entry.item.marks.is_tied,
    is_slurred: after.open.slur == :short,
  }

  signs = context.signs_for(style, entry)
  end = signs.size - trailing_signs(entry).size
  count = end - entry.item.length.dots
  marks = Marks { begins_slur: entry.has_opening_bracket(), ends_slur: reader.is_slurred }
  undotted = Reader {
    ..reader,
    heard: reader.heard + [Sound { ..sound_of(entry.item), dots: 0, marks }],
    is_tied: false,
    is_slurred: false,
    previous: after.previous,
    in_force: after.accidentals.in_force,
  }

  if entry.item.pitch is some(pitch) {
    if context.previous is some(previous) {
      octave_sign_is_left_out_when_implied(style.intervals, previous, pitch)
    }

    signed = Reader {
      ..reader,
      has_opening_bracket: entry.has_opening_bracket(),
      accidental: if context.needs_accidental(style, pitch) { pitch.alteration } else { none },
      octave: if style.intervals.needs_sign(context.previous, pitch) { pitch.octave } else { none },
    }

    prove reader.read(style, signs[..count - 1]) == signed

    prove signed.read_note(style, shape_of(entry.item.length.value), pitch.letter) == undotted
  }

  prove reader.read(style, signs[..count]) == undotted
  dots_read_back(style, undotted, signs[count..end])
  read_in_two(style, reader, signs[..count], signs[count..end])
  dotted = Reader { ..undotted, heard: reader.heard + [Sound { ..sound_of(entry.item), marks }] }
  prove reader.read(style, signs[..end]) == dotted
  prove signs[end..] == trailing_signs(entry)
  marks_read_back(style, context.open, entry, dotted)
  read_in_two(style, reader, signs[..end], signs[end..])
}

// A note's own signs, and the slur sign of the note before, give its marks.
proof fn marks_read_back(style: Style, open: Open, entry: Entry, reader: Reader) {
  require open.allows(style.signs, entry), not reader.is_tied, not reader.is_slurred
  require reader.heard.last() is some(last)
    and last.marks
      == Marks { begins_slur: entry.has_opening_bracket(), ends_slur: open.slur == :short }

  claim reader.read(style, trailing_signs(entry)) == Reader {
    ..reader,
    heard: with_marks(reader.heard, entry.item.marks),
    is_tied: entry.item.marks.is_tied,
    is_slurred: entry.leaves_open().slur == :short,
  }
}

proof fn dots_read_back(style: Style, reader: Reader, dots: [Sign]) {
  require not reader.heard.is_empty(), every sign in dots { sign is :dot }

  spec last = reader.heard[reader.heard.size - 1]
  claim reader.read(style, dots) == Reader {
    ..reader,
    heard: reader.heard[..reader.heard.size - 1] + [Sound { ..last, dots: last.dots + dots.size }],
  }
}

proof fn read_in_two(style: Style, reader: Reader, first: [Sign], second: [Sign]) {
  claim if reader.read(style, first) is some(between) {
    reader.read(style, first + second) == between.read(style, second)
  }
}
