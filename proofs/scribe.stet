// Why a scribe's lines read back. A reader follows the draft, sign by sign, and the two always
// agree.

part of scribe

// The reader who has read the earlier lines, and this one so far.
spec fn Draft.reader(self, style: Style) -> Reader? {
  (try proofread(style, @earlier)).read(style, @signs)
}

// The reader has got every item so far, and remembers what the draft's context says.
spec fn Draft.is_followed(self, style: Style) -> Bool {
  reader = @reader(style) else return false
  @cells == style.signs.spelled(@signs)
    and are_in_order(@signs)
    and (@signs.is_empty() or @signs[0].may_begin_line())
    and @signs.is_empty() == @cells.is_empty()
    and reader.heard == @links.map(link => sound_of(link.item))
    and reader.previous == @context.previous
    and reader.accidental is none
    and reader.octave is none
    and if @is_in_measure {
      reader.in_force == @context.accidentals.in_force and reader.measure_start == @measure_start
    } else if @signs.is_empty() {
      @context.accidentals == Accidentals {} and reader == Reader {} and @measure_start is none
    } else {
      @context.accidentals == Accidentals {} and reader.measure_start == @measure_start
    }
}

// It's also at a place where the line may end.
spec fn Draft.is_sound(self, style: Style) -> Bool {
  @is_followed(style) and match @signs.last() {
    none => @links.is_empty()
    some(:note(_, _) | :rest(_) | :dot) => not @links.is_empty()
    some(:repeat | :sectional_bar | :final_bar) => not @links.is_empty() and not @is_in_measure
    else => false
  }
}

spec fn Draft.ends_with_item(self) -> Bool {
  not @links.is_empty() and @signs.last() is some(:note(_, _) | :rest(_) | :dot | :repeat)
}

// Writing an item's signs and adding its link keeps a draft sound.
proof fn item_is_followed(style: Style, before: Draft, after: Draft, entry: Entry) {
  spec signs = before.context.signs_for(style, entry)

  require style.is_valid(), before.is_followed(style), before.is_in_measure
  require before.signs.last() is none | some(:space | :note(_, _) | :rest(_) | :dot)
  require after.signs == before.signs + signs, after.cells == style.signs.spelled(after.signs)
  require after.links.map(link => sound_of(link.item))
    == before.links.map(link => sound_of(link.item)) + [sound_of(entry.item)]
  require after.context == before.context.after(style, entry), after.is_in_measure
  require after.earlier == before.earlier, after.measure_start == before.measure_start

  claim after.is_sound(style) and after.ends_with_item()

  if proofread(style, before.earlier) is some(start) and before.reader(style) is some(reader) {
    item_reads_back(style, before.context, entry, reader)
    read_in_two(style, start, before.signs, signs)
  }
}

// A reader who remembers what the context says gets the item from the signs that it chose.
proof fn item_reads_back(style: Style, context: Context, entry: Entry, reader: Reader) {
  require style.intervals.find_ambiguity() is none
  require reader.previous == context.previous, reader.in_force == context.accidentals.in_force
  require reader.accidental is none, reader.octave is none

  spec after = context.after(style, entry)
  claim reader.read(style, context.signs_for(style, entry)) == Reader {
    ..reader,
    heard: reader.heard + [sound_of(entry.item)],
    previous: after.previous,
    in_force: after.accidentals.in_force,
  }

  signs = context.signs_for(style, entry)
  count = signs.size - entry.item.length.dots
  undotted = Reader {
    ..reader,
    heard: reader.heard + [Sound { ..sound_of(entry.item), dots: 0 }],
    previous: after.previous,
    in_force: after.accidentals.in_force,
  }

  if entry.item.pitch is some(pitch) {
    if context.previous is some(previous) {
      octave_sign_is_left_out_when_implied(style.intervals, previous, pitch)
    }

    signed = Reader {
      ..reader,
      accidental: if context.accidentals.needs_sign(style.key, pitch) {
        pitch.alteration
      } else {
        none
      },
      octave: if style.intervals.needs_sign(context.previous, pitch) { pitch.octave } else { none },
    }

    prove reader.read(style, signs[..count - 1]) == signed

    prove signed.read_note(style, shape_of(entry.item.length.value), pitch.letter) == undotted
  }

  prove reader.read(style, signs[..count]) == undotted
  dots_read_back(style, undotted, signs[count..])
  read_in_two(style, reader, signs[..count], signs[count..])
}

proof fn dots_read_back(style: Style, reader: Reader, dots: [Sign]) {
  require not reader.heard.is_empty(), every sign in dots { sign is :dot }

  spec last = reader.heard[reader.heard.size - 1]
  claim reader.read(style, dots) == Reader {
    ..reader,
    heard: reader.heard[..reader.heard.size - 1] + [Sound { ..last, dots: last.dots + dots.size }],
  }
}

proof fn read_in_two(style: Style, reader: Reader, first: [Sign], second: [Sign]) {
  claim if reader.read(style, first) is some(between) {
    reader.read(style, first + second) == between.read(style, second)
  }
}
