// Chooses the signs for a note or a rest, from what the reader has just read.

must not panic

part proofs/context

import ./accidentals { Accidentals }
import ./music { Item, Pitch, max_dots }
import ./phrasing { Entry, Open }
import ./signs { Sign, SignTables, are_in_order, shape_of, spelled_in_two }
import ./style { Style }

// The most signs that an item can have.
const max_signs = 6 + max_dots

// What the reader remembers. `previous` is the note that the next one's octave is judged from.
pub data Context {
  previous: Pitch? = none,
  accidentals: Accidentals = Accidentals {},
  open: Open = Open {},
}

// A tie gives the next note its alteration, except where a reader may start: on a new line, or
// after a double bar.
pub fn Context.is_tied_over(self) -> Bool { @open.tie is not none and @previous is not none }

pub fn Context.needs_accidental(self, style: Style, pitch: Pitch) -> Bool {
  not @is_tied_over() and @accidentals.needs_sign(style.key, pitch)
}

pub fn Context.signs_for(self, style: Style, entry: Entry) -> List<Sign> {
  claim 1 <= result.size <= max_signs
  claim if entry.is_possible() { are_in_order(result) }
  claim result[0].may_begin_line()
  claim result[result.size - 1] is :note(_, _) | :rest(_) | :dot | :slur | :closing_bracket | :tie

  item = entry.item
  shape = shape_of(item.length.value)
  var signs = List<Sign>()
  signs.reserve(max_signs)
  if entry.has_opening_bracket() { signs.push(:opening_bracket) }
  if item.pitch is some(pitch) {
    if @needs_accidental(style, pitch) { signs.push(:accidental(pitch.alteration)) }
    if style.intervals.needs_sign(@previous, pitch) { signs.push(:octave(pitch.octave)) }
    signs.push(:note(shape, pitch.letter))
  } else {
    signs.push(:rest(shape))
  }

  signs.grow_by(item.length.dots, :dot)
  if entry.slur_sign() is some(sign) { signs.push(sign) }
  if item.marks.is_tied { signs.push(:tie) }
  signs
}

// Returns how many cells the item takes. It doesn't list the signs, which would slow every push.
pub fn Context.size_of(self, style: Style, entry: Entry) -> Int {
  claim result == style.signs.spelled(@signs_for(style, entry)).size
  claim if style.holds_any_item() and entry.is_possible() { style.has_room_for(result) }

  tables = style.signs
  item = entry.item
  shape = shape_of(item.length.value)
  var size = Int(item.length.dots) * tables.dot.size
  if entry.has_opening_bracket() { size += tables.cells(:opening_bracket).size }
  if item.pitch is some(pitch) {
    if @needs_accidental(style, pitch) { size += tables.cells(:accidental(pitch.alteration)).size }
    if style.intervals.needs_sign(@previous, pitch) {
      size += tables.cells(:octave(pitch.octave)).size
    }

    size += tables.cells(:note(shape, pitch.letter)).size
  } else {
    size += tables.cells(:rest(shape)).size
  }

  if entry.slur_sign() is some(sign) { size += tables.cells(sign).size }
  if item.marks.is_tied { size += tables.cells(:tie).size }
  proof item_has_size(style, self, entry)
  proof if style.holds_any_item() and entry.is_possible() { item_has_room(style, self, entry) }
  size
}

// Returns what the reader remembers once the item has been written.
pub fn Context.after(self, style: Style, entry: Entry) -> Context {
  pitch = entry.item.pitch else return Context { ..self, open: entry.leaves_open() }
  var accidentals = @accidentals
  if @is_tied_over() {
    accidentals.record_tied(style.key, pitch)
  } else {
    accidentals.record(style.key, pitch)
  }

  Context { previous: pitch, accidentals, open: entry.leaves_open() }
}

// How many cells the items take, one after another.
pub spec fn Context.span(self, style: Style, entries: [Entry]) -> Int {
  claim result >= 0

  first = entries.first() else return 0
  @size_of(style, first) + @after(style, first).span(style, entries[1..])
}

// Says whether the items take no more than `room` cells.
pub fn Context.fits(self, style: Style, entries: [Entry], room: Int) -> Bool {
  claim result == (@span(style, entries) <= room)

  var context = self, left = room
  for at, entry in entries {
    invariant left - context.span(style, entries[at..]) == room - @span(style, entries)

    if left < 0 { return false }
    left -= context.size_of(style, entry)
    context = context.after(style, entry)
  }

  left >= 0
}
