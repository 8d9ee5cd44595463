// Chooses the signs for a note or a rest, from what the reader has just read.

must only panic explicitly

import ./accidentals { Accidentals }
import ./music { Item, Pitch }
import ./signs { Sign, shape_of }
import ./style { Style }

// What the reader remembers. `previous` is the note that the next one's octave is judged from.
pub data Context { previous: Pitch? = none, accidentals: Accidentals = Accidentals {} }

pub fn Context.signs_for(self, style: Style, item: Item) -> List<Sign> {
  shape = shape_of(item.length.value)
  var signs = List<Sign>()
  if item.pitch is some(pitch) {
    if @accidentals.needs_sign(style.key, pitch) { signs.push(:accidental(pitch.alteration)) }
    if style.intervals.needs_sign(@previous, pitch) { signs.push(:octave(pitch.octave)) }
    signs.push(:note(shape, pitch.letter))
  } else {
    signs.push(:rest(shape))
  }

  signs.grow_by(item.length.dots, :dot)
  signs
}

// Notes that the item has been written.
pub fn Context.record(edit self, style: Style, item: Item) {
  if item.pitch is some(pitch) {
    @previous = pitch
    @accidentals.record(style.key, pitch)
  }
}

// Says whether the items, one after another, take no more than `room` cells.
pub fn Context.fits(self, style: Style, items: [Item], room: Int) -> Bool {
  var context = self, left = room
  for item in items {
    if left < 0 { return false }
    left -= style.signs.size_of(context.signs_for(style, item))
    context.record(style, item)
  }

  left >= 0
}
