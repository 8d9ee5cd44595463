// Decides when a note needs an accidental. As in print, one lasts to the end of its measure, and
// only for that letter in that octave.

must not panic

import ./music { Alteration, Key, Letter, Pitch, position_count }

// How the reader would take a note that has no accidental.
pub type InForce =
  | as_in_key
  | altered(Alteration)
  // It was altered on an earlier line of this measure, or a tie brought it in altered. One reader
  // would still alter it, and another wouldn't.
  | in_doubt

// What's in force at each position of the staff. `Accidentals {}` begins a measure.
pub data Accidentals { in_force: [InForce; position_count] = [:as_in_key; position_count] }

pub fn Accidentals.needs_sign(self, key: Key, pitch: Pitch) -> Bool {
  match @in_force[pitch.position()] {
    :as_in_key => pitch.alteration != alteration_in_key(key, pitch.letter)
    :altered(alteration) => pitch.alteration != alteration
    :in_doubt => true
  }
}

// Notes that the pitch has been written.
pub fn Accidentals.record(edit self, key: Key, pitch: Pitch) {
  is_in_key = pitch.alteration == alteration_in_key(key, pitch.letter)
  @in_force[pitch.position()] = if is_in_key { :as_in_key } else { :altered(pitch.alteration) }
}

// Notes that a tie has reached the pitch, which had no sign. If it departs from the key and nothing
// in this measure says so, it came over the bar line.
pub fn Accidentals.record_tied(edit self, key: Key, pitch: Pitch) {
  is_in_key = pitch.alteration == alteration_in_key(key, pitch.letter)
  if not is_in_key and @in_force[pitch.position()] is :as_in_key {
    @in_force[pitch.position()] = :in_doubt
  }
}

// Returns what's in force once the measure has run over to a new line.
pub fn Accidentals.on_next_line(self) -> Accidentals {
  claim every at, each in @in_force {
    result.in_force[at] == if each is :as_in_key { each } else { :in_doubt }
  }

  var next = self
  for edit each in next.in_force {
    if each is :altered(_) { each = :in_doubt }
  }

  next
}

// Flats join a signature in the opposite order.
table place_among_sharps(letter: Letter) -> Int {
  :f => 1
  :c => 2
  :g => 3
  :d => 4
  :a => 5
  :e => 6
  :b => 7
}

fn alteration_in_key(key: Key, letter: Letter) -> Alteration {
  place = place_among_sharps(letter)
  if place <= key { :sharp } else if 8 - place <= -key { :flat } else { :natural }
}
