// Decides when a note needs an octave sign.

must not panic

import ./music { Pitch }

// When the second note of an interval gets an octave sign.
pub type Marking =
  | unmarked
  // Only if the two notes are in different octaves.
  | across_octaves
  | marked

// The rule for each interval between one note and the next, up or down. Intervals are counted by
// letters, whatever the accidentals. A leap of an octave or more is always marked.
pub data IntervalRules {
  unison: Marking,
  second: Marking,
  third: Marking,
  fourth: Marking,
  fifth: Marking,
  sixth: Marking,
  seventh: Marking,
}

pub type Interval = second | third | fourth | fifth | sixth | seventh

// Returns two intervals that the reader couldn't tell apart. A fourth up and a fifth down, say,
// lead to the same letter, so for any two notes the rules have to mark one of them.
pub fn IntervalRules.find_ambiguity(self) -> (Interval, Interval)? {
  if can_both_be_unmarked(@second, @seventh) { return (:second, :seventh) }
  if can_both_be_unmarked(@third, @sixth) { return (:third, :sixth) }
  if can_both_be_unmarked(@fourth, @fifth) { return (:fourth, :fifth) }
  none
}

// Of the two ways to reach a letter, exactly one leaves the octave.
table can_both_be_unmarked(interval: Marking, inversion: Marking) -> Bool {
  :marked         | _               => false
  _               | :marked         => false
  :across_octaves | :across_octaves => false
  _               | _               => true
}

// `previous` is none where the reader has no note to go by, as at the start of a line.
pub fn IntervalRules.needs_sign(self, previous: Pitch?, pitch: Pitch) -> Bool {
  from = previous else return true
  marking: Marking = match (pitch.position() - from.position()).abs() {
    0 => @unison
    1 => @second
    2 => @third
    3 => @fourth
    4 => @fifth
    5 => @sixth
    6 => @seventh
    else => :marked
  }

  match marking {
    :unmarked => false
    :across_octaves => pitch.octave != from.octave
    :marked => true
  }
}
