import ./music { Letter }
import ./samples { pitch, standard_intervals }

fn is_marked(from: Str, to: Str) -> Bool { standard_intervals.needs_sign(pitch(from), pitch(to)) }

test is_marked {
  "c4", "c4"   => false
  "b4", "c5"   => false
  "c5", "a4"   => false
  "c4", "f4"   => false
  "g4", "c5"   => true
  "g4", "c4"   => false
  "c4", "f3"   => true
  "c4", "a4"   => true
  "b4", "c4"   => true
  "c4", "c5"   => true
  "c0", "b8"   => true
  "cb4", "g#4" => false
  "c#4", "ab4" => true
}

test "a note with none before it is marked" (rules: IntervalRules, first: Pitch) {
  expect rules.needs_sign(none, first)
}

test "the standard rules are accepted, and ones that leave fourths unmarked aren't" {
  expect standard_intervals.find_ambiguity() is none
  expect IntervalRules { ..standard_intervals, fourth: :unmarked }.find_ambiguity()
    == (:fourth, :fifth)
}

test "rules are refused exactly when some unmarked note could be in two octaves" (
  rules: IntervalRules,
) {
  var is_ambiguous = false
  for from in Letter.all {
    for letter in Letter.all {
      previous = Pitch { letter: from, alteration: :natural, octave: 4 }
      octaves: List<u8> = [2, 3, 4, 5, 6]
      readings = octaves.count(octave => {
        not rules.needs_sign(previous, Pitch { letter, alteration: :natural, octave })
      })

      if readings > 1 { is_ambiguous = true }
    }
  }

  expect (rules.find_ambiguity() is not none) == is_ambiguous
}
