// The standard tables, and a short way to write music, for the other tests.

import ./music { Alteration, Letter, Octave, Pitch }
import ./octaves { IntervalRules }

pub const standard_intervals = IntervalRules {
  unison: :unmarked,
  second: :unmarked,
  third: :unmarked,
  fourth: :across_octaves,
  fifth: :across_octaves,
  sixth: :marked,
  seventh: :marked,
}

// Reads a pitch such as "c4", "f#5" or "bb3".
pub fn pitch(name: Str) -> Pitch {
  letter = Letter.from_name(name[..1]) else panic("a pitch begins with its letter")
  alteration: Alteration = match name[1..name.size - 1] {
    "bb" => :double_flat
    "b" => :flat
    "" => :natural
    "#" => :sharp
    "##" => :double_sharp
    else => panic("not an accidental")
  }

  Pitch { letter, alteration, octave: name[name.size - 1] - '0' }
}
