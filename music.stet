// The parts of a melody, as the caller describes them.

must not panic

// A note's name. Each octave runs from C up to B.
pub type Letter = c | d | e | f | g | a | b

// Middle C is in octave 4. Braille has octave signs for these nine.
pub type Octave = u8 where it <= 8

pub type Alteration = double_flat | flat | natural | sharp | double_sharp

// A pitch as it sounds and is spelled. An F sharp is `sharp` even if the key makes it so.
pub data Pitch { letter: Letter, alteration: Alteration, octave: Octave }

// A key signature: its number of sharps, or minus its number of flats.
pub type Key = Int where -7 <= it <= 7

pub type Value =
  | whole
  | half
  | quarter
  | eighth
  | sixteenth
  | thirty_second
  | sixty_fourth
  | hundred_twenty_eighth

// The most that printed music uses. With a limit, any note is sure to fit on a line.
pub const max_dots = 4

pub type Dots = u8 where it <= max_dots

pub data Length { value: Value, dots: Dots = 0 }

// `is_tied` means that the note is tied to the next. A rest has no marks.
pub data Marks { is_tied: Bool = false, begins_slur: Bool = false, ends_slur: Bool = false }

// A note, or a rest if it has no pitch. The id is the caller's own, and is only handed back.
pub data Item { id: u64, pitch: Pitch?, length: Length, marks: Marks = Marks {} }

// A bar line. `sectional` is the thin double bar.
pub type Bar = single | sectional | final

pub const letters_per_octave = 7
pub const position_count = 9 * letters_per_octave

// Returns how many lines and spaces of a staff the pitch is above the lowest C.
pub fn Pitch.position(self) -> Int { Int(@octave) * letters_per_octave + Int(@letter) }
