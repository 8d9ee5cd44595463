// What it means for lines to read back. This reader is here so that claims can use it, and is never
// built. It works out octaves and accidentals for itself, and not with the code that chose them.
//
// It's strict: it gives up, by returning none, wherever a person might be unsure, and at any sign
// that it could have done without. strictness.stet proves that it does.

import ./accidentals { InForce }
import ./line { Line }
import ./music { Alteration, Item, Key, Letter, Marks, Octave, Pitch }
import ./octaves { IntervalRules }
import ./signs { Shape, Sign, are_in_order, shape_of }
import ./splitting { split }
import ./style { Style }

// Someone who reads the cells from the top gets the items of each line's links.
pub spec fn reads_back(style: Style, lines: [Line]) -> Bool { proofread(style, lines) is not none }

// Returns the reader at the start of the next line.
pub spec fn proofread(style: Style, lines: [Line]) -> Reader? {
  line = lines.last() else return Reader {}
  signs = try split(style.signs, line.cells)
  if not is_whole_line(signs) { return none }
  start = try proofread(style, lines[..lines.size - 1])
  reader = try start.read(style, signs)
  if reader.heard != line.links.map(link => sound_of(link.item)) { return none }
  if signs.last() == :hyphen {
    reader.in_runover()
  } else {
    Reader { is_slurred: reader.is_slurred }
  }
}

pub spec fn is_whole_line(signs: [Sign]) -> Bool {
  signs.size > 0
    and signs[0].may_begin_line()
    and are_in_order(signs)
    and signs[signs.size - 1].may_end_line()
}

// All that the cells say of a note or a rest.
pub spec data Sound { pitch: Pitch?, shape: Shape, dots: Int, marks: Marks = Marks {} }

pub spec fn sound_of(item: Item) -> Sound {
  Sound {
    pitch: item.pitch,
    shape: shape_of(item.length.value),
    dots: item.length.dots,
    marks: item.marks,
  }
}

// Only `in_force` and `is_slurred` outlast a line. So the reader gives up if a line's first note
// has no octave sign, and misreads a note whose own signs are on another line.
pub spec data Reader {
  heard: List<Sound> = [],
  previous: Pitch? = none,
  in_force: [InForce; 63] = [:as_in_key; 63],
  // The latest note has a tie, with no double bar since.
  is_tied: Bool = false,
  // The latest note has a slur sign.
  is_slurred: Bool = false,
  // The signs that are waiting for their note.
  has_opening_bracket: Bool = false,
  accidental: Alteration? = none,
  octave: Octave? = none,
  // Where this measure and the one before begin in `heard`, if they can be repeated.
  measure_start: Int? = 0,
  repeat_start: Int? = none,
}

pub spec fn Reader.read(self, style: Style, signs: [Sign]) -> Reader? {
  last = signs.last() else return self
  (try @read(style, signs[..signs.size - 1])).read_sign(style, last)
}

pub spec fn Reader.read_sign(self, style: Style, sign: Sign) -> Reader? {
  match sign {
    :accidental(alteration) => Reader { ..self, accidental: alteration }
    :octave(octave) => Reader { ..self, octave }
    :note(shape, letter) => @read_note(style, shape, letter)
    :rest(shape) => {
      if @is_tied or @is_slurred { return none }
      Reader { ..self, heard: @heard + [Sound { pitch: none, shape, dots: 0 }] }
    }
    :dot => {
      last = try @heard.last()
      Reader { ..self, heard: @heard[..@heard.size - 1] + [Sound { ..last, dots: last.dots + 1 }] }
    }
    :space => Reader {
      heard: @heard,
      previous: @previous,
      is_tied: @is_tied,
      is_slurred: @is_slurred,
      measure_start: @heard.size,
      repeat_start: @measure_start,
    }
    :sectional_bar | :final_bar => Reader {
      ..self,
      previous: none,
      is_tied: false,
      measure_start: none,
    }
    :repeat => {
      start = try @repeat_start
      if @is_slurred or not (0 <= start < @heard.size) { return none }

      // The sign doesn't stand for a tie out of the measure.
      marks = Marks { ..@heard[@heard.size - 1].marks, is_tied: false }
      Reader { ..self, heard: with_marks(@heard + @heard[start..], marks), is_tied: false }
    }
    :hyphen => self
    :opening_bracket => Reader { ..self, has_opening_bracket: true }
    :closing_bracket => {
      marks = (try @heard.last()).marks
      if marks.ends_slur { return none }
      Reader { ..self, heard: with_marks(@heard, Marks { ..marks, ends_slur: true }) }
    }
    :slur => {
      marks = (try @heard.last()).marks
      if marks.begins_slur { return none }

      // The slur that reached this note goes on. If none did, one begins here.
      slurred = Marks { ..marks, begins_slur: not marks.ends_slur, ends_slur: false }
      Reader { ..self, heard: with_marks(@heard, slurred), is_slurred: true }
    }
    :tie => {
      marks = (try @heard.last()).marks
      Reader { ..self, heard: with_marks(@heard, Marks { ..marks, is_tied: true }), is_tied: true }
    }
  }
}

// Replaces the marks of the last sound.
pub spec fn with_marks(heard: [Sound], marks: Marks) -> [Sound] {
  last = heard.last() else return heard
  heard[..heard.size - 1] + [Sound { ..last, marks }]
}

pub spec fn Reader.read_note(self, style: Style, shape: Shape, letter: Letter) -> Reader? {
  pitch = try @pitch_of(style, letter)
  if @has_needless_sign(style, letter) { return none }
  is_usual = pitch.alteration == signature(style.key, letter)
  var in_force = @in_force
  at = height(letter, pitch.octave)
  if not @is_tied {
    in_force[at] = if is_usual { :as_in_key } else { :altered(pitch.alteration) }
  } else if not is_usual and in_force[at] is :as_in_key {
    // Readers differ on whether an accidental that's tied into a measure lasts through it.
    in_force[at] = :in_doubt
  }

  // A slur sign reaches this note, and ends its slur here unless another follows.
  marks = Marks { begins_slur: @has_opening_bracket, ends_slur: @is_slurred }
  Reader {
    heard: @heard + [Sound { pitch, shape, dots: 0, marks }],
    previous: pitch,
    in_force,
    measure_start: @measure_start,
    repeat_start: @repeat_start,
  }
}

// The pitch that this letter would have if it came next.
pub spec fn Reader.pitch_of(self, style: Style, letter: Letter) -> Pitch? {
  octave = @octave else try implied_octave(style.intervals, try @previous, letter)
  if @is_tied {
    held = try @previous
    pitch = Pitch { letter, alteration: @accidental else held.alteration, octave }
    return if pitch == held { pitch } else { none }
  }

  alteration = @accidental else match @in_force[height(letter, octave)] {
    :as_in_key => signature(style.key, letter)
    :altered(earlier) => earlier
    :in_doubt => return none
  }

  Pitch { letter, alteration, octave }
}

// The letter would have the same pitch without its accidental, or without its octave sign.
pub spec fn Reader.has_needless_sign(self, style: Style, letter: Letter) -> Bool {
  pitch = @pitch_of(style, letter)
  (@accidental is not none and Reader { ..self, accidental: none }.pitch_of(style, letter) == pitch)
    or (@octave is not none and Reader { ..self, octave: none }.pitch_of(style, letter) == pitch)
}

// On the line after a hyphen, the reader trusts no accidental from before it.
pub spec fn Reader.in_runover(self) -> Reader {
  claim every at, each in @in_force {
    result.in_force[at] == if each is :as_in_key { each } else { :in_doubt }
  }

  claim result == Reader { in_force: result.in_force, is_slurred: @is_slurred, measure_start: none }

  var in_force = @in_force
  for at in 0..in_force.size {
    if in_force[at] is not :as_in_key { in_force[at] = :in_doubt }
  }

  Reader { in_force, is_slurred: @is_slurred, measure_start: none }
}

// The one octave in which the rules would leave this letter unmarked.
pub spec fn implied_octave(rules: IntervalRules, previous: Pitch, letter: Letter) -> Octave? {
  here = Int(previous.octave)
  below = is_unmarked(rules, previous, letter, here - 1)
  level = is_unmarked(rules, previous, letter, here)
  above = is_unmarked(rules, previous, letter, here + 1)
  match (below, level, above) {
    (true, false, false) => Octave.of(here - 1)
    (false, true, false) => previous.octave
    (false, false, true) => Octave.of(here + 1)
    else => none
  }
}

spec fn is_unmarked(rules: IntervalRules, previous: Pitch, letter: Letter, octave: Int) -> Bool {
  by_steps = [
    rules.unison,
    rules.second,
    rules.third,
    rules.fourth,
    rules.fifth,
    rules.sixth,
    rules.seventh,
  ]
  steps = (height(letter, octave) - height(previous.letter, previous.octave)).abs()
  steps < 7
    and (by_steps[steps] is :unmarked
      or (by_steps[steps] is :across_octaves and octave == previous.octave))
}

spec fn height(letter: Letter, octave: Int) -> Int { 7 * octave + Int(letter) }

// A key has the seven notes on the line of fifths that start just below its tonic. C is 0 there, G
// is 1, and a sharp adds 7.
pub spec fn signature(key: Key, letter: Letter) -> Alteration {
  fifths = (2 * Int(letter) + 1) % 7 - 1
  if fifths < key - 1 { :sharp } else if fifths > key + 5 { :flat } else { :natural }
}

// The reader finds the octave of every note that the rules leave unmarked, and of no other.
pub proof fn octave_sign_is_left_out_when_implied(
  rules: IntervalRules,
  previous: Pitch,
  pitch: Pitch,
) {
  require rules.find_ambiguity() is none
  claim rules.needs_sign(previous, pitch)
    == (implied_octave(rules, previous, pitch.letter) != pitch.octave)
}

// Rules are refused exactly when they leave some letter unmarked in two octaves.
pub proof fn refused_rules_are_ambiguous(rules: IntervalRules) {
  claim (rules.find_ambiguity() is not none)
    == any from: Letter, letter: Letter { is_unmarked_twice(rules, from, letter) }
}

spec fn is_unmarked_twice(rules: IntervalRules, from: Letter, letter: Letter) -> Bool {
  previous = Pitch { letter: from, alteration: :natural, octave: 4 }
  is_unmarked(rules, previous, letter, 4)
    and (is_unmarked(rules, previous, letter, 3) or is_unmarked(rules, previous, letter, 5))
}
