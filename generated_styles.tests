// Generated styles, whose signs have one to four cells and whose interval rules are the caller's.

import ./music { Key }
import ./octaves { IntervalRules, Marking }
import ./signs { Cell, PhrasingSigns, SignTables }
import ./style { Style }

// `spare` is how many more cells a line has than the widest note needs.
pub data Plan { padding: Padding, intervals: IntervalRules, key: Key, spare: Spare }

pub type Spare = Int where 0 <= it <= 30

// How many cells each sign has after its first.
pub data Padding {
  notes: [[Extra; 7]; 4],
  rests: [Extra; 4],
  dot: Extra,
  accidentals: [Extra; 5],
  octaves: [Extra; 9],
  space: Extra,
  sectional_bar: Extra,
  final_bar: Extra,
  repeat: Extra,
  hyphen: Extra,
  phrasing: [Extra; 4]?,
}

pub type Extra = u8 where it <= 3

pub fn Plan.style(self) -> Style {
  signs = @padding.tables()
  Style { signs, intervals: unambiguous(@intervals), key: @key, width: least_width(signs) + @spare }
}

// Each sign has a first cell of its own. Its others are the first cells of other signs.
fn sign(first: Int, extra: Extra) -> List<Cell> { List.filled_by(1 + extra, at => u8(first + at)) }

fn row<n>(first: Int, extras: [Extra; n]) -> [List<Cell>; n] {
  var signs: [List<Cell>; n] = [[]; n]
  for at, extra in extras { signs[at] = sign(first + at, extra) }
  signs
}

fn Padding.tables(self) -> SignTables {
  SignTables {
    notes: [row(0, @notes[0]), row(7, @notes[1]), row(14, @notes[2]), row(21, @notes[3])],
    rests: row(28, @rests),
    dot: sign(32, @dot),
    accidentals: row(33, @accidentals),
    octaves: row(38, @octaves),
    space: sign(47, @space),
    sectional_bar: sign(48, @sectional_bar),
    final_bar: sign(49, @final_bar),
    repeat: sign(50, @repeat),
    hyphen: sign(51, @hyphen),
    phrasing: @phrasing.map(extras => PhrasingSigns {
      tie: sign(52, extras[0]),
      slur: sign(53, extras[1]),
      opening_bracket: sign(54, extras[2]),
      closing_bracket: sign(55, extras[3]),
    }),
  }
}

fn unambiguous(rules: IntervalRules) -> IntervalRules {
  (second, seventh) = told_apart(rules.second, rules.seventh)
  (third, sixth) = told_apart(rules.third, rules.sixth)
  (fourth, fifth) = told_apart(rules.fourth, rules.fifth)
  IntervalRules { unison: rules.unison, second, third, fourth, fifth, sixth, seventh }
}

// The six pairs of rules that tell an interval from its inversion are left as they are.
fn told_apart(interval: Marking, inversion: Marking) -> (Marking, Marking) {
  match (interval, inversion) {
    (:unmarked, _) => (:unmarked, :marked)
    (:across_octaves, :unmarked) => (:across_octaves, :across_octaves)
    else => (interval, inversion)
  }
}

fn widest(signs: [List<Cell>]) -> Int { signs.map(cells => cells.size).max() else 0 }

fn least_width(signs: SignTables) -> Int {
  phrasing = signs.phrasing.map(
    its => its.tie.size + widest([its.slur, its.opening_bracket, its.closing_bracket])
  )
  note = widest(signs.accidentals)
    + widest(signs.octaves)
    + widest(signs.notes.flat_map(notes => copy notes[..]))
    + (phrasing else 0)
  ending = widest([signs.hyphen, signs.sectional_bar, signs.final_bar])
  max(note, widest(signs.rests)) + 4 * signs.dot.size + ending
}

test "a generated style is accepted, down to the width of its widest note" (plan: Plan) {
  plan.style().check()
  narrowest = Plan { ..plan, spare: 0 }.style()
  narrowest.check()
  expect Style { ..narrowest, width: narrowest.width - 1 }.check() fails :too_narrow(
    narrowest.width
  )
}
