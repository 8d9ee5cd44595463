// A slow, plain writer, which follows README.md and NOTES.md and calls none of the library's code.
// It has the whole melody at once, and remembers nothing: it looks back for whatever it needs.

import ./generated_styles { Plan, Spare }
import ./line { Line, Link }
import ./melodies { Break, Event, Melody, bar_after, in_key, transcribe, with_breaks }
import ./music { Bar, Item, Key, Pitch }
import ./samples { item, plain_style, standard_style }
import ./signs { Cell, PhrasingSigns }
import ./style { Style }

data Model { style: Style, events: List<Event> }

// A line has as many measures as fit, and stops at a break, even if that's inside one. If none
// fits, it has as many items as fit.
fn Model.lines(self) -> List<Line> {
  var lines = List<Line>(), from = 0
  while from < @events.size {
    var to = @next_stop(from)
    if @fits(from, to) {
      while to < @events.size and not @has_break(to - 1) and @fits(from, @next_stop(to)) {
        to = @next_stop(to)
      }
    } else {
      to = from + 1
      while @fits(from, to + 1) { to += 1 }
    }

    lines.push(@line(from, to))
    from = to
  }

  lines
}

fn Model.fits(self, from: Int, to: Int) -> Bool { @line(from, to).cells.size <= @style.width }

fn Model.bar(self, at: Int) -> Bar? { bar_after(@events, at) }

fn Model.measure_start(self, at: Int) -> Int {
  if at == 0 or @bar(at - 1) is not none { at } else { @measure_start(at - 1) }
}

fn Model.measure_end(self, at: Int) -> Int {
  if @bar(at) is not none { at + 1 } else { @measure_end(at + 1) }
}

fn Model.has_break(self, at: Int) -> Bool { @events[at].breaks is not none }

// The end of the item's measure, or a break before that.
fn Model.next_stop(self, at: Int) -> Int {
  if @bar(at) is not none or @has_break(at) { at + 1 } else { @next_stop(at + 1) }
}

// Writes `events[from..to]` as one line, however long that is.
fn Model.line(self, from: Int, to: Int) -> Line {
  signs = @style.signs
  var cells = List<Cell>(), links = List<Link>(), first = from
  while first < to {
    last = min(@measure_end(first), to) - 1
    if first > from { cells += signs.space }
    is_abbreviated = @is_abbreviated(from, first)
    var start = cells.size
    if is_abbreviated { cells += signs.repeat }
    for at in first..=last {
      if not is_abbreviated {
        start = cells.size
        cells += @written(from, at)
      } else if at == last {
        cells += @tie(at)
      }

      links.push(Link { item: @events[at].item, start, end: cells.size })
    }

    match @bar(last) {
      none => cells += signs.hyphen
      some(:single) => {}
      some(:sectional) => cells += signs.sectional_bar
      some(:final) => cells += signs.final_bar
    }

    first = last + 1
  }

  Line { cells, links }
}

// In this and the rest, `from` is the line's first item.
fn Model.is_abbreviated(self, from: Int, first: Int) -> Bool {
  if first == from or @bar(first - 1) != :single { return false }
  before = @measure_start(first - 1)
  end = @measure_end(first)
  var size = 0
  for at in first..end { size += @written(from, at).size }
  before >= from
    and @next_stop(first) == end
    and @music(before, first) == @music(first, end)
    and @events[first..end].any(event => event.item.pitch is not none)
    and @style.signs.repeat.size + @tie(end - 1).size < size
    and not [before, first, end].any(at => @is_slurred_into(at))
}

// This leaves out a tie from the last item.
fn Model.music(self, first: Int, end: Int) -> List<Item> {
  var items = @events[first..end].map(event => Item { ..event.item, id: 0 })
  items[items.size - 1].marks.is_tied = false
  items
}

// Returns the first note of the slur that's still open when this item comes, if one is.
fn Model.slur_before(self, at: Int) -> Int? {
  for back in reverse 0..at {
    if @events[back].item.marks.ends_slur { return none }
    if @events[back].item.marks.begins_slur { return back }
  }

  none
}

fn Model.is_slurred_into(self, at: Int) -> Bool { @slur_before(at) is not none }

fn Model.is_in_short_slur(self, at: Int) -> Bool {
  first = if @events[at].item.marks.begins_slur { at } else { @slur_before(at) else return false }
  count = 1 + (@events[first..].find_where(event => event.item.marks.ends_slur) else return false)
  count <= 4 and @events[first..first + count].all(event => event.item.pitch is not none)
}

fn Model.phrasing(self) -> PhrasingSigns {
  @style.signs.phrasing else panic("it has no marks then")
}

fn Model.tie(self, at: Int) -> List<Cell> {
  if @events[at].item.marks.is_tied { @phrasing().tie } else { [] }
}

fn Model.written(self, from: Int, at: Int) -> List<Cell> {
  signs = @style.signs
  Item { pitch: sound, length, marks, .. } = @events[at].item
  row = Int(length.value) % 4
  is_short = @is_in_short_slur(at)
  var cells = List<Cell>()
  if marks.begins_slur and not is_short { cells += @phrasing().opening_bracket }
  if sound is some(pitch) {
    if @has_accidental(from, at, pitch) { cells += signs.accidentals[Int(pitch.alteration)] }
    if @has_octave_sign(from, at, pitch) { cells += signs.octaves[pitch.octave] }
    cells += signs.notes[row][Int(pitch.letter)]
  } else {
    cells += signs.rests[row]
  }

  for _ in 0..length.dots { cells += signs.dot }
  if is_short and not marks.ends_slur { cells += @phrasing().slur }
  if marks.ends_slur and not is_short { cells += @phrasing().closing_bracket }
  cells + @tie(at)
}

// A tie reaches the note, and it neither begins a line nor follows a double bar.
fn Model.is_held_over(self, from: Int, at: Int) -> Bool {
  at > from and @events[at - 1].item.marks.is_tied and @bar(at - 1) is none | some(:single)
}

fn Model.has_accidental(self, from: Int, at: Int, pitch: Pitch) -> Bool {
  if @is_held_over(from, at) { return false }

  usual = in_key(@style.key, pitch.letter)
  for back in reverse @measure_start(at)..at {
    earlier = @events[back].item.pitch else continue
    if height(earlier) != height(pitch) { continue }
    if @is_held_over(from, back) {
      if back > @measure_start(at) { continue }
      if earlier.alteration != usual { return true }
    }

    return pitch.alteration != earlier.alteration or (back < from and earlier.alteration != usual)
  }

  pitch.alteration != usual
}

fn Model.has_octave_sign(self, from: Int, at: Int, pitch: Pitch) -> Bool {
  rules = @style.intervals
  by_steps = [
    rules.unison,
    rules.second,
    rules.third,
    rules.fourth,
    rules.fifth,
    rules.sixth,
    rules.seventh,
  ]
  for back in reverse from..at {
    if @bar(back) is some(:sectional | :final) { return true }
    earlier = @events[back].item.pitch else continue
    marking = by_steps.get((height(pitch) - height(earlier)).abs()) else return true
    return marking is :marked or (marking is :across_octaves and pitch.octave != earlier.octave)
  }

  true
}

fn height(pitch: Pitch) -> Int { 7 * Int(pitch.octave) + Int(pitch.letter) }

fn expect_agreement(style: Style, events: [Event]) {
  expect transcribe(style, events) == Model { style, events }.lines()
}

test "the library agrees with the model, with the standard signs and no ties or slurs" (
  melody: Melody,
  key: Key,
  spare: Spare,
) {
  style = plain_style(12 + spare, key)
  expect_agreement(style, melody.events(style))
}

test "the library agrees with the model, with the standard signs for ties and slurs" (
  melody: Melody,
  key: Key,
  spare: Spare,
) {
  style = standard_style(16 + spare, key)
  expect_agreement(style, melody.events(style))
}

test "the library agrees with the model, with any signs and rules" (melody: Melody, plan: Plan) {
  expect_agreement(plan.style(), melody.events(plan.style()))
}

// Few generated measures are longer than a line.
test "the library agrees with the model where measures run over several lines" (
  melody: Melody,
  plan: Plan,
  period: u8,
) {
  var events = melody.events(plan.style())
  for at, edit event in events {
    if (at + 1) % (Int(period) + 1) != 0 { event.bar = none }
  }

  expect_agreement(plan.style(), events)
}

// With one cell to an item, a measure comes as near as it can to the most items that a line holds.
fn narrow_style(hyphen_size: Size) -> Style {
  var style = plain_style(14)
  style.signs.hyphen = List.filled(hyphen_size, u8('-'))
  style
}

// A measure of `count` of the same note or rest.
fn measure_of(word: Str, count: Size, bar: Bar) -> List<Event> {
  List.filled(count - 1, Event { item: item(word), bar: none }) + [Event { item: item(word), bar }]
}

test "the library agrees with the model for a measure of each length, up to several lines" {
  style = narrow_style(each(1..=4))
  word = each("r", "c4")
  bar = each(Bar.all)
  for count in 1..=60 {
    measure = measure_of(word, count, bar)
    expect_agreement(style, measure_of("r", 1, :single) + measure + measure)
  }
}

test "the library agrees with the model where breaks are pushed" (
  melody: Melody,
  plan: Plan,
  breaks: List<Break>,
) {
  // Few generated lines would fill up if they had all of the breaks.
  some_breaks = breaks.first_items(each(2, 1000))
  expect_agreement(plan.style(), with_breaks(melody.events(plan.style()), some_breaks))
}

test "the library agrees with the model for a break at each place in a measure of each length" {
  style = narrow_style(each(1, 3))
  word = each("r", "c4")
  bar = each(Bar.single, Bar.sectional)
  for count in 1..=32 {
    for at in 0..count {
      var broken = measure_of(word, count, bar)
      broken[at].breaks = :before_bar
      expect_agreement(style, measure_of("r", 1, :single) + broken + measure_of(word, 1, bar))
    }
  }
}

test "a melody without ties or slurs is written as if the tables had no signs for them" (
  melody: Melody,
  key: Key,
  spare: Spare,
) {
  style = plain_style(16 + spare, key)
  events = melody.events(style)
  expect transcribe(standard_style(16 + spare, key), events) == transcribe(style, events)
}
