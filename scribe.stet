// Puts notes on lines, one at a time. So long as their ties and slurs follow on, its lines fit and
// can be read, so the choice of where to break them can be made elsewhere.

must not panic

part proofs/scribe, proofs/layout

import ./accidentals { Accidentals }
import ./context { Context, trailing_signs, trailing_tie }
import ./layout {
  bar_cells, closed, dot_cells, ending_cells, ends_in, first_note_is_marked, has_octave_sign,
  is_abbreviated, is_joined, is_last_measure, is_open, is_same_music, is_written_out,
  line_shows_bars, links_are_joined, links_are_right, no_bars, opening_cells, own_cells, points_at,
  shows_bars, slur_cells, tie_cells,
}
import ./line { Line, Link, is_between_lines, linked_items }
import ./music { Bar, Item, Marks }
import ./phrasing { Entry, Open, items_of }
import ./reading {
  Reader, Sound, octave_sign_is_left_out_when_implied, proofread, reads_back, sound_of, with_marks,
}
import ./repeats { repeat_size, should_abbreviate }
import ./signs { Cell, Sign, SignTables, are_in_order, shape_of, spelled_in_two }
import ./splitting { split_undoes_spelling }
import ./style { BadStyle, Style }

// The line that's being written.
type Draft {
  cells: List<Cell> = [],
  links: List<Link> = [],
  context: Context = Context {},
  // True between an item and the bar line that ends its measure.
  is_in_measure: Bool = false,
  // The first link of the latest measure. It's none if a repeat sign can't refer to that measure,
  // because it began on an earlier line or ended a section.
  measure_start: Size? = none,
  // The signs that `cells` spells, and all the lines before this one.
  signs: ProofOnly<List<Sign>> = proof_only([]),
  earlier: ProofOnly<List<Line>> = proof_only([]),
  // The bar line after each item of this line, and of those before it.
  bars: ProofOnly<List<Bar?>> = proof_only([]),
  earlier_bars: ProofOnly<List<Bar?>> = proof_only([]),
}

pub type Scribe {
  pub readonly style: Style,
  draft: Draft = Draft {},
  pub readonly finished: List<Line> = [],
  pub readonly handed_over: ProofOnly<List<Line>> = proof_only([]),
}
  claim @style.is_valid()
  claim reads_back(@style, @handed_over + @finished)
  claim @draft.earlier == @handed_over + @finished and @draft.is_sound(@style)
  claim @draft.is_linked(@style.signs)
  claim @draft.is_barred(@style.signs) and @draft.may_go_on(@style.signs)
  claim @draft.knows_measure()
  claim shows_bars(@style.signs, @handed_over + @finished, @draft.earlier_bars)
  claim every line in @handed_over + @finished {
    links_are_right(@style.signs, line) and first_note_is_marked(@style.signs, line)
  }
  claim every line in @finished { line.cells.size <= @style.width }
  claim linked_items(@handed_over + @finished).size == @draft.earlier_bars.size
  claim every method { (old self).lines().is_prefix_of(@lines()) }

  // There's always room to end the line.
  claim @draft.cells.size + (if @draft.is_in_measure { @style.signs.hyphen.size } else { 0 })
    <= @style.width
  claim every method { @style == old @style }
  claim every method except [take_lines] { @handed_over == old @handed_over }

pub fn Scribe.new(take style: Style) -> Scribe fails BadStyle {
  claim succeeds == style.is_valid()
  claim if succeeds {
    result.held() == []
      and result.handed_over == []
      and result.bars() == []
      and result.open() == Open {}
  }

  style.check()
  Scribe { style }
}

// The items that have been written, but not yet handed over in a line.
pub spec fn Scribe.held(self) -> [Item] { linked_items(@finished) + @draft.items() }

// The bar line that was given with each item, from the start of the melody.
pub spec fn Scribe.bars(self) -> [Bar?] { @draft.earlier_bars + @draft.bars }

// All the lines that have been finished, from the start of the melody.
pub spec fn Scribe.lines(self) -> [Line] { @handed_over + @finished }

// How many cells the items would take if they were written out next.
pub spec fn Scribe.span(self, entries: [Entry]) -> Int { @draft.context.span(@style, entries) }

// This line has room for a measure of this many cells, or part of one, with its bar line or hyphen.
pub spec fn Scribe.can_hold(self, size: Int, bar: Bar?) -> Bool {
  space = if @draft.cells.is_empty() or is_open(@bars()) { 0 } else { @style.signs.space.size }
  @draft.cells.size + space + size + ending_cells(@style.signs, bar).size <= @style.width
}

// The measure may be a repeat sign, by the rules in NOTES.md, and this line has room for that.
pub spec fn Scribe.may_abbreviate(self, entries: [Entry], bar: Bar) -> Bool {
  bars = @bars()
  start = @draft.links.size - entries.size
  last = entries.last() else return false
  size = @style.signs.repeat.size
    + if last.item.marks.is_tied { @style.signs.cells(:tie).size } else { 0 }
  start >= 0
    and is_last_measure(bars, bars.size - entries.size)
    and bars[bars.size - 1] == :single
    and is_same_music(@draft.links[start..], entries)
    and @open().slur is none
    and last.leaves_open().slur is none
    and entries.any(entry => entry.item.pitch is not none)
    and size < @span(entries)
    and @can_hold(size, bar)
}

// The latest item is on this line, as a repeat sign.
pub spec fn Scribe.ends_abbreviated(self) -> Bool {
  @draft.links.last() is some(link) and is_abbreviated(@style.signs, @draft.cells, link)
}

pub fn Scribe.open(self) -> Open { @draft.context.open }

pub fn Scribe.is_in_measure(self) -> Bool {
  claim result == is_open(@bars())

  @draft.is_in_measure
}

// Writes an item, on a new line if it doesn't fit on this one. `bar` is given with the last item of
// a measure, since the two can't be parted.
pub fn Scribe.write(edit self, entry: Entry, bar: Bar?) {
  proved require @open().allows(@style.signs, entry)
  claim @open() == entry.leaves_open()
  claim @held() == (old self).held() + [entry.item]
  claim @bars() == (old self).bars() + [bar]

  if not @draft.has_room_for(@style, entry, bar) { @end_line() }
  @draft.write(@style, entry)
  if bar is some(kind) { @draft.end_measure(@style, kind) }
}

// Writes the items and their bar line if they all fit on this line, and otherwise returns false.
// With no bar line, they have to leave room for a hyphen.
pub fn Scribe.try_whole(edit self, entries: [Entry], bar: Bar?) -> Bool {
  require not entries.is_empty()
  proved require @open().allows_all(@style.signs, entries)
  claim if result { @open() == (old self).open().after(entries) }
  claim if result {
    @held() == (old self).held() + items_of(entries)
  } else {
    identical(self, old self)
  }

  claim if result { @bars() == (old self).bars() + closed(no_bars(entries), bar) }
  claim result == (old self).can_hold((old self).span(entries), bar)
  claim @finished == old @finished

  room = @draft.room(@style) - ending_size(@style.signs, bar)
  if not @draft.context.fits(@style, entries, room) { return false }
  for at, entry in entries {
    invariant @draft.context.span(@style, entries[at..]) + ending_size(@style.signs, bar)
      <= @draft.room(@style)
    invariant at == 0 or (@draft.is_in_measure and @draft.ends_with_item())
    invariant @draft.context.open == (old self).open().after(entries[..at])
    invariant @draft.bars == (old @draft).bars + no_bars(entries[..at])

    @draft.write(@style, entry)
  }

  if bar is some(kind) { @draft.end_measure(@style, kind) }
  true
}

// Writes a measure as the repeat sign if that's allowed and fits, and otherwise returns false.
pub fn Scribe.try_repeat(edit self, entries: [Entry], bar: Bar) -> Bool {
  proved require @open().allows_all(@style.signs, entries)
  claim if result { @open() == (old self).open().after(entries) }
  claim if result {
    @held() == (old self).held() + items_of(entries)
  } else {
    identical(self, old self)
  }

  claim if result { @bars() == (old self).bars() + closed(no_bars(entries), bar) }
  claim result == (old self).may_abbreviate(entries, bar)
  claim @finished == old @finished and if result { @ends_abbreviated() }

  room = @draft.room(@style) - bar_size(@style.signs, bar)
  if not should_abbreviate(@style, @draft.context, @draft.repeatable_measure(), entries, room) {
    return false
  }

  @draft.write_repeat(@style, entries)
  @draft.end_measure(@style, bar)
  true
}

// Finishes the line, unless it's empty. If that's inside a measure, it ends with a hyphen.
pub fn Scribe.end_line(edit self) {
  claim @held() == (old self).held() and @draft.items() == []
  claim @draft.room(@style) == @style.width
  claim is_between_lines(@lines(), @bars().size) and @finished.size <= (old @finished).size + 1
  claim @bars() == (old self).bars() and @draft.bars == [] and @open() == (old self).open()

  if @draft.links.is_empty() { return }
  @finished.push(@draft.end_line(@style))
}

// Hands over the lines that have been finished since the last call.
pub fn Scribe.take_lines(edit self) -> List<Line> {
  claim every line in result { line.cells.size <= @style.width }
  claim linked_items(result) + @held() == (old self).held()
  claim @handed_over == old @handed_over + result and @finished == []
  claim @bars() == (old self).bars() and @open() == (old self).open()

  @handed_over = proof_only(@handed_over + @finished)
  replace(edit @finished, [])
}

spec fn Draft.items(self) -> [Item] { @links.map(link => link.item) }

fn Draft.has_room_for(self, style: Style, entry: Entry, bar: Bar?) -> Bool {
  @context.size_of(style, entry) + ending_size(style.signs, bar) <= @room(style)
}

// Returns how many cells are left for the next item.
fn Draft.room(self, style: Style) -> Int {
  style.width - @cells.size - if @needs_space() { style.signs.space.size } else { 0 }
}

fn Draft.needs_space(self) -> Bool { not @is_in_measure and not @cells.is_empty() }

// The links of the measure that a repeat sign would refer to if it came next.
fn Draft.repeatable_measure(self) -> [Link]? {
  if @is_in_measure { return none }
  @links.slice(try @measure_start, @links.size)
}

fn Draft.begin_measure(edit self, style: Style) {
  proved require style.is_valid(), @is_sound(style), not @is_in_measure
  claim @is_followed(style)
  claim @cells == old @cells + if (old @cells).is_empty() { [] } else { style.signs.space }
  claim @room(style) == (old self).room(style)
  claim @signs.is_empty() or @signs.last() == :space
  claim if old @measure_start is some(start) {
    not @signs.is_empty() and @reader(style) is some(reader) and reader.repeat_start == start
  }

  if @needs_space() { @put(style.signs, :space) }
  @measure_start = @links.size
  @is_in_measure = true
}

fn Draft.write(edit self, style: Style, entry: Entry) {
  proved require style.is_valid(), @is_sound(style), @is_linked(style.signs)
  proved require @is_barred(style.signs), @may_go_on(style.signs)
  proved require @context.open.allows(style.signs, entry)
  claim @is_barred(style.signs) and @may_go_on(style.signs) and @bars == old @bars + [none]
  claim if (old self).knows_measure() { @knows_measure() }
  claim @is_linked(style.signs)
  claim @is_sound(style) and @ends_with_item() and @earlier == old @earlier
  claim @room(style) == (old self).room(style) - (old @context).size_of(style, entry)
  claim @context == (old @context).after(style, entry) and @is_in_measure
  claim @items() == (old self).items() + [entry.item]

  if not @is_in_measure { @begin_measure(style) }
  start = @cells.size
  signs = @context.signs_for(style, entry)
  spec before = self
  for at, sign in signs {
    invariant @cells == before.cells + style.signs.spelled(signs[..at])

    @put(style.signs, sign)
  }

  @links.push(Link { item: entry.item, start, end: @cells.size })
  @bars = proof_only(@bars + [none])
  @context = @context.after(style, entry)
  proof item_is_followed(style, before, self, entry)
  proof item_is_written_out(style, before.context, entry, @cells, @links[@links.size - 1])
  proof links_outlast(style.signs, old @cells, @cells, old @links)
  proof joins_outlast(style.signs, (old self).line(), @cells, old @bars)
}

// The measure ends on the same note as the one before, so only its tie can change the context.
fn Draft.write_repeat(edit self, style: Style, entries: [Entry]) {
  proved require style.is_valid(), @is_sound(style), not entries.is_empty()
  proved require @repeatable_measure() is some(links) and is_same_music(links, entries)
  proved require @is_linked(style.signs), @is_barred(style.signs)
  proved require @context.open.allows_all(style.signs, entries)
  proved require @context.open.slur is none, @context.open.after(entries).slur is none
  claim @context.open == (old @context).open.after(entries)
  claim @is_barred(style.signs) and @bars == old @bars + no_bars(entries)
  claim if (old self).knows_measure() { @knows_measure() }
  claim is_abbreviated(style.signs, @cells, @links[@links.size - 1])
  claim @is_linked(style.signs)
  claim @is_followed(style) and @ends_with_item() and @is_in_measure
  claim @items() == (old self).items() + items_of(entries)
  claim @room(style) == (old self).room(style) - repeat_size(style.signs, entries[entries.size - 1])

  @begin_measure(style)
  spec before = self
  start = @cells.size
  @put(style.signs, :repeat)
  for at, entry in entries {
    invariant @links
      == before.links + entries[..at].map(done => Link { item: done.item, start, end: @cells.size })

    @links.push(Link { item: entry.item, start, end: @cells.size })
  }

  last = entries[entries.size - 1]
  if last.item.marks.is_tied {
    @put(style.signs, :tie)
    @links[@links.size - 1].end = @cells.size
  }

  @context.open = last.leaves_open()
  @bars = proof_only(@bars + no_bars(entries))
  proof repeat_is_followed(style, before, self, entries)
  prove @links[..before.links.size] == before.links
  prove every at in before.links.size..@links.size {
    @links[at].item.pitch == before.links[at - entries.size].item.pitch
  }

  prove @links.first_where(link => link.item.pitch is not none)
    == before.links.first_where(link => link.item.pitch is not none)
  proof joins_outlast(style.signs, (old self).line(), @cells, old @bars)
  proof links_outlast(style.signs, old @cells, @cells, old @links)
}

fn Draft.end_measure(edit self, style: Style, bar: Bar) {
  proved require style.is_valid(), @is_followed(style), @is_in_measure, @ends_with_item()
  proved require @is_linked(style.signs), @is_barred(style.signs)
  claim @is_barred(style.signs) and @bars == closed(old @bars, bar)
  claim if (old self).knows_measure() { @knows_measure() }
  claim (old @cells).is_prefix_of(@cells) and @context.open == (old @context).open
  claim @is_linked(style.signs)
  claim @is_sound(style) and not @is_in_measure
  claim @cells.size == (old @cells).size + bar_size(style.signs, bar)

  if sign_of(bar) is some(sign) {
    @put(style.signs, sign)

    // A reader may start at any section.
    @context.previous = none
    @measure_start = none
  }

  @context.accidentals = Accidentals {}
  @is_in_measure = false
  @bars = proof_only(closed(@bars, bar))
  proof joins_outlast(style.signs, (old self).line(), @cells, old @bars)
  proof links_outlast(style.signs, old @cells, @cells, @links)
}

// Returns the line, and starts the next.
fn Draft.end_line(edit self, style: Style) -> Line {
  proved require style.is_valid(), @is_sound(style), not @links.is_empty()
  proved require @is_linked(style.signs), @is_barred(style.signs), @may_go_on(style.signs)
  claim line_shows_bars(style.signs, result, old @bars) and result.links == old @links
  claim @bars == [] and @earlier_bars == old @earlier_bars + old @bars
  claim @is_linked(style.signs)
  claim links_are_right(style.signs, result)
  claim first_note_is_marked(style.signs, result)
  claim @is_sound(style) and @earlier == old @earlier + [result]
  claim @context.open == (old @context).open

  if @is_in_measure { @put(style.signs, :hyphen) }
  proof links_outlast(style.signs, old @cells, @cells, @links)
  proof joins_outlast(style.signs, (old self).line(), @cells, @bars)
  proof split_undoes_spelling(style.signs, @signs)
  spec reader = @reader(style)
  @context = Context {
    ..@context,
    previous: none,
    accidentals: @context.accidentals.on_next_line(),
  }

  prove if @is_in_measure {
    reader is some(known) and known.in_runover().in_force == @context.accidentals.in_force
  } else {
    @context.accidentals == Accidentals {}
  }

  @measure_start = none
  line = Line { cells: replace(edit @cells, []), links: replace(edit @links, []) }
  @signs = proof_only([])
  @earlier = proof_only(@earlier + [line])
  @earlier_bars = proof_only(@earlier_bars + @bars)
  @bars = proof_only([])
  line
}

fn Draft.put(edit self, tables: SignTables, sign: Sign) {
  @cells.extend(tables.cells(sign))
  @signs = proof_only(@signs + [sign])
}

// A single bar line has no sign of its own. It's the space or the line break that follows.
table sign_of(bar: Bar) -> Sign? {
  :single    => none
  :sectional => some(:sectional_bar)
  :final     => some(:final_bar)
}

fn bar_size(tables: SignTables, bar: Bar) -> Size {
  if sign_of(bar) is some(sign) { tables.cells(sign).size } else { 0 }
}

// The room that an item has to leave, for its bar line or else for a hyphen.
fn ending_size(tables: SignTables, bar: Bar?) -> Size {
  if bar is some(kind) { bar_size(tables, kind) } else { tables.hyphen.size }
}
