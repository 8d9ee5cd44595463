// Adds signs and links to the line that's being written. It's for the scribe to see that they fit.

must not panic

part proofs/draft/reads_back, proofs/draft/links

import ./accidentals { Accidentals }
import ./context { Context, trailing_signs, trailing_tie }
import ./layout {
  bar_cells, dot_cells, ends_in, ends_in_measure, first_note_is_marked, has_octave_sign,
  is_abbreviated, is_joined, is_last_measure, is_same_music, is_written_out, line_shows_bars,
  links_are_joined, links_are_right, no_bars, own_cells, points_at, slur_cells, tie_cells, with_bar,
}
import ./line { Line, Link }
import ./music { Bar, Item, Marks }
import ./phrasing { Entry, Open, items_of }
import ./reading {
  Reader, Sound, octave_sign_is_left_out_when_implied, proofread, sound_of, with_marks,
}
import ./signs { Cell, Sign, SignTables, are_in_order, shape_of, spelled_in_two }
import ./splitting { split_undoes_spelling }
import ./style { Style }

// The line that's being written.
pub type Draft {
  pub readonly cells: List<Cell> = [],
  pub readonly links: List<Link> = [],
  pub readonly context: Context = Context {},
  // True between an item and the bar line that ends its measure.
  pub readonly is_in_measure: Bool = false,
  // The first link of the latest measure. It's none if a repeat sign can't refer to that measure,
  // because it began on an earlier line or ended a section.
  measure_start: Size? = none,
  // The signs that `cells` spells, and all the lines before this one.
  signs: ProofOnly<List<Sign>> = proof_only([]),
  pub readonly earlier: ProofOnly<List<Line>> = proof_only([]),
  // The bar line after each item of this line, and of those before it.
  pub readonly bars: ProofOnly<List<Bar?>> = proof_only([]),
  pub readonly earlier_bars: ProofOnly<List<Bar?>> = proof_only([]),
}

// A good draft, which may take another item or end its line. Each pub method keeps it so.
pub spec fn Draft.is_valid(self, style: Style) -> Bool {
  @is_consistent(style) and @may_end_line() and @has_bar_after_any_repeat(style.signs)
}

// The cells, the links, the bar lines and the context all describe the same music. That much also
// holds between a repeat sign and its bar line, where the line can't end or take an item.
pub spec fn Draft.is_consistent(self, style: Style) -> Bool {
  style.is_valid()
    and @agrees_with_reader(style)
    and @has_right_links(style.signs)
    and @has_right_bars(style.signs)
    and @has_right_measure_start()
}

pub fn Draft.new() -> Draft { Draft {} }

pub spec fn Draft.items(self) -> [Item] { @links.map(link => link.item) }

pub fn Draft.has_room_for(self, style: Style, entry: Entry, bar: Bar?) -> Bool {
  @context.size_of(style, entry) + ending_size(style.signs, bar) <= @room(style)
}

// Returns how many cells are left for the next item.
pub fn Draft.room(self, style: Style) -> Int {
  style.width - @cells.size - if @needs_space() { style.signs.space.size } else { 0 }
}

fn Draft.needs_space(self) -> Bool { not @is_in_measure and not @cells.is_empty() }

// The links of the measure that a repeat sign would refer to if it came next.
pub fn Draft.repeatable_measure(self) -> [Link]? {
  if @is_in_measure { return none }
  @links.slice(try @measure_start, @links.size)
}

pub fn Draft.write(edit self, style: Style, entry: Entry) {
  proved require @is_valid(style), @context.open.allows(style.signs, entry)
  claim @is_valid(style) and @ends_with_item()
  claim @bars == old @bars + [none] and @earlier == old @earlier
  claim @room(style) == (old self).room(style) - (old @context).size_of(style, entry)
  claim @context == (old @context).after(style, entry) and @is_in_measure
  claim @items() == (old self).items() + [entry.item]

  if not @is_in_measure { @begin_measure(style) }
  start = @cells.size
  signs = @context.signs_for(style, entry)
  spec before = self
  for at, sign in signs {
    invariant @cells == before.cells + style.signs.spelled(signs[..at])

    @put(style.signs, sign)
  }

  @links.push(Link { item: entry.item, start, end: @cells.size })
  @bars = proof_only(@bars + [none])
  @context = @context.after(style, entry)

  // The draft stays valid: the reader gets the item, and its link and the earlier ones are right.
  proof item_is_followed(style, before, self, entry)
  proof item_is_written_out(style, before.context, entry, @cells, @links[@links.size - 1])
  proof earlier_links_outlast(style.signs, old self, @cells)
}

// Writes a whole measure as the repeat sign, and then its bar line.
pub fn Draft.write_repeat(edit self, style: Style, entries: [Entry], bar: Bar) {
  proved require @is_valid(style), not entries.is_empty()
  proved require @repeatable_measure() is some(links) and is_same_music(links, entries)
  proved require @context.open.allows_all(style.signs, entries)
  proved require @context.open.slur is none, @context.open.after(entries).slur is none
  claim @is_valid(style) and not @is_in_measure
  claim @context.open == (old @context).open.after(entries)
  claim @bars == old @bars + with_bar(no_bars(entries), bar)
  claim is_abbreviated(style.signs, @cells, @links[@links.size - 1])
  claim @items() == (old self).items() + items_of(entries)

  spec size = repeat_size(style.signs, entries[entries.size - 1]) + bar_size(style.signs, bar)
  claim style.width - @cells.size == (old self).room(style) - size

  @begin_measure(style)
  spec before = self
  start = @cells.size
  @put(style.signs, :repeat)
  for at, entry in entries {
    invariant @links
      == before.links + entries[..at].map(done => Link { item: done.item, start, end: @cells.size })

    @links.push(Link { item: entry.item, start, end: @cells.size })
  }

  last = entries[entries.size - 1]
  if last.item.marks.is_tied {
    @put(style.signs, :tie)
    @links[@links.size - 1].end = @cells.size
  }

  // The measure ends on the same note as the one before, so only its tie can change the context.
  @context.open = last.leaves_open()
  @bars = proof_only(@bars + no_bars(entries))

  // The draft stays consistent, as end_measure requires: the reader gets the measure again, and the
  // line's first note and its earlier links are still right.
  proof repeat_is_followed(style, before, self, entries)
  proof repeat_keeps_first_note(before.links, @links, entries.size)
  proof earlier_links_outlast(style.signs, old self, @cells)
  @end_measure(style, bar)
}

// This alone needs less than a valid draft, since it's also what follows a repeat sign.
pub fn Draft.end_measure(edit self, style: Style, bar: Bar) {
  proved require @is_consistent(style), @is_in_measure, @ends_with_item()
  claim @is_valid(style) and not @is_in_measure
  claim @bars == with_bar(old @bars, bar)
  claim (old @cells).is_prefix_of(@cells) and @context.open == (old @context).open
  claim @cells.size == (old @cells).size + bar_size(style.signs, bar)

  if sign_of(bar) is some(sign) {
    @put(style.signs, sign)

    // A reader may start at any section.
    @context.previous = none
    @measure_start = none
  }

  @context.accidentals = Accidentals {}
  @is_in_measure = false
  @bars = proof_only(with_bar(@bars, bar))

  // The draft stays valid, since a double bar leaves its links right.
  proof earlier_links_outlast(style.signs, old self, @cells)
}

// Returns the line, and starts the next.
pub fn Draft.end_line(edit self, style: Style) -> Line {
  proved require @is_valid(style), not @links.is_empty()
  claim @is_valid(style) and @earlier == old @earlier + [result]
  claim line_shows_bars(style.signs, result, old @bars) and result.links == old @links
  claim links_are_right(style.signs, result) and first_note_is_marked(style.signs, result)
  claim @bars == [] and @earlier_bars == old @earlier_bars + old @bars
  claim @context.open == (old @context).open

  if @is_in_measure { @put(style.signs, :hyphen) }

  // The line's links are still right, and it reads back. Its reader doubts the same accidentals as
  // the next line's context will, so the new draft is valid.
  proof earlier_links_outlast(style.signs, old self, @cells)
  proof split_undoes_spelling(style.signs, @signs)
  proof runover_has_same_doubts(style, self)

  @context = Context {
    ..@context,
    previous: none,
    accidentals: @context.accidentals.on_next_line(),
  }

  @measure_start = none
  line = Line { cells: replace(edit @cells, []), links: replace(edit @links, []) }
  @signs = proof_only([])
  @earlier = proof_only(@earlier + [line])
  @earlier_bars = proof_only(@earlier_bars + @bars)
  @bars = proof_only([])
  line
}

// The draft isn't valid again until the caller has added an item or a repeat sign.
fn Draft.begin_measure(edit self, style: Style) {
  proved require @is_valid(style), not @is_in_measure
  claim @agrees_with_reader(style)
  claim @cells == old @cells + if (old @cells).is_empty() { [] } else { style.signs.space }
  claim @room(style) == (old self).room(style)
  claim @signs.is_empty() or @signs.last() == :space
  claim if old @measure_start is some(start) {
    not @signs.is_empty() and @reader(style) is some(reader) and reader.repeat_start == start
  }

  if @needs_space() { @put(style.signs, :space) }
  @measure_start = @links.size
  @is_in_measure = true
}

fn Draft.put(edit self, tables: SignTables, sign: Sign) {
  @cells.extend(tables.cells(sign))
  @signs = proof_only(@signs + [sign])
}

// A single bar line has no sign of its own. It's the space that follows, or the line's end.
table sign_of(bar: Bar) -> Sign? {
  :single    => none
  :sectional => some(:sectional_bar)
  :final     => some(:final_bar)
}

// The repeat sign, and the tie after it if the measure's last item has one.
pub fn repeat_size(tables: SignTables, last: Entry) -> Int {
  tables.repeat.size + if last.item.marks.is_tied { tables.cells(:tie).size } else { 0 }
}

pub fn bar_size(tables: SignTables, bar: Bar) -> Size {
  if sign_of(bar) is some(sign) { tables.cells(sign).size } else { 0 }
}

// The room that an item has to leave, for its bar line or else for a hyphen.
pub fn ending_size(tables: SignTables, bar: Bar?) -> Size {
  if bar is some(kind) { bar_size(tables, kind) } else { tables.hyphen.size }
}
