// Puts notes on lines, one at a time. Whatever order it's called in, its lines fit and can be read,
// so the choice of where to break them can be made elsewhere.

must only panic explicitly

import ./accidentals { Accidentals }
import ./context { Context }
import ./line { Line, Link, linked_items }
import ./music { Bar, Item }
import ./signs { Cell, Sign, SignTables }
import ./style { BadStyle, Style }

// The line that's being written.
type Draft {
  cells: List<Cell> = [],
  links: List<Link> = [],
  context: Context = Context {},
  // True between an item and the bar line that ends its measure.
  is_in_measure: Bool = false,
  // The first link of the latest measure. It's none if a repeat sign can't refer to that measure,
  // because it began on an earlier line or ended a section.
  measure_start: Size? = none,
}

pub type Scribe { pub readonly style: Style, draft: Draft = Draft {}, finished: List<Line> = [] }
  claim @style.holds_any_item()
  claim every line in @finished { line.cells.size <= @style.width }

  // There's always room to end the line.
  claim @draft.cells.size + (if @draft.is_in_measure { @style.signs.hyphen.size } else { 0 })
    <= @style.width
  claim if @draft.links.is_empty() { @draft.cells.is_empty() }
  claim every method { @style == old @style }

pub fn Scribe.new(take style: Style) -> Scribe fails BadStyle {
  claim if succeeds { result.held() == [] }

  style.check()
  Scribe { style }
}

// The items that have been written, but not yet handed over in a line.
pub spec fn Scribe.held(self) -> [Item] { linked_items(@finished) + @draft.items() }

pub fn Scribe.is_in_measure(self) -> Bool { @draft.is_in_measure }

// Writes an item, on a new line if it doesn't fit on this one. `bar` is given with the last item of
// a measure, since the two can't be parted.
pub fn Scribe.write(edit self, item: Item, bar: Bar?) {
  claim @held() == (old self).held() + [item]

  if not @draft.has_room_for(@style, item, bar) { @end_line() }
  @draft.write(@style, item)
  if bar is some(kind) { @draft.end_measure(@style.signs, kind) }
}

// Writes the items and their bar line if they all fit on this line, and otherwise returns false.
pub fn Scribe.try_whole(edit self, items: [Item], bar: Bar) -> Bool {
  require not items.is_empty()
  claim if result { @held() == (old self).held() + items } else { identical(self, old self) }

  room = @draft.room(@style) - bar_size(@style.signs, bar)
  if not @draft.context.fits(@style, items, room) { return false }
  for at, item in items {
    invariant @draft.context.span(@style, items[at..]) + bar_size(@style.signs, bar)
      <= @draft.room(@style)
    invariant at == 0 or @draft.is_in_measure
    invariant @draft.items() == (old @draft).items() + items[..at]

    @draft.write(@style, item)
  }

  @draft.end_measure(@style.signs, bar)
  true
}

// Writes a measure as the repeat sign if that's allowed and fits, and otherwise returns false.
pub fn Scribe.try_repeat(edit self, items: [Item], bar: Bar) -> Bool {
  claim if result { @held() == (old self).held() + items } else { identical(self, old self) }

  size = @style.signs.repeat.size
  if not @draft.is_repeated_by(items) { return false }
  if size + bar_size(@style.signs, bar) > @draft.room(@style) { return false }

  // Rests are always written out, and so is a measure that the sign wouldn't shorten.
  if items.all(item => item.pitch is none) { return false }
  if @draft.context.fits(@style, items, size) { return false }

  @draft.write_repeat(@style.signs, items)
  @draft.end_measure(@style.signs, bar)
  true
}

// Finishes the line, unless it's empty. If that's inside a measure, it ends with a hyphen.
pub fn Scribe.end_line(edit self) {
  claim @held() == (old self).held() and @draft.items() == []

  if @draft.links.is_empty() { return }
  @finished.push(@draft.end_line(@style.signs))
}

// Hands over the lines that have been finished since the last call.
pub fn Scribe.take_lines(edit self) -> List<Line> {
  claim every line in result { line.cells.size <= @style.width }
  claim linked_items(result) + @held() == (old self).held()

  replace(edit @finished, [])
}

spec fn Draft.items(self) -> [Item] { @links.map(link => link.item) }

fn Draft.has_room_for(self, style: Style, item: Item, bar: Bar?) -> Bool {
  ending = if bar is some(kind) { bar_size(style.signs, kind) } else { style.signs.hyphen.size }
  @context.size_of(style, item) + ending <= @room(style)
}

// Returns how many cells are left for the next item.
fn Draft.room(self, style: Style) -> Int {
  style.width - @cells.size - if @needs_space() { style.signs.space.size } else { 0 }
}

fn Draft.needs_space(self) -> Bool { not @is_in_measure and not @cells.is_empty() }

fn Draft.is_repeated_by(self, items: [Item]) -> Bool {
  start = @measure_start else return false
  if @is_in_measure or @links.size - start != items.size { return false }
  for at, item in items {
    earlier = @links[start + at].item
    if item.pitch != earlier.pitch or item.length != earlier.length { return false }
  }

  true
}

fn Draft.begin_measure(edit self, tables: SignTables) {
  if @needs_space() { @put(tables, :space) }
  @measure_start = @links.size
  @is_in_measure = true
}

fn Draft.write(edit self, style: Style, item: Item) {
  claim @room(style) == (old self).room(style) - (old @context).size_of(style, item)
  claim @context == (old @context).after(style, item) and @is_in_measure
  claim @items() == (old self).items() + [item]

  if not @is_in_measure { @begin_measure(style.signs) }
  start = @cells.size
  signs = @context.signs_for(style, item)
  for at, sign in signs {
    invariant @cells.size == start + style.signs.spelled(signs[..at]).size

    @put(style.signs, sign)
  }

  @links.push(Link { item, start, end: @cells.size })
  @context = @context.after(style, item)
}

// The measure ends on the same note as the one before, so the context needs no change.
fn Draft.write_repeat(edit self, tables: SignTables, items: [Item]) {
  claim @items() == (old self).items() + items

  @begin_measure(tables)
  start = @cells.size
  @put(tables, :repeat)
  for item in items { @links.push(Link { item, start, end: @cells.size }) }
}

fn Draft.end_measure(edit self, tables: SignTables, bar: Bar) {
  if sign_of(bar) is some(sign) {
    @put(tables, sign)

    // A reader may start at any section.
    @context.previous = none
    @measure_start = none
  }

  @context.accidentals = Accidentals {}
  @is_in_measure = false
}

// Returns the line, and starts the next.
fn Draft.end_line(edit self, tables: SignTables) -> Line {
  if @is_in_measure { @put(tables, :hyphen) }
  @context = Context { previous: none, accidentals: @context.accidentals.on_next_line() }
  @measure_start = none
  Line { cells: replace(edit @cells, []), links: replace(edit @links, []) }
}

fn Draft.put(edit self, tables: SignTables, sign: Sign) { @cells.extend(tables.cells(sign)) }

// A single bar line has no sign of its own. It's the space or the line break that follows.
table sign_of(bar: Bar) -> Sign? {
  :single    => none
  :sectional => some(:sectional_bar)
  :final     => some(:final_bar)
}

fn bar_size(tables: SignTables, bar: Bar) -> Size {
  if sign_of(bar) is some(sign) { tables.cells(sign).size } else { 0 }
}
