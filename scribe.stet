// Puts notes on lines, one at a time. Whatever order it's called in, its lines fit and can be read,
// so the choice of where to break them can be made elsewhere.

must only panic explicitly

import ./accidentals { Accidentals }
import ./context { Context }
import ./music { Bar, Item }
import ./signs { Cell, Sign, SignTables }
import ./style { BadStyle, Style }

// A note or a rest, and where it is in its line. `cells[start..end]` has all of its signs.
pub data Link { item: Item, start: Size, end: Size }

// A finished line, with a link for each of its notes and rests, in order.
pub data Line { cells: List<Cell>, links: List<Link> }

// The line that's being written.
type Draft {
  cells: List<Cell> = [],
  links: List<Link> = [],
  context: Context = Context {},
  // True between an item and the bar line that ends its measure.
  is_in_measure: Bool = false,
}

pub type Scribe { pub readonly style: Style, draft: Draft = Draft {}, finished: List<Line> = [] }

pub fn Scribe.new(take style: Style) -> Scribe fails BadStyle {
  style.check()
  Scribe { style }
}

pub fn Scribe.is_in_measure(self) -> Bool { @draft.is_in_measure }

// Writes an item, on a new line if it doesn't fit on this one. `bar` is given with the last item of
// a measure, since the two can't be parted.
pub fn Scribe.write(edit self, item: Item, bar: Bar?) {
  if not @draft.has_room_for(@style, item, bar) { @end_line() }
  @draft.write(@style, item)
  if bar is some(kind) { @draft.end_measure(@style.signs, kind) }
}

// Writes the items and their bar line if they all fit on this line, and otherwise returns false.
pub fn Scribe.try_whole(edit self, items: [Item], bar: Bar) -> Bool {
  require not items.is_empty()

  room = @draft.room(@style) - bar_size(@style.signs, bar)
  if not @draft.context.fits(@style, items, room) { return false }
  for item in items { @draft.write(@style, item) }
  @draft.end_measure(@style.signs, bar)
  true
}

// Finishes the line, unless it's empty. If that's inside a measure, it ends with a hyphen.
pub fn Scribe.end_line(edit self) {
  if @draft.cells.is_empty() { return }
  @finished.push(@draft.end_line(@style.signs))
}

// Hands over the lines that have been finished since the last call.
pub fn Scribe.take_lines(edit self) -> List<Line> { replace(edit @finished, []) }

fn Draft.has_room_for(self, style: Style, item: Item, bar: Bar?) -> Bool {
  size = style.signs.size_of(@context.signs_for(style, item))
  ending = if bar is some(kind) { bar_size(style.signs, kind) } else { style.signs.hyphen.size }
  size + ending <= @room(style)
}

// Returns how many cells are left for the next item.
fn Draft.room(self, style: Style) -> Int {
  style.width - @cells.size - if @needs_space() { style.signs.space.size } else { 0 }
}

fn Draft.needs_space(self) -> Bool { not @is_in_measure and not @cells.is_empty() }

fn Draft.write(edit self, style: Style, item: Item) {
  if @needs_space() { @put(style.signs, :space) }
  start = @cells.size
  for sign in @context.signs_for(style, item) { @put(style.signs, sign) }
  @links.push(Link { item, start, end: @cells.size })
  @context.record(style, item)
  @is_in_measure = true
}

fn Draft.end_measure(edit self, tables: SignTables, bar: Bar) {
  if sign_of(bar) is some(sign) {
    @put(tables, sign)
    @context.previous = none  // A reader may start at any section.
  }

  @context.accidentals = Accidentals {}
  @is_in_measure = false
}

// Returns the line, and starts the next.
fn Draft.end_line(edit self, tables: SignTables) -> Line {
  if @is_in_measure { @put(tables, :hyphen) }
  @context = Context { previous: none, accidentals: @context.accidentals.on_next_line() }
  Line { cells: replace(edit @cells, []), links: replace(edit @links, []) }
}

fn Draft.put(edit self, tables: SignTables, sign: Sign) { @cells.extend(tables.cells(sign)) }

// A single bar line has no sign of its own. It's the space or the line break that follows.
table sign_of(bar: Bar) -> Sign? {
  :single    => none
  :sectional => some(:sectional_bar)
  :final     => some(:final_bar)
}

fn bar_size(tables: SignTables, bar: Bar) -> Size {
  if sign_of(bar) is some(sign) { tables.cells(sign).size } else { 0 }
}
