// Puts notes on lines, one at a time. So long as their ties and slurs follow on, its lines fit and
// can be read, so the choice of where to break them can be made elsewhere.

must not panic

import ./draft { Draft, ending_size }
import ./layout {
  ending_cells, ends_in_measure, first_note_is_marked, is_abbreviated, is_last_measure,
  is_same_music, links_are_right, no_bars, shows_bars, with_bar,
}
import ./line { Line, Link, is_between_lines, linked_items }
import ./music { Bar, Item }
import ./phrasing { Entry, Open, items_of }
import ./reading { reads_back }
import ./repeats { should_abbreviate }
import ./style { BadStyle, Style }

pub type Scribe {
  pub readonly style: Style,
  draft: Draft = Draft(),
  pub readonly finished: List<Line> = [],
  pub readonly handed_over: ProofOnly<List<Line>> = proof_only([]),
}
  claim @style.is_valid()
  claim reads_back(@style, @handed_over + @finished)
  claim @draft.earlier == @handed_over + @finished and @draft.is_valid(@style)
  claim shows_bars(@style.signs, @handed_over + @finished, @draft.earlier_bars)
  claim every line in @handed_over + @finished {
    links_are_right(@style.signs, line) and first_note_is_marked(@style.signs, line)
  }
  claim every line in @finished { line.cells.size <= @style.width }
  claim linked_items(@handed_over + @finished).size == @draft.earlier_bars.size
  claim every method { (old self).lines().is_prefix_of(@lines()) }

  // There's always room to end the line.
  claim @draft.cells.size + (if @draft.is_in_measure { @style.signs.hyphen.size } else { 0 })
    <= @style.width
  claim every method { @style == old @style }
  claim every method except [take_lines] { @handed_over == old @handed_over }

pub fn Scribe.new(take style: Style) -> Scribe fails BadStyle {
  claim succeeds == style.is_valid()
  claim if succeeds {
    result.held() == []
      and result.handed_over == []
      and result.bars() == []
      and result.open() == Open {}
  }

  style.check()
  Scribe { style }
}

// The items that have been written, but not yet handed over in a line.
pub spec fn Scribe.held(self) -> [Item] { linked_items(@finished) + @draft.items() }

// The bar line that was given with each item, from the start of the melody.
pub spec fn Scribe.bars(self) -> [Bar?] { @draft.earlier_bars + @draft.bars }

// All the lines that have been finished, from the start of the melody.
pub spec fn Scribe.lines(self) -> [Line] { @handed_over + @finished }

// How many cells the items would take if they were written out next.
pub spec fn Scribe.span(self, entries: [Entry]) -> Int { @draft.context.span(@style, entries) }

// This line has room for a measure of this many cells, or part of one, with its bar line or hyphen.
pub spec fn Scribe.can_hold(self, size: Int, bar: Bar?) -> Bool {
  has_space = not @draft.cells.is_empty() and not ends_in_measure(@bars())
  space = if has_space { @style.signs.space.size } else { 0 }
  @draft.cells.size + space + size + ending_cells(@style.signs, bar).size <= @style.width
}

// The measure may be a repeat sign, by the rules in NOTES.md, and this line has room for that.
pub spec fn Scribe.may_abbreviate(self, entries: [Entry], bar: Bar) -> Bool {
  bars = @bars()
  start = @draft.links.size - entries.size
  last = entries.last() else return false
  size = @style.signs.repeat.size
    + if last.item.marks.is_tied { @style.signs.cells(:tie).size } else { 0 }
  start >= 0
    and is_last_measure(bars, bars.size - entries.size)
    and bars[bars.size - 1] == :single
    and is_same_music(@draft.links[start..], entries)
    and @open().slur is none
    and last.leaves_open().slur is none
    and entries.any(entry => entry.item.pitch is not none)
    and size < @span(entries)
    and @can_hold(size, bar)
}

// The latest item is on this line, as a repeat sign.
pub spec fn Scribe.ends_abbreviated(self) -> Bool {
  @draft.links.last() is some(link) and is_abbreviated(@style.signs, @draft.cells, link)
}

pub fn Scribe.open(self) -> Open { @draft.context.open }

pub fn Scribe.is_in_measure(self) -> Bool {
  claim result == ends_in_measure(@bars())

  @draft.is_in_measure
}

// Writes an item, on a new line if it doesn't fit on this one. `bar` is given with the last item of
// a measure, since the two can't be parted.
pub fn Scribe.write(edit self, entry: Entry, bar: Bar?) {
  proved require @open().allows(@style.signs, entry)
  claim @open() == entry.leaves_open()
  claim @held() == (old self).held() + [entry.item]
  claim @bars() == (old self).bars() + [bar]

  if not @draft.has_room_for(@style, entry, bar) { @end_line() }
  @draft.write(@style, entry)
  if bar is some(kind) { @draft.end_measure(@style, kind) }
}

// Writes the items and their bar line if they all fit on this line, and otherwise returns false.
// With no bar line, they have to leave room for a hyphen.
pub fn Scribe.try_whole(edit self, entries: [Entry], bar: Bar?) -> Bool {
  require not entries.is_empty()
  proved require @open().allows_all(@style.signs, entries)
  claim if result { @open() == (old self).open().after(entries) }
  claim if result {
    @held() == (old self).held() + items_of(entries)
  } else {
    identical(self, old self)
  }

  claim if result {
    @bars() == (old self).bars() + with_bar(no_bars(entries), bar)
  }

  claim result == (old self).can_hold((old self).span(entries), bar)
  claim @finished == old @finished

  room = @draft.room(@style) - ending_size(@style.signs, bar)
  if not @draft.context.fits(@style, entries, room) { return false }
  for at, entry in entries {
    invariant @draft.context.span(@style, entries[at..]) + ending_size(@style.signs, bar)
      <= @draft.room(@style)
    invariant at == 0 or (@draft.is_in_measure and @draft.ends_with_item())
    invariant @draft.context.open == (old self).open().after(entries[..at])
    invariant @draft.bars == (old @draft).bars + no_bars(entries[..at])

    @draft.write(@style, entry)
  }

  if bar is some(kind) { @draft.end_measure(@style, kind) }
  true
}

// Writes a measure as the repeat sign if that's allowed and fits, and otherwise returns false.
pub fn Scribe.try_repeat(edit self, entries: [Entry], bar: Bar) -> Bool {
  proved require @open().allows_all(@style.signs, entries)
  claim if result { @open() == (old self).open().after(entries) }
  claim if result {
    @held() == (old self).held() + items_of(entries)
  } else {
    identical(self, old self)
  }

  claim if result {
    @bars() == (old self).bars() + with_bar(no_bars(entries), bar)
  }

  claim result == (old self).may_abbreviate(entries, bar)
  claim @finished == old @finished and if result { @ends_abbreviated() }

  if not should_abbreviate(@draft, @style, entries, bar) { return false }
  @draft.write_repeat(@style, entries, bar)
  true
}

// Finishes the line, unless it's empty. If that's inside a measure, it ends with a hyphen.
pub fn Scribe.end_line(edit self) {
  claim @held() == (old self).held() and @draft.items() == []
  claim @draft.room(@style) == @style.width
  claim is_between_lines(@lines(), @bars().size) and @finished.size <= (old @finished).size + 1
  claim @bars() == (old self).bars() and @draft.bars == [] and @open() == (old self).open()

  if @draft.links.is_empty() { return }
  @finished.push(@draft.end_line(@style))
}

// Hands over the lines that have been finished since the last call.
pub fn Scribe.take_lines(edit self) -> List<Line> {
  claim every line in result { line.cells.size <= @style.width }
  claim linked_items(result) + @held() == (old self).held()
  claim @handed_over == old @handed_over + result and @finished == []
  claim @bars() == (old self).bars() and @open() == (old self).open()

  @handed_over = proof_only(@handed_over + @finished)
  replace(edit @finished, [])
}
