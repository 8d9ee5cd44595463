// What a line's links say of its cells. It's here so that claims can use it, and is never built. It
// looks signs up in the tables for itself, and owes nothing to the reader in reading.stet.

import ./line { Line, Link }
import ./music { Bar, Item }
import ./phrasing { Entry }
import ./signs { Cell, SignTables }

// Each link points at all of its item's signs, side by side in this line, or at a repeat sign.
pub spec fn links_are_right(tables: SignTables, line: Line) -> Bool {
  every link in line.links {
    is_written_out(tables, line.cells, link) or is_abbreviated(tables, line.cells, link)
  }
}

// The line's first note has an octave sign, even if rests come before it.
pub spec fn first_note_is_marked(tables: SignTables, line: Line) -> Bool {
  first = line.links.first_where(link => link.item.pitch is not none) else return true
  has_octave_sign(tables, line.cells, first)
}

// `bars` has an entry for each item of the lines, which is the bar line after it, if any.
pub spec fn shows_bars(tables: SignTables, lines: [Line], bars: [Bar?]) -> Bool {
  line = lines.last() else return bars.is_empty()
  count = bars.size - line.links.size
  count >= 0
    and line_shows_bars(tables, line, bars[count..])
    and shows_bars(tables, lines[..lines.size - 1], bars[..count])
}

// Outside its links, the line has just these bar lines, and a hyphen if it ends inside a measure.
// So none of a note's signs is left outside its link, or on another line.
pub spec fn line_shows_bars(tables: SignTables, line: Line, bars: [Bar?]) -> Bool {
  opaque

  last = line.links.last() else return false
  links_are_joined(tables, line, bars) and match bars[bars.size - 1] {
    none => is_written_out(tables, line.cells, last) and ends_in(line.cells, last, tables.hyphen)
    some(bar) => ends_in(line.cells, last, bar_cells(tables, bar))
  }
}

pub spec fn links_are_joined(tables: SignTables, line: Line, bars: [Bar?]) -> Bool {
  links = line.links
  bars.size == links.size
    and (links.is_empty() or links[0].start == 0)
    and every at in 1..links.size {
      is_joined(tables, line.cells, links[at - 1], bars[at - 1], links[at])
    }
}

// A measure's items are either side by side, or all share one repeat sign. Only the last of those
// may cover a tie too.
pub spec fn is_joined(
  tables: SignTables,
  cells: [Cell],
  link: Link,
  bar: Bar?,
  next: Link,
) -> Bool {
  opaque

  if bar is some(kind) {
    spans(cells, link.end, next.start, bar_cells(tables, kind) + tables.space)
  } else if next.start == link.end {
    is_written_out(tables, cells, link) and is_written_out(tables, cells, next)
  } else {
    points_at(cells, link, tables.repeat)
      and next.start == link.start
      and is_abbreviated(tables, cells, next)
  }
}

pub spec fn bar_cells(tables: SignTables, bar: Bar) -> [Cell] {
  match bar {
    :single => []
    :sectional => tables.sectional_bar
    :final => tables.final_bar
  }
}

// What follows a line's last item: its bar line, or the hyphen if it has none.
pub spec fn ending_cells(tables: SignTables, bar: Bar?) -> [Cell] {
  if bar is some(kind) { bar_cells(tables, kind) } else { tables.hyphen }
}

// The entries of `bars` for items that have no bar line after them.
pub spec fn no_bars(entries: [Entry]) -> [Bar?] { entries.map(_ => none) }

// Says whether the last item has no bar line after it yet.
pub spec fn ends_in_measure(bars: [Bar?]) -> Bool {
  not bars.is_empty() and bars[bars.size - 1] is none
}

// Puts the bar line, if any, after the last item, unless it has one.
pub spec fn with_bar(bars: [Bar?], bar: Bar?) -> [Bar?] {
  if ends_in_measure(bars) { bars[..bars.size - 1] + [bar] } else { bars }
}

// The items from `start` on are all of one measure, and the first of them begins it.
pub spec fn is_last_measure(bars: [Bar?], start: Int) -> Bool {
  0 <= start < bars.size
    and (start == 0 or bars[start - 1] is not none)
    and every at in start..bars.size - 1 { bars[at] is none }
}

// The entries are the links' items over again, whatever their ids and any tie from the last.
pub spec fn is_same_music(links: [Link], entries: [Entry]) -> Bool {
  links.size == entries.size and every at, entry in entries {
    earlier = links[at].item
    earlier.pitch == entry.item.pitch
      and earlier.length == entry.item.length
      and earlier.marks.begins_slur == entry.item.marks.begins_slur
      and earlier.marks.ends_slur == entry.item.marks.ends_slur
      and (earlier.marks.is_tied == entry.item.marks.is_tied or at == entries.size - 1)
  }
}

pub spec fn is_written_out(tables: SignTables, cells: [Cell], link: Link) -> Bool {
  opaque

  any accidental: Bool, octave: Bool, is_short: Bool {
    points_at(cells, link, own_cells(tables, link.item, accidental, octave, is_short))
  }
}

pub spec fn has_octave_sign(tables: SignTables, cells: [Cell], link: Link) -> Bool {
  opaque

  any accidental: Bool, is_short: Bool {
    points_at(cells, link, own_cells(tables, link.item, accidental, true, is_short))
  }
}

pub spec fn is_abbreviated(tables: SignTables, cells: [Cell], link: Link) -> Bool {
  opaque

  points_at(cells, link, tables.repeat)
    or points_at(cells, link, tables.repeat + tie_cells(tables, link.item))
}

pub spec fn points_at(cells: [Cell], link: Link, expected: [Cell]) -> Bool {
  spans(cells, link.start, link.end, expected)
}

pub spec fn ends_in(cells: [Cell], last: Link, expected: [Cell]) -> Bool {
  spans(cells, last.end, cells.size, expected)
}

pub spec fn spans(cells: [Cell], start: Int, end: Int, expected: [Cell]) -> Bool {
  0 <= start <= end <= cells.size and cells[start..end] == expected
}

// An item's cells, with or without each of the two signs that a note may have before it, and
// in or out of a short slur.
pub spec fn own_cells(
  tables: SignTables,
  item: Item,
  accidental: Bool,
  octave: Bool,
  is_short: Bool,
) -> [Cell] {
  opaque

  row = Int(item.length.value) % 4
  dots = dot_cells(tables, item.length.dots)
  pitch = item.pitch else return tables.rests[row] + dots
  first: [Cell] = if accidental { tables.accidentals[Int(pitch.alteration)] } else { [] }
  second: [Cell] = if octave { tables.octaves[pitch.octave] } else { [] }
  opening_cells(tables, item, is_short)
    + first
    + second
    + tables.notes[row][Int(pitch.letter)]
    + dots
    + slur_cells(tables, item, is_short)
    + tie_cells(tables, item)
}

pub spec fn opening_cells(tables: SignTables, item: Item, is_short: Bool) -> [Cell] {
  signs = tables.phrasing else return []
  if item.marks.begins_slur and not is_short { signs.opening_bracket } else { [] }
}

pub spec fn slur_cells(tables: SignTables, item: Item, is_short: Bool) -> [Cell] {
  signs = tables.phrasing else return []
  if is_short == item.marks.ends_slur { return [] }
  if is_short { signs.slur } else { signs.closing_bracket }
}

pub spec fn tie_cells(tables: SignTables, item: Item) -> [Cell] {
  signs = tables.phrasing else return []
  if item.marks.is_tied { signs.tie } else { [] }
}

pub spec fn dot_cells(tables: SignTables, count: Int) -> [Cell] {
  if count <= 0 { [] } else { dot_cells(tables, count - 1) + tables.dot }
}
