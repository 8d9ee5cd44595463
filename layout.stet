// What a line's links say of its cells. It's here so that claims can use it, and is never built. It
// looks signs up in the tables for itself, and owes nothing to the reader in reading.stet.

import ./line { Line, Link }
import ./music { Item }
import ./signs { Cell, SignTables }

// Each link points at all of its item's signs, side by side in this line, or at a repeat sign.
pub spec fn links_are_right(tables: SignTables, line: Line) -> Bool {
  every link in line.links {
    is_written_out(tables, line.cells, link) or is_abbreviated(tables, line.cells, link)
  }
}

// The line's first note has an octave sign, even if rests come before it.
pub spec fn first_note_is_marked(tables: SignTables, line: Line) -> Bool {
  first = line.links.first_where(link => link.item.pitch is not none) else return true
  has_octave_sign(tables, line.cells, first)
}

pub spec fn is_written_out(tables: SignTables, cells: [Cell], link: Link) -> Bool {
  opaque

  any accidental: Bool, octave: Bool {
    points_at(cells, link, own_cells(tables, link.item, accidental, octave))
  }
}

pub spec fn has_octave_sign(tables: SignTables, cells: [Cell], link: Link) -> Bool {
  opaque

  any accidental: Bool {
    points_at(cells, link, own_cells(tables, link.item, accidental, true))
  }
}

pub spec fn is_abbreviated(tables: SignTables, cells: [Cell], link: Link) -> Bool {
  opaque

  points_at(cells, link, tables.repeat)
}

pub spec fn points_at(cells: [Cell], link: Link, expected: [Cell]) -> Bool {
  link.start <= link.end <= cells.size and cells[link.start..link.end] == expected
}

// An item's cells, with or without each of the two signs that a note may have before it.
pub spec fn own_cells(tables: SignTables, item: Item, accidental: Bool, octave: Bool) -> [Cell] {
  opaque

  row = Int(item.length.value) % 4
  dots = dot_cells(tables, item.length.dots)
  pitch = item.pitch else return tables.rests[row] + dots
  first: [Cell] = if accidental { tables.accidentals[Int(pitch.alteration)] } else { [] }
  second: [Cell] = if octave { tables.octaves[pitch.octave] } else { [] }
  first + second + tables.notes[row][Int(pitch.letter)] + dots
}

pub spec fn dot_cells(tables: SignTables, count: Int) -> [Cell] {
  if count <= 0 { [] } else { dot_cells(tables, count - 1) + tables.dot }
}
