// Why a draft's links are right. Cells are only ever added to a line, which leaves the earlier
// links as they were.

part of draft

spec fn Draft.line(self) -> Line { Line { cells: @cells, links: @links } }

// The links so far are right, and the next note gets an octave sign if it's the line's first.
spec fn Draft.has_right_links(self, tables: SignTables) -> Bool {
  links_are_right(tables, @line())
    and first_note_is_marked(tables, @line())
    and (@context.previous is none or @links.any(link => link.item.pitch is not none))
}

// The cells between the links so far, and after the last, are the bar lines that were given.
spec fn Draft.has_right_bars(self, tables: SignTables) -> Bool {
  if not links_are_joined(tables, @line(), @bars) { return false }
  last = @links.last() else return @cells.is_empty()
  match @bars[@bars.size - 1] {
    none => @is_in_measure and last.end == @cells.size
    some(bar) => not @is_in_measure and ends_in(@cells, last, bar_cells(tables, bar))
  }
}

// `is_in_measure` and `measure_start` agree with the bar lines that were given.
spec fn Draft.has_right_measure_start(self) -> Bool {
  bars = @earlier_bars + @bars
  @is_in_measure == ends_in_measure(bars)
    and if @measure_start is some(start) {
      is_last_measure(bars, @earlier_bars.size + start)
        and bars[bars.size - 1] is none | some(:single)
    } else {
      @bars.is_empty()
        or bars[bars.size - 1] is some(:sectional | :final)
        or (ends_in_measure(@earlier_bars) and every at in 0..@bars.size - 1 { @bars[at] is none })
    }
}

// Only a bar line comes after a repeat sign.
spec fn Draft.has_bar_after_any_repeat(self, tables: SignTables) -> Bool {
  last = @links.last() else return true
  not @is_in_measure or is_written_out(tables, @cells, last)
}

// Adding cells to a draft leaves its links right, and joined as they were.
proof fn earlier_links_outlast(tables: SignTables, draft: Draft, longer: [Cell]) {
  require draft.cells.is_prefix_of(longer), links_are_joined(tables, draft.line(), draft.bars)

  spec links = draft.links
  claim every at in 1..links.size {
    is_joined(tables, longer, links[at - 1], draft.bars[at - 1], links[at])
  } by {
    join_outlasts(tables, draft.cells, longer, links[at - 1], draft.bars[at - 1], links[at])
  }

  claim every link in links {
    (if is_written_out(tables, draft.cells, link) { is_written_out(tables, longer, link) })
      and (if is_abbreviated(tables, draft.cells, link) { is_abbreviated(tables, longer, link) })
      and (if has_octave_sign(tables, draft.cells, link) { has_octave_sign(tables, longer, link) })
  }
}

proof fn join_outlasts(
  tables: SignTables,
  cells: [Cell],
  longer: [Cell],
  link: Link,
  bar: Bar?,
  next: Link,
) {
  require cells.is_prefix_of(longer), is_joined(tables, cells, link, bar, next)
  claim is_joined(tables, longer, link, bar, next)
}

// Links that repeat the pitches of the last `count` can't be those of the line's first note.
proof fn repeat_keeps_first_note(links: [Link], longer: [Link], count: Int) {
  require links.is_prefix_of(longer), count <= links.size, longer.size == links.size + count
  require every at in links.size..longer.size {
    longer[at].item.pitch == links[at - count].item.pitch
  }

  claim longer.first_where(link => link.item.pitch is not none)
    == links.first_where(link => link.item.pitch is not none)
}

// The signs that are chosen for an item spell its own cells.
proof fn item_is_written_out(
  style: Style,
  context: Context,
  entry: Entry,
  cells: [Cell],
  link: Link,
) {
  require points_at(cells, link, style.signs.spelled(context.signs_for(style, entry)))
  require link.item == entry.item, context.open.allows(style.signs, entry)
  claim is_written_out(style.signs, cells, link)
  claim if context.previous is none { has_octave_sign(style.signs, cells, link) }

  item = link.item
  signs = context.signs_for(style, entry)
  end = signs.size - trailing_signs(entry).size
  count = end - item.length.dots
  is_short = entry.slur == :short
  accidental = item.pitch is some(pitch) and context.needs_accidental(style, pitch)
  octave = if item.pitch is some(pitch) {
    style.intervals.needs_sign(context.previous, pitch)
  } else {
    true
  }

  dots_are_spelled(style.signs, signs[..end], count)
  prove signs[end..] == trailing_signs(entry)
  spelled_in_two(style.signs, signs[..end], signs[end..])
  prove style.signs.spelled(signs[end..])
    == slur_cells(style.signs, item, is_short) + tie_cells(style.signs, item)
  prove style.signs.spelled(signs)
      == own_cells(style.signs, item, accidental, octave, is_short) by {
    unfold style.signs.spelled(signs[..count]) 5
  }
}

proof fn dots_are_spelled(tables: SignTables, signs: [Sign], count: Int) {
  require 0 <= count <= signs.size, every sign in signs[count..] { sign is :dot }
  claim tables.spelled(signs)
    == tables.spelled(signs[..count]) + dot_cells(tables, signs.size - count)
}
