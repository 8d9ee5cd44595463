// Why an item's size is that of its signs, and why it fits on a line. Its signs are those up to the
// note or rest, then its dots, and then the trailing ones.

part of context

// The signs that follow an item's dots.
pub spec fn trailing_signs(entry: Entry) -> [Sign] {
  slur: [Sign] = if entry.slur_sign() is some(sign) { [sign] } else { [] }
  slur + trailing_tie(entry)
}

pub spec fn trailing_tie(entry: Entry) -> [Sign] {
  if entry.item.marks.is_tied { [:tie] } else { [] }
}

// How many cells the item has before its dots, apart from an opening bracket.
spec fn Context.sound_size(self, style: Style, item: Item) -> Int {
  tables = style.signs
  shape = shape_of(item.length.value)
  pitch = item.pitch else return tables.cells(:rest(shape)).size
  size_if(@needs_accidental(style, pitch), tables, :accidental(pitch.alteration))
    + size_if(style.intervals.needs_sign(@previous, pitch), tables, :octave(pitch.octave))
    + tables.cells(:note(shape, pitch.letter)).size
}

spec fn phrasing_size(tables: SignTables, entry: Entry) -> Int {
  size_if(entry.has_opening_bracket(), tables, :opening_bracket)
    + (if entry.slur_sign() is some(sign) { tables.cells(sign).size } else { 0 })
    + size_if(entry.item.marks.is_tied, tables, :tie)
}

spec fn size_if(is_written: Bool, tables: SignTables, sign: Sign) -> Int {
  if is_written { tables.cells(sign).size } else { 0 }
}

spec fn Context.item_size(self, style: Style, entry: Entry) -> Int {
  @sound_size(style, entry.item)
    + Int(entry.item.length.dots) * style.signs.dot.size
    + phrasing_size(style.signs, entry)
}

proof fn item_has_size(style: Style, context: Context, entry: Entry) {
  claim style.signs.spelled(context.signs_for(style, entry)).size == context.item_size(style, entry)

  tables = style.signs
  signs = context.signs_for(style, entry)
  end = signs.size - trailing_signs(entry).size
  count = end - entry.item.length.dots
  opening = size_if(entry.has_opening_bracket(), tables, :opening_bracket)
  front = tables.spelled(signs[..count]).size
  dots = Int(entry.item.length.dots) * tables.dot.size

  prove front == opening + context.sound_size(style, entry.item) by {
    unfold tables.spelled(signs[..count]) 5
  }

  prove tables.spelled(signs[..end]).size == front + dots by {
    unfold tables.spelled(signs[..end]) 5
  }

  prove signs[end..] == trailing_signs(entry)
  prove opening + tables.spelled(trailing_signs(entry)).size == phrasing_size(tables, entry)
  spelled_in_two(tables, signs[..end], signs[end..])
}

proof fn item_has_room(style: Style, context: Context, entry: Entry) {
  require style.holds_any_item(), entry.is_possible()
  claim style.has_room_for(context.item_size(style, entry))
}
