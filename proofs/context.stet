// Why any item fits on a line. Its signs are those up to the note or rest, its dots, and those
// after.

part of context

// The signs that follow an item's dots.
pub spec fn trailing_signs(entry: Entry) -> [Sign] {
  slur: [Sign] = if entry.slur_sign() is some(sign) { [sign] } else { [] }
  slur + trailing_tie(entry)
}

pub spec fn trailing_tie(entry: Entry) -> [Sign] {
  if entry.item.marks.is_tied { [:tie] } else { [] }
}

proof fn item_has_room(style: Style, context: Context, entry: Entry) {
  require style.holds_any_item(), entry.is_possible()
  claim style.has_room_for(style.signs.spelled(context.signs_for(style, entry)).size)

  tables = style.signs
  item = entry.item
  shape = shape_of(item.length.value)
  signs = context.signs_for(style, entry)
  end = signs.size - trailing_signs(entry).size
  count = end - item.length.dots
  front = tables.spelled(signs[..count]).size
  dots = max_dots * tables.dot.size
  back = tables.spelled(trailing_signs(entry)).size

  prove signs[end..] == trailing_signs(entry)
  spelled_in_two(tables, signs[..end], signs[end..])
  prove tables.spelled(signs[..end]).size <= front + dots by {
    unfold tables.spelled(signs[..end]) 5
  }

  if item.pitch is some(pitch) {
    opening = if entry.has_opening_bracket() { tables.cells(:opening_bracket).size } else { 0 }
    signed = tables.cells(:accidental(pitch.alteration)).size
      + tables.cells(:octave(pitch.octave)).size
      + tables.cells(:note(shape, pitch.letter)).size
    prove front <= opening + signed by { unfold tables.spelled(signs[..count]) 5 }
    prove opening + back <= style.room_for_phrasing()
    prove style.has_room_for(signed + dots + style.room_for_phrasing())
  } else {
    prove front == tables.cells(:rest(shape)).size and back == 0
  }
}
