// Decides whether a measure is written as the repeat sign.

must not panic

import ./context { Context }
import ./layout { is_same_music }
import ./line { Link }
import ./music { Marks }
import ./phrasing { Entry }
import ./signs { SignTables }
import ./style { Style }

// Says whether the measure becomes the repeat sign, if there are `room` cells for it. `before` is
// the measure that the sign would refer to, and `context` is what the reader remembers after that.
pub fn should_abbreviate(
  style: Style,
  context: Context,
  before: [Link]?,
  entries: [Entry],
  room: Int,
) -> Bool {
  last = entries.last() else return false

  // The measure before has to be wholly on this line, with no double bar after it, and the same.
  links = before else return false
  if not is_repeat_of(links, entries) { return false }

  // No slur may enter or leave either measure. Their marks match, so one that entered the earlier
  // measure would enter this one too.
  if context.open.slur is not none or last.leaves_open().slur is not none { return false }

  size = repeat_size(style.signs, last)
  if size > room { return false }

  // Rests are always written out, and so is a measure that the sign wouldn't shorten.
  if entries.all(entry => entry.item.pitch is none) { return false }
  not context.fits(style, entries, size)
}

// The repeat sign, and the tie after it if the measure's last item has one.
pub fn repeat_size(tables: SignTables, last: Entry) -> Int {
  tables.repeat.size + if last.item.marks.is_tied { tables.cells(:tie).size } else { 0 }
}

fn is_repeat_of(links: [Link], entries: [Entry]) -> Bool {
  claim result == is_same_music(links, entries)

  if links.size != entries.size { return false }
  for at, entry in entries {
    earlier = links[at].item
    item = entry.item
    if item.pitch != earlier.pitch or item.length != earlier.length { return false }

    // A tie out of the measure is written after the repeat sign, and isn't compared.
    is_tied = if at == entries.size - 1 { item.marks.is_tied } else { earlier.marks.is_tied }
    if item.marks != Marks { ..earlier.marks, is_tied } { return false }
  }

  true
}
