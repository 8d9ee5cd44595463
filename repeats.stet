// Decides whether a measure is written as the repeat sign.

must not panic

import ./draft { Draft, bar_size, repeat_size }
import ./layout { is_same_music }
import ./line { Link }
import ./music { Bar, Marks }
import ./phrasing { Entry }
import ./style { Style }

// Says whether the measure becomes the repeat sign, if it's the next on the draft's line.
pub fn should_abbreviate(draft: Draft, style: Style, entries: [Entry], bar: Bar) -> Bool {
  last = entries.last() else return false

  // The measure before has to be wholly on this line, with no double bar after it, and the same.
  links = draft.repeatable_measure() else return false
  if not is_repeat_of(links, entries) { return false }

  // No slur may enter or leave either measure. Their marks match, so one that entered the earlier
  // measure would enter this one too.
  if draft.context.open.slur is not none or last.leaves_open().slur is not none { return false }

  // The sign has to fit on this line, with its tie and its bar line.
  size = repeat_size(style.signs, last)
  if size + bar_size(style.signs, bar) > draft.room(style) { return false }

  // Rests are always written out, and so is a measure that the sign wouldn't shorten.
  if entries.all(entry => entry.item.pitch is none) { return false }
  not draft.context.fits(style, entries, size)
}

fn is_repeat_of(links: [Link], entries: [Entry]) -> Bool {
  claim result == is_same_music(links, entries)

  if links.size != entries.size { return false }
  for at, entry in entries {
    earlier = links[at].item
    item = entry.item
    if item.pitch != earlier.pitch or item.length != earlier.length { return false }

    // A tie out of the measure is written after the repeat sign, and isn't compared.
    is_tied = if at == entries.size - 1 { item.marks.is_tied } else { earlier.marks.is_tied }
    if item.marks != Marks { ..earlier.marks, is_tied } { return false }
  }

  true
}
