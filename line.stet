// What the caller gets back.

import ./music { Item }
import ./signs { Cell }

// A note or a rest, and where it is in its line. `cells[start..end]` has all of its signs. In a
// measure that was abbreviated, that's the repeat sign, and for its last note any tie after it.
pub data Link { item: Item, start: Size, end: Size }

// A finished line, with a link for each of its notes and rests, in order.
pub data Line { cells: List<Cell>, links: List<Link> }

pub spec fn linked_items(lines: [Line]) -> [Item] {
  lines.flat_map(line => line.links.map(link => link.item))
}

// The first `count` items take up whole lines, so the next begins one.
pub spec fn is_between_lines(lines: [Line], count: Int) -> Bool {
  linked_items(lines).size == count
    or (not lines.is_empty() and is_between_lines(lines[..lines.size - 1], count))
}

// `breaks` says whether a break was pushed after each item. Each item that has one ends its line.
pub spec fn keeps_breaks(lines: [Line], breaks: [Bool]) -> Bool {
  every at, has_break in breaks {
    if has_break { is_between_lines(lines, at + 1) }
  }
}

// Puts a break after the last item, if there is one.
pub spec fn broken(breaks: [Bool]) -> [Bool] {
  if breaks.is_empty() { breaks } else { breaks[..breaks.size - 1] + [true] }
}

// Adding lines leaves the ends of the earlier ones where they were.
pub proof fn breaks_outlast(lines: [Line], longer: [Line], breaks: [Bool]) {
  require lines.is_prefix_of(longer), keeps_breaks(lines, breaks)
  claim keeps_breaks(longer, breaks)
  decreases longer.size

  if longer.size > lines.size { breaks_outlast(lines, longer[..longer.size - 1], breaks) }
}
