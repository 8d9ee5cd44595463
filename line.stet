// What the caller gets back.

import ./music { Item }
import ./signs { Cell }

// A note or a rest, and where it is in its line. `cells[start..end]` has all of its signs. In a
// measure that was abbreviated, that's the repeat sign, and for its last note any tie after it.
pub data Link { item: Item, start: Size, end: Size }

// A finished line, with a link for each of its notes and rests, in order.
pub data Line { cells: List<Cell>, links: List<Link> }

pub spec fn linked_items(lines: [Line]) -> [Item] {
  lines.flat_map(line => line.links.map(link => link.item))
}
