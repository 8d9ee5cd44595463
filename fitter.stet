// Gathers items into measures, and chooses where the lines break.

must not panic

import ./layout { ends_in_measure, no_bars, shows_bars, with_bar }
import ./line { Line, breaks_outlast, broken, keeps_breaks, linked_items }
import ./music { Bar, Item }
import ./phrasing { Entry, Open, items_of }
import ./scribe { Scribe }
import ./style { BadStyle, Style }

// A measure waits until its size is known.
pub type Fitter {
  pub readonly scribe: Scribe,
  pub readonly waiting: List<Entry> = [],
  // A break was pushed after the latest item. It waits for the next, since a bar line may come
  // first.
  has_break: Bool = false,
  // Whether a break was pushed after each item, from the start of the melody.
  pub readonly breaks: ProofOnly<List<Bool>> = proof_only([]),
}
  claim ends_in_measure(@bars()) == not @waiting.is_empty()
  claim @scribe.open().allows_all(@scribe.style.signs, @waiting)
  claim every method except [push] { @open() == (old self).open() }
  claim every method { @scribe.style == old @scribe.style }
  claim every method except [take_lines] { @scribe.handed_over == old @scribe.handed_over }

  // Each break has ended a line, except the one that's waiting.
  claim @breaks.size == @bars().size
  claim if @has_break or not @waiting.is_empty() { @has_break == (@breaks.last() == true) }
  claim keeps_breaks(@scribe.lines(), @settled_breaks())
  claim every method except [push, push_break] { @breaks == old @breaks }

  // Nothing is written before a measure's bar line or a break, unless it has too many items for any
  // line.
  claim every method except [end_measure, push_break, finish, take_lines] {
    if (old @waiting).size < @scribe.style.width and (old @breaks).last() != true {
      identical(@scribe, old @scribe)
    }
  }

pub fn Fitter.new(take style: Style) -> Fitter fails BadStyle {
  claim succeeds == style.is_valid()
  claim if succeeds { result.scribe.style == style and result.open() == Open {} }
  claim if succeeds {
    result.held() == [] and result.scribe.handed_over == [] and result.bars() == []
  }

  Fitter { scribe: Scribe(style) }
}

// The items that have been pushed, but not yet handed over in a line.
pub spec fn Fitter.held(self) -> [Item] { @scribe.held() + items_of(@waiting) }

// The bar line that was given after each item, if any, from the start of the melody.
pub spec fn Fitter.bars(self) -> [Bar?] { @scribe.bars() + no_bars(@waiting) }

spec fn Fitter.settled_breaks(self) -> [Bool] {
  if @has_break and not @breaks.is_empty() { @breaks[..@breaks.size - 1] } else { @breaks }
}

pub fn Fitter.open(self) -> Open {
  if @waiting.last() is some(last) { last.leaves_open() } else { @scribe.open() }
}

pub fn Fitter.push(edit self, entry: Entry) {
  proved require @open().allows(@scribe.style.signs, entry)
  claim @open() == entry.leaves_open() and not @waiting.is_empty()
  claim @held() == (old self).held() + [entry.item]
  claim @bars() == (old self).bars() + [none] and @breaks == old @breaks + [false]

  // If the items before a break fit on the current line, that's the only line that it ends.
  spec before = old @scribe
  claim if (old @breaks).last() == true and before.can_hold(before.span(old @waiting), none) {
    @scribe.finished.size <= before.finished.size + 1
  }

  if @has_break {
    carry_out_break(edit @scribe, edit @waiting)
    @has_break = false
    proof breaks_outlast((old @scribe).lines(), @scribe.lines(), (old self).settled_breaks())
  }

  spec ended = @scribe.lines()
  @waiting.push(entry)
  @breaks = proof_only(@breaks + [false])

  // Each item takes a cell or more, so now the measure can't fit on a line.
  if @waiting.size > @scribe.style.width {
    write_overlong_part(edit @scribe, edit @waiting)
    proof breaks_outlast(ended, @scribe.lines(), @breaks)
  }
}

pub fn Fitter.end_measure(edit self, bar: Bar) {
  proved require not @waiting.is_empty()
  claim @held() == (old self).held()
  claim @bars() == with_bar((old self).bars(), bar)

  // A measure that fits stays on its line, and one that may be abbreviated is.
  spec before = old @scribe
  claim if before.can_hold(before.span(old @waiting), bar) { @scribe.finished == before.finished }
  claim if before.may_abbreviate(old @waiting, bar) {
    @scribe.finished == before.finished and @scribe.ends_abbreviated()
  }

  write_measure(edit @scribe, @waiting, bar)
  @waiting.clear()
  proof breaks_outlast((old @scribe).lines(), @scribe.lines(), (old self).settled_breaks())
}

// Has the next item begin a line.
pub fn Fitter.push_break(edit self) {
  claim @held() == (old self).held() and @bars() == (old self).bars()
  claim @breaks == broken(old @breaks)

  @breaks = proof_only(broken(@breaks))
  if @waiting.is_empty() { @scribe.end_line() } else { @has_break = true }
}

// Finishes the last line. A last measure with no bar line ends as if at a single one.
pub fn Fitter.finish(edit self) {
  claim @held() == (old self).held() and linked_items(@scribe.finished) == @held()
  claim keeps_breaks(@scribe.lines(), @breaks)
  claim shows_bars(
    @scribe.style.signs,
    @scribe.handed_over + @scribe.finished,
    with_bar((old self).bars(), :single),
  )

  if not @waiting.is_empty() { @end_measure(:single) }
  @scribe.end_line()
}

// Hands over the lines that have been finished since the last call.
pub fn Fitter.take_lines(edit self) -> List<Line> {
  claim every line in result { line.cells.size <= @scribe.style.width }
  claim linked_items(result) + @held() == (old self).held()
  claim @scribe.handed_over == old @scribe.handed_over + result and @scribe.finished == []
  claim @bars() == (old self).bars()
  claim if (old @scribe).finished.is_empty() { identical(self, old self) }

  @scribe.take_lines()
}

// Writes the items that were waiting when a break came, and ends their line.
fn carry_out_break(edit scribe: Scribe, edit waiting: List<Entry>) {
  proved require scribe.open().allows_all(scribe.style.signs, waiting)

  if not waiting.is_empty() { write_measure(edit scribe, waiting, none) }
  scribe.end_line()
  waiting.clear()
}

// Writes most of what there is of a measure that's too long for a line, which keeps lines coming
// from a melody that has no bar lines. The last few items wait, in case they end the measure.
fn write_overlong_part(edit scribe: Scribe, edit waiting: List<Entry>) {
  require waiting.size > scribe.style.width
  proved require scribe.open().allows_all(scribe.style.signs, waiting)
  claim not waiting.is_empty() and waiting.last() == (old waiting).last()
  claim scribe.open().allows_all(scribe.style.signs, waiting)
  claim scribe.held() + items_of(waiting) == (old scribe).held() + items_of(old waiting)
  claim scribe.bars() + no_bars(waiting) == (old scribe).bars() + no_bars(old waiting)

  if not scribe.is_in_measure() { scribe.end_line() }
  count = waiting.size - max_tail_items(scribe.style)
  for at, entry in waiting[..count] {
    invariant scribe.held() == (old scribe).held() + items_of(waiting[..at])
    invariant scribe.open() == (old scribe).open().after(waiting[..at])

    scribe.write(entry, none)
  }

  waiting.remove_range(0, count)
}

// A measure's last few items, its tail, may fit on a line where the first of them and a hyphen
// wouldn't. Then the others take fewer cells than the hyphen, and each takes at least one. So with
// the first, a tail has at most as many items as the hyphen has cells. Any earlier item can be
// placed without looking at what follows it.
fn max_tail_items(style: Style) -> Size {
  claim if style.is_valid() { 0 < result <= style.width }

  style.signs.cells(:hyphen).size
}

// Writes a measure, or the rest of one. It starts a new line if it doesn't fit on this one, and is
// divided only if it doesn't fit there either. With no bar line, it's a part that the measure goes
// on from, and is never abbreviated.
fn write_measure(edit scribe: Scribe, entries: [Entry], bar: Bar?) {
  require not entries.is_empty()
  proved require scribe.open().allows_all(scribe.style.signs, entries)
  claim scribe.open() == (old scribe).open().after(entries)
  claim scribe.held() == (old scribe).held() + items_of(entries)
  claim (old scribe).lines().is_prefix_of(scribe.lines())
  claim scribe.bars() == (old scribe).bars() + with_bar(no_bars(entries), bar)
  claim if (old scribe).can_hold((old scribe).span(entries), bar) {
    scribe.finished == old scribe.finished
  }

  claim if bar is some(kind) and (old scribe).may_abbreviate(entries, kind) {
    scribe.finished == old scribe.finished and scribe.ends_abbreviated()
  }

  if not scribe.is_in_measure() {
    if bar is some(kind) and scribe.try_repeat(entries, kind) { return }
    if scribe.try_whole(entries, bar) { return }
    scribe.end_line()
  }

  if scribe.try_whole(entries, bar) { return }
  for at, entry in entries {
    invariant scribe.bars() == (old scribe).bars() + with_bar(no_bars(entries), bar)[..at]

    may_be_tail = entries.size - at <= max_tail_items(scribe.style)
    if may_be_tail and scribe.try_whole(entries[at..], bar) { return }
    scribe.write(entry, if at == entries.size - 1 { bar } else { none })
  }
}
