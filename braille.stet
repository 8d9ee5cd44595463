// Turns a stream of melody notes into lines of braille music.

must not panic

import ./layout { closed, first_note_is_marked, is_open, links_are_right, no_bars, shows_bars }
import ./line { Line, linked_items }
import ./music { Bar, Item, Length, Pitch }
import ./reading { reads_back }
import ./scribe { Scribe }
import ./starting { any_line_reads_alone, reads_alone }
import ./style { BadStyle, Style }

// Writes one melody. Each call returns the lines that it finished, which is often none, since a
// measure isn't placed until its size is known.
pub type Writer { scribe: Scribe, waiting: List<Item> = [] }
  // The lines so far can be read back, and none that's finished is being kept.
  claim reads_back(@scribe.style, @returned()) and @scribe.finished.is_empty()
  claim every line in @returned() { links_are_right(@scribe.style.signs, line) }
  claim every line in @returned() { first_note_is_marked(@scribe.style.signs, line) }
  claim is_open(@bars()) == not @waiting.is_empty()
  claim every method { @scribe.style == old @scribe.style }

  // Nothing is written before a measure's bar line, unless it has too many items for any line.
  claim every method except [push_bar, finish] {
    if (old @waiting).size < @scribe.style.width { identical(@scribe, old @scribe) }
  }

// Braille can't show a measure with nothing in it. Push a rest, or leave out the bar line.
pub type EmptyMeasure {}

EmptyMeasure is Shown {
  fn text(self) -> Text { "a bar line has to come after a note or a rest" }
}

// All the lines that have come back.
spec fn Writer.returned(self) -> [Line] { @scribe.handed_over }

// The items that have been pushed, and haven't come back yet.
spec fn Writer.held(self) -> [Item] { @scribe.held() + @waiting }

// The bar line that was pushed after each item, if any, from the start of the melody.
spec fn Writer.bars(self) -> [Bar?] { @scribe.bars() + no_bars(@waiting) }

// Refuses a style in which some melody couldn't be written, or couldn't be read back, and accepts
// any other.
export fn Writer.new(take style: Style) -> Writer fails BadStyle {
  claim succeeds == style.is_valid()
  claim if succeeds { result.scribe.style == style }
  claim if succeeds {
    result.held() == [] and result.returned() == [] and result.bars() == []
  }

  Writer { scribe: Scribe(style) }
}

// `id` comes back in the note's link.
export fn Writer.push_note(edit self, id: u64, pitch: Pitch, length: Length) -> List<Line> {
  claim every line in result { line.cells.size <= @scribe.style.width }
  claim linked_items(result) + @held() == (old self).held() + [Item { id, pitch, length }]
  claim @bars() == (old self).bars() + [none]
  claim @returned() == (old self).returned() + result

  @push(Item { id, pitch, length })
}

// `id` comes back in the rest's link.
export fn Writer.push_rest(edit self, id: u64, length: Length) -> List<Line> {
  claim every line in result { line.cells.size <= @scribe.style.width }
  claim linked_items(result) + @held() == (old self).held() + [Item { id, pitch: none, length }]
  claim @bars() == (old self).bars() + [none]
  claim @returned() == (old self).returned() + result

  @push(Item { id, pitch: none, length })
}

// Ends a measure. If that fails, nothing has changed.
export fn Writer.push_bar(edit self, bar: Bar) -> List<Line> fails EmptyMeasure {
  claim succeeds == is_open((old self).bars())
  claim @bars() == closed((old self).bars(), bar)
  claim if fails { identical(self, old self) }
  claim if succeeds {
    every line in result { line.cells.size <= @scribe.style.width }
  }

  claim if succeeds { linked_items(result) + @held() == (old self).held() }
  claim if succeeds { @returned() == (old self).returned() + result }

  // A measure that fits stays on its line, and one that may be abbreviated is.
  spec before = old @scribe
  claim if succeeds and before.can_hold(before.span(old @waiting), bar) { result == [] }
  claim if succeeds and before.may_abbreviate(old @waiting, bar) {
    result == [] and @scribe.ends_abbreviated()
  }

  if @waiting.is_empty() { fail EmptyMeasure {} }
  write_measure(edit @scribe, @waiting, bar)
  @waiting.clear()
  @scribe.take_lines()
}

// Returns the remaining lines. A measure that's still open ends as if at a single bar line.
export fn Writer.finish(take self) -> List<Line> {
  claim every line in result { line.cells.size <= (old @scribe).style.width }
  claim linked_items(result) == (old self).held()
  claim reads_back((old @scribe).style, (old self).returned() + result)
  claim every line in (old self).returned() + result { reads_alone((old @scribe).style, line) }
  claim every line in result { links_are_right((old @scribe).style.signs, line) }

  claim every line in result { first_note_is_marked((old @scribe).style.signs, line) }
  claim shows_bars(
    (old @scribe).style.signs,
    (old self).returned() + result,
    closed((old self).bars(), :single),
  )

  Writer { scribe: unfinished, waiting } = take self
  var scribe = unfinished
  if not waiting.is_empty() { write_measure(edit scribe, waiting, :single) }
  scribe.end_line()
  proof any_line_reads_alone(scribe.style, scribe.handed_over + scribe.finished)
  scribe.take_lines()
}

fn Writer.push(edit self, item: Item) -> List<Line> {
  claim linked_items(result) + @held() == (old self).held() + [item]
  claim @bars() == (old self).bars() + [none]
  claim @returned() == (old self).returned() + result

  @waiting.push(item)

  // Each item takes a cell or more, so now the measure can't fit on a line. Writing most of what
  // there is of it keeps lines coming from a melody that has no bar lines.
  if @waiting.size > @scribe.style.width {
    if not @scribe.is_in_measure() { @scribe.end_line() }
    count = @waiting.size - tail_size(@scribe.style)
    for at, earlier in @waiting[..count] {
      invariant @scribe.held() == (old @scribe).held() + @waiting[..at]
      invariant @scribe.bars() == (old @scribe).bars() + no_bars(@waiting[..at])

      @scribe.write(earlier, none)
    }

    @waiting.remove_range(0, count)
  }

  @scribe.take_lines()
}

// The last few items of a measure may fit on a line where the first of them and a hyphen wouldn't.
// Returns how many that can be.
fn tail_size(style: Style) -> Size {
  claim if style.is_valid() { 0 < result <= style.width }

  style.signs.cells(:hyphen).size
}

// Writes a measure, or the rest of one. It starts a new line if it doesn't fit on this one, and is
// divided only if it doesn't fit there either.
fn write_measure(edit scribe: Scribe, items: [Item], bar: Bar) {
  require not items.is_empty()
  claim scribe.held() == (old scribe).held() + items
  claim scribe.bars() == (old scribe).bars() + closed(no_bars(items), bar)
  claim if (old scribe).can_hold((old scribe).span(items), bar) {
    scribe.finished == old scribe.finished
  }

  claim if (old scribe).may_abbreviate(items, bar) {
    scribe.finished == old scribe.finished and scribe.ends_abbreviated()
  }

  if not scribe.is_in_measure() {
    if scribe.try_repeat(items, bar) or scribe.try_whole(items, bar) { return }
    scribe.end_line()
  }

  if scribe.try_whole(items, bar) { return }
  for at, item in items {
    invariant scribe.bars() == (old scribe).bars() + closed(no_bars(items), bar)[..at]

    if items.size - at <= tail_size(scribe.style) and scribe.try_whole(items[at..], bar) { return }
    scribe.write(item, if at == items.size - 1 { bar } else { none })
  }
}
