// Turns a stream of melody notes into lines of braille music.

must not panic

import ./fitter { Fitter }
import ./layout { ends_in_measure, first_note_is_marked, links_are_right, shows_bars, with_bar }
import ./line { Line, broken, keeps_breaks, linked_items }
import ./music { Bar, Item, Length, Marks, Pitch }
import ./phrasing {
  BadPhrasing, Entry, Form, Open, ends_in_slur, max_short_slur, may_follow, settled_form,
  slur_is_open_after, tied_pitch,
}
import ./reading { reads_back }
import ./starting { any_line_reads_alone, reads_alone }
import ./style { BadStyle, Style }

// Writes one melody. Each call returns the lines that it finished, which is often none, since a
// measure isn't placed until its size is known, nor a slur until its form is.
pub type Writer { fitter: Fitter, undecided: List<Undecided> = [] }
  // The lines so far can be read back, and none that's finished is being kept.
  claim reads_back(@style(), @returned()) and @fitter.scribe.finished.is_empty()
  claim every line in @returned() { links_are_right(@style().signs, line) }
  claim every line in @returned() { first_note_is_marked(@style().signs, line) }
  claim every method { @style() == (old self).style() }

  // Unless a slur was undecided, nothing is written before a measure's bar line or a break, if it
  // could fit.
  claim every method except [push_bar, push_break, finish] {
    if (old @undecided).is_empty()
        and (old self).breaks().last() != true
        and (old @fitter.waiting).size < @style().width {
      identical(@fitter.scribe, old @fitter.scribe)
    }
  }

  // However long a slur is, only its first few notes wait for its form.
  claim @undecided.size < max_short_slur

  // Those notes can be written in either form. A short slur is only ever passed on whole.
  claim every each in @undecided { not each.item.marks.ends_slur }
  claim may_release(@fitter, @undecided, :short) and may_release(@fitter, @undecided, :long)
  claim @fitter.open().slur != :short
  claim @style().signs.phrasing is not none or @open() == Open {}

  // What's open is what the items so far have left open.
  claim @open().tie == tied_pitch(@pushed())
  claim (@open().slur is not none) == ends_in_slur(@pushed())

// A note of a slur that may still be short, and the bar line and the break that were pushed after
// it.
data Undecided { item: Item, bar: Bar? = none, has_break: Bool = false }

// Braille can't show a measure with nothing in it. Push a rest, or leave out the bar line.
pub type EmptyMeasure {}

EmptyMeasure is Shown {
  fn text(self) -> Text { "a bar line has to come after a note or a rest" }
}

spec fn Writer.style(self) -> Style { @fitter.scribe.style }

// All the lines that have come back.
spec fn Writer.returned(self) -> [Line] { @fitter.scribe.handed_over }

// The items that have been pushed, and haven't come back yet.
spec fn Writer.held(self) -> [Item] { @fitter.held() + @undecided.map(each => each.item) }

spec fn Writer.pushed(self) -> [Item] { linked_items(@returned()) + @held() }

// The bar line that was pushed after each item, if any, from the start of the melody.
spec fn Writer.bars(self) -> [Bar?] { @fitter.bars() + @undecided.map(each => each.bar) }

// Whether a break was pushed after each item, before its bar line or after it.
spec fn Writer.breaks(self) -> [Bool] { @fitter.breaks + @undecided.map(each => each.has_break) }

// This is `before` with one more item, and with `lines` handed back.
spec fn Writer.has_taken(self, before: Writer, item: Item, lines: [Line]) -> Bool {
  lines.all(line => line.cells.size <= @style().width)
    and linked_items(lines) + @held() == before.held() + [item]
    and @bars() == before.bars() + [none]
    and @breaks() == before.breaks() + [false]
    and @returned() == before.returned() + lines
}

// Refuses a style in which some melody couldn't be written, or couldn't be read back, and accepts
// any other.
export fn Writer.new(take style: Style) -> Writer fails BadStyle {
  claim succeeds == style.is_valid()
  claim if succeeds { result.style() == style }
  claim if succeeds {
    result.held() == []
      and result.returned() == []
      and result.bars() == []
      and result.breaks() == []
  }

  Writer { fitter: Fitter(style) }
}

// Pushes a note that has no marks. `id` comes back in its link.
export fn Writer.push_note(edit self, id: u64, pitch: Pitch, length: Length) -> List<Line>
    fails BadPhrasing {
  spec item = Item { id, pitch, length }
  claim succeeds == may_follow(@style().signs, (old self).pushed(), item)
  claim if succeeds { @has_taken(old self, item, result) } else { identical(self, old self) }

  @push(Item { id, pitch, length })
}

// Pushes a note with its marks, which come back in its link.
export fn Writer.push_marked_note(
  edit self,
  id: u64,
  pitch: Pitch,
  length: Length,
  marks: Marks,
) -> List<Line> fails BadPhrasing {
  spec item = Item { id, pitch, length, marks }
  claim succeeds == may_follow(@style().signs, (old self).pushed(), item)
  claim if succeeds { @has_taken(old self, item, result) } else { identical(self, old self) }

  @push(Item { id, pitch, length, marks })
}

// `id` comes back in the rest's link.
export fn Writer.push_rest(edit self, id: u64, length: Length) -> List<Line> fails BadPhrasing {
  spec item = Item { id, pitch: none, length }
  claim succeeds == may_follow(@style().signs, (old self).pushed(), item)
  claim if succeeds { @has_taken(old self, item, result) } else { identical(self, old self) }

  @push(Item { id, pitch: none, length })
}

// Ends a measure. If that fails, nothing has changed.
export fn Writer.push_bar(edit self, bar: Bar) -> List<Line> fails EmptyMeasure {
  claim succeeds == ends_in_measure((old self).bars())
  claim @bars() == with_bar((old self).bars(), bar) and @breaks() == (old self).breaks()
  claim if fails { identical(self, old self) }
  claim if succeeds {
    every line in result { line.cells.size <= @style().width }
  }

  claim if succeeds { linked_items(result) + @held() == (old self).held() }
  claim if succeeds { @returned() == (old self).returned() + result }

  // A measure that fits stays on its line, and one that may be abbreviated is. Inside a slur
  // that's undecided, that comes later, and is Fitter.end_measure's claim.
  spec is_placed = succeeds and (old @undecided).is_empty()
  spec before = old @fitter.scribe
  claim if is_placed and before.can_hold(before.span(old @fitter.waiting), bar) { result == [] }
  claim if is_placed and before.may_abbreviate(old @fitter.waiting, bar) {
    result == [] and @fitter.scribe.ends_abbreviated()
  }

  if edit @undecided.last() is some(last) {
    if last.bar is not none { fail EmptyMeasure {} }
    last.bar = bar
    return []
  }

  if @fitter.waiting.is_empty() { fail EmptyMeasure {} }
  @fitter.end_measure(bar)
  @fitter.take_lines()
}

// Has the next note or rest begin a line. If its measure goes on, the line before ends with a
// hyphen, and comes back from a later call.
export fn Writer.push_break(edit self) -> List<Line> {
  claim every line in result { line.cells.size <= @style().width }
  claim linked_items(result) + @held() == (old self).held()
  claim @returned() == (old self).returned() + result
  claim @bars() == (old self).bars() and @breaks() == broken((old self).breaks())

  if edit @undecided.last() is some(last) {
    last.has_break = true
    return []
  }

  @fitter.push_break()
  @fitter.take_lines()
}

// Returns the remaining lines. A last measure with no bar line ends as if at a single one, and a
// slur that's still open is long.
export fn Writer.finish(take self) -> List<Line> {
  claim every line in result { line.cells.size <= (old self).style().width }
  claim linked_items(result) == (old self).held()
  claim keeps_breaks((old self).returned() + result, (old self).breaks())
  claim reads_back((old self).style(), (old self).returned() + result)
  claim every line in (old self).returned() + result { reads_alone((old self).style(), line) }
  claim every line in result { links_are_right((old self).style().signs, line) }

  claim every line in result { first_note_is_marked((old self).style().signs, line) }
  claim shows_bars(
    (old self).style().signs,
    (old self).returned() + result,
    with_bar((old self).bars(), :single),
  )

  Writer { fitter: unfinished, undecided } = take self
  var fitter = unfinished
  release(edit fitter, undecided, :long)
  fitter.finish()
  spec scribe = fitter.scribe
  proof any_line_reads_alone(scribe.style, scribe.handed_over + scribe.finished)
  fitter.take_lines()
}

fn Writer.push(edit self, item: Item) -> List<Line> fails BadPhrasing {
  require item.pitch is not none or item.marks == Marks {}
  claim succeeds == may_follow(@style().signs, (old self).pushed(), item)
  claim if succeeds { @has_taken(old self, item, result) } else { identical(self, old self) }

  open = @open()
  if open.refusal(@fitter.scribe.style.signs, item) is some(reason) { fail reason }
  if item.marks.begins_slur or not @undecided.is_empty() {
    @undecided.push(Undecided { item })
    if settled_form(item, @undecided.size) is some(form) {
      release(edit @fitter, @undecided, form)
      @undecided.clear()
    }
  } else {
    @fitter.push(Entry { item, slur: open.slur })
  }

  // This keeps Writer's claim that a slur is open just when the items so far leave one open.
  proof slur_is_open_after((old self).pushed(), item, @pushed())
  @fitter.take_lines()
}

// An undecided slur counts as short, though all that matters here is that it's open.
fn Writer.open(self) -> Open {
  last = @undecided.last() else return @fitter.open()
  Entry { item: last.item, slur: :short }.leaves_open()
}

// Passes on the items that were waiting for their slur's form.
fn release(edit fitter: Fitter, undecided: [Undecided], form: Form) {
  proved require may_release(fitter, undecided, form)
  claim fitter.held() == (old fitter).held() + undecided.map(each => each.item)
  claim fitter.bars() == (old fitter).bars() + undecided.map(each => each.bar)
  claim fitter.breaks == (old fitter).breaks + undecided.map(each => each.has_break)
  claim fitter.open() == (old fitter).open().after(entries_of(undecided, form))
  claim fitter.scribe.style == (old fitter).scribe.style
  claim fitter.scribe.handed_over == (old fitter).scribe.handed_over

  for at, each in undecided {
    invariant fitter.bars() == (old fitter).bars() + undecided[..at].map(done => done.bar)
    invariant fitter.open() == (old fitter).open().after(entries_of(undecided, form)[..at])

    fitter.push(Entry { item: each.item, slur: form })
    if each.bar is some(bar) { fitter.end_measure(bar) }
    if each.has_break { fitter.push_break() }
  }
}

spec fn may_release(fitter: Fitter, undecided: [Undecided], form: Form) -> Bool {
  fitter.open().allows_all(fitter.scribe.style.signs, entries_of(undecided, form))
}

spec fn entries_of(undecided: [Undecided], form: Form) -> [Entry] {
  undecided.map(each => Entry { item: each.item, slur: form })
}
