// Generated melodies, and what the library makes of them, for the other tests.

import ./braille { Writer }
import ./line { Line }
import ./music { Alteration, Bar, Item, Key, Length, Letter, Marks, Pitch, Value }
import ./style { Style }
import ./writing { push_item }

// If it lacks its last bar line, `finish` is called in place of that.
pub data Melody { measures: List<Measure>, lacks_last_bar: Bool }

// One measure of a melody, and how many more times it's played. The last time may differ in one
// item, so that it's nearly a repeat.
pub data Measure {
  first: Step,
  others: List<Step>,
  bar: Bar,
  repeats: u8 where it <= 3,
  variation: Variation?,
}

pub data Variation { place: u8, part: Part }
pub type Part = value | dots | alteration | octave | tie | slur

// Mostly small moves among the key's own notes, so that signs are often left out.
pub data Step { move: Move, alteration: Alteration?, length: Length, marks: Marks? }

pub type Move = rest | by(Steps) | to(Position)
pub type Steps = Int where -8 <= it <= 8
pub type Position = Int where 0 <= it <= 62

// A note or a rest, and the bar line and the breaks that are pushed after it.
pub data Event { item: Item, bar: Bar?, breaks: Side? = none }

// Where a break is pushed, if the item has a bar line.
pub type Side = before_bar | after_bar | both

// A break after one of a melody's items, or after the end of that item's measure.
pub data Break { place: u16, ends_measure: Bool, side: Side }

pub fn with_breaks(events: [Event], breaks: [Break]) -> List<Event> {
  if events.is_empty() { return [] }

  var broken = copy events
  for each in breaks {
    var at = Int(each.place) % events.size
    while each.ends_measure and bar_after(events, at) is none { at += 1 }
    broken[at].breaks = each.side
  }

  broken
}

// It has ties and slurs if the style has their signs.
pub fn Melody.events(self, style: Style) -> List<Event> {
  var events = List<Event>(), position = 28
  for measure in @measures {
    var items = List<Item>()
    for step in [measure.first] + measure.others {
      position = match step.move {
        :rest => position
        :by(steps) => (position + steps).clamp(0, 62)
        :to(target) => target
      }

      letter = Letter.all[position % 7]
      alteration = step.alteration else in_key(style.key, letter)
      pitch = Pitch { letter, alteration, octave: u8(position / 7) }
      items.push(Item {
        id: 0,
        pitch: if step.move is :rest { none } else { pitch },
        length: step.length,
        marks: step.marks else Marks {},
      })
    }

    for time in 0..=measure.repeats {
      if time == measure.repeats and measure.variation is some(variation) {
        vary(edit items[variation.place % items.size], variation.part)
      }

      for item in items {
        events.push(Event { item: Item { ..item, id: u64(events.size) }, bar: none })
      }

      events[events.size - 1].bar = if time == measure.repeats { measure.bar } else { :single }
    }
  }

  if @lacks_last_bar and not events.is_empty() { events[events.size - 1].bar = none }
  if style.signs.phrasing is none {
    for edit event in events { event.item.marks = Marks {} }
  }

  mend_marks(edit events)
  events
}

// Gives a note that a tie reaches the same pitch, and drops the marks that would be refused.
fn mend_marks(edit events: List<Event>) {
  var is_in_slur = false
  for at in 0..events.size {
    is_reached = at > 0 and events[at - 1].item.marks.is_tied
    if events[at].item.pitch is none {
      events[at].item.marks = Marks {}
      if is_reached { events[at - 1].item.marks.is_tied = false }
    } else if is_reached {
      events[at].item.pitch = events[at - 1].item.pitch
    }

    edit marks = events[at].item.marks
    if is_in_slur { marks.begins_slur = false } else { marks.ends_slur = false }
    if marks.begins_slur or marks.ends_slur { is_in_slur = marks.begins_slur }
  }
}

fn vary(edit item: Item, part: Part) {
  match part {
    // This value has the same sign.
    :value => item.length.value = Value.all[(Int(item.length.value) + 4) % 8]
    :dots => item.length.dots = (item.length.dots + 1) % 5
    :alteration => if edit item.pitch is some(pitch) {
      pitch.alteration = Alteration.all[(Int(pitch.alteration) + 1) % 5]
    }
    :octave => if edit item.pitch is some(pitch) { pitch.octave = (pitch.octave + 1) % 9 }
    :tie => item.marks.is_tied = not item.marks.is_tied
    :slur => item.marks.begins_slur = not item.marks.begins_slur
  }
}

pub fn in_key(key: Key, letter: Letter) -> Alteration {
  if "fcgdaeb"[..max(key, 0)].contains(letter.name) { return :sharp }
  if "beadgcf"[..max(-key, 0)].contains(letter.name) { :flat } else { :natural }
}

pub fn transcribe(style: Style, events: [Event]) -> List<Line> {
  var writer = Writer(style), lines = List<Line>()
  for event in events {
    lines += push_item(edit writer, event.item)
    if event.breaks is some(:before_bar | :both) { lines += writer.push_break() }
    if event.bar is some(bar) { lines += writer.push_bar(bar) }
    if event.breaks is some(:after_bar | :both) { lines += writer.push_break() }
  }

  lines + writer.finish()
}

// The bar line that should be shown after an item. The last has one even if none was pushed.
pub fn bar_after(events: [Event], at: Int) -> Bar? {
  if at == events.size - 1 { events[at].bar else :single } else { events[at].bar }
}
