// Generated melodies, and what the library makes of them, for the other tests.

import ./braille { Writer }
import ./line { Line }
import ./music { Alteration, Bar, Item, Key, Length, Letter, Pitch, Value }
import ./style { Style }

// If it's left open, `finish` is called in place of its last bar line.
pub data Melody { measures: List<Measure>, is_left_open: Bool }

// One measure of a melody, and how many more times it's played. The last time may differ in one
// item, so that it's nearly a repeat.
pub data Measure {
  first: Step,
  others: List<Step>,
  bar: Bar,
  repeats: u8 where it <= 3,
  variation: Variation?,
}

pub data Variation { place: u8, part: Part }
pub type Part = value | dots | alteration | octave

// Mostly small moves among the key's own notes, so that signs are often left out.
pub data Step { move: Move, alteration: Alteration?, length: Length }

pub type Move = rest | by(Steps) | to(Position)
pub type Steps = Int where -8 <= it <= 8
pub type Position = Int where 0 <= it <= 62

// A note or a rest, and the bar line that's pushed after it.
pub data Event { item: Item, bar: Bar? }

pub fn Melody.events(self, key: Key) -> List<Event> {
  var events = List<Event>(), position = 28
  for measure in @measures {
    var items = List<Item>()
    for step in [measure.first] + measure.others {
      position = match step.move {
        :rest => position
        :by(steps) => (position + steps).clamp(0, 62)
        :to(target) => target
      }

      letter = Letter.all[position % 7]
      alteration = step.alteration else in_key(key, letter)
      pitch = Pitch { letter, alteration, octave: u8(position / 7) }
      items.push(Item {
        id: 0,
        pitch: if step.move is :rest { none } else { pitch },
        length: step.length,
      })
    }

    for time in 0..=measure.repeats {
      if time == measure.repeats and measure.variation is some(variation) {
        vary(edit items[variation.place % items.size], variation.part)
      }

      for item in items {
        events.push(Event { item: Item { ..item, id: u64(events.size) }, bar: none })
      }

      events[events.size - 1].bar = if time == measure.repeats { measure.bar } else { :single }
    }
  }

  if @is_left_open and not events.is_empty() { events[events.size - 1].bar = none }
  events
}

fn vary(edit item: Item, part: Part) {
  match part {
    // This value has the same sign.
    :value => item.length.value = Value.all[(Int(item.length.value) + 4) % 8]
    :dots => item.length.dots = (item.length.dots + 1) % 5
    :alteration => if edit item.pitch is some(pitch) {
      pitch.alteration = Alteration.all[(Int(pitch.alteration) + 1) % 5]
    }
    :octave => if edit item.pitch is some(pitch) { pitch.octave = (pitch.octave + 1) % 9 }
  }
}

pub fn in_key(key: Key, letter: Letter) -> Alteration {
  if "fcgdaeb"[..max(key, 0)].contains(letter.name) { return :sharp }
  if "beadgcf"[..max(-key, 0)].contains(letter.name) { :flat } else { :natural }
}

pub fn transcribe(style: Style, events: [Event]) -> List<Line> {
  var writer = Writer(style), lines = List<Line>()
  for event in events {
    item = event.item
    lines += if item.pitch is some(pitch) {
      writer.push_note(item.id, pitch, item.length)
    } else {
      writer.push_rest(item.id, item.length)
    }

    if event.bar is some(bar) { lines += writer.push_bar(bar) }
  }

  lines + writer.finish()
}

// The bar line that should be shown after an item. The last has one even if none was pushed.
pub fn bar_after(events: [Event], at: Int) -> Bar? {
  if at == events.size - 1 { events[at].bar else :single } else { events[at].bar }
}
