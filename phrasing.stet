// Ties and slurs, and the order that they may come in.

must not panic

import ./music { Item, Marks, Pitch }
import ./signs { Sign, SignTables }

// A short slur is written with slur signs, and a long one with brackets.
pub type Form = short | long

pub const max_short_slur = 4

// An item, with the form of the slur that it's under, if any.
pub data Entry { item: Item, slur: Form? = none }

pub spec fn items_of(entries: [Entry]) -> [Item] { entries.map(entry => entry.item) }

// What the items so far have left unfinished. `tie` is the pitch that the next note has to have.
pub data Open { tie: Pitch? = none, slur: Form? = none }

pub fn Entry.leaves_open(self) -> Open {
  Open {
    tie: if @item.marks.is_tied { @item.pitch } else { none },
    slur: if @item.marks.ends_slur { none } else { @slur },
  }
}

// A rest has no marks and isn't in a short slur, and no slur is over just one note.
pub spec fn Entry.is_possible(self) -> Bool {
  marks = @item.marks
  if @item.pitch is none {
    marks == Marks {} and @slur != :short
  } else {
    not (marks.begins_slur and marks.ends_slur)
  }
}

// The entry may come next, and the tables have its signs.
pub spec fn Open.allows(self, tables: SignTables, entry: Entry) -> Bool {
  marks = entry.item.marks
  entry.is_possible()
    and (tables.phrasing is not none or (marks == Marks {} and entry.slur is none))
    and (@tie is none or entry.item.pitch == @tie)
    and if @slur is none {
      marks.begins_slur == (entry.slur is not none) and not marks.ends_slur
    } else {
      entry.slur == @slur and not marks.begins_slur
    }
}

pub spec fn Open.after(self, entries: [Entry]) -> Open {
  if entries.last() is some(last) { last.leaves_open() } else { self }
}

pub spec fn Open.allows_all(self, tables: SignTables, entries: [Entry]) -> Bool {
  every at, entry in entries {
    (if at == 0 { self } else { entries[at - 1].leaves_open() }).allows(tables, entry)
  }
}

pub fn Entry.has_opening_bracket(self) -> Bool { @slur == :long and @item.marks.begins_slur }

// The slur sign or the closing bracket that follows the note, if either does.
pub fn Entry.slur_sign(self) -> Sign? {
  match (try @slur, @item.marks.ends_slur) {
    (:short, false) => some(:slur)
    (:long, true) => some(:closing_bracket)
    else => none
  }
}

// Returns a slur's form if its latest item settles that. `count` is how many items it has so far.
pub fn settled_form(latest: Item, count: Int) -> Form? {
  if latest.marks.ends_slur { return :short }

  // One that's still open at the limit will either be too long or be left open.
  if latest.pitch is none or count >= max_short_slur { :long } else { none }
}

// Why a note or a rest can't come next.
pub type BadPhrasing = no_signs | broken_tie | slur_over_one_note | slur_already_open | no_slur_open

BadPhrasing is Shown {
  fn text(self) -> Text {
    match self {
      :no_signs => "the tables have no signs for ties or slurs"
      :broken_tie => "a tie has to reach a note with the same letter, alteration and octave"
      :slur_over_one_note => "a note can't both begin and end a slur"
      :slur_already_open => "a slur can't begin while another is open"
      :no_slur_open => "there's no slur to end"
    }
  }
}

pub fn Open.refusal(self, tables: SignTables, item: Item) -> BadPhrasing? {
  if tables.phrasing is none and item.marks != Marks {} { return :no_signs }
  if @tie is not none and item.pitch != @tie { return :broken_tie }
  if item.marks.begins_slur and item.marks.ends_slur { return :slur_over_one_note }
  if item.marks.begins_slur and @slur is not none { return :slur_already_open }
  if item.marks.ends_slur and @slur is none { return :no_slur_open }
  none
}

// What README.md says may be pushed after the items so far. It owes nothing to Open.
pub spec fn may_follow(tables: SignTables, earlier: [Item], item: Item) -> Bool {
  Marks { is_tied, begins_slur, ends_slur } = item.marks
  (tables.phrasing is not none or not (is_tied or begins_slur or ends_slur))
    and (tied_pitch(earlier) is none or item.pitch == tied_pitch(earlier))
    and if ends_in_slur(earlier) { not begins_slur } else { not ends_slur }
    and not (begins_slur and ends_slur)
}

pub spec fn tied_pitch(items: [Item]) -> Pitch? {
  last = try items.last()
  if last.marks.is_tied { last.pitch } else { none }
}

pub spec fn ends_in_slur(items: [Item]) -> Bool {
  last = items.last() else return false
  last.marks.begins_slur or (not last.marks.ends_slur and ends_in_slur(items[..items.size - 1]))
}

// What one more item does to whether a slur is open.
pub proof fn slur_is_open_after(earlier: [Item], item: Item, items: [Item]) {
  require items == earlier + [item]
  claim ends_in_slur(items)
    == (item.marks.begins_slur or (not item.marks.ends_slur and ends_in_slur(earlier)))
}
