// Ties and slurs, and the order that they may come in.

must not panic

import ./music { Item, Marks, Pitch }
import ./signs { SignTables }

// What the items so far have left unfinished. `tie` is the pitch that the next note has to have.
pub data Open { tie: Pitch? = none }

pub fn open_after(item: Item) -> Open {
  Open { tie: if item.marks.is_tied { item.pitch } else { none } }
}

// Why a note or a rest can't come next.
pub type BadPhrasing = no_signs | broken_tie

BadPhrasing is Shown {
  fn text(self) -> Text {
    match self {
      :no_signs => "the tables have no signs for ties or slurs"
      :broken_tie => "a tie has to reach a note with the same letter, alteration and octave"
    }
  }
}

pub fn Open.refusal(self, tables: SignTables, item: Item) -> BadPhrasing? {
  if tables.phrasing is none and item.marks != Marks {} { return :no_signs }
  if @tie is not none and item.pitch != @tie { return :broken_tie }
  none
}
