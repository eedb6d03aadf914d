// How the coordinator settles a difference, and who is charged with it.
import ./difference { Cell, Side, What }
import ./entry { Entry, compare }

pub type Ruling =
  | right(Side)
  | reading(Text)  // What a third reader made of a cell.
  | illegible

pub fn Ruling.entry_for(self, cell: Cell) -> Entry {
  match self {
    :right(side) => cell.entry(side)
    :reading(text) => Entry(text)
    :illegible => Entry.unread()
  }
}

pub fn is_charged(side: Side, what: What, ruling: Ruling?) -> Bool {
  claim if ruling is none { not result }
  claim if ruling == :right(side) or ruling == :illegible { not result }

  // Admitting that something is unreadable is never an error, or volunteers would guess.
  claim if what is :cell(cell) and cell.entry(side).meaning().kind is :unreadable { not result }

  // A skip is one mistake, however many dittos are below it.
  claim if what is :cell(cell) and cell.entry(side).borrowed is not none { not result }

  // Otherwise, when one of two readable entries or two rows is ruled right, the other is charged.
  claim if ruling == :right(side.other()) {
    result
      == if what is :cell(cell) {
        cell.entry(side).borrowed is none and compare(cell.first, cell.second) is :different
      } else {
        true
      }
  }

  // A typed reading charges just those who typed something else, if both that and it are readable.
  claim if ruling is some(:reading(text)) {
    result
      == (what is :cell(cell)
        and cell.entry(side).borrowed is none
        and not (cell.entry(side).is_ditto and Entry(text).is_ditto)
        and cell.entry(side).meaning().key != Entry(text).key
        and cell.entry(side).meaning().kind is not :unreadable
        and Entry(text).kind is not :unreadable)
  }

  settled = ruling else return false
  match what {
    :cell(cell) => cell.entry(side).borrowed is none
      and compare(cell.entry(side), settled.entry_for(cell)) is :different
    :omission(_) | :shift(_) => settled == :right(side.other())
  }
}
