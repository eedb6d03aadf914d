// One thing that the two copies of a page don't agree on, or that one of them couldn't read.
import ./entry { Entry }
import ./naming { Spot }
import ./shift { Shift }

pub type Side = first | second

pub fn Side.other(self) -> Side {
  if self is :first { :second } else { :first }
}

pub data Cell {
  column: Size,  // In the first copy.
  first: Entry,
  second: Entry,
  has_slid: Bool = false,  // Its column is a row out of step here.
  moved_to: Size? = none,  // Its column in the second copy, if a shift has moved it.
}

pub fn Cell.column_in(self, side: Side) -> Size {
  if side is :first { @column } else { @moved_to else @column }
}

pub fn Cell.entry(self, side: Side) -> read Entry {
  if side is :first { @first } else { @second }
}

pub fn Cell.has_ditto(self) -> Bool { @first.is_ditto or @second.is_ditto }

pub type What = omission(missing_from: Side) | shift(Shift) | cell(Cell)

pub data Difference { line: Size, what: What, spot: Spot }

pub fn What.first_column(self) -> Size {
  match self {
    :omission(_) => 0
    :shift(span) => span.start
    :cell(cell) => cell.column
  }
}

pub fn What.is_moved_value(self) -> Bool { self is :cell(cell) and cell.moved_to is not none }

// Two dittos match, so a difference has one at most.
pub fn What.ditto_key(self) -> Text? {
  :cell(cell) = self else return none
  typist = try Side.all.first_where(side => cell.entry(side).is_ditto)
  cell.entry(typist).meaning().key
}

pub fn What.covers(self, side: Side, column: Int) -> Bool {
  match self {
    :omission(_) => true
    :shift(span) => span.covers(column)
    :cell(cell) => cell.column_in(side) == column
  }
}
