// One thing that the two copies of a page don't agree on, or that one of them couldn't read.
import ./entry { Entry }
import ./shift { Shift }

pub type Side = first | second

pub fn Side.other(self) -> Side {
  if self is :first { :second } else { :first }
}

pub data Cell {
  column: Size,  // In the first copy.
  first: Entry,
  second: Entry,
  has_slid: Bool = false,  // Its column is a row out of step here.
  moved_to: Size? = none,  // Its column in the second copy, if a shift has moved it.
}

pub fn Cell.column_in(self, side: Side) -> Size {
  if side is :first { @column } else { @moved_to else @column }
}

pub fn Cell.entry(self, side: Side) -> read Entry {
  if side is :first { @first } else { @second }
}

pub fn Cell.has_ditto(self) -> Bool { @first.is_ditto or @second.is_ditto }

pub type What = omission(missing_from: Side) | shift(Shift) | cell(Cell)

// What was typed in a difference's two rows. `repeat` counts the earlier lines of the page that
// read just the same. For an omission, that includes a row whose line is mostly covered by a mark.
// It changes when one of those is corrected, so it takes a Bookmark to find a difference again
// later. `is_moved` tells a shift from the value that it begins with, which has the same column.
pub data Subject { first: Text, second: Text, repeat: Size, column: Size, is_moved: Bool = false }

pub fn Subject.reads_like(self, other: Subject) -> Bool {
  @column == other.column
    and @is_moved == other.is_moved
    and @first == other.first
    and @second == other.second
}

// The numbers are positions among a copy's rows. A copy that lacks the row has none.
pub data Spot {
  subject: Subject,
  first_row: Size?,
  second_row: Size?,
  // The key of what the cell's ditto stands for. Earlier versions didn't save it.
  ditto: Text? = none,
}

pub data Difference { line: Size, what: What, spot: Spot }

pub fn What.first_column(self) -> Size {
  match self {
    :omission(_) => 0
    :shift(span) => span.start
    :cell(cell) => cell.column
  }
}

pub fn What.is_moved_value(self) -> Bool { self is :cell(cell) and cell.moved_to is not none }

// Two dittos match, so a difference has one at most.
pub fn What.ditto_key(self) -> Text? {
  :cell(cell) = self else return none
  typist = try Side.all.first_where(side => cell.entry(side).is_ditto)
  cell.entry(typist).meaning().key
}

pub fn What.covers(self, side: Side, column: Int) -> Bool {
  match self {
    :omission(_) => true
    :shift(span) => span.covers(column)
    :cell(cell) => cell.column_in(side) == column
  }
}
