// One thing that the two copies of a page don't agree on, or that one of them couldn't read.
import ./entry { Entry }
import ./shift { Shift }

pub type Side = first | second

pub fn Side.other(self) -> Side {
  if self is :first { :second } else { :first }
}

// `has_slid` means that the cell's column is a row out of step here.
pub data Cell { column: Size, first: Entry, second: Entry, has_slid: Bool = false }

pub fn Cell.entry(self, side: Side) -> read Entry {
  if side is :first { @first } else { @second }
}

pub type What = omission(missing_from: Side) | shift(Shift) | cell(Cell)

// Identifies a difference by what was typed in its two rows. A row's number would change when a row
// above it is put back. `repeat` counts the earlier lines of the page that read just the same.
// For an omission, that includes a row whose line is mostly covered by a mark.
pub data Subject { first: Text, second: Text, repeat: Size, column: Size }

pub data Difference { line: Size, what: What, subject: Subject }

pub fn What.first_column(self) -> Size {
  match self {
    :omission(_) => 0
    :shift(span) => span.start
    :cell(cell) => cell.column
  }
}

pub fn What.covers(self, column: Int) -> Bool {
  match self {
    :omission(_) => true
    :shift(span) => span.covers(column)
    :cell(cell) => cell.column == column
  }
}
