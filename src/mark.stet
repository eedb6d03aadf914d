// How far an unreadable mark reaches when it's the last thing typed in its row.
import ./entry { Entry, Row, is_blank }

const covered_text = "(?)"

// Marks each later cell in which the other copy has something.
pub fn cover(edit row: Row, other: [Entry]) {
  // A covered cell is unreadable, so it's never confirmed or charged.
  claim every column in 0..other.size {
    if is_covered(old row, column, other, column) {
      column < row.size and row[column].kind is :unreadable
    }
  }

  // Nothing else changes, and a blank stays a blank.
  claim row.size >= (old row).size and every column in 0..row.size {
    if not is_covered(old row, column, other, column) {
      if column < (old row).size {
        row[column] == (old row)[column]
      } else {
        row[column].kind is :blank
      }
    }
  }

  mark = closing_mark(row) else return
  row.grow_to(other.size, Entry.blank())
  for column in mark + 1..other.size {
    if other[column].kind is not :blank { row[column] = Entry(covered_text) }
  }
}

// Covers each of two rows against the other.
pub fn cover_both(edit first: Row, edit second: Row) {
  proved require first.size == second.size
  claim first.size == (old first).size and second.size == first.size
  claim is_compared_as(old first, old second, first)
  claim is_compared_as(old second, old first, second)

  cover(edit first, second)
  cover(edit second, first)
}

// Returns one cell as it's compared with the other copy's at `facing`, which is another column if
// there's a shift.
pub fn entry_at(row: [Entry], column: Size, other: [Entry], facing: Size) -> Entry {
  claim counts_as(row, column, other, facing, result)

  if not is_blank(other, facing) and ends_before(row, column) { return Entry(covered_text) }

  row.get(column) else Entry.blank()
}

pub spec fn is_compared_as(typed: [Entry], other: [Entry], compared: [Entry]) -> Bool {
  every column, cell in compared { counts_as(typed, column, other, column, cell) }
}

// A cell counts as unreadable if it's covered, and otherwise as what was typed there.
pub spec fn counts_as(
  typed: [Entry],
  column: Int,
  other: [Entry],
  facing: Int,
  cell: Entry,
) -> Bool {
  if is_covered(typed, column, other, facing) {
    cell.kind is :unreadable
  } else if typed.get(column) is some(entry) {
    cell == entry
  } else {
    cell.kind is :blank
  }
}

pub spec fn is_covered(row: [Entry], column: Int, other: [Entry], facing: Int) -> Bool {
  facing < other.size
    and other[facing].kind is not :blank
    and any mark in 0..min(column, row.size) {
      row[mark].kind is :unreadable
        and every later in mark + 1..row.size { row[later].kind is :blank }
    }
}

// Returns the column at which the marks that end a row begin, or its size if it ends with none.
pub fn unread_from(row: [Entry]) -> Size {
  var start: Size = closing_mark(row) else return row.size
  while start > 0 and row[start - 1].kind is :unreadable { start -= 1 }
  start
}

// The row ends with a mark, to the left of this column.
pub fn ends_before(row: [Entry], column: Int) -> Bool {
  closing_mark(row) is some(mark) and mark < column
}

pub fn closing_mark(row: [Entry]) -> Size? {
  last = try row.find_last_where(cell => cell.kind is not :blank)
  if row[last].kind is :unreadable { last } else { none }
}
