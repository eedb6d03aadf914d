// Works out what each ditto on a page stands for.
import ./difference { Side }
import ./entry { Entry, Row, compare }
import ./lineup { Line }
import ./mark
import ./transcript { PageCopy }

// Returns the copy with each ditto standing for the entry at the top of its run.
pub fn resolved(page: Frozen<PageCopy>) -> Frozen<PageCopy> {
  claim is_reading(page.rows, result.rows, [])

  if not page.rows.any(row => row.any(cell => cell.is_ditto)) { return page }

  var rows = List<Row>()
  for at, row in page.rows {
    invariant rows.size == at
      and every done, cells in rows { is_row_read(page.rows, done, cells, []) }

    rows.push(if rows.last() is some(above) { row_under(row, above) } else { row_under(row, []) })
  }

  Frozen.of(PageCopy { name: page.name, rows, is_finished: page.is_finished })
}

// `rows` has the entries that were typed. Each ditto stands for the top of its run, or has
// borrowed a value from the same column of `other`.
pub spec fn is_reading(typed: [Row], rows: [Row], other: [Row]) -> Bool {
  rows.size == typed.size and every at, row in rows { is_row_read(typed, at, row, other) }
}

spec fn is_row_read(typed: [Row], at: Int, row: [Entry], other: [Row]) -> Bool {
  typed.get(at) is some(own) and row.size == own.size and every column, cell in row {
    if not own[column].is_ditto {
      cell == own[column]
    } else {
      cell.is_ditto
        and cell.text == own[column].text
        and if cell.is_borrowed {
          any theirs in other { theirs.get(column) == cell.meaning() }
        } else {
          is_top_of_run(typed, at, column, cell.stands_for)
        }
    }
  }
}

spec fn is_top_of_run(typed: [Row], at: Int, column: Int, top: Frozen<Entry>?) -> Bool {
  if at <= 0 or at > typed.size or column < 0 { return top is none }

  above = typed[at - 1]
  if mark.ends_before(above, column) { return top is some(entry) and entry.kind is :unreadable }
  if column >= above.size or above[column].kind is :blank { return top is none }
  if above[column].is_ditto { return is_top_of_run(typed, at - 1, column, top) }
  top is some(entry) and entry.value == above[column]
}

fn row_under(row: [Entry], above: [Entry]) -> Row {
  List.filled_by(row.size, column => if row[column].is_ditto {
    row[column].under(entry_in(above, column))
  } else {
    row[column]
  })
}

// A cell after a row's closing mark wasn't read, so it isn't a blank.
fn entry_in(row: [Entry], column: Size) -> Entry {
  if mark.ends_before(row, column) { Entry("?") } else { row.get(column) else Entry.blank() }
}

pub fn with_repeats_noted(take rows: List<Row>) -> List<Row> {
  claim result.size == (old rows).size

  for at in 1..rows.size { note_repeats(edit rows[at], rows[at - 1]) }
  rows
}

fn note_repeats(edit row: Row, above: [Entry]) {
  last_read = mark.closing_mark(above) else above.size
  for column in 0..row.size { row[column].note_repeat(above[min(column, last_read)]) }
}

// A skip mustn't spoil the rows below it. So a ditto whose run goes up to a row that this side
// skipped stands for the other copy's entry in that row, if that's what it takes to match.
pub fn bridge_skips(edit page: Frozen<PageCopy>, side: Side, other: [Row], lines: [Line]) {
  claim is_bridged((old page).rows, page.rows, other)

  var skipped = Row()  // Each of its entries is blanked when the run below it ends.
  for line in lines {
    if line is :missing(absent, row) and absent == side { skipped = other[row] }
    own = line.position(side) else continue
    for column in 0..skipped.size {
      cell = entry_in(page.rows[own], column)
      if not cell.is_ditto {
        skipped[column] = Entry.blank()
      } else if line.position(side.other()) is some(row)
          and other[row].get(column) is some(facing)
          and compare(cell, facing) is :different | :unreadable
          and compare(skipped[column], facing) is :confirmed {
        page.edit_value(edited => edited.rows[own][column] = cell.borrowing(facing))
      }
    }
  }
}

// Nothing has changed, except that dittos have borrowed values from their own columns of `other`.
pub spec fn is_bridged(before: [Row], after: [Row], other: [Row]) -> Bool {
  after.size == before.size and every at, row in after {
    row.size == before[at].size and every column, cell in row {
      was = before[at][column]
      cell == was
        or (was.is_ditto and cell.is_borrowed and cell.text == was.text and any theirs in other {
          theirs.get(column) is some(lender) and not lender.is_ditto and lender == cell.meaning()
        })
    }
  }
}

// What's borrowed is spelled out, so the other copy has it as it was typed too.
pub proof fn bridged_is_reading(
  typed: [Row],
  before: [Row],
  after: [Row],
  other_typed: [Row],
  other: [Row],
) {
  require is_reading(typed, before, []) and is_bridged(before, after, other)
  require is_reading(other_typed, other, typed)

  claim is_reading(typed, after, other_typed)
}
