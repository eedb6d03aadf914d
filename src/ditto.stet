// Works out what each ditto on a page stands for.
import ./difference { Side }
import ./entry { Entry, Row, compare }
import ./lineup { Line }
import ./mark
import ./transcript { PageCopy }

// Returns the copy with each ditto standing for the entry at the top of its run.
pub fn resolved(page: Frozen<PageCopy>) -> Frozen<PageCopy> {
  if not page.rows.any(row => row.any(cell => cell.is_ditto)) { return page }

  var rows = List<Row>()
  for row in page.rows {
    rows.push(if rows.last() is some(above) { row_under(row, above) } else { row_under(row, []) })
  }

  Frozen.of(PageCopy { name: page.name, rows, is_finished: page.is_finished })
}

fn row_under(row: [Entry], above: [Entry]) -> Row {
  List.filled_by(row.size, column => if row[column].is_ditto {
    row[column].under(entry_in(above, column))
  } else {
    row[column]
  })
}

// A cell after a row's closing mark wasn't read, so it isn't a blank.
fn entry_in(row: [Entry], column: Size) -> Entry {
  if mark.ends_before(row, column) { Entry("?") } else { row.get(column) else Entry.blank() }
}

// A skip mustn't spoil the rows below it. So a ditto whose run goes up to a row that this side
// skipped stands for the other copy's entry in that row, if that's what it takes to match.
pub fn bridge_skips(edit page: Frozen<PageCopy>, side: Side, other: [Row], lines: [Line]) {
  var skipped = Row()  // Each of its entries is blanked when the run below it ends.
  for line in lines {
    if line is :missing(absent, row) and absent == side { skipped = other[row] }
    own = line.position(side) else continue
    for column in 0..skipped.size {
      cell = entry_in(page.rows[own], column)
      if not cell.is_ditto {
        skipped[column] = Entry.blank()
      } else if line.position(side.other()) is some(row)
          and other[row].get(column) is some(facing)
          and compare(cell, facing) is :different | :unreadable
          and compare(skipped[column], facing) is :confirmed {
        page.edit_value(edited => edited.rows[own][column] = cell.borrowing(skipped[column]))
      }
    }
  }
}
