// Works out what each ditto on a page stands for.
import ./entry { Entry, Row }
import ./mark
import ./transcript { PageCopy }

// Returns the copy with each ditto standing for the entry at the top of its run.
pub fn resolved(page: Frozen<PageCopy>) -> Frozen<PageCopy> {
  if not page.rows.any(row => row.any(cell => cell.is_ditto)) { return page }

  var rows = List<Row>()
  for row in page.rows {
    rows.push(if rows.last() is some(above) { row_under(row, above) } else { row_under(row, []) })
  }

  Frozen.of(PageCopy { name: page.name, rows, is_finished: page.is_finished })
}

fn row_under(row: [Entry], above: [Entry]) -> Row {
  List.filled_by(row.size, column => if row[column].is_ditto {
    row[column].under(entry_in(above, column))
  } else {
    row[column]
  })
}

// A cell after a row's closing mark wasn't read, so it isn't a blank.
fn entry_in(row: [Entry], column: Size) -> Entry {
  if mark.ends_before(row, column) { Entry("?") } else { row.get(column) else Entry.blank() }
}
