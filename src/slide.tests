import ./fixtures { row }

// Each copy is one column, with a value for each row.
fn slid_rows(first: Str, second: Str) -> List<Size> {
  ours = first.split(',').map(cell => row(cell))
  theirs = second.split(',').map(cell => row(cell))
  find(ours, theirs, List.filled_by(ours.size, at => (at, at)), 1).map(cell => cell.0)
}

test "a skipped cell slides the rest of its column" {
  expect slid_rows("41,38,12,9,7", "41,12,9,7,") == [1, 2, 3, 4]
  expect slid_rows("41,12,9,7,", "41,38,12,9,7") == [1, 2, 3, 4]
}

test "a slide ends where the column is back in step" {
  expect slid_rows("38,12,9,7,60,55", "12,9,7,,60,56") == [0, 1, 2, 3]
}

test "values that alternate aren't a slide" { expect slid_rows("M,F,M,F,M", "F,M,F,M,F") == [] }
