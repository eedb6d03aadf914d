import ./fixtures { row }

// Each copy is one column, with a value for each row.
fn slid_rows(first: Str, second: Str) -> List<Size> {
  ours = first.split(',').map(cell => row(cell))
  theirs = second.split(',').map(cell => row(cell))
  lines = List.filled_by(ours.size, at => Line.paired(at, at))
  find(Covered { first: ours, second: theirs }, lines, 1).map(cell => cell.0)
}

test "a skipped cell slides the rest of its column" {
  expect slid_rows("41,38,12,9,7", "41,12,9,7,") == [1, 2, 3, 4]
  expect slid_rows("41,12,9,7,", "41,38,12,9,7") == [1, 2, 3, 4]
}

test "a slide ends where the column is back in step" {
  expect slid_rows("38,12,9,7,60,55", "12,9,7,,60,56") == [0, 1, 2, 3]
}

test "values that alternate aren't a slide" { expect slid_rows("M,F,M,F,M", "F,M,F,M,F") == [] }

fn is_level(first: Str, second: Str) -> Bool {
  copies = [first, second].map(page => page.words().map(line => row(line)))
  (ours, theirs) = (candidate.all(copies[0], copies[1]), candidate.all(copies[1], copies[0]))
  expect are_level(ours, theirs) == are_level(theirs, ours)
  are_level(ours, theirs)
}

const brothers = "Tom,19,Carter,Kent Hugh,17,Groom,Kent Fred,15,Porter,Kent"

test "rows are level if at most two columns differ" {
  expect is_level(brothers, "Tom,17,Groom,Kent Hugh,15,Porter,Kent Fred,,,Kent")
  expect not is_level(brothers, "Tom,17,Groom,Kent Hugh,15,Porter,Kent Fred,,,{each("Keut", "")}")
}

test "rows are level only if a column that doesn't differ has three distinct readable values" {
  name = each("TOM", "?", "")
  expect not is_level(
    brothers.replace("Fred", name),
    "Tom,17,Groom,Kent Hugh,15,Porter,Kent {name},,,Kent",
  )
}

test "a cell that's marked or covered doesn't differ, and the other copy's value still counts" {
  expect is_level(brothers, "Tom,17,Groom,Kent Hugh,15,Porter,Kent {each("Fr?d,,,?", "?,,,")}")
}
