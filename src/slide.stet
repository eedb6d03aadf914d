// Spots a column that has slid up or down by a row, as happens to someone who types a page one
// column at a time and skips a cell.
import ./candidate { Candidate }
import ./covered { Covered }
import ./entry { Entry, compare }
import ./lineup { Line }
import ./mark

// Fewer would be likely by chance in a column such as sex, which has few values.
const min_distinct_values = 3

// If more columns than this differ, it's the rows that are out of step.
const max_slid_columns = 2

// Returns whether these rows belong together line for line, though some columns may have slid.
pub fn are_level(first: [Candidate], second: [Candidate]) -> Bool {
  require first.size == second.size and not first.is_empty()

  width = first[0].cells.size
  level =
    List.filled_by(width, column => column).filter(column => not differ(first, second, column))
  width - level.size <= max_slid_columns
    and level.any(column => distinct_values(first, second, column) >= min_distinct_values)
}

fn differ(first: [Candidate], second: [Candidate], column: Size) -> Bool {
  for line, row in first {
    ours = mark.entry_at(row.cells, column, second[line].cells, column)
    theirs = mark.entry_at(second[line].cells, column, row.cells, column)
    if compare(ours, theirs) is :different { return true }
  }

  false
}

fn distinct_values(first: [Candidate], second: [Candidate], column: Size) -> Size {
  var values = Set<Text>()
  for rows in [first, second] {
    for row in rows {
      if value_key(row.cells[column]) is some(key) { values.add(key) }
    }
  }

  values.size
}

// A ditto is no value of its own.
fn value_key(cell: Entry) -> Str? {
  meant = cell.meaning()
  if meant.kind is :value and not meant.is_ditto { meant.key } else { none }
}

// Returns the cells that are out of step, as their row in the first copy and their column.
pub fn find(rows: Covered, lines: [Line], width: Size) -> Set<(Size, Size)> {
  (first, second) = (rows.first[..], rows.second[..])
  pairs = lines.filter_map(line => if line is :paired(i, j) { (i, j) } else { none })
  var cells = Set<(Size, Size)>()
  for column in 0..width {
    for (first_lag, second_lag) in [(0, 1), (1, 0)] {
      var start = 0, moved = Set<Text>()
      for at in 1..=pairs.size {
        if at < pairs.size {
          (i, j) = pairs[at - first_lag]
          value = first[i][column]
          if compare(value, second[pairs[at - second_lag].1][column]) is not :different {
            if value_key(value) is some(key) and compare(value, second[j][column]) is :different {
              moved.add(key)
            }

            continue
          }
        }

        if moved.size >= min_distinct_values {
          for (row, _) in pairs[start..at] { cells.add((row, column)) }
        }

        (start, moved) = (at, Set())
      }
    }
  }

  cells
}
