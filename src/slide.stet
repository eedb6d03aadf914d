// Spots a column that has slid up or down by a row, as happens to someone who types a page one
// column at a time and skips a cell.
import ./entry { Row, compare }

// Fewer would be likely by chance in a column such as sex, which has few values.
const min_distinct_values = 3

// `pairs` has the positions of the rows that are lined up. Returns the cells that are out of step,
// as their row in the first copy and their column.
pub fn find(first: [Row], second: [Row], pairs: [(Size, Size)], width: Size) -> Set<(Size, Size)> {
  var cells = Set<(Size, Size)>()
  for column in 0..width {
    for (first_lag, second_lag) in [(0, 1), (1, 0)] {
      var start = 0, moved = Set<Text>()
      for at in 1..=pairs.size {
        if at < pairs.size {
          (i, j) = pairs[at - first_lag]
          value = first[i][column]
          if compare(value, second[pairs[at - second_lag].1][column]) is not :different {
            if value.kind is :value and compare(value, second[j][column]) is :different {
              moved.add(value.key)
            }

            continue
          }
        }

        if moved.size >= min_distinct_values {
          for (row, _) in pairs[start..at] { cells.add((row, column)) }
        }

        (start, moved) = (at, Set())
      }
    }
  }

  cells
}
