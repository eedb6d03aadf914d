// A page's rows as their cells are compared.
import ./ditto { Resolved }
import ./entry { Row, padded, widest }
import ./lineup { Line, holds_each_row }
import ./mark

// Both copies' resolved rows, all of one width. In those that are paired, a closing mark has
// covered its cells.
pub data Covered { first: List<Row>, second: List<Row> }

pub fn Covered.new(resolved: Resolved, lines: [Line]) -> Covered {
  proved require holds_each_row(lines, :first, resolved.first.rows.size)
  proved require holds_each_row(lines, :second, resolved.second.rows.size)
  claim every line in lines {
    is_covered_line(line, resolved.first.rows, resolved.second.rows, result.first, result.second)
  }

  width = widest(resolved.first.rows, resolved.second.rows)
  var first = padded(resolved.first.rows, width), second = padded(resolved.second.rows, width)
  cover_pairs(lines, edit first, edit second)
  Covered { first, second }
}

fn cover_pairs(lines: [Line], edit first: List<Row>, edit second: List<Row>) {
  proved require holds_each_row(lines, :first, first.size)
  proved require holds_each_row(lines, :second, second.size)
  proved require every ours in first {
    every theirs in second { ours.size == theirs.size }
  }

  claim first.size == (old first).size and second.size == (old second).size
  claim every i in 0..first.size { first[i].size == (old first)[i].size }
  claim every line in lines { is_covered_line(line, old first, old second, first, second) }

  for at, line in lines {
    invariant every done in 0..at {
      is_covered_line(lines[done], old first, old second, first, second)
    }

    invariant every later in at..lines.size {
      if lines[later] is :paired(ours, theirs) {
        first[ours] == (old first)[ours] and second[theirs] == (old second)[theirs]
      }
    }

    if line is :paired(i, j) { mark.cover_both(edit first[i], edit second[j]) }
  }
}

// If the line is a pair, its rows are the resolved ones with their marks applied.
pub spec fn is_covered_line(
  line: Line,
  first_resolved: [Row],
  second_resolved: [Row],
  first: [Row],
  second: [Row],
) -> Bool {
  :paired(i, j) = line else return true
  i < min(first_resolved.size, first.size)
    and j < min(second_resolved.size, second.size)
    and mark.is_compared_as(first_resolved[i], second_resolved[j], first[i])
    and mark.is_compared_as(second_resolved[j], first_resolved[i], second[j])
}
