// Compares two resolved rows that are on the same line.
import ./difference { Cell, What }
import ./entry { Entry, Row, Tally, are_confirmed, compare, is_blank, is_ditto_match }
import ./mark
import ./shift { Shift }

// Lists the differences in a pair of rows, and counts its level cells in `tallies`. A shift moves a
// closing mark with it, so the values that it moved are read from the rows that aren't covered.
pub fn compare_rows(
  first: Row,
  second: Row,
  first_covered: Row,
  second_covered: Row,
  edit tallies: List<Tally>,
  has_slid: fn(Size) -> Bool,
) -> List<What> {
  claim every what in result { what is not :omission(_) and not splits_a_ditto(what) }
  claim every what in result {
    if what is :cell(cell) {
      if cell.moved_to is none {
        first_covered.get(cell.column) == cell.first
          and second_covered.get(cell.column) == cell.second
      } else {
        is_cell_of(first, second, cell)
      }
    }
  }

  // No cell that the volunteers disagree on or marked goes unreported.
  claim every column in 0..first_covered.size {
    is_reported(first_covered, second_covered, column, result)
  }

  // Nor does a shift hide one.
  claim every what in result {
    if what is :shift(span) { are_moves_reported(first, second, span, result) }
  }

  claim tallies.size == (old tallies).size
  claim every column, tally in tallies {
    tally.confirmed
      <= (old tallies)[column].confirmed + Int(is_match(first_covered, second_covered, column))
  }

  claim result.any(what => what is :shift(_)) or every column, tally in tallies {
    tally.confirmed
      == (old tallies)[column].confirmed + Int(is_match(first_covered, second_covered, column))
  }

  shifts = shift.find_each(first_covered, second_covered).map(span => span.widened(first, second))
  var found = List<What>(), latest: Shift? = none
  for column in 0..first_covered.size {
    invariant if latest is some(span) {
      any what in found { what == :shift(span) }
    } else {
      every done, tally in tallies {
        tally.confirmed
          == (old tallies)[done].confirmed
            + Int(done < column and is_match(first_covered, second_covered, done))
      }
    }

    if shifts.first_where(one => one.start == column) is some(span) {
      latest = span
      found.push(:shift(span))
      found.append(compare_moved(span, first, second))
    }

    if latest is some(span) and span.covers(column) { continue }

    verdict = compare(first_covered[column], second_covered[column])
    is_out_of_step = verdict is :different and has_slid(column)
    if not is_out_of_step {
      tallies[column].count(first_covered[column], second_covered[column])
    }

    if verdict is :unreadable | :different {
      cell = Cell {
        column,
        first: first_covered[column],
        second: second_covered[column],
        has_slid: is_out_of_step,
      }

      found.push(:cell(cell))
    }
  }

  found
}

// Compares each value that a shift has moved with the one that it stands for.
fn compare_moved(span: Shift, first: Row, second: Row) -> List<What> {
  claim are_moves_reported(first, second, span, result)
  claim every what in result { not splits_a_ditto(what) }
  claim every what in result {
    what is :cell(cell) and cell.moved_to is not none and is_cell_of(first, second, cell)
  }

  var found = List<What>()
  for column in span.start..span.end {
    invariant every done in span.start..column {
      is_move_reported(first, second, span, done, found)
    }

    moved_to = span.moved_to(column, first, second) else continue
    cell = Cell {
      column,
      moved_to,
      first: mark.entry_at(first, column, second, moved_to),
      second: mark.entry_at(second, moved_to, first, column),
    }

    if compare(cell.first, cell.second) is :unreadable | :different { found.push(:cell(cell)) }
  }

  found
}

spec fn is_reported(first: Row, second: Row, column: Int, found: [What]) -> Bool {
  (some(ours), some(theirs)) = (first.get(column), second.get(column)) else return true
  is_match(first, second, column)
    or (ours.kind is :blank and theirs.kind is :blank)
    or (ours.is_ditto and theirs.is_ditto)
    or any what in found { what.covers(:first, column) }
}

// Each of a shift's values is the same as the one that it stands for, or is a difference of its
// own. That leaves out pairs in which each cell is a blank or is matched in its own column.
spec fn are_moves_reported(first: Row, second: Row, span: Shift, found: [What]) -> Bool {
  every column in span.start..span.end { is_move_reported(first, second, span, column, found) }
}

spec fn is_move_reported(first: Row, second: Row, span: Shift, column: Int, found: [What]) -> Bool {
  other = column + span.offset
  not span.start <= other < span.end
    or are_one_value(first, column, second, other)
    or (first.get(column)?.is_ditto == true and second.get(other)?.is_ditto == true)
    or ((is_blank(first, column) or is_match(first, second, column))
      and (is_blank(second, other) or is_match(first, second, other)))
    or any what in found {
      what is :cell(cell) and cell.column == column and cell.moved_to is some(to) and to == other
    }
}

pub spec fn splits_a_ditto(what: What) -> Bool {
  what is :cell(cell) and is_ditto_match(cell.first, cell.second)
}

pub spec fn is_cell_of(first: [Entry], second: [Entry], cell: Cell) -> Bool {
  mark.counts_as(first, cell.column, second, cell.column_in(:second), cell.first)
    and mark.counts_as(second, cell.column_in(:second), first, cell.column, cell.second)
}

pub spec fn is_match(first: [Entry], second: [Entry], column: Int) -> Bool {
  are_one_value(first, column, second, column)
}

spec fn are_one_value(first: [Entry], column: Int, second: [Entry], other: Int) -> Bool {
  first.get(column) is some(ours)
    and second.get(other) is some(theirs)
    and ours.kind is :value
    and theirs.kind is :value
    and are_confirmed(ours, theirs)
}
