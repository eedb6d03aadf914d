// The two copies of a page side by side, with their differences. It doesn't say who is right.
import ./bookmark { Snapshot }
import ./difference { Cell, Difference, Side, What }
import ./ditto { Fates, Resolved }
import ./entry {
  Entry, Row, Tally, are_confirmed, compare, is_blank, is_ditto_match, padded, widest,
}
import ./lineup { Line, holds_each_row, misses_only_passed_lines }
import ./mark
import ./outline
import ./shift { Shift }
import ./slide
import ./transcript { PageCopy }
import ./naming { Namer }

pub type Comparison {
  pub readonly first: Frozen<PageCopy>,
  pub readonly second: Frozen<PageCopy>,
  pub readonly resolved: Resolved,
  pub readonly snapshot: Snapshot,
  pub readonly lines: List<Line> = [],
  pub readonly differences: List<Difference> = [],
  // One for each column. Skipped rows and shifted cells say nothing about how well a column was
  // read, so they're left out.
  pub readonly tallies: List<Tally>,
}
  // No row is lost or counted twice.
  claim holds_each_row(@lines, :first, @first.rows.size)
  claim holds_each_row(@lines, :second, @second.rows.size)
  // A row that a volunteer hasn't reached isn't one that they skipped.
  claim misses_only_passed_lines(@lines, :first, @first.is_finished)
  claim misses_only_passed_lines(@lines, :second, @second.is_finished)
  claim every found in @differences { fits_its_line(found, @lines) }
  // A ditto takes its value from this page alone.
  claim @resolved.is_from(@first.rows, @second.rows)
  // A ditto and the value that it stands for are never a difference, and nor are two dittos.
  claim every found in @differences { not splits_a_ditto(found.what) }
  // A cell's difference has the entries that were typed, unless a mark covers them.
  claim every found in @differences {
    has_own_entries(found, @resolved.first.rows, @resolved.second.rows)
  }
  // A moved value has another subject than its shift, so no ruling is about them both.
  claim every found in @differences { found.spot.subject.is_moved == found.what.is_moved_value() }
  // A column confirms only the pairs of matching readable values, and all of those if nothing is
  // shifted.
  claim every column, tally in @tallies {
    tally.confirmed <= matches(@lines, @resolved.first.rows, @resolved.second.rows, column)
  }
  claim @differences.any(found => found.what is :shift(_)) or every column, tally in @tallies {
    tally.confirmed == matches(@lines, @resolved.first.rows, @resolved.second.rows, column)
  }
  claim every row in @first.rows { row.size <= @tallies.size }
  // Rulings are followed by these very rows.
  claim @snapshot.first == outline.of(@first.rows) and @snapshot.second == outline.of(@second.rows)

// An omission is on a line that its copy is missing, and any other difference is on a pair of rows.
spec fn fits_its_line(found: Difference, lines: [Line]) -> Bool {
  lines.get(found.line) is some(line)
    and found.spot.first_row == line.position(:first)
    and found.spot.second_row == line.position(:second)
    and match line {
      :paired(_, _) => found.what is not :omission(_)
      :missing(side, _) => found.what == :omission(side)
      :not_reached(_, _) => false
    }
}

spec fn splits_a_ditto(what: What) -> Bool {
  what is :cell(cell) and is_ditto_match(cell.first, cell.second)
}

spec fn has_own_entries(found: Difference, first: [Row], second: [Row]) -> Bool {
  :cell(cell) = found.what else return true
  found.spot.first_row is some(i)
    and i < first.size
    and found.spot.second_row is some(j)
    and j < second.size
    and is_cell_of(first[i], second[j], cell)
}

spec fn is_cell_of(first: [Entry], second: [Entry], cell: Cell) -> Bool {
  mark.counts_as(first, cell.column, second, cell.column_in(:second), cell.first)
    and mark.counts_as(second, cell.column_in(:second), first, cell.column, cell.second)
}

// Counts the lines on which both volunteers typed the same readable value in this column, in full
// or as a ditto. A cell that a mark covers has nothing typed in it.
spec fn matches(lines: [Line], first: [Row], second: [Row], column: Int) -> Int {
  lines.count(
    line => line is :paired(i, j)
      and i < first.size
      and j < second.size
      and is_match(first[i], second[j], column)
  )
}

spec fn is_match(first: [Entry], second: [Entry], column: Int) -> Bool {
  are_one_value(first, column, second, column)
}

spec fn are_one_value(first: [Entry], column: Int, second: [Entry], other: Int) -> Bool {
  first.get(column) is some(ours)
    and second.get(other) is some(theirs)
    and ours.kind is :value
    and theirs.kind is :value
    and are_confirmed(ours, theirs)
}

pub fn Comparison.new(first: Frozen<PageCopy>, second: Frozen<PageCopy>) -> Comparison {
  claim result.first == first and result.second == second

  // So all that `lineup.of` claims about skips holds for the page.
  claim result.lines == lineup.of(first.value, second.value, Resolved(first, second))

  // Each line that a copy lacks is one omission, and there are no others.
  claim result.differences.count(found => found.what is :omission(_))
    == result.lines.count(line => line is :missing(_, _))

  var resolved = Resolved(first, second)
  lines = lineup.of(first.value, second.value, resolved)
  resolved.borrow_from_skipped_rows(lines)
  compare_lines(first, second, resolved, lines)
}

// Compares the rows again, as their dittos read after these rulings.
pub fn Comparison.with_fates(self, fates: (Fates, Fates)) -> Comparison {
  // No ruling changes how the rows are paired.
  claim result.first == @first and result.second == @second and result.lines == @lines

  var resolved = Resolved(@first, @second, fates)
  resolved.borrow_from_skipped_rows(@lines)
  compare_lines(@first, @second, resolved, @lines)
}

fn compare_lines(
  first: Frozen<PageCopy>,
  second: Frozen<PageCopy>,
  take resolved: Resolved,
  lines: List<Line>,
) -> Comparison {
  proved require resolved.is_from(first.rows, second.rows)
  proved require holds_each_row(lines, :first, first.rows.size)
  proved require holds_each_row(lines, :second, second.rows.size)
  proved require misses_only_passed_lines(lines, :first, first.is_finished)
  proved require misses_only_passed_lines(lines, :second, second.is_finished)

  claim result.first == first and result.second == second and result.lines == lines
  claim result.differences.count(found => found.what is :omission(_))
    == lines.count(line => line is :missing(_, _))

  width = widest(first.rows, second.rows)
  var first_rows = padded(resolved.first.rows, width)
  var second_rows = padded(resolved.second.rows, width)
  pairs = lines.filter_map(line => if line is :paired(i, j) { (i, j) } else { none })
  cover_pairs(lines, edit first_rows, edit second_rows)
  prove every line in lines {
    is_ready(line, resolved.first.rows, resolved.second.rows, first_rows, second_rows)
  }

  slid = slide.find(first_rows, second_rows, pairs, width)

  var differences = List<Difference>(), tallies = List.filled(width, Tally {})
  var namer = Namer(first.rows, second.rows)
  for at, line in lines {
    invariant every earlier in differences { fits_its_line(earlier, lines) }
    invariant every earlier in differences { not splits_a_ditto(earlier.what) }
    invariant every earlier in differences {
      has_own_entries(earlier, resolved.first.rows, resolved.second.rows)
    }

    invariant every earlier in differences {
      earlier.spot.subject.is_moved == earlier.what.is_moved_value()
    }

    invariant tallies.size == width
    invariant every column, tally in tallies {
      tally.confirmed <= matches(lines[..at], resolved.first.rows, resolved.second.rows, column)
    }

    invariant differences.any(earlier => earlier.what is :shift(_))
      or every column, tally in tallies {
        tally.confirmed == matches(lines[..at], resolved.first.rows, resolved.second.rows, column)
      }

    invariant differences.count(found => found.what is :omission(_))
      == lines[..at].count(done => done is :missing(_, _))

    prove if line is :paired(i, j) {
      every column in 0..width {
        is_match(first_rows[i], second_rows[j], column)
          == is_match(resolved.first.rows[i], resolved.second.rows[j], column)
      }
    }

    found: List<What> = match line {
      :paired(i, j) => compare_rows(
        first_rows[i],
        second_rows[j],
        resolved.first.rows[i],
        resolved.second.rows[j],
        edit tallies,
        column => slid.has((i, column)),
      )
      :missing(side, _) => [:omission(side)]
      :not_reached(_, _) => []
    }

    if not found.is_empty() { differences.append(namer.name(at, line, found)) }
  }

  snapshot = Snapshot { first: outline.of(first.rows), second: outline.of(second.rows) }
  Comparison { first, second, resolved, snapshot, lines, differences, tallies }
}

// Lets the marks of each pair of rows cover their cells.
fn cover_pairs(lines: [Line], edit first: List<Row>, edit second: List<Row>) {
  proved require holds_each_row(lines, :first, first.size)
  proved require holds_each_row(lines, :second, second.size)
  proved require every ours in first {
    every theirs in second { ours.size == theirs.size }
  }

  claim first.size == (old first).size and second.size == (old second).size
  claim every i in 0..first.size { first[i].size == (old first)[i].size }
  claim every line in lines { is_ready(line, old first, old second, first, second) }

  for at, line in lines {
    invariant every done in 0..at { is_ready(lines[done], old first, old second, first, second) }
    invariant every later in at..lines.size {
      if lines[later] is :paired(ours, theirs) {
        first[ours] == (old first)[ours] and second[theirs] == (old second)[theirs]
      }
    }

    if line is :paired(i, j) { mark.cover_both(edit first[i], edit second[j]) }
  }
}

// If the line is a pair, its rows are the typed ones with their marks applied.
spec fn is_ready(
  line: Line,
  first_typed: [Row],
  second_typed: [Row],
  first: [Row],
  second: [Row],
) -> Bool {
  :paired(i, j) = line else return true
  i < min(first_typed.size, first.size)
    and j < min(second_typed.size, second.size)
    and mark.is_compared_as(first_typed[i], second_typed[j], first[i])
    and mark.is_compared_as(second_typed[j], first_typed[i], second[j])
}

// `first` and `second` are the typed rows with their marks applied.
fn compare_rows(
  first: Row,
  second: Row,
  first_typed: Row,
  second_typed: Row,
  edit tallies: List<Tally>,
  has_slid: fn(Size) -> Bool,
) -> List<What> {
  claim every what in result { what is not :omission(_) and not splits_a_ditto(what) }
  claim every what in result {
    if what is :cell(cell) {
      if cell.moved_to is none {
        first.get(cell.column) == cell.first and second.get(cell.column) == cell.second
      } else {
        is_cell_of(first_typed, second_typed, cell)
      }
    }
  }

  // No cell that the volunteers disagree on or marked goes unreported.
  claim every column in 0..first.size { is_reported(first, second, column, result) }

  // Nor does a shift hide one.
  claim every what in result {
    if what is :shift(span) { are_moves_reported(first_typed, second_typed, span, result) }
  }

  claim tallies.size == (old tallies).size
  claim every column, tally in tallies {
    tally.confirmed <= (old tallies)[column].confirmed + Int(is_match(first, second, column))
  }

  claim result.any(what => what is :shift(_)) or every column, tally in tallies {
    tally.confirmed == (old tallies)[column].confirmed + Int(is_match(first, second, column))
  }

  shifts = shift.find_each(first, second).map(span => span.widened(first_typed, second_typed))
  var found = List<What>(), latest: Shift? = none
  for column in 0..first.size {
    invariant if latest is some(span) {
      any what in found { what == :shift(span) }
    } else {
      every done, tally in tallies {
        tally.confirmed
          == (old tallies)[done].confirmed + Int(done < column and is_match(first, second, done))
      }
    }

    if shifts.first_where(one => one.start == column) is some(span) {
      latest = span
      found.push(:shift(span))
      found.append(compare_moved(span, first_typed, second_typed))
    }

    if latest is some(span) and span.covers(column) { continue }

    verdict = compare(first[column], second[column])
    is_out_of_step = verdict is :different and has_slid(column)
    if not is_out_of_step { tallies[column].count(first[column], second[column]) }
    if verdict is :unreadable | :different {
      cell = Cell { column, first: first[column], second: second[column], has_slid: is_out_of_step }
      found.push(:cell(cell))
    }
  }

  found
}

// Compares each value that a shift has moved with the one that it stands for.
fn compare_moved(span: Shift, first: Row, second: Row) -> List<What> {
  claim are_moves_reported(first, second, span, result)
  claim every what in result { not splits_a_ditto(what) }
  claim every what in result {
    what is :cell(cell) and cell.moved_to is not none and is_cell_of(first, second, cell)
  }

  var found = List<What>()
  for column in span.start..span.end {
    invariant every done in span.start..column {
      is_move_reported(first, second, span, done, found)
    }

    moved_to = span.moved_to(column, first, second) else continue
    cell = Cell {
      column,
      moved_to,
      first: mark.entry_at(first, column, second, moved_to),
      second: mark.entry_at(second, moved_to, first, column),
    }

    if compare(cell.first, cell.second) is :unreadable | :different { found.push(:cell(cell)) }
  }

  found
}

spec fn is_reported(first: Row, second: Row, column: Int, found: [What]) -> Bool {
  (some(ours), some(theirs)) = (first.get(column), second.get(column)) else return true
  is_match(first, second, column)
    or (ours.kind is :blank and theirs.kind is :blank)
    or (ours.is_ditto and theirs.is_ditto)
    or any what in found { what.covers(:first, column) }
}

// Each of a shift's values is the same as the one that it stands for, or is a difference of its
// own. That leaves out pairs in which each cell is a blank or is matched in its own column.
spec fn are_moves_reported(first: Row, second: Row, span: Shift, found: [What]) -> Bool {
  every column in span.start..span.end { is_move_reported(first, second, span, column, found) }
}

spec fn is_move_reported(first: Row, second: Row, span: Shift, column: Int, found: [What]) -> Bool {
  other = column + span.offset
  not span.start <= other < span.end
    or are_one_value(first, column, second, other)
    or (first.get(column)?.is_ditto == true and second.get(other)?.is_ditto == true)
    or ((is_blank(first, column) or is_match(first, second, column))
      and (is_blank(second, other) or is_match(first, second, other)))
    or any what in found {
      what is :cell(cell) and cell.column == column and cell.moved_to is some(to) and to == other
    }
}

// Returns a copy's row as it was compared, with the cells that its mark covers.
pub fn Comparison.row(self, line: Size, side: Side) -> Row? {
  var row = copy try @typed_row(line, side)
  if @typed_row(line, side.other()) is some(other) { mark.cover(edit row, other) }
  row
}

fn Comparison.typed_row(self, line: Size, side: Side) -> read Row? {
  at = try @lines[line].position(side)
  if side is :first { @resolved.first.rows[at] } else { @resolved.second.rows[at] }
}

// Returns what a copy has typed on a line, which is nothing if it lacks the row.
pub fn Comparison.entries_on(self, line: Size, side: Side) -> [Entry] {
  claim @has_on(line, side, result)

  row = @typed_row(line, side) else return []
  row[..]
}

pub spec fn Comparison.has_on(self, line: Int, side: Side, entries: [Entry]) -> Bool {
  found = @lines.get(line) else return false
  at = found.position(side) else return entries.size == 0
  (if side is :first { @resolved.first.rows.get(at) } else { @resolved.second.rows.get(at) })
      is some(row)
    and row == entries
}

pub fn Comparison.is_finished(self) -> Bool { @first.is_finished and @second.is_finished }

// Counts the page's cells in which both volunteers typed the same readable value.
pub spec fn Comparison.matching_cells(self) -> Int {
  range_list(0, @tallies.size)
    .sum(column => matches(@lines, @resolved.first.rows, @resolved.second.rows, column))
}

// The volunteer marked this cell of a pair unreadable, dittoed a mark, or made one that covers it.
pub spec fn Comparison.is_marked(self, line: Size, side: Side, cell: Cell) -> Bool {
  some(:paired(i, j)) = @lines.get(line) else return false
  (some(first), some(second)) =
    (@resolved.first.rows.get(i), @resolved.second.rows.get(j)) else return false
  (own, other) = if side is :first { (first, second) } else { (second, first) }
  (column, facing) = (cell.column_in(side), cell.column_in(side.other()))
  (own.get(column) is some(typed) and typed.meaning().kind is :unreadable)
    or mark.is_covered(own, column, other, facing)
}

pub fn Comparison.tally(self) -> Tally {
  claim result.confirmed <= @matching_cells()
  claim @differences.any(found => found.what is :shift(_)) or result.confirmed == @matching_cells()

  var total = Tally {}
  for tally in @tallies { total.add(tally) }
  total
}
