// The two copies of a page side by side, with their differences. It doesn't say who is right.
//
// A copy's rows have three forms, and each is made from the one before:
// - Typed, as they are in the file. These name the differences, and rulings are followed by them.
// - Resolved, with what each ditto stands for (ditto.stet). These are lined up, shown and merged.
// - Covered, with the cells that a closing mark reaches (covered.stet). These are compared.
import ./bookmark { Snapshot }
import ./covered { Covered }
import ./difference { Cell, Difference, Side, What }
import ./ditto { Fates, Resolved }
import ./entry { Entry, Row, Tally, widest }
import ./lineup { Line, holds_each_row, misses_only_passed_lines }
import ./mark
import ./naming { Namer }
import ./outline
import ./row_pair { compare_rows, is_cell_of, is_match, splits_a_ditto }
import ./slide
import ./transcript { PageCopy }

pub type Comparison {
  pub readonly first: Frozen<PageCopy>,
  pub readonly second: Frozen<PageCopy>,
  pub readonly resolved: Resolved,
  pub readonly snapshot: Snapshot,
  pub readonly lines: List<Line> = [],
  pub readonly differences: List<Difference> = [],
  // One for each column. Skipped rows and shifted cells say nothing about how well a column was
  // read, so they're left out.
  pub readonly tallies: List<Tally>,
}
  // No row is lost or counted twice.
  claim holds_each_row(@lines, :first, @first.rows.size)
  claim holds_each_row(@lines, :second, @second.rows.size)
  // A row that a volunteer hasn't reached isn't one that they skipped.
  claim misses_only_passed_lines(@lines, :first, @first.is_finished)
  claim misses_only_passed_lines(@lines, :second, @second.is_finished)
  claim every found in @differences { fits_its_line(found, @lines) }
  // A ditto takes its value from this page alone.
  claim @resolved.is_from(@first.rows, @second.rows)
  // A ditto and the value that it stands for are never a difference, and nor are two dittos.
  claim every found in @differences { not splits_a_ditto(found.what) }
  // A cell's difference has the entries that were typed, unless a mark covers them.
  claim every found in @differences {
    has_own_entries(found, @resolved.first.rows, @resolved.second.rows)
  }
  // A moved value has another subject than its shift, so no ruling is about them both.
  claim every found in @differences { found.spot.subject.is_moved == found.what.is_moved_value() }
  // A column confirms only the pairs of matching readable values, and all of those if nothing is
  // shifted.
  claim every column, tally in @tallies {
    tally.confirmed <= matches(@lines, @resolved.first.rows, @resolved.second.rows, column)
  }
  claim @differences.any(found => found.what is :shift(_)) or every column, tally in @tallies {
    tally.confirmed == matches(@lines, @resolved.first.rows, @resolved.second.rows, column)
  }
  claim every row in @first.rows { row.size <= @tallies.size }
  // Rulings are followed by these very rows.
  claim @snapshot.first == outline.of(@first.rows) and @snapshot.second == outline.of(@second.rows)

// An omission is on a line that its copy is missing, and any other difference is on a pair of rows.
spec fn fits_its_line(found: Difference, lines: [Line]) -> Bool {
  lines.get(found.line) is some(line)
    and found.spot.first_row == line.position(:first)
    and found.spot.second_row == line.position(:second)
    and match line {
      :paired(_, _) => found.what is not :omission(_)
      :missing(side, _) => found.what == :omission(side)
      :not_reached(_, _) => false
    }
}

spec fn has_own_entries(found: Difference, first: [Row], second: [Row]) -> Bool {
  :cell(cell) = found.what else return true
  found.spot.first_row is some(i)
    and i < first.size
    and found.spot.second_row is some(j)
    and j < second.size
    and is_cell_of(first[i], second[j], cell)
}

// Counts the lines on which both volunteers typed the same readable value in this column, in full
// or as a ditto. A cell that a mark covers has nothing typed in it.
spec fn matches(lines: [Line], first: [Row], second: [Row], column: Int) -> Int {
  lines.count(
    line => line is :paired(i, j)
      and i < first.size
      and j < second.size
      and is_match(first[i], second[j], column)
  )
}

pub fn Comparison.new(first: Frozen<PageCopy>, second: Frozen<PageCopy>) -> Comparison {
  claim result.first == first and result.second == second

  // So all that `lineup.of` claims about skips holds for the page.
  claim result.lines == lineup.of(first.value, second.value, Resolved(first, second))

  // Each line that a copy lacks is one omission, and there are no others.
  claim result.differences.count(found => found.what is :omission(_))
    == result.lines.count(line => line is :missing(_, _))

  var resolved = Resolved(first, second)
  lines = lineup.of(first.value, second.value, resolved)
  resolved.borrow_from_skipped_rows(lines)
  compare_lines(first, second, resolved, lines)
}

// Compares the rows again, as their dittos read after these rulings.
pub fn Comparison.with_fates(self, fates: (Fates, Fates)) -> Comparison {
  // No ruling changes how the rows are paired.
  claim result.first == @first and result.second == @second and result.lines == @lines

  var resolved = Resolved(@first, @second, fates)
  resolved.borrow_from_skipped_rows(@lines)
  compare_lines(@first, @second, resolved, @lines)
}

// Lists the differences on each line, and tallies the cells of those that are paired.
fn compare_lines(
  first: Frozen<PageCopy>,
  second: Frozen<PageCopy>,
  take resolved: Resolved,
  lines: List<Line>,
) -> Comparison {
  proved require resolved.is_from(first.rows, second.rows)
  proved require holds_each_row(lines, :first, first.rows.size)
  proved require holds_each_row(lines, :second, second.rows.size)
  proved require misses_only_passed_lines(lines, :first, first.is_finished)
  proved require misses_only_passed_lines(lines, :second, second.is_finished)

  claim result.first == first and result.second == second and result.lines == lines
  claim result.differences.count(found => found.what is :omission(_))
    == lines.count(line => line is :missing(_, _))

  width = widest(first.rows, second.rows)
  covered = Covered(resolved, lines)
  slid = slide.find(covered, lines, width)

  var differences = List<Difference>(), tallies = List.filled(width, Tally {})
  var namer = Namer(first.rows, second.rows)
  for at, line in lines {
    invariant every column, tally in tallies {
      tally.confirmed <= matches(lines[..at], resolved.first.rows, resolved.second.rows, column)
    }

    invariant differences.any(earlier => earlier.what is :shift(_))
      or every column, tally in tallies {
        tally.confirmed == matches(lines[..at], resolved.first.rows, resolved.second.rows, column)
      }

    invariant differences.count(found => found.what is :omission(_))
      == lines[..at].count(done => done is :missing(_, _))

    prove if line is :paired(i, j) {
      every column in 0..width {
        is_match(covered.first[i], covered.second[j], column)
          == is_match(resolved.first.rows[i], resolved.second.rows[j], column)
      }
    }

    found: List<What> = match line {
      :paired(i, j) => compare_rows(
        resolved.first.rows[i],
        resolved.second.rows[j],
        covered.first[i],
        covered.second[j],
        edit tallies,
        column => slid.has((i, column)),
      )
      :missing(side, _) => [:omission(side)]
      :not_reached(_, _) => []
    }

    if not found.is_empty() { differences.append(namer.name(at, line, found)) }
  }

  snapshot = Snapshot { first: outline.of(first.rows), second: outline.of(second.rows) }
  Comparison { first, second, resolved, snapshot, lines, differences, tallies }
}

// Returns a copy's row as it was compared, with the cells that its mark covers.
pub fn Comparison.row(self, line: Size, side: Side) -> Row? {
  var row = copy try @resolved_row(line, side)
  if @resolved_row(line, side.other()) is some(other) { mark.cover(edit row, other) }
  row
}

fn Comparison.resolved_row(self, line: Size, side: Side) -> read Row? {
  at = try @lines[line].position(side)
  if side is :first { @resolved.first.rows[at] } else { @resolved.second.rows[at] }
}

// Returns a copy's resolved entries on a line, which are none if it lacks the row.
pub fn Comparison.entries_on(self, line: Size, side: Side) -> [Entry] {
  claim @has_on(line, side, result)

  row = @resolved_row(line, side) else return []
  row[..]
}

pub spec fn Comparison.has_on(self, line: Int, side: Side, entries: [Entry]) -> Bool {
  found = @lines.get(line) else return false
  at = found.position(side) else return entries.size == 0
  (if side is :first { @resolved.first.rows.get(at) } else { @resolved.second.rows.get(at) })
      is some(row)
    and row == entries
}

pub fn Comparison.is_finished(self) -> Bool { @first.is_finished and @second.is_finished }

// Counts the page's cells in which both volunteers typed the same readable value.
pub spec fn Comparison.matching_cells(self) -> Int {
  range_list(0, @tallies.size)
    .sum(column => matches(@lines, @resolved.first.rows, @resolved.second.rows, column))
}

// The volunteer marked this cell of a pair unreadable, dittoed a mark, or made one that covers it.
pub spec fn Comparison.is_marked(self, line: Size, side: Side, cell: Cell) -> Bool {
  some(:paired(i, j)) = @lines.get(line) else return false
  (some(first), some(second)) =
    (@resolved.first.rows.get(i), @resolved.second.rows.get(j)) else return false
  (own, other) = if side is :first { (first, second) } else { (second, first) }
  (column, facing) = (cell.column_in(side), cell.column_in(side.other()))
  (own.get(column) is some(typed) and typed.meaning().kind is :unreadable)
    or mark.is_covered(own, column, other, facing)
}

pub fn Comparison.tally(self) -> Tally {
  claim result.confirmed <= @matching_cells()
  claim @differences.any(found => found.what is :shift(_)) or result.confirmed == @matching_cells()

  var total = Tally {}
  for tally in @tallies { total.add(tally) }
  total
}
