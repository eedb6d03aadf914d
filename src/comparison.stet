// The two copies of a page side by side, with their differences. It doesn't say who is right.
import ./align { Step, align }
import ./bookmark { Snapshot }
import ./difference { Cell, Difference, Side, Spot, Subject, What }
import ./entry { Entry, Row, Tally, compare }
import ./lineup { Line, holds_each_row, misses_only_passed_lines, to_lines }
import ./mark
import ./outline
import ./shift
import ./slide
import ./transcript { PageCopy }

pub type Comparison {
  pub readonly first: Frozen<PageCopy>,
  pub readonly second: Frozen<PageCopy>,
  pub readonly snapshot: Snapshot,
  pub readonly lines: List<Line> = [],
  pub readonly differences: List<Difference> = [],
  // One for each column. Skipped rows and shifted cells say nothing about how well a column was
  // read, so they're left out.
  pub readonly tallies: List<Tally>,
}
  // No row is lost or counted twice.
  claim holds_each_row(@lines, :first, @first.rows.size)
  claim holds_each_row(@lines, :second, @second.rows.size)
  // A row that a volunteer hasn't reached isn't one that they skipped.
  claim misses_only_passed_lines(@lines, :first, @first.is_finished)
  claim misses_only_passed_lines(@lines, :second, @second.is_finished)
  claim every found in @differences { fits_its_line(found, @lines) }

// An omission is on a line that that copy is missing, and any other difference is on a pair of
// rows.
spec fn fits_its_line(found: Difference, lines: [Line]) -> Bool {
  lines.get(found.line) is some(line)
    and found.spot.first_row == line.position(:first)
    and found.spot.second_row == line.position(:second)
    and match line {
      :paired(_, _) => found.what is not :omission(_)
      :missing(side, _) => found.what == :omission(side)
      :not_reached(_, _) => false
    }
}

pub fn Comparison.new(first: Frozen<PageCopy>, second: Frozen<PageCopy>) -> Comparison {
  // Each line that a copy lacks is one omission, and there are no others.
  claim result.differences.count(found => found.what is :omission(_))
    == result.lines.count(line => line is :missing(_, _))

  width = max(widest(first.rows), widest(second.rows))
  var first_rows = padded(first.rows, width), second_rows = padded(second.rows, width)
  steps = align(first_rows, second_rows, first.is_finished, second.is_finished)
  lines = to_lines(steps, first.value, second.value)
  pairs = lines.filter_map(line => if line is :paired(i, j) { (i, j) } else { none })
  var mostly_covered = Set<Size>()
  for (i, j) in pairs {
    covered = mark.cover(edit first_rows[i], second_rows[j])
      + mark.cover(edit second_rows[j], first_rows[i])
    filled = first_rows[i].count(cell => cell.kind is not :blank)
    if 3 * covered >= 2 * filled { mostly_covered.add(i) }
  }

  slid = slide.find(first_rows, second_rows, pairs, width)

  var differences = List<Difference>(), tallies = List.filled(width, Tally {})
  var repeats = Map<(Text, Text), Size>()
  for at, line in lines {
    invariant every earlier in differences { fits_its_line(earlier, lines) }
    invariant differences.count(found => found.what is :omission(_))
      == lines[..at].count(done => done is :missing(_, _))

    found: List<What> = match line {
      :paired(i, j) =>
        compare_rows(first_rows[i], second_rows[j], edit tallies, column => slid.has((i, column)))
      :missing(side, _) => [:omission(side)]
      :not_reached(_, _) => []
    }

    if found.is_empty() { continue }

    (first_row, second_row) = (line.position(:first), line.position(:second))
    keys = (row_key(first.rows, first_row), row_key(second.rows, second_row))
    repeat = repeats.get(keys) else 0
    repeats[keys] = repeat + 1

    // Saved rulings may have such a line as two omissions. It keeps their places among the repeats,
    // or those rulings would pass to a skipped row further down that reads the same.
    if line is :paired(i, _) and mostly_covered.has(i) {
      for alone in [(keys.0, Text("")), (Text(""), keys.1)] {
        repeats[alone] = (repeats.get(alone) else 0) + 1
      }
    }

    differences.append(found.map(what => Difference {
      line: at,
      what,
      spot: Spot {
        subject: Subject { first: keys.0, second: keys.1, repeat, column: what.first_column() },
        first_row,
        second_row,
      },
    }))
  }

  snapshot = Snapshot { first: outline.of(first.rows), second: outline.of(second.rows) }
  Comparison { first, second, snapshot, lines, differences, tallies }
}

fn widest(rows: [Row]) -> Size { rows.map(row => row.size).max() else 0 }

fn padded(rows: [Row], width: Size) -> List<Row> {
  rows.map(row => row + List.filled(width - row.size, Entry.blank()))
}

fn row_key(rows: [Row], position: Size?) -> Text {
  if position is some(at) { rows[at].map(cell => cell.key).join("\t") } else { "" }
}

fn compare_rows(
  first: Row,
  second: Row,
  edit tallies: List<Tally>,
  has_slid: fn(Size) -> Bool,
) -> List<What> {
  claim every what in result { what is not :omission(_) }

  shifted = shift.find(first, second)
  var found = List<What>()
  for column in 0..first.size {
    if shifted is some(span) and span.covers(column) {
      if column == span.start { found.push(:shift(span)) }
      continue
    }

    verdict = compare(first[column], second[column])
    is_out_of_step = verdict is :different and has_slid(column)
    if not is_out_of_step { tallies[column].count(first[column], second[column]) }
    if verdict is :unreadable | :different {
      cell = Cell { column, first: first[column], second: second[column], has_slid: is_out_of_step }
      found.push(:cell(cell))
    }
  }

  found
}

// Returns a copy's row as it was compared, with the cells that its mark covers.
pub fn Comparison.row(self, line: Size, side: Side) -> Row? {
  var row = copy try @typed_row(line, side)
  if @typed_row(line, side.other()) is some(other) { _ = mark.cover(edit row, other) }
  row
}

fn Comparison.typed_row(self, line: Size, side: Side) -> read Row? {
  at = try @lines[line].position(side)
  if side is :first { @first.rows[at] } else { @second.rows[at] }
}

pub fn Comparison.is_finished(self) -> Bool { @first.is_finished and @second.is_finished }

pub fn Comparison.tally(self) -> Tally {
  var total = Tally {}
  for tally in @tallies { total.add(tally) }
  total
}
