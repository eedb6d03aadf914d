// Works out a page's lines from its two copies, and tells a skipped row from one that isn't typed
// yet.
part proofs/lineup

import ./align { Copies, Skip, Step, align, is_only_gap, lacks_only, uses_every_row }
import ./candidate
import ./difference { Side }
import ./ditto { Resolved }
import ./entry { Row, padded, widest }
import ./transcript { PageCopy }

// A line of the original page. The numbers are positions among a copy's rows.
pub type Line =
  | paired(first: Size, second: Size)
  | missing(from: Side, other_row: Size)
  | not_reached(by_side: Side, other_row: Size)

pub fn Line.position(self, side: Side) -> Size? {
  match self {
    :paired(first, second) => if side is :first { first } else { second }
    :missing(absent, row) | :not_reached(absent, row) => if side == absent { none } else { row }
  }
}

// Each of a copy's rows is on just one line, in the order that they were typed.
pub spec fn holds_each_row(lines: [Line], side: Side, rows: Int) -> Bool {
  (every row in 0..rows {
    any line in lines { line.position(side) == row }
  })
    and (every line in lines {
      if line.position(side) is some(row) { row < rows }
    })
    and every below in 0..lines.size {
      every above in 0..below {
        if lines[above].position(side) is some(earlier)
            and lines[below].position(side) is some(later) {
          earlier < later
        }
      }
    }
}

// A line that a copy lacks is called missing just if its volunteer has gone past it.
pub spec fn misses_only_passed_lines(lines: [Line], side: Side, is_finished: Bool) -> Bool {
  every at, line in lines {
    if line.position(side) is none {
      (line is :missing(_, _))
        == (is_finished
          or any below in at + 1..lines.size { lines[below].position(side) is not none })
    }
  }
}

// There's a line for each row of the longer copy. The skipped one is missing, and so are those past
// the end of a finished copy. The others are paired with their own partners, or not reached.
spec fn shows_just(skip: Skip, copies: Copies, lines: [Line]) -> Bool {
  (typed, whole) = (copies.rows(skip.side).size, copies.rows(skip.side.other()).size)
  lines.size == whole
    and (every at, line in lines { line.position(skip.side.other()) == at })
    and (every row in 0..typed { lines.get(skip.partner(row))?.position(skip.side) == row })
    and lines.count(line => line is :missing(_, _))
      == if copies.is_finished(skip.side) { whole - typed } else { Int(skip.row < typed) }
}

// One line is missing, and each of the others is a pair of equal rows.
spec fn is_one_plain_skip(lines: [Line], first: [Row], second: [Row]) -> Bool {
  lines.count(line => line is :missing(_, _)) == 1 and every line in lines {
    line is :missing(_, _) or (line is :paired(i, j) and first.get(i) == second.get(j))
  }
}

// Lines up two copies, given as they were typed and with their dittos resolved.
pub fn of(first: PageCopy, second: PageCopy, resolved: Resolved) -> List<Line> {
  proved require resolved.is_from(first.rows, second.rows)
  claim holds_each_row(result, :first, first.rows.size)
  claim holds_each_row(result, :second, second.rows.size)
  claim misses_only_passed_lines(result, :first, first.is_finished)
  claim misses_only_passed_lines(result, :second, second.is_finished)

  // With one clear skip, that line is the only omission, and each row faces its own partner.
  spec columns = widest(first.rows, second.rows)
  spec copies = Copies {
    first: candidate.all(at_width(resolved.first, columns).rows, second.rows),
    second: candidate.all(at_width(resolved.second, columns).rows, first.rows),
    is_first_finished: first.is_finished,
    is_second_finished: second.is_finished,
  }

  claim every skip: Skip {
    if copies.is_clear(skip) and skip.has_no_twins(first.rows, second.rows) {
      shows_just(skip, copies, result)
    }
  }

  // So it is if two finished copies are otherwise the same, however many rows read alike.
  claim if first.is_finished and second.is_finished {
    every skipped in 0..max(first.rows.size, second.rows.size) {
      if lacks_only(first.rows, second.rows, skipped)
          or lacks_only(second.rows, first.rows, skipped) {
        is_one_plain_skip(result, first.rows, second.rows)
      }
    }
  }

  // An unfinished copy that has the other's first rows has skipped nothing.
  claim if (first.rows.is_prefix_of(second.rows) and not first.is_finished)
      or (second.rows.is_prefix_of(first.rows) and not second.is_finished) {
    every line in result { line is not :missing(_, _) }
  }

  width = widest(first.rows, second.rows)
  steps = align(
    candidate.all(at_width(resolved.first, width).rows, second.rows),
    candidate.all(at_width(resolved.second, width).rows, first.rows),
    first.rows,
    second.rows,
    first.is_finished,
    second.is_finished,
  )
  lines = to_lines(steps, first, second)
  prove every skip: Skip {
    if copies.is_clear(skip) and skip.has_no_twins(first.rows, second.rows) {
      shows_just(skip, copies, lines)
    }
  } by {
    clear_skip_shows(copies, skip, steps, lines)
  }

  proof one_gap_shows(copies, first.rows, second.rows, steps, lines)
  proof paired_start_shows(steps, lines, first.rows.size, second.rows.size)
  lines
}

// Returns the page with its rows padded, without copying one that needn't be.
fn at_width(page: Frozen<PageCopy>, width: Size) -> Frozen<PageCopy> {
  if page.rows.all(row => row.size == width) { return page }
  Frozen.of(PageCopy {
    name: page.name,
    rows: padded(page.rows, width),
    is_finished: page.is_finished,
  })
}

fn to_lines(steps: [Step], first: PageCopy, second: PageCopy) -> List<Line> {
  proved require uses_every_row(steps, first.rows.size, second.rows.size)
  claim holds_each_row(result, :first, first.rows.size)
  claim holds_each_row(result, :second, second.rows.size)
  claim misses_only_passed_lines(result, :first, first.is_finished)
  claim misses_only_passed_lines(result, :second, second.is_finished)
  claim result.size == steps.size and every at, line in result { is_line_of(steps, at, line) }

  var lines = List<Line>(), i: Size = 0, j: Size = 0
  for at, step in steps {
    invariant uses_every_row(steps[..at], i, j) and lines.size == at
    invariant holds_each_row(lines, :first, i)
    invariant holds_each_row(lines, :second, j)
    invariant misses_only_passed_lines(lines, :first, first.is_finished or i < first.rows.size)
    invariant misses_only_passed_lines(lines, :second, second.is_finished or j < second.rows.size)

    lines.push(match step {
      :both => :paired(i, j)
      :first_only if has_more_to_come(second, j) => :not_reached(:second, i)
      :first_only => :missing(:second, i)
      :second_only if has_more_to_come(first, i) => :not_reached(:first, j)
      :second_only => :missing(:first, j)
    })

    if step is not :second_only { i += 1 }
    if step is not :first_only { j += 1 }
  }

  lines
}

spec fn is_line_of(steps: [Step], at: Int, line: Line) -> Bool {
  step = steps.get(at) else return false
  (if line.position(:first) is some(row) {
    step is not :second_only and row == steps[..at].count(done => done is not :second_only)
  } else {
    step is :second_only
  })
    and (if line.position(:second) is some(row) {
      step is not :first_only and row == steps[..at].count(done => done is not :first_only)
    } else {
      step is :first_only
    })
}

fn has_more_to_come(page: PageCopy, rows_used: Size) -> Bool {
  rows_used == page.rows.size and not page.is_finished
}
