// Works out what each ditto on a page stands for, in two stages:
// 1. It's *resolved* to the entry at the top of its run, which takes only its own copy.
// 2. Once the rows are lined up, one that's below a row that its typist skipped also *borrows* the
//    other copy's entry in that row.
// An Entry keeps the two as `stands_for` and `borrowed`, and `entry.compare` says what they match.
import ./entry { Entry, Row, widest }
import ./lineup { Line }
import ./mark
import ./transcript { PageCopy }

// What a ruling has made of a row that only one copy has.
pub type Fate = ruled_out | illegible

// These go by a row's position in its copy. One that's open or was ruled right has none.
pub type Fates = Map<Size, Fate>

const unread_row: Row = [Entry.unread()]

pub fn is_used_in(rows: [Row]) -> Bool { rows.any(row => row.any(cell => cell.is_ditto)) }

// Both copies of a page, with what their dittos stand for.
pub data Resolved { first: Frozen<PageCopy>, second: Frozen<PageCopy>, fates: (Fates, Fates) }

pub fn Resolved.new(
  first: Frozen<PageCopy>,
  second: Frozen<PageCopy>,
  fates: (Fates, Fates) = (Fates(), Fates()),
) -> Resolved {
  claim result.is_from(first.rows, second.rows) and result.has_borrowed_nothing()

  Resolved { first: resolve(first, fates.0), second: resolve(second, fates.1), fates }
}

// The copies have these typed rows, and their dittos take their values from this page alone.
pub spec fn Resolved.is_from(self, first: [Row], second: [Row]) -> Bool {
  is_resolved(first, @fates.0, @first.rows)
    and is_resolved(second, @fates.1, @second.rows)
    and borrows_only_from(@first.rows, @first.rows, @second.rows)
    and borrows_only_from(@second.rows, @first.rows, @second.rows)
}

pub spec fn Resolved.has_borrowed_nothing(self) -> Bool {
  borrows_only_from(@first.rows, [], []) and borrows_only_from(@second.rows, [], [])
}

// Returns the copy with each ditto standing for the entry at the top of its run.
fn resolve(page: Frozen<PageCopy>, fates: Fates) -> Frozen<PageCopy> {
  claim is_resolved(page.rows, fates, result.rows)
  claim borrows_only_from(result.rows, [], [])

  if not is_used_in(page.rows) { return page }

  var rows = List<Row>(), nearest: Size? = none
  for at, row in page.rows {
    invariant rows.size == at
      and every done, cells in rows { is_row_resolved(page.rows, fates, done, cells) }
    invariant borrows_only_from(rows, [], [])
    invariant nearest == kept_above(fates, at)

    above = if nearest is some(kept) { as_ruled(rows[kept], fates.get(kept)) } else { none }
    rows.push(row_under(row, above else []))
    if fates.get(at) is not some(:ruled_out) { nearest = at }
  }

  Frozen.of(PageCopy { name: page.name, rows, is_finished: page.is_finished })
}

// `rows` has the entries that were typed, and each ditto stands for the top of its run.
spec fn is_resolved(typed: [Row], fates: Fates, rows: [Row]) -> Bool {
  rows.size == typed.size and every at, row in rows { is_row_resolved(typed, fates, at, row) }
}

spec fn is_row_resolved(typed: [Row], fates: Fates, at: Int, row: [Entry]) -> Bool {
  typed.get(at) is some(own) and row.size == own.size and every column, cell in row {
    if not own[column].is_ditto {
      cell == own[column]
    } else {
      cell.is_ditto
        and cell.text == own[column].text
        and is_top_of_run(typed, fates, at, column, cell.stands_for)
    }
  }
}

spec fn is_top_of_run(
  typed: [Row],
  fates: Fates,
  at: Int,
  column: Int,
  top: Frozen<Entry>?,
) -> Bool {
  decreases max(at, 0)

  if at > typed.size or column < 0 { return top is none }

  kept = kept_above(fates, at) else return top is none
  above = typed[kept]
  if fates.get(kept) is some(:illegible) or mark.ends_before(above, column) {
    return top is some(entry) and entry.kind is :unreadable
  }

  if column >= above.size or above[column].kind is :blank { return top is none }
  if above[column].is_ditto { return is_top_of_run(typed, fates, kept, column, top) }
  top is some(entry) and entry.value == above[column]
}

// The nearest row above this one that isn't ruled out.
spec fn kept_above(fates: Fates, at: Int) -> Size? {
  claim if result is some(kept) { kept < at and fates.get(kept) is not some(:ruled_out) }
  decreases max(at, 0)

  above = try Size.of(at - 1)
  if fates.get(above) is some(:ruled_out) { kept_above(fates, above) } else { above }
}

// Returns a row as the dittos below it read it.
fn as_ruled(row: [Entry], fate: Fate?) -> [Entry]? {
  match fate {
    none => row
    some(:illegible) => unread_row[..]
    some(:ruled_out) => none
  }
}

fn row_under(row: [Entry], above: [Entry]) -> Row {
  List.filled_by(row.size, column => if row[column].is_ditto {
    row[column].under(entry_in(above, column))
  } else {
    row[column]
  })
}

// A cell after a row's closing mark wasn't read, so it isn't a blank.
fn entry_in(row: [Entry], column: Size) -> Entry {
  if mark.ends_before(row, column) { Entry.unread() } else { row.get(column) else Entry.blank() }
}

// A skip mustn't spoil the rows below it. So a ditto whose run goes up to a row that its typist
// skipped borrows the other copy's entry in the nearest such row that isn't ruled out, unless that
// entry is a blank.
pub fn Resolved.borrow_from_skipped_rows(edit self, lines: [Line]) {
  spec ours = (old @first).rows
  spec theirs = (old @second).rows
  proved require @has_borrowed_nothing()
  claim identical(@fates, old @fates)
  claim has_only_borrowed(ours, @first.rows) and has_only_borrowed(theirs, @second.rows)
  claim borrows_only_from(@first.rows, ours, theirs)
    and borrows_only_from(@second.rows, ours, theirs)

  width = widest(@first.rows, @second.rows)
  var first_may_borrow = Row(), second_may_borrow = Row()
  for line in lines {
    invariant has_only_borrowed(ours, @first.rows) and has_only_borrowed(theirs, @second.rows)
    invariant borrows_only_from(@first.rows, ours, theirs)
      and borrows_only_from(@second.rows, ours, theirs)
    invariant every column, entry in first_may_borrow { is_on_page(entry, column, ours, theirs) }
    invariant every column, entry in second_may_borrow { is_on_page(entry, column, ours, theirs) }

    if line.position(:first) is some(at) { borrow(edit @first, at, edit first_may_borrow) }
    if line.position(:second) is some(at) { borrow(edit @second, at, edit second_may_borrow) }
    match line {
      :missing(:first, at) if as_ruled(@second.rows[at], @fates.1.get(at)) is some(skipped) =>
        first_may_borrow = to_borrow_from(skipped, width)
      :missing(:second, at) if as_ruled(@first.rows[at], @fates.0.get(at)) is some(skipped) =>
        second_may_borrow = to_borrow_from(skipped, width)
      else => {}
    }
  }
}

fn to_borrow_from(skipped: [Entry], width: Size) -> Row {
  List.filled_by(width, column => entry_in(skipped, column).meaning())
}

// Has one row's dittos borrow what they may. Any other entry ends its column's run.
fn borrow(edit page: Frozen<PageCopy>, at: Size, edit may_borrow: Row) {
  claim has_only_borrowed((old page).rows, page.rows)
  claim may_borrow.size == (old may_borrow).size
    and every column, left in may_borrow { left.kind is :blank or left == (old may_borrow)[column] }
  claim every line, row in page.rows {
    every column, cell in row {
      cell == (old page).rows[line][column]
        or (cell.borrowed is some(entry) and (old may_borrow).get(column) == entry.value)
    }
  }

  for column in 0..may_borrow.size {
    if not may_borrow[column].is_written_out() { continue }
    if page.rows[at].get(column) is some(cell) and cell.is_ditto {
      borrower = cell.borrowing(may_borrow[column])
      page.edit_value(edited => edited.rows[at][column] = borrower)
    } else {
      may_borrow[column] = Entry.blank()
    }
  }
}

// Nothing has changed but what the dittos have borrowed.
spec fn has_only_borrowed(before: [Row], after: [Row]) -> Bool {
  after.size == before.size and every at, row in after {
    row.size == before[at].size and every column, cell in row {
      was = before[at][column]
      cell == was
        or (was.is_ditto
          and cell.is_ditto
          and cell.text == was.text
          and cell.stands_for == was.stands_for)
    }
  }
}

spec fn borrows_only_from(rows: [Row], first: [Row], second: [Row]) -> Bool {
  every row in rows {
    every column, cell in row {
      if cell.borrowed is some(entry) { is_on_page(entry.value, column, first, second) }
    }
  }
}

// If it's a value, one of the two copies has it in this column, in full or as a ditto.
spec fn is_on_page(entry: Entry, column: Int, first: [Row], second: [Row]) -> Bool {
  entry.kind is not :value
    or entry.is_ditto
    or (any row in first {
      row.get(column) is some(cell) and cell.own_meaning() == entry
    })
    or any row in second {
      row.get(column) is some(cell) and cell.own_meaning() == entry
    }
}
