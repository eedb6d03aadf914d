// Merges the two copies of a settled page and its rulings into one text.
import ./difference { Side, What }
import ./entry { Entry, compare }
import ./mark
import ./page { Page }
import ./ruling { Ruling }
import ./shift { Shift }

const illegible_text = "[illegible]"

pub table Basis | title: Str {
  agreed        | "agreed"
  one_copy      | "one copy"
  settled       | "settled"
}

data Settled { what: What, ruling: Ruling }

// A line that's kept, with all its differences. A copy that lacks the row has no entries.
pub type AgreedLine { first: [Entry], second: [Entry], settled: List<Settled>, columns: Size }

// Returns the page's lines in order, without those that were ruled out.
pub fn lines(page: Page) -> List<AgreedLine> {
  require page.comparison.is_finished() and page.open_count() == 0

  var by_line = List.filled(page.comparison.lines.size, List<Settled>())
  for at, found in page.comparison.differences {
    ruling = page.rulings[at] else panic("no difference is open")
    by_line[found.line].push(Settled { what: found.what, ruling })
  }

  var kept = List<AgreedLine>()
  for line, settled in take by_line {
    if settled.any(one => one.rules_out_row()) { continue }
    kept.push(AgreedLine {
      first: page.comparison.entries_on(line, :first),
      second: page.comparison.entries_on(line, :second),
      settled,
      columns: page.columns.size,
    })
  }

  kept
}

fn Settled.rules_out_row(self) -> Bool { @what is :omission(side) and @ruling == :right(side) }

pub fn AgreedLine.basis(self) -> Basis {
  first = @settled.first() else return :agreed
  if first.what is :omission(_) { :one_copy } else { :settled }
}

// Returns what's written in each of the header's columns.
pub fn AgreedLine.texts(self) -> List<Text> {
  List.filled_by(@columns, column => written(@entry(column)))
}

fn written(cell: Entry) -> Text {
  if cell.kind is :unreadable { illegible_text } else { cell.text }
}

// Returns whether the line has an entry beyond the header's last column.
pub fn AgreedLine.has_extra_column(self) -> Bool {
  // A shift can move a value further than either volunteer typed.
  var end = max(@first.size, @second.size)
  for one in @settled {
    if one.what is :shift(span) { end = max(end, span.end) }
  }

  for column in @columns..end {
    if @entry(column).kind is not :blank { return true }
  }

  false
}

fn AgreedLine.entry(self, column: Size) -> Entry {
  // A shift is listed before the values that it moved.
  about = @settled.first_where(one => one.what.covers(:first, column)) else {
    return if @is_unread(column, column) { @unknown(column) } else { @matching(column, column) }
  }

  match (about.what, about.ruling) {
    (:cell(cell), ruling) => ruling.entry_for(cell)
    (:omission(_), :right(side)) if not mark.ends_before(@row(side), column) =>
      typed(@row(side), column)
    (:shift(span), :right(side)) => @shifted(span, side, column)
    else => @unknown(column)
  }
}

// Returns the entry in one of a shift's columns, as the copy that was ruled right has them.
fn AgreedLine.shifted(self, span: Shift, side: Side, column: Size) -> Entry {
  for one in @settled {
    if one.what is :cell(cell) and cell.column_in(side) == column {
      return one.ruling.entry_for(cell)
    }
  }

  first_column = if side is :first { column } else { column - span.offset }
  second_column = first_column + span.offset
  if @is_unread(first_column, second_column) { return @unknown(column) }
  if span.covers(first_column) and span.moved_to(Size(first_column), @first, @second) is not none {
    return @matching(first_column, second_column)
  }

  // What's left was put in by that copy, or has stayed where it is in both.
  (own, in_first) = (typed(@row(side), column), typed(@first, column))
  if compare(own, in_first) is :confirmed { in_first } else { own }
}

// Returns the entry for two cells that stand for each other and aren't a difference.
fn AgreedLine.matching(self, first_column: Int, second_column: Int) -> Entry {
  ours = typed(@first, first_column)
  if compare(ours, typed(@second, second_column)) is :different | :unreadable {
    panic("cells that don't match are a difference")
  }

  ours
}

fn AgreedLine.is_unread(self, first_column: Int, second_column: Int) -> Bool {
  mark.ends_before(@first, first_column) and mark.ends_before(@second, second_column)
}

// A cell that nobody could read is illegible, but only the header says that there is such a cell.
fn AgreedLine.unknown(self, column: Size) -> Entry {
  if column < @columns { Entry(illegible_text) } else { Entry.blank() }
}

fn AgreedLine.row(self, side: Side) -> [Entry] {
  if side is :first { @first } else { @second }
}

fn typed(row: [Entry], column: Int) -> Entry { row.get(column) else Entry.blank() }
