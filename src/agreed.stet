// Merges the two copies of a settled page and its rulings into one text.
import ./difference { Cell, Side, What }
import ./entry { Entry, are_confirmed, compare }
import ./mark
import ./page { Page }
import ./ruling { Ruling }
import ./shift { Shift }

const illegible_text = "[illegible]"

pub table Basis | title: Str {
  agreed        | "agreed"
  one_copy      | "one copy"
  settled       | "settled"
}

data Settled { what: What, ruling: Ruling }

// A line that's kept, with all its differences. A copy that lacks the row has no entries.
pub type AgreedLine { first: [Entry], second: [Entry], settled: List<Settled>, columns: Size }

// Returns the page's lines in order, without those that were ruled out.
pub fn lines(page: Page) -> List<AgreedLine> {
  require page.comparison.is_finished() and page.open_count() == 0

  // Each line is there once, in order, unless it was ruled out.
  spec numbers = kept_lines(page, page.comparison.lines.size)
  claim result.size == numbers.size
  claim every at, line in result { line.is_from(page, numbers[at]) }

  by_line = settled_by_line(page)
  var kept = List<AgreedLine>()
  for number, settled in by_line {
    invariant kept.size == kept_lines(page, number).size
    invariant every at, line in kept { line.is_from(page, kept_lines(page, number)[at]) }

    is_left_out = settled.any(one => one.rules_out_row())
    prove every at, found in page.comparison.differences {
      if found.line == number and page.rulings.get(at) is some(shown) and shown is some(ruling) {
        settled.has(Settled { what: found.what, ruling })
      }
    }

    prove is_left_out == is_ruled_out(page, number)
    if is_left_out { continue }
    kept.push(AgreedLine {
      first: page.comparison.entries_on(number, :first),
      second: page.comparison.entries_on(number, :second),
      settled,
      columns: page.columns.size,
    })
  }

  kept
}

// Lists the lines above `end`, but for each skipped row whose skipper was ruled right.
spec fn kept_lines(page: Page, end: Int) -> [Int] {
  range_list(0, end).filter(number => not is_ruled_out(page, number))
}

spec fn is_ruled_out(page: Page, number: Int) -> Bool {
  any at, found in page.comparison.differences {
    found.line == number
      and found.what is :omission(side)
      and page.rulings.get(at) is some(shown)
      and shown == :right(side)
  }
}

// The line has the header's columns, that line's two rows, and just its differences and their
// rulings.
spec fn AgreedLine.is_from(self, page: Page, number: Int) -> Bool {
  @columns == page.columns.size
    and page.comparison.has_on(number, :first, @first)
    and page.comparison.has_on(number, :second, @second)
    and every one: Settled {
      @settled.has(one) == is_shown(page, number, one, page.rulings.size)
    }
}

// The line has this difference and ruling, among the page's first `count`.
spec fn is_shown(page: Page, number: Int, one: Settled, count: Int) -> Bool {
  any at in 0..count {
    page.comparison.differences.get(at) is some(found)
      and found.line == number
      and found.what == one.what
      and page.rulings.get(at) is some(shown)
      and shown == one.ruling
  }
}

fn settled_by_line(page: Page) -> List<List<Settled>> {
  claim result.size == page.comparison.lines.size
  claim every number, settled in result {
    every one: Settled {
      settled.has(one) == is_shown(page, number, one, page.rulings.size)
    }
  }

  var by_line = List.filled(page.comparison.lines.size, List<Settled>())
  for at, shown in page.rulings {
    invariant every number, settled in by_line {
      every one: Settled { settled.has(one) == is_shown(page, number, one, at) }
    }

    found = page.difference(at)
    ruling = shown else panic("no difference is open")
    by_line[found.line].push(Settled { what: found.what, ruling })
  }

  by_line
}

fn Settled.rules_out_row(self) -> Bool { @what is :omission(side) and @ruling == :right(side) }

pub fn AgreedLine.basis(self) -> Basis {
  first = @settled.first() else return :agreed
  if first.what is :omission(_) { :one_copy } else { :settled }
}

// Returns what's written on each of a page's lines.
pub fn texts(kept: [AgreedLine]) -> List<List<Text>> {
  // A ditto follows only the line above it, and the page's first line has none.
  claim result.size == kept.size and every at, row in result {
    row == if at == 0 { kept[at].texts([]) } else { kept[at].texts(result[at - 1]) }
  }

  var rows = List<List<Text>>()
  for line in kept {
    rows.push(if rows.last() is some(above) { line.texts(above) } else { line.texts([]) })
  }

  rows
}

// Returns what's written in each of the header's columns, given what was on the line above.
fn AgreedLine.texts(self, above: [Text]) -> List<Text> {
  claim result.size == @columns

  // Nothing is made up, and no mark is written as a value.
  claim every column, text in result {
    text == "" or text == illegible_text or @vouches_for(column, above.get(column), text)
  }

  // Nor is a value lost that no difference is about.
  claim every column, text in result {
    if @first.get(column) is some(ours) and ours.kind is :value and not @is_disputed(column) {
      @both_typed(column, column, above.get(column), text)
        or (text == illegible_text and @dittos_a_mark(column, above))
    }
  }

  List.filled_by(@columns, column => written(@entry(column, above)))
}

fn written(cell: Entry) -> Text {
  match cell.kind {
    :value => cell.text
    :unreadable => illegible_text
    :blank => ""
  }
}

spec fn AgreedLine.is_disputed(self, column: Int) -> Bool {
  any one in @settled { one.what.covers(:first, column) }
}

spec fn AgreedLine.dittos_a_mark(self, column: Int, above: [Text]) -> Bool {
  @first.get(column)?.is_ditto == true
    and @second.get(column)?.is_ditto == true
    and above.get(column) is some(top)
    and Entry(top).kind is :unreadable
}

// Both volunteers typed this value, in this column or where a shift has it, or a ruling gives it.
// `above` is what's written in this column of the line above.
spec fn AgreedLine.vouches_for(self, column: Int, above: Text?, text: Str) -> Bool {
  @both_typed(column, column, above, text) or any one in @settled {
    match one.what {
      :cell(cell) => (cell.column == column or cell.column_in(:second) == column)
        and is_value(one.ruling.entry_for(cell).meaning(), text)
      :omission(_) => @has_chosen(one.ruling, column, above, text)
      :shift(span) => span.covers(column)
        and (@has_chosen(one.ruling, column, above, text)
          or @both_typed(column, column + span.offset, above, text)
          or @both_typed(column - span.offset, column, above, text))
    }
  }
}

// The entries match. One that's spelled out is never replaced.
spec fn AgreedLine.both_typed(
  self,
  first_column: Int,
  second_column: Int,
  above: Text?,
  text: Str,
) -> Bool {
  (some(ours), some(theirs)) =
    (@first.get(first_column), @second.get(second_column)) else return false
  if ours.is_ditto and theirs.is_ditto {
    return reads_as(ours, above, text) or reads_as(theirs, above, text)
  }

  are_confirmed(ours, theirs) and is_value(if ours.is_ditto { theirs } else { ours }, text)
}

spec fn AgreedLine.has_chosen(self, ruling: Ruling, column: Int, above: Text?, text: Str) -> Bool {
  :right(side) = ruling else return false
  row = if side is :first { @first } else { @second }
  row.get(column) is some(cell) and reads_as(cell, above, text)
}

// A ditto is the value that's written above it, if there's one.
spec fn reads_as(cell: Entry, above: Text?, text: Str) -> Bool {
  if cell.is_ditto and above is some(top) and Entry(top).is_written_out() {
    is_value(Entry(top), text)
  } else {
    is_value(cell, text)
  }
}

spec fn is_value(cell: Entry, text: Str) -> Bool { cell.kind is :value and cell.text == text }

// Returns whether the line has an entry beyond the header's last column.
pub fn AgreedLine.has_extra_column(self) -> Bool {
  // A shift can move a value further than either volunteer typed.
  var end = max(@first.size, @second.size)
  for one in @settled {
    if one.what is :shift(span) { end = max(end, span.end) }
  }

  for column in @columns..end {
    if @entry(column, []).kind is not :blank { return true }
  }

  false
}

fn AgreedLine.entry(self, column: Size, above: [Text]) -> Entry {
  claim if result.kind is :value { @vouches_for(column, above.get(column), result.text) }
  claim if @first.get(column) is some(ours) and ours.kind is :value and not @is_disputed(column) {
    if result.kind is :value {
      @both_typed(column, column, above.get(column), result.text)
    } else {
      result.kind is :unreadable and @dittos_a_mark(column, above)
    }
  }

  // A shift is listed before the values that it moved.
  about = @settled.first_where(one => one.what.covers(:first, column)) else {
    if @is_unread(column, column) { return @unknown(column) }
    return spelled_out(@matching(column, column), column, above)
  }

  match (about.what, about.ruling) {
    (:cell(cell), ruling) => ruled(cell, ruling)
    (:omission(_), :right(side)) if not mark.ends_before(@row(side), column) =>
      spelled_out(typed(@row(side), column), column, above)
    (:shift(span), :right(side)) => @shifted(span, side, column, above)
    else => @unknown(column)
  }
}

// A ditto that was chosen is what it stood for in the list of differences.
fn ruled(cell: Cell, ruling: Ruling) -> Entry { ruling.entry_for(cell).meaning() }

// Any other ditto follows what's agreed above it, and stays as it was typed if that's nothing.
fn spelled_out(cell: Entry, column: Size, above: [Text]) -> Entry {
  claim if result.kind is :value { reads_as(cell, above.get(column), result.text) }

  if cell.is_ditto and above.get(column) is some(text) {
    cell.under(Entry(text)).meaning()
  } else {
    cell
  }
}

// Returns the entry in one of a shift's columns, as the copy that was ruled right has them.
fn AgreedLine.shifted(self, span: Shift, side: Side, column: Size, above: [Text]) -> Entry {
  proved require span.covers(column)
    and @settled.has(Settled { what: :shift(span), ruling: :right(side) })
  claim if result.kind is :value { @vouches_for(column, above.get(column), result.text) }

  for one in @settled {
    if one.what is :cell(cell) and cell.column_in(side) == column { return ruled(cell, one.ruling) }
  }

  first_column = if side is :first { column } else { column - span.offset }
  second_column = first_column + span.offset
  if @is_unread(first_column, second_column) { return @unknown(column) }
  if span.covers(first_column) and span.moved_to(Size(first_column), @first, @second) is not none {
    return spelled_out(@matching(first_column, second_column), column, above)
  }

  // What's left was put in by that copy, or has stayed where it is in both.
  has_stayed = compare(typed(@first, column), typed(@second, column)) is :confirmed
  cell = if has_stayed { @matching(column, column) } else { typed(@row(side), column) }
  spelled_out(cell, column, above)
}

// Returns the entry for two cells that stand for each other and aren't a difference.
fn AgreedLine.matching(self, first_column: Int, second_column: Int) -> Entry {
  (ours, theirs) = (typed(@first, first_column), typed(@second, second_column))
  if compare(ours, theirs) is :different | :unreadable {
    panic("cells that don't match are a difference")
  }

  if ours.is_ditto and not theirs.is_ditto { theirs } else { ours }
}

fn AgreedLine.is_unread(self, first_column: Int, second_column: Int) -> Bool {
  mark.ends_before(@first, first_column) and mark.ends_before(@second, second_column)
}

// A cell that nobody could read is illegible, but only the header says that there is such a cell.
fn AgreedLine.unknown(self, column: Size) -> Entry {
  if column < @columns { Entry.unread() } else { Entry.blank() }
}

fn AgreedLine.row(self, side: Side) -> [Entry] {
  if side is :first { @first } else { @second }
}

fn typed(row: [Entry], column: Int) -> Entry { row.get(column) else Entry.blank() }
