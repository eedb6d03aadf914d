// Merges the two copies of a settled page and its rulings into one text.
import ./difference { Cell, Side, What }
import ./entry { Entry, compare }
import ./mark
import ./page { Page }
import ./ruling { Ruling }
import ./shift { Shift }

const illegible_text = "[illegible]"

pub table Basis | title: Str {
  agreed        | "agreed"
  one_copy      | "one copy"
  settled       | "settled"
}

data Settled { what: What, ruling: Ruling }

// A line that's kept, with all its differences. A copy that lacks the row has no entries.
pub type AgreedLine {
  first: [Entry],
  second: [Entry],
  settled: List<Settled>,
  columns: Size,
  // For each side, whether the other was ruled right about the last row that it skipped.
  may_borrow: [Bool; 2],
}

// Returns the page's lines in order, without those that were ruled out.
pub fn lines(page: Page) -> List<AgreedLine> {
  require page.comparison.is_finished() and page.open_count() == 0

  // Each line is there once, in order, unless it was ruled out.
  spec numbers = kept_lines(page, page.comparison.lines.size)
  claim result.size == numbers.size
  claim every at, line in result { line.is_from(page, numbers[at]) }

  by_line = settled_by_line(page)
  var kept = List<AgreedLine>(), may_borrow = [false; 2]
  for number, settled in by_line {
    invariant kept.size == kept_lines(page, number).size
    invariant every at, line in kept { line.is_from(page, kept_lines(page, number)[at]) }

    is_left_out = settled.any(one => one.rules_out_row())
    prove every at, found in page.comparison.differences {
      if found.line == number and page.rulings.get(at) is some(shown) and shown is some(ruling) {
        settled.has(Settled { what: found.what, ruling })
      }
    }

    prove is_left_out == is_ruled_out(page, number)
    if settled is [one] and one.what is :omission(side) {
      may_borrow[Int(side)] = one.ruling == :right(side.other())
    }

    if is_left_out { continue }
    kept.push(AgreedLine {
      first: page.comparison.entries_on(number, :first),
      second: page.comparison.entries_on(number, :second),
      settled,
      columns: page.columns.size,
      may_borrow,
    })
  }

  kept
}

// Lists the lines above `end`, but for each skipped row whose skipper was ruled right.
spec fn kept_lines(page: Page, end: Int) -> [Int] {
  range_list(0, end).filter(number => not is_ruled_out(page, number))
}

spec fn is_ruled_out(page: Page, number: Int) -> Bool {
  any at, found in page.comparison.differences {
    found.line == number
      and found.what is :omission(side)
      and page.rulings.get(at) is some(shown)
      and shown == :right(side)
  }
}

// The line has the header's columns, that line's two rows, and just its differences and their
// rulings.
spec fn AgreedLine.is_from(self, page: Page, number: Int) -> Bool {
  @columns == page.columns.size
    and page.comparison.has_on(number, :first, @first)
    and page.comparison.has_on(number, :second, @second)
    and every one: Settled {
      @settled.has(one) == is_shown(page, number, one, page.rulings.size)
    }
}

// The line has this difference and ruling, among the page's first `count`.
spec fn is_shown(page: Page, number: Int, one: Settled, count: Int) -> Bool {
  any at in 0..count {
    page.comparison.differences.get(at) is some(found)
      and found.line == number
      and found.what == one.what
      and page.rulings.get(at) is some(shown)
      and shown == one.ruling
  }
}

fn settled_by_line(page: Page) -> List<List<Settled>> {
  claim result.size == page.comparison.lines.size
  claim every number, settled in result {
    every one: Settled {
      settled.has(one) == is_shown(page, number, one, page.rulings.size)
    }
  }

  var by_line = List.filled(page.comparison.lines.size, List<Settled>())
  for at, shown in page.rulings {
    invariant every number, settled in by_line {
      every one: Settled { settled.has(one) == is_shown(page, number, one, at) }
    }

    found = page.difference(at)
    ruling = shown else panic("no difference is open")
    by_line[found.line].push(Settled { what: found.what, ruling })
  }

  by_line
}

fn Settled.rules_out_row(self) -> Bool { @what is :omission(side) and @ruling == :right(side) }

pub fn AgreedLine.basis(self) -> Basis {
  first = @settled.first() else return :agreed
  if first.what is :omission(_) { :one_copy } else { :settled }
}

// Returns what's written on each of a page's lines.
pub fn texts(kept: [AgreedLine]) -> List<List<Text>> {
  var rows = List<List<Text>>()
  for line in kept {
    rows.push(if rows.last() is some(above) { line.texts(above) } else { line.texts([]) })
  }

  rows
}

// Returns what's written in each of the header's columns, given what was on the line above.
fn AgreedLine.texts(self, above: [Text]) -> List<Text> {
  claim result.size == @columns

  // Nothing is made up, and no mark is written as a value.
  claim every column, text in result {
    text == "" or text == illegible_text or @vouches_for(column, text)
  }

  // Nor is a value lost that no difference is about.
  claim every column, text in result {
    if @first.get(column) is some(ours) and ours.kind is :value and not @is_disputed(column) {
      text == ours.text
    }
  }

  List.filled_by(@columns, column => written(@entry(column, above)))
}

fn written(cell: Entry) -> Text {
  match cell.kind {
    :value => cell.text
    :unreadable => illegible_text
    :blank => ""
  }
}

spec fn AgreedLine.is_disputed(self, column: Int) -> Bool {
  any one in @settled { one.what.covers(:first, column) }
}

// Both volunteers typed this value, in this column or where a shift has it, or a ruling gives it.
spec fn AgreedLine.vouches_for(self, column: Int, text: Str) -> Bool {
  @both_typed(column, column, text) or any one in @settled {
    match one.what {
      :cell(cell) => (cell.column == column or cell.column_in(:second) == column)
        and is_value(one.ruling.entry_for(cell), text)
      :omission(_) => @has_chosen(one.ruling, column, text)
      :shift(span) => span.covers(column)
        and (@has_chosen(one.ruling, column, text)
          or @both_typed(column - span.offset, column, text))
    }
  }
}

spec fn AgreedLine.both_typed(self, first_column: Int, second_column: Int, text: Str) -> Bool {
  @first.get(first_column) is some(ours)
    and @second.get(second_column) is some(theirs)
    and is_value(ours, text)
    and theirs.kind is :value
    and theirs.key == ours.key
}

spec fn AgreedLine.has_chosen(self, ruling: Ruling, column: Int, text: Str) -> Bool {
  :right(side) = ruling else return false
  row = if side is :first { @first } else { @second }
  row.get(column) is some(cell) and is_value(cell, text)
}

spec fn is_value(cell: Entry, text: Str) -> Bool { cell.kind is :value and cell.text == text }

// Returns whether the line has an entry beyond the header's last column.
pub fn AgreedLine.has_extra_column(self) -> Bool {
  // A shift can move a value further than either volunteer typed.
  var end = max(@first.size, @second.size)
  for one in @settled {
    if one.what is :shift(span) { end = max(end, span.end) }
  }

  for column in @columns..end {
    if @entry(column, []).kind is not :blank { return true }
  }

  false
}

fn AgreedLine.entry(self, column: Size, above: [Text]) -> Entry {
  claim if result.kind is :value { @vouches_for(column, result.text) }
  claim if @first.get(column) is some(ours) and ours.kind is :value and not @is_disputed(column) {
    result == ours
  }

  // A shift is listed before the values that it moved.
  about = @settled.first_where(one => one.what.covers(:first, column)) else {
    if @is_unread(column, column) { return @unknown(column) }
    return spelled_out(@matching(column, column), column, above)
  }

  match (about.what, about.ruling) {
    (:cell(cell), ruling) => ruled(cell, ruling, column, above)
    (:omission(_), :right(side)) if not mark.ends_before(@row(side), column) =>
      spelled_out(typed(@row(side), column), column, above)
    (:shift(span), :right(side)) => @shifted(span, side, column, above)
    else => @unknown(column)
  }
}

// A ditto that was chosen is what it stood for in the list of differences.
fn ruled(cell: Cell, ruling: Ruling, column: Size, above: [Text]) -> Entry {
  given = ruling.entry_for(cell)
  if ruling is :right(_) { given.meaning() } else { spelled_out(given, column, above) }
}

// Any other ditto follows what's agreed above it, and stays as it was typed if that's nothing.
fn spelled_out(cell: Entry, column: Size, above: [Text]) -> Entry {
  if cell.is_ditto and above.get(column) is some(text) {
    cell.under(Entry(text)).meaning()
  } else {
    cell
  }
}

// Returns the entry in one of a shift's columns, as the copy that was ruled right has them.
fn AgreedLine.shifted(self, span: Shift, side: Side, column: Size, above: [Text]) -> Entry {
  for one in @settled {
    if one.what is :cell(cell) and cell.column_in(side) == column {
      return ruled(cell, one.ruling, column, above)
    }
  }

  first_column = if side is :first { column } else { column - span.offset }
  second_column = first_column + span.offset
  if @is_unread(first_column, second_column) { return @unknown(column) }
  if span.covers(first_column) and span.moved_to(Size(first_column), @first, @second) is not none {
    return spelled_out(@matching(first_column, second_column), column, above)
  }

  // What's left was put in by that copy, or has stayed where it is in both.
  has_stayed = compare(typed(@first, column), typed(@second, column)) is :confirmed
  cell = if has_stayed { @matching(column, column) } else { typed(@row(side), column) }
  spelled_out(cell, column, above)
}

// Returns the entry for two cells that stand for each other and aren't a difference.
fn AgreedLine.matching(self, first_column: Int, second_column: Int) -> Entry {
  (ours, theirs) = (typed(@first, first_column), typed(@second, second_column))
  if compare(ours, theirs) is :different | :unreadable {
    panic("cells that don't match are a difference")
  }

  // Only one volunteer typed a borrowed value, so it takes a ruling for the row that it came from.
  if ours.is_borrowed and not @may_borrow[Int(Side.first)] { return ours }
  if theirs.is_borrowed and not @may_borrow[Int(Side.second)] { return theirs }

  if ours.is_ditto and not theirs.is_ditto { theirs } else { ours }
}

fn AgreedLine.is_unread(self, first_column: Int, second_column: Int) -> Bool {
  mark.ends_before(@first, first_column) and mark.ends_before(@second, second_column)
}

// A cell that nobody could read is illegible, but only the header says that there is such a cell.
fn AgreedLine.unknown(self, column: Size) -> Entry {
  if column < @columns { Entry("?") } else { Entry.blank() }
}

fn AgreedLine.row(self, side: Side) -> [Entry] {
  if side is :first { @first } else { @second }
}

fn typed(row: [Entry], column: Int) -> Entry { row.get(column) else Entry.blank() }
