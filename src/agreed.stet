// Merges the two copies of a settled page and its rulings into one text.
import ./difference { What }
import ./entry { Entry, compare }
import ./mark
import ./page { Page }
import ./ruling { Ruling }

const illegible_text = "[illegible]"

pub table Basis | title: Str {
  agreed        | "agreed"
  one_copy      | "one copy"
  settled       | "settled"
}

data Settled { what: What, ruling: Ruling }

// A line that's kept, with all its differences. A copy that lacks the row has no entries.
pub type AgreedLine { first: [Entry], second: [Entry], settled: List<Settled>, columns: Size }

// Returns the page's lines in order, without those that were ruled out.
pub fn lines(page: Page) -> List<AgreedLine> {
  require page.comparison.is_finished() and page.open_count() == 0

  var by_line = List.filled(page.comparison.lines.size, List<Settled>())
  for at, found in page.comparison.differences {
    ruling = page.rulings[at] else panic("no difference is open")
    by_line[found.line].push(Settled { what: found.what, ruling })
  }

  var kept = List<AgreedLine>()
  for line, settled in take by_line {
    if settled.any(one => one.rules_out_row()) { continue }
    kept.push(AgreedLine {
      first: page.comparison.entries_on(line, :first),
      second: page.comparison.entries_on(line, :second),
      settled,
      columns: page.columns.size,
    })
  }

  kept
}

fn Settled.rules_out_row(self) -> Bool { @what is :omission(side) and @ruling == :right(side) }

pub fn AgreedLine.basis(self) -> Basis {
  first = @settled.first() else return :agreed
  if first.what is :omission(_) { :one_copy } else { :settled }
}

// Returns what's written in each of the header's columns.
pub fn AgreedLine.texts(self) -> List<Text> {
  List.filled_by(@columns, column => written(@entry(column)))
}

fn written(cell: Entry) -> Text {
  if cell.kind is :unreadable { illegible_text } else { cell.text }
}

fn AgreedLine.entry(self, column: Size) -> Entry {
  about = @settled.first_where(one => one.what.covers(:first, column))
    else return @undisputed(column, column)
  match (about.what, about.ruling) {
    (:cell(cell), ruling) => ruling.entry_for(cell)
    (:omission(_), :right(side)) =>
      only_entry(if side is :first { @first } else { @second }, column)
    else => if column < @columns { Entry(illegible_text) } else { Entry.blank() }
  }
}

// Returns the entry for two cells that were compared and aren't a difference.
fn AgreedLine.undisputed(self, first_column: Int, second_column: Int) -> Entry {
  if mark.ends_before(@first, first_column) and mark.ends_before(@second, second_column) {
    return Entry(illegible_text)
  }

  ours = typed(@first, first_column)
  if compare(ours, typed(@second, second_column)) is :different | :unreadable {
    panic("cells that don't match are a difference")
  }

  ours
}

fn only_entry(row: [Entry], column: Size) -> Entry {
  if mark.ends_before(row, column) { Entry(illegible_text) } else { typed(row, column) }
}

fn typed(row: [Entry], column: Int) -> Entry { row.get(column) else Entry.blank() }
