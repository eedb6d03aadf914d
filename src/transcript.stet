// Reads a volunteer's file, which may be half written.
import csv
import ./entry { Entry, Row, ditto_mark }

const end_mark = "[end]"

// One volunteer's copy of one page. Its rows may have more or fewer entries than the header.
pub data PageCopy { name: Text, rows: List<Row> = [], is_finished: Bool = true }

pub data Transcript {
  columns: List<Text> = [],
  // These go by the key of the page's name, so that P-1 and p-1 are one page.
  pages: Map<Text, Frozen<PageCopy>> = Map(),
  has_partial_line: Bool = false,
}

pub table Invalid | message: Str {
  not_utf8        | "it isn't UTF-8 text"
  bad_header      | "its first line has to be \"page\" and then the names of the columns"
  no_page         | "its first row doesn't name a page"
}

// A last line with no line break may be half a row, so it's left for the next time.
pub fn parse(bytes: [u8]) -> Transcript {
  complete = if bytes.find_last('\n') is some(at) { at + 1 } else { 0 }
  text = bytes[..complete].utf8() else fail Invalid.not_utf8
  has_partial_line = not bytes[complete..].trim().is_empty()

  lines = text.trim_prefix("\u{feff}").lines().filter(line => not line.is_blank())
  header = lines.first() else return Transcript { has_partial_line }
  separator = csv.guess_separator(header)
  names = entries(header, separator).map(name => name.key)
  if names is not ["page", _, ..] { fail Invalid.bad_header }

  Transcript {
    columns: copy names[1..],
    pages: read_pages(lines[1..], separator),
    has_partial_line,
  }
}

fn read_pages(lines: [Str], separator: csv.Separator) -> Map<Text, Frozen<PageCopy>> {
  var pages = Map<Text, PageCopy>(), current = Entry(""), progress = Progress {}
  for line in lines {
    var row = entries(line, separator)
    if row.is_empty() { continue }

    is_end = row.size <= 2 and row[row.size - 1].key == end_mark
    name = row.remove(0)
    if name.kind is not :blank and name.key != ditto_mark and name.key != end_mark {
      current = name
    }

    if current.kind is :blank { fail Invalid.no_page }

    edit page = pages.get_or_insert(current.key, PageCopy { name: current.text })
    if is_end {
      progress.finish_up_to(current.key)
    } else if not row.is_empty() {
      progress.type_on(current.key)
      page.rows.push(row)
    }
  }

  var copies = Map<Text, Frozen<PageCopy>>()
  for key, page in take pages {
    copies[key] = Frozen.of(PageCopy { ..page, is_finished: progress.has_finished(key) })
  }

  copies
}

// How far a volunteer has got. `order` numbers the pages as they were begun, and `in_hand` has the
// unfinished ones, latest first. There are several of those only if the volunteer has gone back.
data Progress { order: Map<Text, Size> = Map(), in_hand: List<Size> = [] }

fn Progress.finish_up_to(edit self, page: Str) {
  if not @order.has(page) { @order[page] = @order.size }
  while @in_hand.last() is some(number) and number <= @order[page] { _ = @in_hand.pop() }
}

fn Progress.type_on(edit self, page: Str) {
  @finish_up_to(page)
  @in_hand.push(@order[page])
}

fn Progress.has_finished(self, page: Str) -> Bool {
  @order.get(page) is some(number) and not @in_hand.has(number)
}

// Returns a line's entries, without the blank ones at its end.
fn entries(line: Str, separator: csv.Separator) -> Row {
  var row = cells(line, separator).map(cell => Entry(cell))
  while row.last()?.kind == :blank { _ = row.pop() }
  row
}

// Each line is read by itself, so that a stray quote can't swallow the rows below it. So is each
// cell, so that a ditto mark or a stray quote is just text, and the other cells can still be
// quoted.
fn cells(line: Str, separator: csv.Separator) -> List<Text> {
  pieces = line.split(separator).list()
  var found = List<Text>(), at: Size = 0
  while at < pieces.size {
    (cell, used) = quoted_cell(pieces[at..], separator) else (Text(pieces[at]), 1)
    found.push(cell)
    at += used
  }

  found
}

// If the pieces begin with a quoted cell, returns its text and how many of them it takes up.
fn quoted_cell(pieces: [Str], separator: csv.Separator) -> (Text, Size)? {
  opening = pieces[0].trim()
  if opening == ditto_mark or not opening.starts_with("\"") { return none }

  is_left_open = has_odd_quote(pieces[0])
  last = if is_left_open {
    1 + try pieces[1..].find_where(piece => has_odd_quote(piece))
  } else {
    0
  }

  quoted = pieces[..last + 1].join("{Char(separator)}")
  rows = csv.rows(quoted.trim(), separator) catch csv.ParseError(_) { return none }
  if rows is [[cell]] { (cell, last + 1) } else { none }
}

fn has_odd_quote(piece: Str) -> Bool { piece.count("\"") % 2 == 1 }
