import ./fixtures { halls, halls_with, household, row }
import ./ruling { Ruling, is_charged }

fn typed(lines: [Text], is_finished: Bool = true) -> Frozen<PageCopy> {
  Frozen.of(PageCopy { name: "p1", rows: lines.map(line => row(line)), is_finished })
}

fn Comparison.found(self) -> List<What> { @differences.map(difference => difference.what) }

test "one skipped row is one omission, and the other rows are confirmed" {
  var short = household
  skipped = row(short.remove(each(0..household.size)))
  page = Comparison(typed(household), typed(short))
  expect page.found() == [:omission(:second)]
  expect page.tally() == Tally { confirmed: 41 - skipped.count(cell => cell.kind is :value) }
  expect Comparison(typed(short), typed(household)).found() == [:omission(:first)]
}

type Word = Int where 0 <= it <= 3
const words: List<Text> = ["Ann", "Anne", "", "?"]

fn spelled(rows: [(Word, Word, Word)]) -> List<Text> {
  rows.map(((a, b, c)) => "{words[a]},{words[b]},{words[c]}")
}

test "every row of each copy is on one line, in order" (
  first: List<(Word, Word, Word)>,
  second: List<(Word, Word, Word)>,
  finished: (Bool, Bool),
) {
  page = Comparison(typed(spelled(first), finished.0), typed(spelled(second), finished.1))
  expect page.lines.filter_map(line => line.position(:first))
    == List.filled_by(first.size, at => at)
  expect page.lines.filter_map(line => line.position(:second))
    == List.filled_by(second.size, at => at)
  expect Set.of(page.differences.map(found => found.subject)).size == page.differences.size
}

test "rows that a volunteer hasn't reached aren't omissions" {
  count = each(0..=household.size)
  partial = typed(household[..count], is_finished: false)
  expect Comparison(typed(household, each(true, false)), partial).differences.is_empty()
  expect Comparison(partial, typed(household)).differences.is_empty()
  expect Comparison(typed(household), typed(household[..count])).differences.size == 7 - count
}

test "two unreadable entries need a third reading" {
  page = Comparison(typed(["Turner,?,12"]), typed(["Turner,?,12"]))
  expect page.found() is [:cell(Cell { column: 1, .. })]
  expect page.tallies[1] == Tally { unreadable: 1 }
}

test "a shifted row is one difference, and doesn't count against its columns" {
  page = Comparison(typed(["Hall,Ann,Wife,34,Kent"]), typed(["Hull,Ann,,Wife,34,Kent"]))
  expect page.found()
    is [:cell(Cell { column: 0, .. }), :shift(shift.Shift { start: 2, end: 6, offset: 1 })]
  expect page.tally() == Tally { confirmed: 1, different: 1 }
}

test "a difference keeps its subject when a row above it is put back" {
  last: List<Text> = ["Bunce,Louisa,Wife,67,Laundress,Essex"]
  before = Comparison(typed(household), typed(household[1..6] + last))
  after = Comparison(typed(household), typed(household[..6] + last))
  expect after.differences.map(found => found.subject) == [before.differences[1].subject]
}

type Column = Int where 0 <= it <= 6

// How a volunteer types a line: all of it, up to one mark, or with a mark in each cell from there.
type Effort = whole | one_mark(Column) | marks(Column)
data DrawnLine { blanks: List<Column>, first: Effort, second: Effort }

fn Effort.cells(self, original: [Text]) -> List<Text> {
  List.filled_by(7, column => match self {
    :one_mark(at) if column > at => Text("")
    :one_mark(at) | :marks(at) if column >= at => Text("?")
    else => original[column]
  })
}

fn Effort.has_given_up(self, column: Int) -> Bool {
  self is :one_mark(at) | :marks(at) and column >= at
}

test "marks make hard handwriting of just the cells that weren't read, and charge nobody" (
  drawn: [DrawnLine; 6],
) {
  var first = List<Text>(), second = List<Text>(), confirmed = 0, unread = List<(Int, Int)>()
  for at, line in drawn {
    var original = halls[at].split(',').map(cell => Text(cell))

    // The names stay, or two lines could be the same.
    for column in line.blanks.filter(column => column != 1) { original[column] = "" }
    (ours, theirs) = (line.first.cells(original), line.second.cells(original))
    first.push(ours.join(","))
    second.push(theirs.join(","))
    for column in 0..7 {
      if ours[column] == "" and theirs[column] == "" { continue }
      if line.first.has_given_up(column) or line.second.has_given_up(column) {
        unread.push((at, column))
      } else {
        confirmed += 1
      }
    }
  }

  page = Comparison(typed(first), typed(second))
  expect page.lines == List.filled_by(6, at => Line.paired(at, at))
  expect page.tally() == Tally { confirmed, unreadable: unread.size }
  expect page.differences.map(found => (Int(found.line), Int(found.subject.column))) == unread
  for found in page.differences {
    for (side, effort) in [
      (Side.first, drawn[found.line].first),
      (Side.second, drawn[found.line].second),
    ] {
      if not effort.has_given_up(found.subject.column) { continue }
      for verdict in [Ruling.right(side.other()), :reading("Smith"), :reading("")] {
        expect not is_charged(side, found.what, verdict)
      }
    }
  }
}

test "a covered cell isn't the blank that a value has moved into" {
  page = Comparison(typed([",Mary,Hall"]), typed(["Hall,?"]))
  expect page.tally() == Tally { unreadable: 2, different: 1 }
}

test "a marked line is paired when it's the last that the partner has reached" {
  page = Comparison(typed(halls[..3], is_finished: false), typed(halls_with([("Ann", "?")])))
  expect page.lines[2] == :paired(2, 2)
}

test "a marked line is paired when the partner skips the sister beside it" {
  (marked, skipped, row_at) = each(("Ann", "Jane", 3), ("Jane", "Ann", 2))
  page = Comparison(typed(halls_with([(skipped, "")])), typed(halls_with([(marked, "?")])))
  expect page.lines.filter(line => line is not :paired(_, _)) == [:missing(:first, row_at)]
}
