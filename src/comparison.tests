import ./fixtures { halls, halls_with, household, page_copy, row }
import ./mistakes { Mistake }
import ./ruling { Ruling, is_charged }
import ./shift { Shift }

fn Comparison.found(self) -> List<What> { @differences.map(difference => difference.what) }

test "one skipped row is one omission, and the other rows are confirmed" {
  var short = household
  skipped = row(short.remove(each(0..household.size)))
  page = Comparison(page_copy(household), page_copy(short))
  expect page.found() == [:omission(:second)]
  expect page.tally() == Tally { confirmed: 41 - skipped.count(cell => cell.kind is :value) }
  expect Comparison(page_copy(short), page_copy(household)).found() == [:omission(:first)]
}

type Word = Int where 0 <= it <= 3
const words: List<Text> = ["Ann", "Anne", "", "?"]

fn spelled(rows: [(Word, Word, Word)]) -> List<Text> {
  rows.map(((a, b, c)) => "{words[a]},{words[b]},{words[c]}")
}

test "every row of each copy is on one line, in order" (
  first: List<(Word, Word, Word)>,
  second: List<(Word, Word, Word)>,
  finished: (Bool, Bool),
) {
  page = Comparison(page_copy(spelled(first), finished.0), page_copy(spelled(second), finished.1))
  expect page.lines.filter_map(line => line.position(:first))
    == List.filled_by(first.size, at => at)
  expect page.lines.filter_map(line => line.position(:second))
    == List.filled_by(second.size, at => at)
  expect Set.of(page.differences.map(found => found.spot.subject)).size == page.differences.size
}

test "finishing a page that both have typed to its last row changes no difference" (
  first: List<(Word, Word, Word)>,
  second: List<(Word, Word, Word)>,
  shared: List<(Word, Word, Word)>,
  is_first_finished: Bool,
) {
  (ours, theirs) = (spelled(first + shared) + halls, spelled(second + shared) + halls)
  growing = Comparison(page_copy(ours, is_first_finished), page_copy(theirs, is_finished: false))
  if growing.lines.last() is some(:paired(_, _)) {
    expect Comparison(page_copy(ours), page_copy(theirs)).differences == growing.differences
  }
}

test "rows that a volunteer hasn't reached aren't omissions" {
  count = each(0..=household.size)
  partial = page_copy(household[..count], is_finished: false)
  expect Comparison(page_copy(household, each(true, false)), partial).differences.is_empty()
  expect Comparison(partial, page_copy(household)).differences.is_empty()
  expect Comparison(page_copy(household), page_copy(household[..count])).differences.size
    == 7 - count
}

test "two unreadable entries need a third reading" {
  page = Comparison(page_copy(["Turner,?,12"]), page_copy(["Turner,?,12"]))
  expect page.found() is [:cell(Cell { column: 1, .. })]
  expect page.tallies[1] == Tally { unreadable: 1 }
}

test "a shifted row is one difference, and doesn't count against its columns" {
  page = Comparison(page_copy(["Hall,Ann,Wife,34,Kent"]), page_copy(["Hull,Ann,,Wife,34,Kent"]))
  expect page.found()
    is [:cell(Cell { column: 0, .. }), :shift(Shift { start: 2, end: 6, offset: 1, widened_by: 0 })]
  expect page.tally() == Tally { confirmed: 1, different: 1 }
}

test "extra separators make one shift, however often the values that they move repeat" (
  repeats: [Word; 5],
) {
  var cells: List<Text> = ["Hall", "Ann"]
  for at, value in ["Wife", "34", "", "Ohio", "No"] {
    cells += List.filled(repeats[at], Text(value))
  }

  column = each(1..cells.size)
  if cells[column] == "" { return }
  moved = cells[..column] + List.filled(each(1, 2), Text("")) + cells[column..]
  (first, second) = each((cells, moved), (moved, cells))
  expect Comparison(page_copy([first.join(",")]), page_copy([second.join(",")])).found()
      is [:shift(span)]
    and span.start == column
}

const long_row = "Hall,Ann,Daur,F,19,Scholar,Kent,Deaf,Oak Lane,Rented,Welsh"

type CellMistake = Mistake
  where it is :extra_letter | :other_value | :forgotten | :marked | :both_marked_differently

// Returns both copies of the long row, with these mistakes in it. A column has only its last.
fn misread(planted: [(Size, Side, CellMistake)]) -> [List<Text>; 2] {
  original = long_row.split(',').map(cell => Text(cell))
  var rows = [original, original]
  for (column, side, mistake) in planted {
    for edit cells in rows { cells[column] = original[column] }
    mistake.plant(edit rows, side, column)
  }

  rows
}

fn compare_one_row(rows: [List<Text>; 2]) -> Comparison {
  Comparison(page_copy([rows[0].join(",")]), page_copy([rows[1].join(",")]))
}

// The two entries of each difference, or none for one that isn't about a cell.
fn Comparison.entries(self) -> List<(Text, Text)?> {
  @found().map(what => if what is :cell(cell) { (cell.first.text, cell.second.text) } else { none })
}

type MiddleColumn = Int where 5 <= it <= 9

test "shifting a row adds one difference, and leaves the others as they were" (
  planted: [(MiddleColumn, Side, CellMistake); 3],
  shifter: Side,
) {
  var rows = misread(planted.map(((column, side, mistake)) => (Size(column), side, mistake)))
  level = compare_one_row(rows)

  // From the third column, one or two blanks or values are put in, or values are left out.
  (put_in, left_out) = each(("", 0), (",", 0), ("Mrs", 0), ("Mrs,", 0), (none, 1), (none, 2))
  edit moved = rows[Int(shifter)]
  moved.remove_range(2, 2 + left_out)
  if put_in is some(cells) { moved.insert(2, cells) }

  page = compare_one_row(rows)
  expect page.found() is [:shift(_), ..] and page.entries()[1..] == level.entries()
  expect page.tally() == Tally { confirmed: 2 }
  expect Set.of(page.differences.map(found => found.spot.subject)).size == page.differences.size
}

type MovedColumn = Int where 2 <= it <= 10

test "a shift has its own misreadings and marks right up to its ends" (
  planted: [(MovedColumn, Side, CellMistake); 3],
  gives_up: [Bool; 2],
  shifter: Side,
) {
  (blanks, left_out) = each((1, 0), (2, 0), (0, 1), (0, 2))

  // The files can't show which value was left out if its neighbor is misread. Nor can they tell a
  // forgotten value from the end of the shift, unless some value matches on each side of it.
  last = if gives_up.has(true) { 8 } else { 10 }
  matching = List
    .filled_by(last + 1, column => column)
    .filter(column => column >= 2 + left_out and planted.all(made => made.0 != column))
  shown = planted.filter(
    ((column, _, mistake)) => (left_out == 0 or column > 2 + left_out)
      and (mistake is not :forgotten or matching[0] < column < matching[matching.size - 1])
  )
  var rows = misread(shown.map(((column, side, mistake)) => (Size(column), side, mistake)))
  for side in 0..2 {
    if gives_up[side] { rows[side] = rows[side][..9] + [Text("?")] }
  }

  level = compare_one_row(rows)
  edit moved = rows[Int(shifter)]
  moved = moved[..2] + List.filled(blanks, Text("")) + moved[2 + left_out..]
  page = compare_one_row(rows)
  expect page.found() is [:shift(Shift { start: 2, .. }), ..]
  expect page.entries()[1..] == level.entries() and page.tally() == Tally { confirmed: 2 }
}

test "a shift carries on past a blank or a mark to a value that's misread or covered" {
  (ours, theirs, expected) = each(
    ("38,,Kent", "38,,Keut", [("Kent", "Keut")]),
    ("?,Cook,Kent", "?,?", [("?", "?"), ("Cook", "?"), ("Kent", "(?)")]),
    ("38,?,Kent", "83,?", [("38", "83"), ("?", "?"), ("Kent", "(?)")]),
    ("?", "38,,Kent", [("?", "38"), ("(?)", "Kent")]),
    ("38,?", "38,,Kent", [("?", ""), ("(?)", "Kent")]),
  )
  page =
    Comparison(page_copy(["Hall,Mary,Wife,F,{ours}"]), page_copy(["Hall,Mary,,Wife,F,{theirs}"]))
  expect page.entries()[1..] == expected.map(((a, b)) => some((Text(a), Text(b))))
}

test "a shift doesn't take in the differences beside it that fit as well where they are" {
  (ours, theirs, expected) = each(
    ("Hall,Ann,Daur,F,9,Kent", "Hall,Amy,F,9,Kent", [some(("Ann", "Amy")), none]),
    ("Hall,?,Daur,F,9,Kent", "Hall,?,F,9,Kent", [some(("?", "?")), none]),
    ("Ann,Daur,F,9,,Kent", "Ann,,Daur,F,9,Devon", [none, some(("Kent", "Devon"))]),
    (
      "Ann,F,9,,Oak,Welsh",
      "Ann,Daur,F,9,Deaf,?",
      [none, some(("Oak", "Deaf")), some(("Welsh", "?"))],
    ),
    ("Ann,Daur,F,9,Scholar,?", "Ann,,Daur,F,9,Kent", [none, some(("?", "Kent"))]),
  )
  expect Comparison(page_copy([ours]), page_copy([theirs])).entries()
    == expected.map(pair => pair.map(((a, b)) => (Text(a), Text(b))))
}

test "values that stay in place between two shifts aren't differences" {
  (level, shifted) = ("Hall,Ann,Daur,,Kent,Deaf,Oak,Welsh,", "Hall,,Ann,Daur,Kent,Deaf,,Oak,Welsh")
  (first, second) = each((level, shifted), (shifted, level))
  expect Comparison(page_copy([first]), page_copy([second])).found() is [:shift(_), :shift(_)]
}

test "dittos that stay in place divide two shifts, but not those that could have moved" {
  above = "Ann,,9,Scholar,Kent,Hythe,Deaf"
  (ours, theirs) = (each("Scholar,Kent", `",do`), each("Scholar,Kent", `",do`))
  expect Comparison(
    page_copy([above, "Tom,7,,{ours},Deal,Lame"]),
    page_copy([above, "Tom,,7,{theirs},,Deal,Lame"]),
  ).found() is [:shift(_), :shift(_)]

  expect Comparison(
    page_copy([above, `Sue,,7,",",Deal,Lame`]),
    page_copy([above, `,Sue,,7,",",Deal,Lame`]),
  ).found() is [:shift(_)]
}

test "a moved value that's misread as its neighbor, or left blank beside it, is a difference" {
  (middle, wrong) = each(("Ohio,Iowa,Ohio", "Ohio"), ("Ohio,Ohio,Iowa", ""))
  (before, after) = (middle.split(',').list(), "Deaf,Oak,Welsh")
  page = Comparison(
    page_copy(["Hall,Ann,Daur,{middle},{after}"]),
    page_copy(["Hall,,Ann,Daur,{before[0]},{wrong},{before[2]},{after}"]),
  )
  expect page.entries() == [none, (before[1], wrong)]
}

test "a difference keeps its subject when a row above it is put back" {
  last: List<Text> = ["Bunce,Louisa,Wife,67,Laundress,Essex"]
  before = Comparison(page_copy(household), page_copy(household[1..6] + last))
  after = Comparison(page_copy(household), page_copy(household[..6] + last))
  expect after.differences.map(found => found.spot.subject) == [before.differences[1].spot.subject]
}

type Column = Int where 0 <= it <= 6

table Shortcut | cell: Str? {
  written      | none
  left_out     | ""
  dittoed      | `"`
}

test "a row that has its name and nothing wrong is paired, however little else is written" (
  shortcuts: [Shortcut; 7],
  is_finished: Bool,
) {
  at = each(0..6)
  cells = halls[at].split(',').list()
  var ben = halls
  ben[at] = List
    .filled_by(7, column => if column == 1 {
      cells[1]
    } else {
      shortcuts[column].cell else cells[column]
    })
    .join(",")
  expect Comparison(page_copy(halls), page_copy(ben, is_finished)).lines
    == List.filled_by(6, line => Line.paired(line, line))
}

// How a volunteer types a line: all of it, up to one mark, or with a mark in each cell from there.
type Effort = whole | one_mark(Column) | marks(Column)
data DrawnLine { blanks: List<Column>, first: Effort, second: Effort }

fn Effort.cells(self, original: [Text]) -> List<Text> {
  List.filled_by(7, column => match self {
    :one_mark(at) if column > at => Text("")
    :one_mark(at) | :marks(at) if column >= at => Text("?")
    else => original[column]
  })
}

fn Effort.has_given_up(self, column: Int) -> Bool {
  self is :one_mark(at) | :marks(at) and column >= at
}

test "marks make hard handwriting of just the cells that weren't read, and charge nobody" (
  drawn: [DrawnLine; 6],
) {
  var first = List<Text>(), second = List<Text>(), confirmed = 0, unread = List<(Int, Int)>()
  for at, line in drawn {
    var original = halls[at].split(',').map(cell => Text(cell))

    // The names stay, or two lines could be the same.
    for column in line.blanks.filter(column => column != 1) { original[column] = "" }
    (ours, theirs) = (line.first.cells(original), line.second.cells(original))
    first.push(ours.join(","))
    second.push(theirs.join(","))
    for column in 0..7 {
      if ours[column] == "" and theirs[column] == "" { continue }
      if line.first.has_given_up(column) or line.second.has_given_up(column) {
        unread.push((at, column))
      } else {
        confirmed += 1
      }
    }
  }

  page = Comparison(page_copy(first), page_copy(second))
  expect page.lines == List.filled_by(6, at => Line.paired(at, at))
  expect page.tally() == Tally { confirmed, unreadable: unread.size }
  expect page.differences.map(found => (Int(found.line), Int(found.spot.subject.column))) == unread
  for found in page.differences {
    for (side, effort) in [
      (Side.first, drawn[found.line].first),
      (Side.second, drawn[found.line].second),
    ] {
      if not effort.has_given_up(found.spot.subject.column) { continue }
      for verdict in [Ruling.right(side.other()), :reading("Smith"), :reading("")] {
        expect not is_charged(side, found.what, verdict)
      }
    }
  }
}

test "a covered cell isn't the blank that a value has moved into" {
  page = Comparison(page_copy([",Mary,Hall"]), page_copy(["Hall,?"]))
  expect page.tally() == Tally { unreadable: 2, different: 1 }
}

test "a marked line is paired when it's the last that the partner has reached" {
  page =
    Comparison(page_copy(halls[..3], is_finished: false), page_copy(halls_with([("Ann", "?")])))
  expect page.lines[2] == :paired(2, 2)
}

test "a marked line is paired when the partner skips the sister beside it" {
  (marked, skipped, row_at) = each(("Ann", "Jane", 3), ("Jane", "Ann", 2))
  page = Comparison(page_copy(halls_with([(skipped, "")])), page_copy(halls_with([(marked, "?")])))
  expect page.lines.filter(line => line is not :paired(_, _)) == [:missing(:first, row_at)]
}

test "a marked line is paired at every stage of both files' growth" {
  // The second page has twins, and the third is a wide form.
  whole = each(halls, household, halls.map(line => line + ",Yes".repeat(25)))
  at = each(0..6)
  var marked = whole
  marked[at] = each("[illegible]", "{whole[at].cut(',').0},?", "?,?,?,?,?,?,?")
  (first, second) = each((whole, marked), (marked, whole))
  for first_size in 0..=6 {
    for second_size in 0..=6 {
      page =
        Comparison(page_copy(first[..first_size], false), page_copy(second[..second_size], false))
      expect page.lines.count(line => line is :paired(_, _)) == min(first_size, second_size)
      expect page.lines.all(line => line is not :missing(_, _))
    }
  }
}

test "a line that both volunteers marked is paired, whether its neighbor is skipped or not reached" {
  (ours, theirs) = (each("?", "Hall,?", "?,?,?,?,?,?,?"), each("[illegible]", "Hall,[illegible]"))
  whole = page_copy(halls_with([("Ann", ours)]))
  growing = page_copy(halls_with([("Ann", theirs)])[..3], is_finished: false)
  expect Comparison(whole, growing).lines[2] == :paired(2, 2)

  (skipped, at) = each(("Mary", 1), ("Jane", 2))
  page = Comparison(whole, page_copy(halls_with([("Ann", theirs), (skipped, "")])))
  expect page.lines[2] == :paired(2, at)
}

test "beside a marked line, just the rows that were skipped are omissions" {
  // Line 9 isn't on the page, so that's no skip.
  (at, own_skip, partner_skip) = (each(0..6), each(0, 1, 2, 3, 4, 5, 9), each(0, 1, 2, 3, 4, 5, 9))
  var marked = halls
  marked[at] = each("[illegible]", "{halls[at][..4]},?")
  own = List.filled_by(6, line => line).filter(line => line != own_skip)
  partner = List.filled_by(6, line => line).filter(line => line != partner_skip)

  // The files can't show which of two neighbors a mark is for, or that two skips aren't one row.
  if own_skip == at or own_skip == at - 1 { return }
  between = own.count(
    line => min(own_skip, partner_skip) < line < max(own_skip, partner_skip) and line != at
  )
  if own_skip != 9 and partner_skip != 9 and between == 0 { return }

  (ours, theirs) =
    (page_copy(own.map(line => marked[line])), page_copy(partner.map(line => halls[line])))
  side = each(Side.all)
  page = if side is :first { Comparison(ours, theirs) } else { Comparison(theirs, ours) }
  expect page.lines.size == 6
  for number, line in page.lines {
    expect (line.position(side) is none) == (number == own_skip)
    expect (line.position(side.other()) is none) == (number == partner_skip)
  }
}

test "a marked line that the partner skipped is one omission, even if a row beside it has a slip" {
  beside = each("Mary", "Jane")
  slipped = halls_with([("Ann", "")])
    .map(line => if line.contains(beside) { line.replace(",F,", ",M,") } else { line })
  page = Comparison(page_copy(slipped), page_copy(halls_with([("Ann", each("?", "Hall,?"))])))
  expect page.lines.filter(line => line is not :paired(_, _)) == [:missing(:first, 2)]
}

test "marked lines that the partner skipped are omissions as soon as the next row is typed" {
  count = each(1..=3)
  marked = halls[..2] + List.filled(count, Text("?")) + halls[2 + count..]
  page = Comparison(page_copy(halls[..2] + halls[2 + count..3 + count], false), page_copy(marked))
  expect page.found() == List.filled(count, What.omission(:first))
}

test "an omission keeps its subject whichever of the other marked lines the partner has typed" (
  is_typed: [Bool; 3],
) {
  mark = each("?", "Hall,?")
  marked = page_copy(halls_with([("John", mark), ("Ann", mark), ("Tom", mark)]))
  names: List<Str> = ["John", "Ann", "Tom"]
  skipped = List.filled_by(3, at => at).filter(at => not is_typed[at])
  none_typed = Comparison(page_copy(halls_with(names.map(name => (name, "")))), marked)
  page = Comparison(page_copy(halls_with(skipped.map(at => (names[at], "")))), marked)
  expect page.differences
      .filter(found => found.what is :omission(_))
      .map(found => found.spot.subject)
    == skipped.map(at => none_typed.differences[at].spot.subject)
}

test "two dittos under two marks match, but confirm nothing" {
  page = Comparison(page_copy(["?,Ann,Kent", `",Tom,"`]), page_copy(["H?ll,Ann,?", "do,Tom,do"]))
  expect page.differences.map(found => found.line) == [0, 0]
  expect page.tallies[0] == Tally { unreadable: 1 }
  expect page.tallies[2] == Tally { unreadable: 1, confirmed: 1 }
}

test "dittos in neighboring columns of the two copies aren't a shift" {
  above = "Hall,Ann,Daur,F,Scholar,Kent"
  page = Comparison(
    page_copy([above, `Hall,Jane,",F,",Kent`]),
    page_copy([above, `Hall,Jane,Daur,",Scholar,"`]),
  )
  expect page.found() == []
}

test "dittos in neighboring columns aren't a shift below a skipped line that's marked" {
  above = "Hall,Ann,Daur,F,Scholar,Kent"
  page = Comparison(
    page_copy([above, "[illegible]", `Hall,Tom,",M,",Devon`]),
    page_copy([above, `Hall,Tom,Son,",Miner,"`]),
  )
  expect page.found() is [:omission(:second), :cell(_), :cell(_), :cell(_), :cell(_)]
}

test "a ditto for a mark still moves with the values that are spelled out" {
  above = "Hall,Ann,Daur,F,12,?,Kent"
  page = Comparison(
    page_copy([above, `",Ruth,",",9,","`]),
    page_copy([above.replace("?", "Scholar"), `",Ruth,,",",9,","`]),
  )
  expect page.found() is [:cell(_), :shift(_)]
}

test "a spelled-out row that's shifted is one difference from a row of dittos" {
  (dittoed, shifted) =
    ([halls[2], `",Jane,",",7,","`], [halls[2], "Hall,Jane,,Daur,F,7,Scholar,Kent"])
  (first, second) = each((dittoed, shifted), (shifted, dittoed))
  expect Comparison(page_copy(first), page_copy(second)).found() is [:shift(Shift { start: 2, .. })]
}

test "a ditto under a shifted row stands for what was typed in its column" {
  page = Comparison(
    page_copy(halls[2..4]),
    page_copy(["Hall,Ann,,Daur,F,9,Scholar,Kent", `Hall,Jane,Daur,F,7,Scholar,"`]),
  )
  expect page.found() is [:shift(_), :cell(cell)] and cell.second.meaning().text == "Scholar"
}

test "the spellings of a ditto aren't distinct values that make two skips a slide" {
  ada = ["Hall,John,40", `",Tom,19`, `",Hugh,27`, `",Fred,35`, `",Will,3`]
  ben = ["Hall,John,40", "do,Hugh,27", "do.,Fred,35", "ditto,Will,3", "do,Sam,1"]
  expect Comparison(page_copy(ada.map(line => Text(line))), page_copy(ben.map(line => Text(line))))
      .found()
    == [:omission(:second), :omission(:first)]
}

test "dittos below a skipped row match its entry or their own, until their run ends" {
  people = ["John,Head,40", "Hugh,Head,60", "Mary,Wife,58", "Ann,Daur,19", "Tom,Son,15"]
  (ada, ben, expected) = each(
    ("Hall,Dunn,Dunn,Dunn,Dunn", `Hall,-,",",do`, ""),
    ("Hall,Dunn,Hall,Hall,Hall", `Hall,-,",",do`, ""),
    ("Hall,Dunn,Dann,Dunn,Dunn", `Hall,-,",",do`, `Dann/" (Dunn)`),
    ("Hall,D?nn,Hall,Dunn,Hall", `Hall,-,",",do`, `Dunn/" (D?nn)`),
    ("Hall,,Dunn,Hall,Hall", `Hall,-,",",do`, `Dunn/" (Hall)`),
    (`Hall,",Dunn,Hall,Hall`, `Hall,-,",",do`, `Dunn/" (Hall)`),
    ("Hall,Dunn,Dunn,Shaw,Dunn", `Hall,-,",Shaw,do`, "Dunn/do (Shaw)"),
    (`Hall,Dunn,",Shaw,"`, "Hall,-,Hall,Shaw,Shaw", `" (Dunn)/Hall`),
  )
  rows = [ada, ben].map(column => {
    cells = column.split(',').list()
    List.filled_by(5, at => "{cells[at]},{people[at]}").filter(line => not line.starts_with("-"))
  })

  found = Comparison(page_copy(rows[0]), page_copy(rows[1])).found()
  expect found[0] == :omission(:second)
  listed = found[1..].map(what => match what {
    :cell(cell) => "{cell.first.label()}/{cell.second.label()}"
    else => "a row"
  })

  expect listed.join(" ") == expected
}

test "two neighboring skips don't pair the dittoed rows below them with another household" {
  ada: List<Text> = [
    "Shaw,Louisa,Wife,F,37,,Devon",
    "Shaw,Susan,Daur,F,5,Scholar,Devon",
    "Marsh,John,Head,M,38,Carter,Kent",
    "Marsh,Hannah,Wife,F,35,,Kent",
    "Marsh,Ruth,Daur,F,5,Scholar,Kent",
  ]
  ben: List<Text> = [ada[0], `",Hannah,Wife,F,35,,"`, `",Ruth,Daur,F,5,Scholar,"`]
  expect Comparison(page_copy(ada), page_copy(ben)).found()
    == [:omission(:second), :omission(:second)]
}

test "a ditto below a skipped row matches either entry above, even if the other copy is shifted" {
  ada = halls[4..] + [Text("Dunn,Ruth,,Wife,F,57,Cook,{each("Kent", "Devon")}")]
  ben: List<Text> = [halls[4], `",Ruth,Wife,F,57,Cook,"`]
  expect Comparison(page_copy(ada), page_copy(ben)).found() is [:omission(:second), :shift(_)]
}
