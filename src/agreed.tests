import random
import ./fixtures { page_of, settled_page }
import ./mistakes { Mistake }

const john = "Hall,John,Head,40,Miner,Kent"
const ann = "Hall,Ann,Daur,9,Scholar,Kent"
const hugh = "Dunn,Hugh,Head,60,Groom,Devon"

const for_ada = Ruling.right(:first)
const for_ben = Ruling.right(:second)

fn written_lines(page: Page) -> List<(AgreedLine, List<Text>)> {
  kept = lines(page)
  rows = texts(kept)
  List.filled_by(kept.size, at => (kept[at], rows[at]))
}

// Returns what's written between John and Hugh, with ~ for [illegible]. A row of "" is skipped.
fn merged(ada: Str, ben: Str, rulings: [Ruling] = []) -> Text {
  var page = page_of([john, Text(ada), hugh], [john, Text(ben), hugh])
  expect page.rulings.size == rulings.size
  page.rulings = rulings.map(ruling => some(ruling))

  rows = written_lines(page).map(((line, cells)) => {
    extra = if line.has_extra_column() { " and more" } else { "" }
    "{cells.join(",")}{extra} ({line.basis().title})"
  })

  expect rows.first() == "{john} (agreed)" and rows.last() == "{hugh} (agreed)"
  rows[1..rows.size - 1].join("\n").replace("[illegible]", "~")
}

test "where the copies match, it's copy 1's entry with its spacing tidied" {
  expect merged(`", ANN  Mary ,Daur,9`, `",Ann Mary,daur,9,,`) == "Hall,ANN Mary,Daur,9,, (agreed)"
}

test "a settled cell has what was chosen or typed" {
  (ruling, name) = each(
    (for_ada, "Ann"),
    (for_ben, "Amy"),
    (Ruling.reading("Anna"), "Anna"),
    (Ruling.reading(""), ""),
    (Ruling.illegible, "~"),
  )
  expect merged(ann, ann.replace("Ann", "Amy"), [ruling])
    == "Hall,{name},Daur,9,Scholar,Kent (settled)"
}

test "a skipped row is written, left out or illegible, whoever skipped it" {
  (ada, ben, for_typist, for_skipper) =
    each((ann, "", for_ada, for_ben), ("", ann, for_ben, for_ada))
  expect merged(ada, ben, [for_typist]) == "{ann} (one copy)"
  expect merged(ada, ben, [for_skipper]) == ""
  expect merged(ada, ben, [:illegible]) == "~,~,~,~,~,~ (one copy)"
}

test "a mark in a skipped row is illegible, and so is the rest if it ends the row" {
  expect merged("Hall,A?n,Daur,9", "", [for_ada]) == "Hall,~,Daur,9,, (one copy)"
  expect merged("", "Hall,,Daur,[unreadable]", [for_ben]) == "Hall,,Daur,~,~,~ (one copy)"
}

test "a cell is unread only if it's after both copies' marks" {
  expect merged("Hall,?", "Hall,Ann,,?", [for_ben, :reading("9")]) == "Hall,Ann,,9,~,~ (settled)"
  expect merged("Hall,Ann,?", "Hall,Ann,Daur", [for_ben]) == "Hall,Ann,Daur,,, (settled)"
}

test "an earlier version's ruling for a cell that's now covered doesn't write the mark" {
  expect merged(ann, "Hall,Ann,Daur,9,?", [for_ada, for_ben])
    == "Hall,Ann,Daur,9,Scholar,~ (settled)"
}

test "a shifted row has the right copy's columns, with what it put in or left out" {
  (ada, ben) = each((ann, "Hall,Ann,9,Scholar,Kent"), ("Hall,Ann,Mrs,Daur,9,Scholar", ann[..23]))
  expect merged(ada, ben, [for_ada]) == "{ada} (settled)"
  expect merged(ada, ben, [for_ben]) == "{ben}, (settled)"
}

test "a moved value that matches is copy 1's, even in copy 2's columns" {
  expect merged("Hall,Ann,9,Scholar,Kent", "HALL,Ann,Daur,9,SCHOLAR,KENT", [for_ben])
    == "{ann} (settled)"
}

test "a moved value follows its own ruling, in the right copy's column" {
  short = "Hall,Ann,9,Sailor,Kent"
  expect merged(ann, short, [for_ada, for_ben]) == "Hall,Ann,Daur,9,Sailor,Kent (settled)"
  expect merged(ann, short, [for_ben, for_ada]) == "Hall,Ann,9,Scholar,Kent, (settled)"
}

test "values that stay in place between two shifts are written once" {
  (level, shifted) = ("Ann,Daur,,Kent,Oak,Welsh", ",Ann,Daur,KENT,,Oak,Welsh")
  expect merged(level, shifted, [for_ada, for_ada]) == "{level} (settled)"
  expect merged(level, shifted, [for_ben, for_ben]) == ",Ann,Daur,Kent,,Oak and more (settled)"
}

test "a shift that neither copy is right about is illegible, as far as the header goes" {
  ruling = each(Ruling.illegible, Ruling.reading("Daur"))
  expect merged(ann, "Hall,Ann,,Daur,8,Scholar,Kent", [ruling, for_ada])
    == "Hall,Ann,~,~,~,~ (settled)"
  expect merged("Hall,Ann,Daur,9,,Kent", "Hall,Ann,,Daur,9,Kent", [ruling])
    == "Hall,Ann,~,~,~,Kent (settled)"
}

test "a mark that was put in is illegible" {
  expect merged("Hall,Ann,9,Scholar,Kent", "Hall,Ann,D?,9,Scholar,Kent", [for_ben])
    == "Hall,Ann,~,9,Scholar,Kent (settled)"
}

test "the cells that nobody read move with a shifted row's marks" {
  (ada, ben, reading) = ("Hall,Ann,Daur,?", "Hall,,Ann,Daur,?", Ruling.reading("9"))
  expect merged(ada, ben, [for_ada, reading]) == "Hall,Ann,Daur,9,~,~ (settled)"
  expect merged(ada, ben, [for_ben, reading]) == "Hall,,Ann,Daur,9,~ (settled)"
}

test "an entry beyond the header counts only if it would be written" {
  expect merged("{ann},Deaf", "{ann},Deaf") == "{ann} and more (agreed)"
  expect merged("{ann},Deaf", ann, [each(for_ada, Ruling.illegible)]) == "{ann} and more (settled)"
  expect merged("{ann},Deaf", ann, [for_ben]) == "{ann} (settled)"
  expect merged("{ann},Deaf", "", [for_ada]) == "{ann} and more (one copy)"
  expect merged("{ann},Deaf", "", [:illegible]) == "~,~,~,~,~,~ (one copy)"
}

test "a covered value can be moved beyond the header, though no row is that long" {
  covered = "Hall,,Ann,Daur,9,?"
  expect merged(ann, covered, [for_ben, for_ada, for_ada])
    == "Hall,,Ann,Daur,9,Scholar and more (settled)"
}

test "the unread cells of a shifted row aren't an extra column" {
  (ada, ben) = ("Hall,Ann,Daur,9,?", "Hall,,Ann,Daur,9,?")
  expect merged(ada, ben, [for_ada, :reading("Cook")]) == "Hall,Ann,Daur,9,Cook,~ (settled)"
  expect merged(ada, ben, [for_ben, :reading("Cook")]) == "Hall,,Ann,Daur,9,Cook (settled)"
}

// Each copy is given as the surnames of four people, with - for a row that's skipped. Returns the
// surnames that are written.
fn surnames(ada: Str, ben: Str, rulings: [Ruling] = []) -> Text {
  people = ["John,Head,40,Miner", "Mary,Wife,38,Cook", "Ann,Daur,9,Scholar", "Tom,Son,15,Groom"]
  copies = [ada, ben].map(column => {
    cells = column.split(',').list()
    List.filled_by(4, at => if cells[at] == "-" { "" } else { "{cells[at]},{people[at]}" })
  })

  page = settled_page(page_of(copies[0], copies[1]), (at, _) => rulings[at])
  expect page.rulings.size == rulings.size
  texts(lines(page)).map(cells => cells[0]).join(",").replace("[illegible]", "~")
}

test "a ditto that matches is written as the other copy spells it out" {
  expect surnames(`Hall,",do,hall`, `Hall,HALL,",do`) == "Hall,HALL,HALL,hall"
}

test "pairs of dittos follow what's agreed above them" {
  (ruling, expected) = each(
    (for_ada, "Hull,Hull,Hull,Dunn"),
    (for_ben, "Hall,Hall,Hall,Dunn"),
    (Ruling.illegible, "~,~,~,Dunn"),
    (Ruling.reading(""), `,",do,Dunn`),
  )
  expect surnames(`Hull,",do,Dunn`, `Hall,",do,Dunn`, [ruling]) == expected
  expect surnames(`,",","`, `Hall,",","`, [for_ben]) == "Hall,Hall,Hall,Hall"
}

test "a ditto that's chosen is what it stands for in its own copy" {
  expect surnames(`Hall,Dunn,","`, `Hull,",","`, [for_ada, for_ben]) == "Hall,Hull,Hull,Hull"
  expect surnames(`Hall,Dunn,","`, `,do,","`, [for_ada, for_ben]) == `Hall,do,","`
}

test "dittos follow a skipped row unless it's ruled out" {
  (ada, ben) = (`Hall,Dunn,","`, `Hall,-,","`)
  expect surnames(ada, ben, [for_ada]) == "Hall,Dunn,Dunn,Dunn"
  expect surnames(ada, ben, [for_ben]) == "Hall,Hall,Hall"
  expect surnames(ada, ben, [:illegible]) == "Hall,~,~,~"
}

test "a value that a ditto borrowed takes a ruling of its own, unless the skipped row is kept" {
  (spelled, dittoed) = ("Hall,Dunn,Dunn,DUNN", `Hall,-,",do`)
  (ada, ben, for_typist, for_skipper) =
    each((spelled, dittoed, for_ada, for_ben), (dittoed, spelled, for_ben, for_ada))
  expect surnames(ada, ben, [for_typist]) == spelled
  expect surnames(ada, ben, [for_skipper, for_skipper, for_typist]) == "Hall,Hall,DUNN"
  expect surnames(ada, ben, [:illegible, for_typist, :illegible]) == "Hall,~,Dunn,~"
  expect surnames("Hall,Hall,Hall,Dunn", `-,",do,Dunn`, [for_ben, for_ben, for_ben]) == `",do,Dunn`
}

test "a ruling on a row goes for its own typist's dittos too" {
  expect surnames(`Hall,Dunn,","`, "Hall,-,Hall,Hall", [for_ben]) == "Hall,Hall,Hall"
  (ada, ben) = (`Hall,Dunn,","`, "Hall,-,Dunn,Dunn")
  expect surnames(ada, ben, [for_ben, for_ada, for_ben]) == "Hall,Hall,Dunn"
  expect surnames(ada, ben, [:illegible, :illegible, for_ben]) == "Hall,~,~,Dunn"
}

test "of several skipped rows, a ditto goes by the nearest that isn't ruled out" {
  (ada, ben) = ("Hall,Dunn,Shaw,Reed", `Hall,-,-,"`)
  expect surnames(ada, ben, [for_ada, for_ada, for_ben]) == "Hall,Dunn,Shaw,Shaw"
  expect surnames(ada, ben, [for_ada, for_ben, for_ben]) == "Hall,Dunn,Dunn"
  expect surnames(ada, ben, [for_ben, for_ada, for_ben]) == "Hall,Shaw,Shaw"
  expect surnames(ada, ben, [for_ben, for_ben, for_ben]) == "Hall,Hall"
  expect surnames(`Hall,Dunn,",Dunn`, ben, [for_ada, for_ada]) == "Hall,Dunn,Dunn,Dunn"
  expect surnames(`Hall,Dunn,",Dunn`, ben, [for_ben, for_ada, for_ben]) == "Hall,Hall,Hall"
}

test "a ditto in a skipped row follows what's agreed above it" {
  expect surnames(`Hull,",","`, `Hall,-,","`, [for_ben, for_ada]) == "Hall,Hall,Hall,Hall"
}

test "dittos in a shifted row follow what's agreed above the right copy's columns" {
  (level, shifted) = (`",Ann,Daur,9,","`, `",Ann,,Daur,9,","`)
  expect merged(level, shifted, [for_ada]) == "Hall,Ann,Daur,9,Miner,Kent (settled)"
  expect merged(shifted, level, [for_ben]) == "Hall,Ann,Daur,9,Miner,Kent (settled)"
}

// Returns a row of up to nine of these words, some of which are beyond the header.
fn drawn_row(words: [Text], edit rng: random.Rng) -> List<Text> {
  [Text("Hall")] + List.filled_by(rng.below(9), _ => words[rng.below(words.size)])
}

// Returns two copies of a short page, in each of which rows are skipped, and cells are put in, left
// out and misread. There are so few words that values often match by chance.
fn careless_copies(words: [Text], edit rng: random.Rng) -> [List<Text>; 2] {
  var copies = [List<Text>(), List<Text>()]
  for _ in 0..3 {
    original = drawn_row(words, edit rng)
    for edit rows in copies {
      if rng.below(8) == 0 { continue }

      var cells = copy original
      for _ in 0..rng.below(3) {
        (at, word) = (1 + rng.below(cells.size), words[rng.below(words.size)])
        match rng.below(3) {
          0 if at < cells.size => cells[at] = word
          1 if at < cells.size => _ = cells.remove(at)
          else => cells.insert(at, word)
        }
      }

      rows.push(cells.join(","))
    }
  }

  copies
}

const readable: List<Text> = ["Ann", "Anne", "Kent", "9", "F", `"`, "", ""]

test "if one copy is ruled right about everything, the agreed text is that copy" (seed: u64) {
  var rng = random.new(seed)
  for _ in 0..20 {
    copies = careless_copies(readable, edit rng)
    open = page_of(copies[0], copies[1])
    for side in Side.all {
      page = settled_page(open, (_, _) => :right(side))
      var rows = copies[Int(side)].map(row => "{row},,,,,".split(',').map(cell => Text(cell)))
      for at in 1..rows.size {
        for column in 0..6 {
          above = rows[at - 1][column]
          if rows[at][column] == `"` and above != "" { rows[at][column] = above }
        }
      }

      expect written_lines(page).map(((line, cells)) => (cells, line.has_extra_column()))
        == rows.map(cells => (copy cells[..6], cells[6..].any(cell => cell != "")))
    }
  }
}

test "whatever the rulings, no mark is written, nor any value that wasn't typed" (seed: u64) {
  var rng = random.new(seed)
  words = readable + [Text("A?n"), Text("[unreadable]")]
  rulings = [for_ada, for_ben, for_ada, for_ben, Ruling.illegible, Ruling.reading("Zoe")]
  for _ in 0..20 {
    copies = careless_copies(words, edit rng)
    open = page_of(copies[0], copies[1])
    page = settled_page(open, (_, _) => rulings[rng.below(rulings.size)])
    var above = List<Text>()
    for (line, cells) in written_lines(page) {
      values = (line.first + line.second)
        .flat_map(cell => [cell, cell.meaning()])
        .filter(cell => cell.kind is :value)
        .map(cell => cell.text)
      for column, text in cells {
        is_dittoed = values.has(`"`) and above.get(column) == text
        expect text is "" | "[illegible]" | "Zoe" or values.has(text) or is_dittoed
      }

      above = cells
      _ = line.has_extra_column()  // It mustn't panic on a cell beyond the header either.
    }
  }
}

const wide_header = "surname,name,relation,sex,age,job,born,health,street,tenure"

type CellMistake = Mistake where it is :no_mistake | :extra_letter | :marked | :both_marked

// Each cell is read well or badly, one volunteer may put in or leave out a cell before them all,
// and the coordinator rules by the original.
test "a row with its own planted mistakes is put back as the original has it" (
  planted: [(CellMistake, Side); 3],
  careless: Side,
) {
  original = "Hall,Ann,Daur,F,19,Scholar,Kent,Deaf,Oak,Rented".split(',').map(cell => Text(cell))
  var rows = [original, original], expected = copy original
  for at, (mistake, side) in planted {
    column = 5 + 2 * at
    mistake.plant(edit rows, side, column)
    if mistake is :both_marked { expected[column] = "[illegible]" }
  }

  (put_in, left_out) = each((0, 0), (1, 0), (2, 0), (0, 1))
  edit moved = rows[Int(careless)]
  moved = moved[..1] + List.filled(put_in, Text("")) + moved[1 + left_out..]

  var page = page_of([rows[0].join(",")], [rows[1].join(",")])
  page.columns = wide_header.split(',').map(name => Text(name))
  page.rulings = page.comparison.differences.map(found => some(match found.what {
    :cell(cell) => Side.all
        .first_where(side => original.has(cell.entry(side).text))
        .map(side => Ruling.right(side))
      else Ruling.illegible
    else => Ruling.right(careless.other())
  }))

  expect lines(page) is [only] and only.texts([]) == expected and not only.has_extra_column()
}

type Few = Int where 1 <= it <= 3

// Values that one volunteer typed in the blank columns beside their own.
data Misplaced { careless: Side, values: Few, is_two_off: Bool, is_too_far_right: Bool }

// A run of equal values that both volunteers typed in the right columns.
data InPlace { repeats: Few, mistake: CellMistake = :no_mistake, careless: Side = :first }

data PlantedRow { original: List<Text> = [], copies: [List<Text>; 2] = [[], []] }

fn PlantedRow.misplace(edit self, word: Str, drawn: Misplaced) {
  values = List.filled_by(drawn.values, at => "{at}{word}{at}")
  blanks = List.filled(1 + Int(drawn.is_two_off), Text(""))
  var right = blanks + values, wrong = values + blanks
  if drawn.is_too_far_right { swap(edit right, edit wrong) }
  @original += right
  @copies[Int(drawn.careless)] += wrong
  @copies[Int(drawn.careless.other())] += right
}

fn PlantedRow.place(edit self, word: Str, run: InPlace = InPlace { repeats: 1 }) {
  for _ in 0..run.repeats {
    for edit cells in @copies { cells.push(word) }
    run.mistake.plant(edit @copies, run.careless, @original.size)
    @original.push(if run.mistake is :both_marked { "[illegible]" } else { word })
  }
}

test "misplaced values are settled by themselves, and what's between them where it stands" (
  misplaced: [Misplaced; 2],
  between: [InPlace?; 2],
  shared: Few,
) {
  var row = PlantedRow {}
  for at in 0..10 { row.place("Name {at}") }
  row.misplace("a", misplaced[0])
  start = row.original.size
  both_typed = some(InPlace { repeats: shared })
  for (word, drawn) in [("Daur", between[0]), ("Scholar", both_typed), ("Kent", between[1])] {
    if drawn is some(run) { row.place(word, run) }
  }

  end = row.original.size
  row.misplace("b", misplaced[1])

  var page = page_of([row.copies[0].join(",")], [row.copies[1].join(",")])
  page.columns = List.filled_by(row.original.size, column => "{column}")
  found = page.comparison.differences.map(difference => difference.what)
  for column in start..end {
    (first, second) = (Entry(row.copies[0][column]), Entry(row.copies[1][column]))
    expected: List<What> = if compare(first, second) is :confirmed {
      []
    } else {
      [:cell(Cell { column, first, second })]
    }

    expect found.filter(what => what.covers(:first, column)) == expected
  }

  page.rulings = found.map(what => {
    column = what.first_column()
    right = if start <= column < end {
      Side.all.first_where(side => row.copies[Int(side)][column] == row.original[column])
    } else {
      some(misplaced[Int(column >= end)].careless.other())
    }

    some(right.map(side => Ruling.right(side)) else Ruling.illegible)
  })

  expect texts(lines(page)) == [row.original]
}
