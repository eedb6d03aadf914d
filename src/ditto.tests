import random
import ./agreed
import ./difference { Side, What }
import ./drawing { drawn_page, repeats }
import ./fixtures { page_copy, page_of, settled_page }
import ./mistakes { Mistake }
import ./page { Page }
import ./ruling { Ruling }

// Spaces separate the rows.
fn spelled_out(page: Str) -> Text {
  typed = page_copy(page.words().map(line => Text(line)))
  resolve(typed, Fates()).rows
    .map(cells => cells.map(cell => cell.meaning().text).join(","))
    .join(" ")
}

test "a ditto has four spellings, in any case" {
  expect Entry(each(`"`, "do", " Do ", "DO.", "ditto", "Ditto")).is_ditto
  expect not Entry(each("", `""`, "Hythe do", "Doe", "ditto.", "d.o", "do?", "Dô")).is_ditto
}

test "a run of dittos stands for the entry at its top, in its own column" {
  expect spelled_out(`Hall,Kent ",do DO.,Devon Dunn,ditto ","`)
    == "Hall,Kent Hall,Kent Hall,Devon Dunn,Devon Dunn,Devon"
}

test "a ditto on the first line or under a blank stands for nothing" {
  page = each(`",Ann do,Tom`, `Hall,Ann ,Tom ",Sue do,Joe`, `Ann,Kent Tom Sue,"`)
  expect spelled_out(page) == page
}

test "a ditto under a mark, or under a cell after a closing mark, stands for a mark" {
  expect spelled_out(`H?ll,Ann,Kent ",T?m ",Sue,"`) == "H?ll,Ann,Kent H?ll,T?m H?ll,Sue,?"
}

test "a ditto that stands for a mark doesn't close its row" {
  expect spelled_out(`Ann,C?ok,Kent Tom," Sue,Maid,do`) == "Ann,C?ok,Kent Tom,C?ok Sue,Maid,do"
}

const spellings: List<Text> = [`"`, "do", "Do.", "DITTO"]

// The volunteer types a ditto for none, half or all of the entries that repeat.
fn dittoed(original: [List<Text>], edit rng: random.Rng) -> List<Text> {
  habit = rng.below(3)
  var rows = copy original
  for at in 1..rows.size {
    for column, text in original[at] {
      if text != "" and text == original[at - 1][column] and rng.below(2) < habit {
        rows[at][column] = spellings[rng.below(spellings.size)]
      }
    }
  }

  rows.map(cells => cells.join(","))
}

// These are always the same pages, since lining up goes by likeness.
const drawn_pages = 500

test "however each volunteer dittos a page, a skip is its only difference" {
  var rng = random.new(u64(each(0..drawn_pages)))
  original = drawn_page(repeats, edit rng)

  // The last of these lines isn't on the page, so that's no skip.
  for skipped in 0..=original.size {
    skipper = Side.all[rng.below(2)]
    var copies = [dittoed(original, edit rng), dittoed(original, edit rng)], paired = copy original
    if skipped < original.size {
      _ = copies[Int(skipper)].remove(skipped)
      _ = paired.remove(skipped)
    }

    var page = page_of(copies[0], copies[1], :right(skipper.other()))
    page.columns = ["name", "age", "surname", "relation", "sex", "job", "born"]
    expect page.comparison.differences.map(found => found.what)
      == List.filled(original.size - paired.size, What.omission(skipper))
    expect page.comparison.tally().confirmed == paired.sum(cells => cells.count(text => text != ""))
    expect agreed.texts(agreed.lines(page)) == original
  }
}

const misreadings: List<Mistake> = [
  :extra_letter,
  :queried,
  :ended_with_mark,
  :line_unread,
  :no_mistake,
]

fn misread(line: Str, edit rng: random.Rng) -> Text {
  var cells = line.split(',').map(cell => Text(cell))
  column = rng.below(cells.size)
  misreadings[rng.below(misreadings.size)].make(edit cells, column)
  cells.join(",")
}

// One volunteer skips the lines from `top` up to `end`, and the other may misread them.
data Skipped {
  original: List<List<Text>>,
  skipper: Side,
  top: Int,
  end: Int,
  copies: [List<Text>; 2],
}

fn drawn_skip(edit rng: random.Rng) -> Skipped {
  original = drawn_page(repeats, edit rng)
  (skipper, top) = (Side.all[rng.below(2)], rng.below(original.size - 1))
  end = top + 1 + rng.below(2)
  var copies = [dittoed(original, edit rng), dittoed(original, edit rng)]
  copies[Int(skipper)].remove_range(top, end)
  for edit line in copies[Int(skipper.other())][top..end] { line = misread(line, edit rng) }
  Skipped { original, skipper, top, end, copies }
}

test "however the partner read them, skipped rows cost one charge each, and displace no others" {
  var rng = random.new(u64(each(0..4 * drawn_pages)))
  drawn = drawn_skip(edit rng)
  (skipper, partner) = (drawn.skipper, drawn.skipper.other())
  page = settled_page(page_of(drawn.copies[0], drawn.copies[1]), (_, found) => match found.what {
    :cell(cell) => :reading(drawn.original[found.line][cell.column])
    else => :right(partner)
  })

  for number, line in page.comparison.lines {
    expect line.position(partner) == number
    expect (line.position(skipper) is none) == (drawn.top <= number < drawn.end)
  }

  for at, found in page.comparison.differences {
    expect page.is_charged(at, skipper) == (found.what == :omission(skipper))
    :cell(cell) = found.what else continue
    if not cell.entry(skipper).is_ditto { continue }

    nearest = page.comparison.entries_on(drawn.end - 1, partner)
    expect cell.entry(skipper).meaning().text == (nearest.get(cell.column)?.meaning().text else "?")
  }
}

// Lists each disputed cell's entries, and whether each is charged.
fn disputed_cells(page: Page) -> List<(Size, Text, Bool)> {
  var listed = List<(Size, Text, Bool)>()
  for at, found in page.comparison.differences {
    :cell(cell) = found.what else continue
    for side in Side.all {
      listed.push((cell.column, cell.entry(side).label(), page.is_charged(at, side)))
    }
  }

  listed
}

test "a row that's ruled out might as well not be there, and one ruled illegible be marked" {
  var rng = random.new(u64(each(0..drawn_pages)))
  var drawn = drawn_skip(edit rng)
  partner = drawn.skipper.other()
  verdicts = [Ruling.right(partner), :right(drawn.skipper), :illegible]
  by_line = drawn.original.map(_ => verdicts[rng.below(3)])
  ruled = settled_page(
    page_of(drawn.copies[0], drawn.copies[1]),
    (_, found) => if found.what is :omission(_) { by_line[found.line] } else { :reading("Zoe") },
  )

  edit lines = drawn.copies[Int(partner)]
  for at in drawn.top..drawn.end {
    if by_line[at] == :right(drawn.skipper) { lines[at] = "" }
    if by_line[at] is :illegible { lines[at] = "?" }
  }

  retyped = settled_page(
    page_of(drawn.copies[0], drawn.copies[1]),
    (_, found) => if found.what is :omission(_) { :right(partner) } else { :reading("Zoe") },
  )

  expect disputed_cells(ruled) == disputed_cells(retyped)
  expect ruled.comparison.tally() == retyped.comparison.tally()
  expect agreed.texts(agreed.lines(ruled)) == agreed.texts(agreed.lines(retyped))
}
