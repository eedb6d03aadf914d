import random
import ./comparison { Comparison }
import ./drawing { drawn_page, lookalikes }
import ./fixtures { page_copy }
import ./mistakes { Mistake }

const drawn_mistakes: List<Mistake> = [
  :no_mistake,
  :wrong_letter,
  :smudged,
  :forgotten,
  :shifted,
  :gave_up,
  :both_gave_up,
]

// Returns the column at which each of a mistake's differences starts.
fn differing_columns(mistake: Mistake, right: [Text], column: Size) -> List<Size> {
  if mistake is :no_mistake { return [] }

  var columns: List<Size> = [column]
  for later in column + 1..right.size {
    if mistake is :gave_up and right[later] != "" { columns.push(later) }
  }

  columns
}

// One volunteer types `reached` of the page's lines but for `skipped`, and the other types them
// all.
fn check(edit rng: random.Rng, original: [List<Text>], skipped: Int, reached: Int) {
  skipper = Side.all[rng.below(2)]
  is_finished = reached == original.size and rng.below(2) == 0
  var files = [List<Text>(), List<Text>()], expected = List<(Size, Size, Bool)>()
  for line, right in original {
    if line == skipped or line >= reached {
      files[Int(skipper.other())].push(right.join(","))
      if is_finished or line + 1 < reached { expected.push((line, 0, true)) }
      continue
    }

    // The files can't show which line a mark is for if it's just below a skipped one.
    possible =
      drawn_mistakes.filter(one => not (one is :gave_up | :both_gave_up and line == skipped + 1))
    mistake = possible[rng.below(possible.size)]
    careless = if mistake is :both_gave_up { Side.first } else { Side.all[rng.below(2)] }
    column = rng.below(4)
    var rows = [right, right]
    mistake.plant(edit rows, careless, column)
    for side, row in rows { files[side].push(row.join(",")) }
    for start in differing_columns(mistake, right, column) { expected.push((line, start, false)) }
  }

  page = Comparison(
    page_copy(files[0], is_finished or skipper is :second),
    page_copy(files[1], is_finished or skipper is :first),
  )
  found =
    page.differences.map(one => (one.line, one.what.first_column(), one.what == :omission(skipper)))
  expect found == expected
}

// These are always the same pages. Lining up goes by likeness, and misreads about one such copy in
// 350,000, in the way that the last test shows.
const drawn_pages = 500

test "a drawn page has just its planted differences, wherever a row is skipped" {
  var rng = random.new(u64(each(0..drawn_pages)))
  original = drawn_page(lookalikes, edit rng)
  for skipped in 0..original.size { check(edit rng, original, skipped, original.size) }
}

test "a drawn page has just its planted differences at each stage of typing" {
  var rng = random.new(u64(each(0..drawn_pages)))
  original = drawn_page(lookalikes, edit rng)
  skipped = rng.below(2 * original.size)
  for reached in 0..=original.size { check(edit rng, original, skipped, reached) }
}

test "rows stay with their own lines on any form, whoever skips and whoever is ahead" (
  seed: u64,
  is_finished: Bool,
) {
  var rng = random.new(seed)
  ticks = List.filled(rng.below(30), Text("No"))
  original = drawn_page(lookalikes, edit rng).map(row => row + ticks)
  skipped = [0, 1].map(_ => rng.below(original.size + 2))
  reached = [0, 1].map(_ => original.size - if is_finished { 0 } else { rng.below(original.size) })

  // The files can't show a skip until both have the row below it.
  if (skipped[0] - skipped[1]).abs() == 1 or skipped.has(min(reached[0], reached[1]) - 1) { return }

  sources = [0, 1].map(
    side => List.filled_by(reached[side], line => line).filter(line => line != skipped[side])
  )
  var files = sources.map(lines => lines.map(line => original[line]))
  for edit row in files[rng.below(2)] {
    if rng.below(2) == 0 { Mistake.wrong_letter.make(edit row, rng.below(4)) }
  }

  copies = files.map(rows => page_copy(rows.map(row => row.join(",")), is_finished))
  page = Comparison(copies[0], copies[1])
  pairs = page.lines.filter_map(line => if line is :paired(i, j) {
    (sources[0][i], sources[1][j])
  } else {
    none
  })

  expect pairs == sources[0].filter(line => sources[1].has(line)).map(line => (line, line))
}

test "any one or two columns can slide, and no three rows running are put on the wrong lines" {
  var rng = random.new(u64(each(0..drawn_pages)))
  original = drawn_page(lookalikes, edit rng)
  top = rng.below(original.size)
  bottom = top + rng.below(original.size - top)

  // The names stay level, and they're all different.
  var slid = original
  for column in Set.of([0, 1].map(_ => [0, 2, 3, 4][rng.below(4)])) {
    for line in top..bottom { slid[line][column] = original[line + 1][column] }
    slid[bottom][column] = ""
  }

  copies = [original, slid].map(rows => page_copy(rows.map(row => row.join(","))))
  (first, second) = each((0, 1), (1, 0))
  lines = Comparison(copies[first], copies[second]).lines

  // Fewer than three names are too few to show that the rows are level.
  astray = lines.filter_map(line => if line is :paired(i, j) and i != j { Int(i) } else { none })
  expect not astray.any(row => astray.has(row + 1))
}

test "marks on neighboring lines aren't taken for one line as the copy grows" {
  (mary, arthur) = ("Bunce,Mary,Son,26,Scholar,Kent,", "Bunce,Arthur,Son,29,Scholar,Kent,")
  ada = page_copy([
    "Turner,Susan,Head,18,,Kent,",
    "[illegible]",
    arthur,
    "Hall,Hugh,Head,22,Miner,Kent,",
  ])
  ben: List<Text> = ["Turner,[illegible]", mary, arthur]
  expect Comparison(ada, page_copy(ben[..2], false)).lines
    == [:paired(0, 0), :paired(1, 1), :not_reached(:second, 2), :not_reached(:second, 3)]
  expect Comparison(ada, page_copy(ben, false)).lines
    == [:paired(0, 0), :paired(1, 1), :paired(2, 2), :not_reached(:second, 3)]
}

test "a skip among lookalikes above a marked line is found before the page is finished" {
  (hugh, john) = ("Hall,Hugh,Son,14,Scholar,Kent,", "Hall,John,Son,12,Scholar,Kent,")
  ada = page_copy(["Hall,Edward,Son,21,Scholar,Kent,", hugh, "[illegible]"])
  ben = page_copy(["Hall,,Son,14,Scholar,Kent,", john], each(false, true))
  expect Comparison(ada, ben).lines == [:missing(:second, 0), :paired(1, 0), :paired(2, 1)]
}

// README.md gives this limit: a skip shows at once, though further typing may withdraw it.
test "three marked lines running that are put a line too low go back as the copy grows" {
  (marked, clara) = ("Turner,[illegible]", "Turner,Clara,Son,11,Scholar,Kent,")
  ada: List<Text> = ["[illegible]", "Turner,Arthur,Son,15,Scholar,Kent,", marked, clara]
  ben = page_copy(["Turner,Susan,Head,29,,Kent,", "[illegible]", marked, clara])
  expect Comparison(page_copy(ada[..3], false), ben).lines
    == [:missing(:first, 0), :paired(0, 1), :paired(1, 2), :paired(2, 3)]
  expect Comparison(page_copy(ada, false), ben).lines
    == List.filled_by(4, at => Line.paired(at, at))
}
