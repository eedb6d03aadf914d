import ./fixtures { halls, household, row }

fn plain(rows: [Row]) -> List<Candidate> { rows.map(cells => Candidate { cells }) }

// Draws the steps, with = for a pair and the copy's number for a row that only it has.
fn picture(first: [Text], second: [Text], is_second_finished: Bool = true) -> Text {
  (ours, theirs) = (first.map(line => row(line)), second.map(line => row(line)))
  steps = align(plain(ours), plain(theirs), ours, theirs, true, is_second_finished)
  steps.map(step => mark(step)).join("")
}

table mark(step: Step) -> Str {
  :both        => "="
  :first_only  => "1"
  :second_only => "2"
}

test "a skipped row is one gap, even if every other row has a slip" {
  skipped = each(0..household.size)
  slip = each("ur", "nr", "?")
  var short = household.map(line => line.replace("ur", slip).replace("unce", slip))
  _ = short.remove(skipped)

  expected = "=".repeat(skipped) + "1" + "=".repeat(short.size - skipped)
  expect picture(household, short, each(true, false)) == expected
  expect picture(short, household) == expected.replace("1", "2")
}

test "each volunteer can skip a different row" {
  expect picture(household[..1] + household[2..], household[..5] + household[6..]) == "=2===1="
}

test "rows with nothing in common are two gaps" {
  expect picture(household[..5] + household[6..], household[..4] + household[5..]) == "====12="
}

test "a row that's shifted or unreadable is still paired" {
  first = household.map(line => line + ",")
  var second = copy first[1..]
  second[1] = each(",Turner,Samuel,Son,12,Scholar,Kent", "?,?,?,?,?,?,")
  expect picture(first, second) == "1======"
}

test "the last row of an unfinished copy isn't paired with its twin further down" {
  page = household + household[1..2]
  expect picture(page, page[..2], is_second_finished: false) == "==111111"
}

test "a copy may be empty" {
  expect picture([], []) == ""
  expect picture([], household[..2]) == "22"
}

test "a shifted row beside a skipped one isn't paired with its sister" {
  mary = "Barnes,Mary,Daughter,F,6,Scholar,Wales,"
  louisa = "Barnes,Louisa,Daughter,F,14,Scholar,Wales,"
  shifted = "Barnes,Louisa,,Daughter,F,14,Scholar,Wales"
  expect picture([shifted, mary], [louisa]) == "=1"
  expect picture([louisa], [mary, shifted]) == "2="
}

test "a skipped twin is noticed at once on a wide form" {
  twins = household[2..4].map(line => line + ",Yes".repeat(25))
  expect picture(twins, twins[1..], is_second_finished: false) == "1="
}

test "a marked line that fits two neighbors goes with the earlier, whichever has blanks" {
  at = each(0..4)
  marked: List<Text> = [each("?,,,,,,", "Hall,?,,,,,", "Holl,[illegible],,,,,")]
  short = halls[..at] + marked + halls[at + 2..]
  expected = "=".repeat(at + 1) + "1" + "=".repeat(4 - at)
  expect picture(halls, short) == expected
  expect picture(short, halls) == expected.replace("1", "2")
}

test "a marked line goes with the later of two neighbors if that fits better" {
  expect picture(halls[4..], ["Dunn,?,,,,,"]) == "1="
  expect picture(halls[1..3], ["?,?,?,?,?,?,?"]) == "1="
}

test "a marked line is paired with a row that's mostly blank" {
  marked: List<Text> = [each("?,,,,,,", "?,?,?,?,?,?,?", "Hall,?,,,,,")]
  expect picture([each("Hall,Ann,,,,,", ",,Daur,,,,")], marked, each(true, false)) == "="
}

// These are the conditions of Copies.is_clear. If real rows didn't meet them, its claim would be
// empty.
test "a household's rows are clear of each other, even with a slip, a mark or a shift in each" {
  rows = household.map(line => row(line + ","))
  whole = plain(rows)
  (right, wrong) =
    each(("ur", "nr"), ("ur", "?"), ("Kent", "Wales"), ("Scholar,Kent,", ",Scholar,Kent"))
  for own, line in household {
    cells = row((line + ",").replace(right, wrong))
    typed = Candidate { cells }
    cost = pair_cost(whole[own], typed)
    expect surcharge(whole[own]) == 0 and cost <= inexact_cost + similar_cost
    expect whole.count(other => pair_cost(other, typed) < cost + inexact_cost) == 1
  }
}

test "a smudged row goes with its exact copy, and not with a twin that was skipped" {
  page: List<Text> = ["Hall,Ann,9", "Hall,?,9", "Dunn,Hugh,60"]
  expect picture(page, page[1..], each(true, false)) == "1=="
}

const sisters: List<Text> = [
  "Hall,Ann,Daur,F,14,Scholar,Kent",
  "Hall,Jane,Daur,F,12,Scholar,Kent",
  "Hall,Ruth,Daur,F,9,Scholar,Kent",
]

test "a skipped sister doesn't spoil the next, though the skipper is ahead of the other copy" {
  expect picture(sisters[1..], sisters[..2], is_second_finished: false) == "2=1"
}

test "a skipped sister doesn't spoil the next, though the other copy skips a third" {
  expect picture(sisters[1..] + halls[5..], sisters[..2] + halls[5..]) == "2=1="
}

test "a row that's only begun, or is mostly dittos, isn't two skipped rows" {
  short: List<Text> = [each("Hall,Jane,,,,,", `",Jane,",",",","`)]
  expect picture(halls[..4], halls[..3] + short, each(true, false)) == "===="
  expect picture([halls[3] + ",No".repeat(25)], [short[0] + ",".repeat(25)], false) == "="
}

// The second copy's ages and occupations are a row too high.
fn slid(surname: Str, place: Str) -> (List<Text>, List<Text>) {
  (names, details) = (["Tom", "Hugh", "Fred"], ["19,Carter", "17,Groom", "15,Porter", "12,Miner"])
  (
    List.filled_by(3, at => "{surname},{names[at]},Son,{details[at]},{place}"),
    List.filled_by(3, at => "{surname},{names[at]},Son,{details[at + 1]},{place}"),
  )
}

test "each slide on a page is paired line for line, and a skip beside them stays" {
  ((hall, hall_slid), (dunn, dunn_slid)) = (slid("Hall", "Kent"), slid("Dunn", "Wales"))
  (before, after) = (copy household[5..], copy household[..1])
  expect picture(before + hall + after + dunn, before[1..] + hall_slid + after + dunn_slid)
    == "1========"
  expect picture(before[1..] + hall + after + dunn_slid, before + hall_slid + after + dunn)
    == "2========"
}

test "a row that hasn't been reached isn't the second skip of a slide" {
  (level, moved) = slid("Hall", "Kent")
  expect picture(moved, level, is_second_finished: false) == "2==1"
  expect picture(moved, level) == "==="
}
