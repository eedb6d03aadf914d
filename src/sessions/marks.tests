// A mark that ends a row, and the cells that it covers.
import io
import /src/fixtures { halls, halls_with }
import ./desk { desk_for, down, escape, small_archive }

with Fs, Disk, FileInfo, FileControl = small_archive()

test "one mark for a whole line is hard handwriting, and nobody is charged for it" {
  var desk = desk_for(halls, halls_with([("Ann", each("[illegible]", "[illegible],,,,,,", "?"))]))
  screen = desk.press("")
  expect screen.contains("34 confirmed (82.9%) 7 open") and screen.contains("82.9% 21 7 · · · ·")
  expect desk.causes() == "7 handwriting on 3"

  settled = desk.press("\r" + "1{down}".repeat(7) + "{escape}\t\t\tS")
  expect settled.contains("ada 1 82.9% · ·\nben 1 82.9% · ·")
  expect io.read_text("census/review/practice/{each("ada", "ben")}.txt")
    .contains("Nothing to practice")
}

test "a mark covers the rest of a row that was begun" {
  var desk = desk_for(halls, halls_with([("Ann", each("Hall,?", "Hall,[illegible]"))]))
  expect desk.press("").contains("35 confirmed (85.3%) 6 open")
  expect desk.causes() == "6 handwriting on 3"
}

test "a mark doesn't cover a cell that the other copy leaves blank" {
  var desk = desk_for(halls_with([("Mary", "?")]), halls)
  expect desk.press("").contains("35 confirmed (85.3%) 6 open")
  expect desk.causes() == "6 handwriting on 2"
  expect not desk.press("\r").contains("p1:2 occupation")
}

test "a mark covers the other copy's marks, as far as they go" {
  (marks, open) = each(("?,?,?,?,?,?,?", 7), ("?", 1))
  var desk = desk_for(halls_with([("Ann", "[illegible]")]), halls_with([("Ann", marks)]))
  expect desk.press("").contains("34 confirmed")
  expect desk.causes() == "{open} handwriting on 3"
}

test "a mark covers nothing if something is typed after it" {
  var desk = desk_for(halls, halls_with([("Ann", "Hall,?,Daur")]))
  expect desk.press("").contains("36 confirmed (87.8%) 5 open")
  expect desk.causes() == "1 handwriting on 3, 4 misread on 3"
}

test "a covered cell doesn't look blank, and can't be ruled right" {
  var desk = desk_for(halls, halls_with([("Mary", "Hall,?")]))
  screen = desk.press("\r{down}2")
  expect screen.contains("p1:2 relation Wife (?) hard handwriting") and screen.contains("5 open")
  expect screen.contains("2 ben Hall ? (?) (?) (?) (?)") and not screen.contains("(blank)")
}

test "a row that's skipped near a marked line is still one omission" {
  (skipped, line) = each(("Tom", 5), ("Jane", 4))
  var desk = desk_for(halls, halls_with([("Ann", "[illegible]"), (skipped, "")]))
  expect desk.press("").contains("27 confirmed (79.4%) 8 open")
  expect desk.causes() == "7 handwriting on 3, 1 skipped on {line}"
}

test "several lines in a row can be marked" {
  mark = "[illegible]"
  var desk = desk_for(halls, halls_with([("Mary", mark), ("Ann", mark), ("Jane", mark)]))
  expect desk.press("").contains("21 confirmed (51.2%) 20 open")
  expect desk.causes() == "6 handwriting on 2, 7 handwriting on 3, 7 handwriting on 4"
}

test "an unfinished copy can end with a marked line" {
  var desk = desk_for(halls, halls_with([("Ann", "[illegible]")])[..3], is_ben_finished: false)
  expect desk.press("").contains("13 confirmed (65.0%) 7 open")
  expect desk.causes() == "7 handwriting on 3"
}
