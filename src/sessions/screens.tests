// What the Pages, Agreement, Patterns and Volunteers screens show, and their keys.
import io
import /src/fixtures { ann, family, family_with, halls }
import ./desk {
  Desk, ada_file, ben_file, desk_for, down, escape, retype, small_archive, write_copies,
  write_decisions,
}

with Fs, Disk, FileInfo, FileControl = small_archive()

test "the pages are ranked, with their differences sorted by cause" {
  var desk = Desk()
  screen = desk.press("")
  expect screen.contains("2 pages 41 confirmed (91.1%) 5 open")
  expect screen.contains(
    "P2 Reed ada, ben 91.4% 6 · 1 · 3 ·\nP1 Moss ada, ben (typing) 90.0% 3 1 · · · ·"
  )
}

test "the ranking changes as a file grows, and the selection stays on its page" {
  var desk = Desk()
  io.append_lines(ben_file, "P1,Dean,Amy\nP1,Dean,Joe\n")
  expect desk.wait().contains("Shift\nP1")
  expect desk.selected.contains("P2")
}

test "a page is marked ready as its rulings and files change" {
  var desk = desk_for(family, family_with(ann.replace("Ann", "Amy")))
  before = desk.press("")
  expect before.contains("0 pages are ready.") and not before.contains("(ready)")

  screen = desk.press("\r1{escape}")
  expect screen.contains("ada, ben (ready)") and screen.contains("1 page is ready.")

  retype("ben", halls[1..3])
  later = desk.wait()
  expect later.contains("0 pages are ready.") and not later.contains("(ready)")
}

test "long names don't hide that a page is ready" {
  write_copies(family, family)
  io.rename(ada_file, "census/volunteers/adelaide.fitzwilliam.csv")
  var desk = Desk()
  expect desk.press("").contains("… (ready)")
}

test "agreement is graphed by column, volunteer and hand" {
  var desk = Desk((50, 24))  // This leaves ten cells for a bar.
  screen = desk.press(each("\t", "\x1b[C"))
  expect screen.contains("surname █░░░░░░░░░ 75.0% of 8")
  expect screen.contains("age █████▒▒▒▒▒ 87.5% of 8")
  expect screen.contains("ada ███████▒░░ 91.1% of 45\nben ███████▒░░ 91.1% of 45")
  expect screen.contains("Moss ██████▒▒▒▒ 90.0% of 10")
  expect screen.contains("Bars run from 70% to 100%.")
}

test "an acknowledged pattern settles nothing, and comes back with its next case" {
  var desk = Desk()
  expect desk.press("\t\t").contains("5 open 1 pattern\n")

  screen = desk.press("a")
  expect screen.contains("n confused with u 3 1 typing slip acknowledged")
  expect screen.contains("5 open\n")
  expect desk.press("u").contains("3 new") and desk.press("a").contains("acknowledged")

  io.save(ben_file, io.read_text(ben_file).replace("Louisa", "Lonisa"))
  expect desk.wait().contains("n confused with u 4 1 typing slip 1 new")
}

test "a pattern's cases can be opened and settled" {
  var desk = Desk()
  screen = desk.press("\t\t\r1")
  expect screen.contains("Snsan ✓ ada is right") and not screen.contains("skipped row")
}

test "nobody is charged until a difference is settled" {
  var desk = Desk()
  expect desk.press("\t\t\t").contains("ada 2 91.1% 5 ·\nben 2 91.1% 5 ·")

  desk = Desk()
  screen = desk.press("\r1{escape}\t\t\t{down}")
  expect screen.contains("ada 2 91.1% 4 ·\nben 2 91.1% 4 1")
  expect screen.contains("1. Check that no row is skipped (1 time)")
}

test "practice lists are saved for one volunteer or for all" {
  var desk = Desk()
  expect desk.press("\r1{escape}\t\t\t{down}s").contains("Saved ben.txt")
  expect io.list_names("census/review/practice") == ["ben.txt"]
  expect io.read_text("census/review/practice/ben.txt").contains("P2, line 3")

  expect desk.press("S").contains("Saved 2 lists")
  expect io.read_text("census/review/practice/ada.txt").contains("Nothing to practice")

  Fs.free_bytes = 0
  expect desk.press("S").contains("Saving stopped at ada's list")
}

test "a practice list has five lessons at most, and those that tie are in order" {
  var desk = desk_for([ann], ["Halls,Anne,Daur.,F,19,Scholars,Kent."])
  expect desk.press("").contains("1 confirmed (14.2%) 6 open")

  _ = desk.press("\r" + "1{down}".repeat(6) + "{escape}\t\t\tS")
  expect desk.charges() == [0, 6]
  lines = io.read_text("census/review/practice/ben.txt").lines().map(line => Text(line))
  columns = ["surname", "name", "relation", "age", "occupation"]
  expect lines.filter(line => line.ends_with("(1 time)"))
    == List.filled_by(5, at => "{at + 1}. Reread the {columns[at]} column (1 time)")
}

test "it says why a practice list isn't saved while the decisions are damaged" {
  var desk = Desk()
  write_decisions("oops")
  expect desk.press("\t\t\ts").contains("ada's list: review/decisions.json is damaged")
}
