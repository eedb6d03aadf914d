// Settling a difference by a key or a typed reading.
import io
import /src/difference { Side }
import /src/entry { Entry }
import /src/fixtures { ann, mary, with_surnames }
import ./desk { Desk, decisions_file, desk_for, down, escape, files_for, small_archive }

with Fs, Disk, FileInfo, FileControl = small_archive()

const surname_entries: List<Text> = ["Hall", "Hull", "H?ll", "", `"`]

test "a difference is settled with one key, stays settled, and can be reopened" {
  var desk = Desk()
  expect desk.press("\r1").contains("(no row) ✓ ada is right")
  expect desk.press("{down}2").contains("Snsan ✓ ben is right")
  expect desk.press("{down}i").contains("Bnnce ✓ illegible")

  var later = Desk()
  expect later.press("").contains("2 open")
  expect later.press("{down}\ru").contains("(no row) skipped row")
}

test "a ruling that can't be saved is reported, and the difference stays open" {
  var desk = Desk()
  Fs.free_bytes = 0
  screen = desk.press("\r1")
  expect screen.contains("Not saved") and screen.contains("5 open")
}

test "two unreadable entries are settled by a third reading, which doesn't confirm them" {
  var desk = Desk()
  expect desk.press("{down}\r12").contains("5 open")
  expect desk.press("t3q{escape}").contains("? ? hard handwriting")

  screen = desk.press("t31\r")
  expect screen.contains(`✓ reads "31"`) and screen.contains("41 confirmed (91.1%) 4 open")
}

test "a reading that's marked unreadable rules the cell illegible" {
  var desk = desk_for([mary, ann], [mary, ann.replace("Ann", "Amy")])
  expect desk.press("\rtA?n\r").contains("Ann Amy ✓ illegible") and desk.charges() == [0, 0]

  _ = desk.press(escape)
  expect desk.settle_and_save("")
    == files_for("ready", ["{mary},agreed", "Hall,[illegible],Daur,F,9,Scholar,Kent,settled"])
}

test "a reading that's a ditto is refused" {
  var desk = desk_for(with_surnames("H?ll,Hall,Hall"), with_surnames("H?ll,Hull,Hall"))
  _ = desk.press("\rtHall\r{down}")
  saved = io.read(decisions_file)
  screen = desk.press("t{each(`"`, "do", "Do.", "DITTO")}\r")
  expect desk.charges() == [0, 0] and screen.contains("1 open")
  expect screen.contains("spell it out") and io.read(decisions_file) == saved

  (reading, charges) = each(("Hall", [0, 1]), ("Hythe do", [1, 1]))
  settled = desk.press("t{reading}\r")
  expect settled.contains("✓ reads \"{reading}\"") and not settled.contains("spell it out")
  expect desk.charges() == charges.map(count => Size(count))
}

test "whatever reading is typed, nobody is charged whose entry is what's written" {
  set_time_limit(120s)
  (ada_above, ben_above) = each(("Hall", "Hall"), ("Hall", "Hull"), ("Hill", "Hull"), ("?", "?"))
  var desk = desk_for(
    with_surnames("{ada_above},{each(surname_entries)},Hall"),
    with_surnames("{ben_above},{each(surname_entries)},Hall"),
  )
  readings = [Text("Hall"), each(surname_entries + [Text(" HALL"), Text("Do.")])]
  _ = desk.press("\r")
  for at, found in copy desk.app.archive.report.page("p1").comparison.differences {
    _ = desk.press("t{readings[found.line]}\r")
    if desk.app.archive.report.page("p1").rulings[at] is none { _ = desk.press("tHall\r") }
    _ = desk.press(down)
  }

  _ = desk.press(escape)
  written = desk.settle_and_save("")[1].lines()[1..].map(line => Entry(line.split(',').list()[1]))
  page = desk.app.archive.report.page("p1")
  for at, found in page.comparison.differences {
    :cell(cell) = found.what else panic("only the surnames differ")
    for side in Side.all {
      is_written = cell.entry(side).meaning().key == written[found.line].key
      expect not (is_written and page.is_charged(at, side))
    }
  }
}
