// What the Files screen says of each file in volunteers/.
import io
import /src/fixtures { family, header }
import ./desk { Desk, ben_file, small_archive, write_copies }

with Fs, Disk, FileInfo, FileControl = small_archive()

table Stem | text: Str {
  cy       | "cy"
  di       | "di.2"
  hidden   | ".cy"
  lock     | "~cy"
}

table Suffix | text: Str  | is_csv: Bool {
  lower      | ".csv"     | true
  upper      | ".CSV"     | true
  mixed      | ".Csv"     | true
  backup     | ".csv.bak" | false
  sheet      | ".xlsx"    | false
}

test "whatever isn't compared is listed with the files" {
  io.save("census/volunteers/cy.csv", header + "P3,Dean,Amy\nP3,De")
  io.save("census/volunteers/di.csv", "shopping list\n")
  var desk = Desk()
  screen = desk.press("\t\t\t\t")
  expect screen.contains("1 problem") and screen.contains("volunteers/di.csv is left out")
  expect screen.contains("cy.csv has 1 row on 1 page. Its last line is waiting")
  expect screen.contains("P3 has only cy's copy so far.")
  expect desk.press("\x1b[Ds").contains("Some pages may be left out")
}

test "a file's ending counts in any case, and the files that aren't read are listed" {
  write_copies(family, family)
  io.rename(ben_file, "census/volunteers/ben.CSV")
  io.save("census/volunteers/cora.xlsx", "")
  io.save("census/volunteers/~$cora.xlsx", "")
  var desk = Desk()
  expect desk.press("").contains("ada, ben")

  screen = desk.press("\t\t\t\t")
  expect screen.contains("20 confirmed (100.0%) 0 open\n") and screen.contains("ben.CSV has 3 rows")
  expect screen.contains("\ncora.xlsx is not read") and not screen.contains("~$")

  io.save(ben_file, io.read_text("census/volunteers/ben.CSV").replace("Tom", "Tim"))
  later = desk.wait()
  expect later.contains("1 open 1 problem\n") and later.contains("ben.CSV is left out")
  expect later.contains("ben.csv has 3 rows")
  expect desk.press("\t\r").contains("name Tom Tim")
}

// Each change adds a file, or removes it if it's there.
test "the Files screen accounts for each file, as files come and go" (
  changes: List<(Stem, Suffix)>,
) {
  var desk = Desk((120, 40)), present = Set<(Stem, Suffix)>()
  _ = desk.press("\t\t\t\t")
  for change in changes {
    path: Path = "census/volunteers/{change.0.text}{change.1.text}"
    if present.has(change) {
      io.remove(path)
      _ = present.swap_remove(change)
    } else {
      io.save(path, header + "{change.0.name}-{change.1.name},Hall\n")
      present.add(change)
    }

    screen = desk.wait()
    var problems = 0
    for stem in Stem.all {
      rivals = Suffix.all.count(suffix => suffix.is_csv and present.has((stem, suffix)))
      for suffix in Suffix.all {
        is_listed = present.has((stem, suffix)) and stem is :cy | :di
        is_read = is_listed and (suffix is :lower or (suffix.is_csv and rivals == 1))
        is_problem = is_listed and suffix.is_csv and not is_read
        name = "{stem.text}{suffix.text}"
        expect screen.contains("\n{name} has 1 row") == is_read
        expect screen.contains("\n{stem.name}-{suffix.name} has only {stem.text}'s") == is_read
        expect screen.contains("/{name} is left out") == is_problem
        expect screen.contains("\n{name} is not read") == (is_listed and not suffix.is_csv)
        if is_problem { problems += 1 }
      }
    }

    expect desk.app.archive.report.problems().size == problems
  }
}
