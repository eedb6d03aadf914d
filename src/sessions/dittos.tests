// How a ditto is compared, settled and written.
import io
import /src/fixtures { ann, family, mary, page_text, tom, with_surnames }
import ./desk {
  Desk, ada_file, around, desk_for, down, escape, files_for, retype, saved_files, small_archive,
  write_copies,
}

with Fs, Disk, FileInfo, FileControl = small_archive()

test "dittos match the entries that they stand for" {
  dittoed: List<Text> = [mary, `",Ann,Daur,F,9,Scholar,do`, `",Tom,Son,M,5,Ditto,DO.`]
  (ada, ben) = each((family, dittoed), (dittoed, family))
  var desk = desk_for(ada, ben)
  expect desk.press("").contains("20 confirmed (100.0%) 0 open")
  expect desk.settle_and_save("") == files_for("ready", around("{ann},agreed"))
}

test "a misread surname is one difference, however many pairs of dittos follow it" {
  (keys, surname, charges) = each(("2", "Hall", [1, 0]), ("tHill\r", "Hill", [1, 1]))
  var desk = desk_for(with_surnames(`Hull,","`), with_surnames("Hall,do,do"))
  expect desk.causes() == "1 misread on 1"

  rows = ["{mary},settled", "{ann},agreed", "{tom},agreed"].map(row => row.replace("Hall", surname))
  expect desk.settle_and_save(keys) == files_for("ready", rows)
  expect desk.charges() == charges.map(count => Size(count))
}

test "a ditto is listed, chosen and charged as the entry that it stands for" {
  var desk = desk_for(with_surnames("Hall,Hall,Dunn"), with_surnames(`Hall,Hall,"`))
  screen = desk.press("\r")
  expect screen.contains("1 open") and screen.contains(`p1:3 surname Dunn " (Hall) one-off`)
  expect screen.contains(`3 ben " Tom Son`)
  _ = desk.press(escape)

  (keys, surname, charges) =
    each(("1", "Dunn", [0, 1]), ("2", "Hall", [1, 0]), ("tHall\r", "Hall", [1, 0]))
  last = "{tom.replace("Hall", surname)},settled"
  expect desk.settle_and_save(keys) == files_for("ready", ["{mary},agreed", "{ann},agreed", last])
  expect desk.charges() == charges.map(count => Size(count))
}

test "a practice list says what a ditto stood for, and sees no confusion of letters in it" {
  var desk = desk_for(with_surnames("Hall,Hull,Hall"), with_surnames("Hall,do,Hall"))
  (key, name, example) =
    each(("1", "ben", `"do (Hall)" for "Hull"`), ("2", "ada", `"Hull" for "Hall"`))
  _ = desk.press("\r{key}")
  expect desk.examples(name) == ["surname: you typed {example}"]
  expect io.read_text("census/review/practice/{name}.txt").contains("Reread the surname column")
}

test "a ditto that stands for a mark can't be chosen, and isn't charged" {
  var desk = desk_for(family, with_surnames(`H?ll,",Hall`))
  expect desk.press("\r{down}2").contains(`p1:2 surname Hall " (H?ll) hard handwriting`)
  expect desk.press("1").contains("✓ ada is right") and desk.charges() == [0, 0]
}

test "dittos for a misread surname aren't a pattern, and match once it's corrected" {
  var desk = desk_for(family, with_surnames(`Hull,","`))
  expect desk.press("").contains("3 open") and desk.app.archive.report.patterns.is_empty()

  retype("ben", with_surnames(`Hall,","`))
  screen = desk.wait()
  expect screen.contains("0 open") and screen.contains("(ready)")
}

test "a ruling on a ditto lapses while the ditto stands for something else" {
  var desk = desk_for(with_surnames("Hall,Dunn,Dunn"), with_surnames(`Hall,",Dunn`))
  expect desk.press("\r2").contains(`" (Hall) ✓ ben is right`)

  retype("ben", with_surnames(`Hill,",Dunn`))
  expect desk.wait().contains(`" (Hill) one-off`) and desk.charges() == [0, 0]

  retype("ben", with_surnames(`HALL,",Dunn`))
  expect desk.wait().contains(`" (HALL) ✓ ben is right`)
}

test "a ditto on a page's first line or under a blank matches only another ditto" {
  dittoed = [mary.replace("Kent", `"`), ann.replace("Scholar", "do"), tom]
  write_copies(family, family)
  for name in ["ada", "ben"] {
    path: Path = "census/volunteers/{name}.csv"
    io.save(path, io.read_text(path).replace("p1", "p0") + page_text("p1", dittoed))
  }

  var desk = Desk()
  expect desk.press("w").contains("0 open")
  expect saved_files()[1].lines()[4..] == [
    `p1,Hall,Mary,Wife,F,38,,"""",agreed`,
    "p1,Hall,Ann,Daur,F,9,do,Kent,agreed",
    "p1,{tom},agreed",
  ]

  io.save(ada_file, io.read_text(ada_file).replace(`"`, "Kent").replace(",do,", ",Scholar,"))
  expect desk.wait().contains("2 open")
}

test "an entry that only ends with a ditto isn't one" {
  var desk = desk_for(family, family[..2] + [tom.replace("Kent", "Hythe do")])
  expect desk.press("").contains("1 open")
  expect desk.press("\r").contains("p1:3 birthplace Kent Hythe do one-off")
}

test "a ditto and a later entry that ends in a quote are separate cells" {
  bare = Text(`",Ann,Daur,F,9,Scholar,Hythe "`)
  saved = Text(`"""",Ann,Daur,F,9,Scholar,"Hythe """`)
  last = Text(`",Tom,Son,M,5,Scholar,"Hythe, Kent"`)
  var desk = desk_for([mary, bare, last], [mary, each(bare, saved), last])
  expect desk.press("").contains("20 confirmed (100.0%) 0 open")
  expect desk.settle_and_save("") == files_for("ready", [
    "{mary},agreed",
    `Hall,Ann,Daur,F,9,Scholar,"Hythe """,agreed`,
    `Hall,Tom,Son,M,5,Scholar,"Hythe, Kent",agreed`,
  ])
}
