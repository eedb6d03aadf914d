// What w saves, and when it's refused.
import file_details
import io
import /src/fixtures { ann, family, family_with, mary, page_text, tom }
import ./desk {
  Desk, ada_file, agreed_header, around, ben_file, decisions_file, desk_for, down, escape,
  files_for, illegible, retype, saved_files, small_archive, write_copies,
}

with Fs, Disk, FileInfo, FileControl = small_archive()

table Obstacle      | reason: Str {
  moved_folder      | `"census/volunteers": no such file`
  private_file      | "volunteers/ben.csv can't be read"
  bad_header        | "volunteers/cora.csv can't be read"
  damaged_decisions | "review/decisions.json can't be read"
  lost_decisions    | "review/decisions.json has changed"
  other_coordinator | "review/decisions.json has changed"
}

test "w saves the pages that are ready, and the status of every page" {
  ditto = Text(`",Tom,Son,M,5,Scholar,"Hythe, Kent"`)
  write_copies([mary, ann, ditto], [mary.replace("Hall", "HALL"), ann, ditto])
  io.append_lines(ada_file, page_text("p2", [mary]) + "p3,{mary}\n")
  io.append_lines(ben_file, "p2,{mary}\n")
  var desk = Desk()
  screen = desk.press("w")
  expect screen.contains("p1 Moss ada, ben (ready)") and screen.count("(ready)") == 1
  expect screen.contains("1 page is ready.\nSaved in review: 1 page written, 2 held back.\n")
  expect saved_files() == [
    "page,status\np1,ready\np2,unfinished\np3,one copy\n",
    agreed_header
      + "p1,Hall,Mary,Wife,F,38,,Kent,agreed\n"
      + "p1,Hall,Ann,Daur,F,9,Scholar,Kent,agreed\n"
      + `p1,Hall,Tom,Son,M,5,Scholar,"Hythe, Kent",agreed`
      + "\n",
  ]
}

test "a page is written only while all its differences are settled" {
  var desk = desk_for(family, [
    mary.replace("Mary", "Marv"),
    ann.replace("9", "?"),
    tom.replace("Scholar", "Soldier"),
  ])
  expect desk.settle_and_save("") == files_for("3 open")

  settled = files_for("ready", [
    "Hall,Mary,Wife,F,38,,Kent,settled",
    "Hall,Ann,Daur,F,[illegible],Scholar,Kent,settled",
    "Hall,Tom,Son,M,5,,Kent,settled",
  ])
  expect desk.settle_and_save("1{down}i{down}t\r") == settled and desk.press("").contains("(ready)")

  io.remove("census/review/agreed.csv")
  var restarted = Desk()
  expect restarted.settle_and_save("") == settled
  expect restarted.settle_and_save("u") == files_for("1 open")
}

test "a skipped row is written as it's ruled" {
  var desk = desk_for([mary, "Hall,Ann,Da?r", tom], [mary, tom])
  expect desk.settle_and_save("1") == files_for("ready", around("Hall,Ann,{illegible(5)}one copy"))
  expect desk.settle_and_save("2") == files_for("ready", ["{mary},agreed", "{tom},agreed"])
  expect desk.settle_and_save("i") == files_for("ready", around("{illegible(7)}one copy"))
}

test "a shifted row is written once its moved values are settled, if it fits the header" {
  var desk = desk_for(family_with("Hall,Ann,,Daur,F,8,Scholar,Kent"), family)
  expect desk.settle_and_save("2") == files_for("1 open")
  expect desk.settle_and_save("{down}1")
    == files_for("ready", around("Hall,Ann,Daur,F,8,Scholar,Kent,settled"))
  expect desk.settle_and_save("1") == files_for("extra column")
  expect not desk.press("").contains("(ready)")
  expect desk.settle_and_save("i") == files_for("ready", around("Hall,Ann,{illegible(5)}settled"))
}

test "a value that one copy left out is written if the other is ruled right" {
  var desk = desk_for(family, family_with("Hall,Ann,F,9,Scholar,Kent"))
  expect desk.settle_and_save("1") == files_for("ready", around("{ann},settled"))
  expect desk.settle_and_save("2")
    == files_for("ready", around("Hall,Ann,F,9,Scholar,Kent,,settled"))
}

test "cells that nobody read are written as illegible" {
  var desk = desk_for([mary, ann, "Hall,Tom,?"], ["[illegible]", ann, "Hall,Tom,?"])
  expect desk.settle_and_save("") == files_for("7 open")
  expect desk.settle_and_save("1{down}".repeat(6) + "tSon\r")
    == files_for("ready", ["{mary},settled", "{ann},agreed", "Hall,Tom,Son,{illegible(4)}settled"])
}

test "the agreed text has commas, whatever separators the volunteers used" {
  write_copies([mary, ann], [mary, ann.replace("Hall", `"`)])
  io.save(ada_file, io.read_text(ada_file).replace(",", "\t"))
  io.save(ben_file, io.read_text(ben_file).replace(",", "|"))
  var desk = Desk()
  expect desk.press("").contains("13 confirmed (100.0%) 0 open")
  expect desk.settle_and_save("") == files_for("ready", ["{mary},agreed", "{ann},agreed"])
}

test "pages with another header are held back" {
  write_copies(family, family)
  for name in ["cora", "dev"] {
    io.save("census/volunteers/{name}.csv", "page,name,age\na1,Ruth,7\na1,[end]\n")
  }

  var desk = Desk()
  screen = desk.press("w")
  expect screen.contains("ada, ben (ready)") and screen.count("(ready)") == 1
  expect saved_files()[0] == "page,status\na1,other header\np1,ready\n"
  expect saved_files()[1] == files_for("ready", around("{ann},agreed"))[1]
}

test "w replaces both files even if no page has two copies" {
  var desk = desk_for(family, family)
  _ = desk.press("w")
  io.remove(ben_file)
  expect desk.wait().contains("No page has two copies yet.")
  expect desk.press("w").contains("0 pages written, 1 held back.")
  expect saved_files() == files_for("one copy")
}

test "w goes by what the volunteers' files hold now" {
  var desk = desk_for(family, family)
  expect desk.press("").contains("(ready)")
  retype("ben", [mary, tom])
  expect desk.press("w").contains("0 pages are ready.") and saved_files() == files_for("1 open")
}

test "saving changes no ruling, charge or figure" {
  var desk = desk_for(family, family_with(ann.replace("Ann", "Amy")))
  _ = desk.press("\r1{escape}")
  (before, decisions) = (copy desk.app.archive.report, io.read(decisions_file))
  expect desk.press("w").contains("1 page written")
  expect desk.app.archive.report == before and io.read(decisions_file) == decisions
}

test "with any other problem, w saves and warns" {
  write_copies(family, family)
  match each(0..3) {
    0 => io.save("census/pages.csv", "shopping list\n")
    1 => io.save("census/volunteers/ben.CSV", "shopping list\n")
    else => io.copy_file(ben_file, "census/volunteers/cora.csv")
  }

  var desk = Desk((100, 24))
  expect desk.press("w").contains("1 page written, 0 held back. Some pages may be left out")
  expect saved_files() == files_for("ready", around("{ann},agreed"))
}

test "w is refused while a volunteer's file is damaged, whether or not that's been shown" {
  var desk = desk_for(family, family)
  saved = desk.settle_and_save("")
  expect saved == files_for("ready", around("{ann},agreed"))

  ben = io.read_text(ben_file)
  io.append_lines(ben_file, concat(["p2,Ren", [0xe9], "\n"]))
  if each(false, true) { _ = desk.wait() }
  expect desk.press("w").contains("Not saved: volunteers/ben.csv can't be read: it isn't UTF-8")
  expect saved_files() == saved

  io.save(ben_file, ben.replace("Tom", "Tim"))
  expect desk.wait().contains("0 pages are ready.") and not desk.press("").contains("(ready)")
  expect saved_files() == saved
  expect desk.settle_and_save("") == files_for("1 open")
}

test "a refused save gives its reason, and leaves both files as they were" {
  var desk = desk_for(family, family_with(ann.replace("Ann", "Amy")))
  saved = desk.settle_and_save("")
  _ = desk.press("\r1{escape}")
  _ = desk.wait()

  obstacle = each(Obstacle.all)
  var other = Desk()
  match obstacle {
    :moved_folder => io.rename("census/volunteers", "census/moved")
    :private_file => file_details.chmod(ben_file, 0)
    :bad_header => io.save("census/volunteers/cora.csv", "shopping list\n")
    :damaged_decisions => io.save(decisions_file, "oops")
    :lost_decisions => io.remove(decisions_file)
    :other_coordinator => _ = other.press("\r2")
  }

  expect desk.press("w").contains("Not saved: {obstacle.reason}") and saved_files() == saved
}

test "another coordinator's ruling is saved once it's on the screen" {
  var desk = desk_for(family, family_with(ann.replace("Ann", "Amy")))
  var other = Desk()
  _ = other.press("\r1")
  screen = desk.press("w")
  expect screen.contains("Not saved") and screen.contains("(ready)")
  expect desk.settle_and_save("") == files_for("ready", around("{ann},settled"))
}

test "it says so if the agreed text doesn't fit on the disk" {
  var desk = desk_for(family, family_with(ann.replace("Ann", "Amy")))
  saved = desk.settle_and_save("")
  _ = desk.press("\r1{escape}")
  Fs.free_bytes = 50  // The statuses would fit.
  expect desk.press("w").contains("Saving stopped") and saved_files() == saved
  expect io.list_names("census/review") == ["agreed.csv", "decisions.json", "status.csv"]
}
