// The screens' own tests are in sessions/.
import file_details
import io
import ./archive { Archive }
import ./fixtures { ann, family, family_with, lodgers, mary, page_text, tom, with_surnames }
import ./sessions/desk {
  Desk, ada_file, agreed_header, around, ben_file, decisions_file, desk_for, down, escape,
  files_for, illegible, retype, saved_files, small_archive, up, write_copies, write_decisions,
}

with Fs, Disk, FileInfo, FileControl = small_archive()

test "it says so while the folder can't be read" {
  var desk = Desk()
  io.rename("census/volunteers", "census/moved")
  expect desk.wait().contains("Not up to date")

  io.rename("census/moved", "census/volunteers")
  expect not desk.wait().contains("Not up to date")
}

// What the last version saved when Ada was ruled right about a shift with a misreading in it.
const shift_decisions = `{"settled":[[{"page":"p1","first":"ada","second":"ben"},`
  + `[[{"first":[1014495443,3215156565,3533227990],"second":[1014495443,2610119649,3533227990]},`
  + `[[{"subject":{"first":"hall\tann\tdaur\tf\t9\tscholar\tkent",`
  + `"second":"hall\tann\t\tdour\tf\t9\tscholar\tkent","repeat":0,"column":2},`
  + `"first_row":1,"second_row":1},{"right":"first"}]]]]]],"rulings":[],"acknowledged":[]}`

test "an earlier version's ruling on a shift doesn't settle the value that the shift begins with" {
  write_decisions(shift_decisions)
  var desk = desk_for(family, family_with("Hall,Ann,,Dour,F,9,Scholar,Kent"))
  expect desk.press("\r").contains("✓ ada is right\np1:2 relation Daur Dour one-off")
  expect desk.need() == 2 and desk.charges() == [0, 1]
}

// What an earlier version saved when Ben was ruled right about the first of two lodgers.
const legacy_decisions = `{"rulings":[[{"page":"p1","first":"ada","second":"ben"},`
  + `[[{"first":"nk\tnk\tlodger\tm\t30\tsailor\tnk","second":"nk\tnk\tlodger\tm\t50\tsailor\tnk",`
  + `"repeat":0,"column":4},{"right":"second"}]]]],"acknowledged":[]}`

test "an earlier version's ruling doesn't pass to a line that reads the same" {
  write_decisions(legacy_decisions)
  var desk = desk_for(lodgers([30, 30]), lodgers([50, 50]))
  expect desk.press("\r").contains("p1:2 age 30 50 ✓ ben is right\np1:4 age 30 50 one-off")

  (volunteer, ages) = each(("ben", [30, 50]), ("ben", [40, 50]), ("ada", [50, 30]))
  retype(volunteer, lodgers(ages))
  screen = desk.wait()
  expect screen.contains("p1:4 age 30 50 one-off") and not screen.contains("✓")
}

test "an earlier version's ruling follows its rows once any decision has been saved" {
  write_decisions(legacy_decisions.replace(`"repeat":0`, `"repeat":1`))
  var desk = desk_for(lodgers([30, 30]), lodgers([50, 50]))
  expect desk.press("\ri").contains("✓ illegible\np1:4 age 30 50 ✓ ben is right")

  retype("ben", lodgers([30, 50]))
  expect desk.wait().contains("p1:4 age 30 50 ✓ ben is right")
}

test "an earlier version's ruling can be changed or reopened" {
  write_decisions(legacy_decisions)
  var desk = desk_for(lodgers([30, 30]), lodgers([50, 50]))
  (key, status) = each(("1", "✓ ada is right"), ("u", "one-off"))
  expect desk.press("\r{key}").contains("p1:2 age 30 50 {status}")
}

test "w saves the pages that are ready, and the status of every page" {
  ditto = Text(`",Tom,Son,M,5,Scholar,"Hythe, Kent"`)
  write_copies([mary, ann, ditto], [mary.replace("Hall", "HALL"), ann, ditto])
  io.append_lines(ada_file, page_text("p2", [mary]) + "p3,{mary}\n")
  io.append_lines(ben_file, "p2,{mary}\n")
  var desk = Desk()
  screen = desk.press("w")
  expect screen.contains("p1 Moss ada, ben (ready)") and screen.count("(ready)") == 1
  expect screen.contains("1 page is ready.\nSaved in review: 1 page written, 2 held back.\n")
  expect saved_files() == [
    "page,status\np1,ready\np2,unfinished\np3,one copy\n",
    agreed_header
      + "p1,Hall,Mary,Wife,F,38,,Kent,agreed\n"
      + "p1,Hall,Ann,Daur,F,9,Scholar,Kent,agreed\n"
      + `p1,Hall,Tom,Son,M,5,Scholar,"Hythe, Kent",agreed`
      + "\n",
  ]
}

test "a page is written only while all its differences are settled" {
  var desk = desk_for(family, [
    mary.replace("Mary", "Marv"),
    ann.replace("9", "?"),
    tom.replace("Scholar", "Soldier"),
  ])
  expect desk.settle_and_save("") == files_for("3 open")

  settled = files_for("ready", [
    "Hall,Mary,Wife,F,38,,Kent,settled",
    "Hall,Ann,Daur,F,[illegible],Scholar,Kent,settled",
    "Hall,Tom,Son,M,5,,Kent,settled",
  ])
  expect desk.settle_and_save("1{down}i{down}t\r") == settled and desk.press("").contains("(ready)")

  io.remove("census/review/agreed.csv")
  var restarted = Desk()
  expect restarted.settle_and_save("") == settled
  expect restarted.settle_and_save("u") == files_for("1 open")
}

test "a skipped row is written as it's ruled" {
  var desk = desk_for([mary, "Hall,Ann,Da?r", tom], [mary, tom])
  expect desk.settle_and_save("1") == files_for("ready", around("Hall,Ann,{illegible(5)}one copy"))
  expect desk.settle_and_save("2") == files_for("ready", ["{mary},agreed", "{tom},agreed"])
  expect desk.settle_and_save("i") == files_for("ready", around("{illegible(7)}one copy"))
}

test "a shifted row is written once its moved values are settled, if it fits the header" {
  var desk = desk_for(family_with("Hall,Ann,,Daur,F,8,Scholar,Kent"), family)
  expect desk.settle_and_save("2") == files_for("1 open")
  expect desk.settle_and_save("{down}1")
    == files_for("ready", around("Hall,Ann,Daur,F,8,Scholar,Kent,settled"))
  expect desk.settle_and_save("1") == files_for("extra column")
  expect not desk.press("").contains("(ready)")
  expect desk.settle_and_save("i") == files_for("ready", around("Hall,Ann,{illegible(5)}settled"))
}

test "a value that one copy left out is written if the other is ruled right" {
  var desk = desk_for(family, family_with("Hall,Ann,F,9,Scholar,Kent"))
  expect desk.settle_and_save("1") == files_for("ready", around("{ann},settled"))
  expect desk.settle_and_save("2")
    == files_for("ready", around("Hall,Ann,F,9,Scholar,Kent,,settled"))
}

test "cells that nobody read are written as illegible" {
  var desk = desk_for([mary, ann, "Hall,Tom,?"], ["[illegible]", ann, "Hall,Tom,?"])
  expect desk.settle_and_save("") == files_for("7 open")
  expect desk.settle_and_save("1{down}".repeat(6) + "tSon\r")
    == files_for("ready", ["{mary},settled", "{ann},agreed", "Hall,Tom,Son,{illegible(4)}settled"])
}

test "pages with another header are held back" {
  write_copies(family, family)
  for name in ["cora", "dev"] {
    io.save("census/volunteers/{name}.csv", "page,name,age\na1,Ruth,7\na1,[end]\n")
  }

  var desk = Desk()
  screen = desk.press("w")
  expect screen.contains("ada, ben (ready)") and screen.count("(ready)") == 1
  expect saved_files()[0] == "page,status\na1,other header\np1,ready\n"
  expect saved_files()[1] == files_for("ready", around("{ann},agreed"))[1]
}

test "w replaces both files even if no page has two copies" {
  var desk = desk_for(family, family)
  _ = desk.press("w")
  io.remove(ben_file)
  expect desk.wait().contains("No page has two copies yet.")
  expect desk.press("w").contains("0 pages written, 1 held back.")
  expect saved_files() == files_for("one copy")
}

test "w is refused while a volunteer's file is damaged, whether or not that's been shown" {
  var desk = desk_for(family, family)
  saved = desk.settle_and_save("")
  expect saved == files_for("ready", around("{ann},agreed"))

  ben = io.read_text(ben_file)
  io.append_lines(ben_file, concat(["p2,Ren", [0xe9], "\n"]))
  if each(false, true) { _ = desk.wait() }
  expect desk.press("w").contains("Not saved: volunteers/ben.csv can't be read: it isn't UTF-8")
  expect saved_files() == saved

  io.save(ben_file, ben.replace("Tom", "Tim"))
  expect desk.wait().contains("0 pages are ready.") and not desk.press("").contains("(ready)")
  expect saved_files() == saved
  expect desk.settle_and_save("") == files_for("1 open")
}

table Obstacle      | reason: Str {
  moved_folder      | `"census/volunteers": no such file`
  private_file      | "volunteers/ben.csv can't be read"
  bad_header        | "volunteers/cora.csv can't be read"
  damaged_decisions | "review/decisions.json can't be read"
  lost_decisions    | "review/decisions.json has changed"
  other_coordinator | "review/decisions.json has changed"
}

test "a refused save gives its reason, and leaves both files as they were" {
  var desk = desk_for(family, family_with(ann.replace("Ann", "Amy")))
  saved = desk.settle_and_save("")
  _ = desk.press("\r1{escape}")
  _ = desk.wait()

  obstacle = each(Obstacle.all)
  var other = Desk()
  match obstacle {
    :moved_folder => io.rename("census/volunteers", "census/moved")
    :private_file => file_details.chmod(ben_file, 0)
    :bad_header => io.save("census/volunteers/cora.csv", "shopping list\n")
    :damaged_decisions => io.save(decisions_file, "oops")
    :lost_decisions => io.remove(decisions_file)
    :other_coordinator => _ = other.press("\r2")
  }

  expect desk.press("w").contains("Not saved: {obstacle.reason}") and saved_files() == saved
}

test "another coordinator's ruling is saved once it's on the screen" {
  var desk = desk_for(family, family_with(ann.replace("Ann", "Amy")))
  var other = Desk()
  _ = other.press("\r1")
  screen = desk.press("w")
  expect screen.contains("Not saved") and screen.contains("(ready)")
  expect desk.settle_and_save("") == files_for("ready", around("{ann},settled"))
}

test "w goes by what the volunteers' files hold now" {
  var desk = desk_for(family, family)
  expect desk.press("").contains("(ready)")
  retype("ben", [mary, tom])
  expect desk.press("w").contains("0 pages are ready.") and saved_files() == files_for("1 open")
}

test "with any other problem, w saves and warns" {
  write_copies(family, family)
  match each(0..3) {
    0 => io.save("census/pages.csv", "shopping list\n")
    1 => io.save("census/volunteers/ben.CSV", "shopping list\n")
    else => io.copy_file(ben_file, "census/volunteers/cora.csv")
  }

  var desk = Desk((100, 24))
  expect desk.press("w").contains("1 page written, 0 held back. Some pages may be left out")
  expect saved_files() == files_for("ready", around("{ann},agreed"))
}

test "saving changes no ruling, charge or figure" {
  var desk = desk_for(family, family_with(ann.replace("Ann", "Amy")))
  _ = desk.press("\r1{escape}")
  (before, decisions) = (copy desk.app.archive.report, io.read(decisions_file))
  expect desk.press("w").contains("1 page written")
  expect desk.app.archive.report == before and io.read(decisions_file) == decisions
}

test "it says so if the agreed text doesn't fit on the disk" {
  var desk = desk_for(family, family_with(ann.replace("Ann", "Amy")))
  saved = desk.settle_and_save("")
  _ = desk.press("\r1{escape}")
  Fs.free_bytes = 50  // The statuses would fit.
  expect desk.press("w").contains("Saving stopped") and saved_files() == saved
  expect io.list_names("census/review") == ["agreed.csv", "decisions.json", "status.csv"]
}

// What the last version saved when Ada was ruled right about Ann's surname, and Ben about Tom's.
const ditto_decisions = `{"settled":[[{"page":"p1","first":"ada","second":"ben"},`
  + `[[{"first":[1014495443,3215156565,2325399510],"second":[1014495443,2099864917,3499345878]},`
  + `[[{"subject":{"first":"hall\tann\tdaur\tf\t9\tscholar\tkent",`
  + `"second":"\"\tann\tdaur\tf\t9\tscholar\tkent","repeat":0,"column":0,"is_moved":false},`
  + `"first_row":1,"second_row":1},{"right":"first"}],`
  + `[{"subject":{"first":"dunn\ttom\tson\tm\t5\tscholar\tkent",`
  + `"second":"\"\ttom\tson\tm\t5\tscholar\tkent","repeat":0,"column":0,"is_moved":false},`
  + `"first_row":2,"second_row":2},{"right":"second"}]]]]]],"rulings":[],"acknowledged":[]}`

test "an earlier version's ruling on a ditto applies unless the cell now matches" {
  write_decisions(ditto_decisions)
  var desk = desk_for(with_surnames("Hall,Hall,Dunn"), with_surnames(`Hall,","`))
  expect desk.charges() == [1, 0]
  expect desk.settle_and_save("")
    == files_for("ready", ["{mary},agreed", "{ann},agreed", "{tom},settled"])
}

test "a saved reading that's a ditto no longer applies" {
  var desk = desk_for(with_surnames("H?ll,Hall,Hall"), with_surnames("H?ll,Hull,Hall"))
  _ = desk.press("\rtHall\r{down}")
  _ = desk.press("tZoe\r")
  write_decisions(io.read_text(decisions_file).replace("Zoe", each(`\"`, "do", "Do.", "DITTO")))

  var restarted = Desk()
  expect restarted.charges() == [0, 0] and restarted.press("").contains("1 open")
  expect restarted.press("\r{down}tHall\r").contains("0 open") and restarted.charges() == [0, 1]
}

test "nor does a ditto that was saved before rulings had checksums" {
  write_decisions(legacy_decisions.replace(`"right":"second"`, `"reading":"do"`))
  var desk = desk_for(lodgers([30]), lodgers([50]))
  expect desk.charges() == [0, 0] and desk.press("").contains("1 open")
}

const john_dunn = "Dunn,John,Head,M,40,Miner,Devon"

const dunns: List<Text> = ["Dunn,Ruth,Wife,F,37,,Devon", "Dunn,Tom,Son,M,5,Scholar,Devon"]

// This copy has Mary Hall, and then the head of the Dunns and the rest of them.
fn with_head(head: Str = john_dunn, rest: [Text] = dunns) -> List<Text> {
  [mary, Text(head)] + rest
}

// This one skips the head, and dittos the rest.
const without_head: List<Text> = [mary, `",Ruth,Wife,F,37,,"`, `",Tom,Son,M,5,Scholar,"`]

// What's saved if the page is ready. A head of "" is left out.
fn dunn_files(head: Str, rest: [Text], basis: Str) -> List<Text> {
  kept: List<Text> = if head == "" { [] } else { ["{head},one copy"] }
  files_for("ready", ["{mary},agreed"] + kept + rest.map(row => "{row},{basis}"))
}

const unread_row = illegible(6) + "[illegible]"

test "a skipped line that the partner marked doesn't take the row below it" {
  var desk = desk_for(with_head("[illegible]"), without_head)
  expect desk.causes() == "1 skipped on 2, 2 handwriting on 3, 2 handwriting on 4"
  expect desk.settle_and_save("1{down}".repeat(5)) == dunn_files(unread_row, dunns, "settled")
  expect desk.charges() == [0, 1]
}

test "dittos below a skipped row are listed as its entry, and aren't charged" {
  surname = each("D?nn", "Dnnn")
  head = john_dunn.replace("Dunn", surname)
  var desk = desk_for(with_head(head), without_head)
  screen = desk.press("\r")
  expect screen.contains("3 open") and screen.count("surname Dunn \" ({surname})") == 2
  _ = desk.press(escape)

  expect desk.settle_and_save("1" + "{down}{each("1", "tDunn\r")}".repeat(2))
    == dunn_files(head.replace("D?nn", "[illegible]"), dunns, "settled")
  expect desk.charges() == [0, 1]
}

test "a ditto below a skipped row is chosen as its entry" {
  var desk =
    desk_for(with_head(john_dunn, [dunns[0].replace("Dunn", "Dunne"), dunns[1]]), without_head)
  screen = desk.press("\r")
  expect screen.contains("2 open") and screen.contains(`p1:3 surname Dunne " (Dunn)`)
  _ = desk.press(escape)

  expect desk.settle_and_save(each("1{down}2", "{down}2{up}1")) == files_for("ready", [
    "{mary},agreed",
    "{john_dunn},one copy",
    "{dunns[0]},settled",
    "{dunns[1]},agreed",
  ])
  expect desk.charges() == [1, 1]
}

test "ruling a skipped row out opens the cells that matched through it" {
  var desk = desk_for(with_head(), without_head)
  expect desk.press("").contains("19 confirmed (100.0%) 1 open")
  expect desk.settle_and_save("2") == files_for("4 open")
  if each(false, true) { desk = Desk() }

  screen = desk.press("\r")
  expect screen.contains("15 confirmed (78.9%) 4 open")
  for line in [3, 4] {
    expect screen.contains("p1:{line} surname Dunn \" (Hall) one-off")
    expect screen.contains("p1:{line} birthplace Devon \" (Kent) one-off")
  }

  _ = desk.press(escape)
  expect desk.settle_and_save("") == files_for("4 open")
  expect desk.settle_and_save("{down}1".repeat(4)) == dunn_files("", dunns, "settled")
  expect desk.charges() == [1, 4]

  expect desk.settle_and_save("1") == dunn_files(john_dunn, dunns, "agreed")
  expect desk.press("").contains("19 confirmed (100.0%) 0 open") and desk.charges() == [0, 1]
  expect desk.settle_and_save("2") == dunn_files("", dunns, "settled")
  expect desk.settle_and_save("u") == files_for("1 open") and desk.charges() == [0, 0]
}

test "ruling a skipped row illegible opens them as hard handwriting" {
  var desk = desk_for(with_head(), without_head)
  expect desk.settle_and_save("i") == files_for("4 open")
  expect desk.causes() == "1 skipped on 2, 2 handwriting on 3, 2 handwriting on 4"
  expect desk.settle_and_save("{down}1".repeat(4)) == dunn_files(unread_row, dunns, "settled")
  expect desk.press("").contains("15 confirmed") and desk.charges() == [0, 0]
}

test "no ruling on a skipped row opens a ditto that matches its own copy's entry" {
  rest = dunns.map(row => row.replace("Dunn", "Hall").replace("Devon", "Kent"))
  var desk = desk_for(with_head(john_dunn, rest), without_head)
  (key, head) = each(("1", john_dunn), ("2", ""), ("i", unread_row[..]))
  expect desk.settle_and_save(key) == dunn_files(head, rest, "agreed")
}

type Action = use(event: u8) | cut_file(lines: u8)

test "any keys work on a screen of any size, while a file changes" (
  columns: u8,
  rows: u8,
  actions: List<Action>,
) {
  whole = io.read_text(ben_file)
  var written = whole
  ada = io.read_text(ada_file)
  var desk = Desk((Int(columns), Int(rows) / 4))
  _ = desk.press("")
  for action in actions {
    match action {
      :use(choice) => {
        events = desk.session.active_events().filter(event => event is not :key(:char('q'), _))
        desk.session.send_event(events[choice % events.size])
      }
      :cut_file(lines) => {
        written = whole.lines().first_items(lines % 12).join("\n") + "\n"
        io.save(ben_file, written)
      }
    }

    _ = desk.wait()
  }

  expect desk.app.archive.report.paired == Archive.open("census").report.paired
  expect io.read_text(ben_file) == written and io.read_text(ada_file) == ada
}
