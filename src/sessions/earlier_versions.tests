// Decisions that earlier versions saved still open, and apply where they should.
import io
import /src/fixtures { ann, family, family_with, lodgers, mary, tom, with_surnames }
import ./desk {
  Desk, decisions_file, desk_for, down, files_for, retype, small_archive, write_decisions,
}

with Fs, Disk, FileInfo, FileControl = small_archive()

// This is from before rulings had checksums. Ben was ruled right about the first of two lodgers.
const lodger_decisions = `{"rulings":[[{"page":"p1","first":"ada","second":"ben"},`
  + `[[{"first":"nk\tnk\tlodger\tm\t30\tsailor\tnk","second":"nk\tnk\tlodger\tm\t50\tsailor\tnk",`
  + `"repeat":0,"column":4},{"right":"second"}]]]],"acknowledged":[]}`

// This is from before a shift's values were compared. Ada was ruled right about a shift with a
// misreading in it.
const shift_decisions = `{"settled":[[{"page":"p1","first":"ada","second":"ben"},`
  + `[[{"first":[1014495443,3215156565,3533227990],"second":[1014495443,2610119649,3533227990]},`
  + `[[{"subject":{"first":"hall\tann\tdaur\tf\t9\tscholar\tkent",`
  + `"second":"hall\tann\t\tdour\tf\t9\tscholar\tkent","repeat":0,"column":2},`
  + `"first_row":1,"second_row":1},{"right":"first"}]]]]]],"rulings":[],"acknowledged":[]}`

// This is from before dittos stood for anything. Ada was ruled right about Ann's surname, and Ben
// about Tom's.
const ditto_decisions = `{"settled":[[{"page":"p1","first":"ada","second":"ben"},`
  + `[[{"first":[1014495443,3215156565,2325399510],"second":[1014495443,2099864917,3499345878]},`
  + `[[{"subject":{"first":"hall\tann\tdaur\tf\t9\tscholar\tkent",`
  + `"second":"\"\tann\tdaur\tf\t9\tscholar\tkent","repeat":0,"column":0,"is_moved":false},`
  + `"first_row":1,"second_row":1},{"right":"first"}],`
  + `[{"subject":{"first":"dunn\ttom\tson\tm\t5\tscholar\tkent",`
  + `"second":"\"\ttom\tson\tm\t5\tscholar\tkent","repeat":0,"column":0,"is_moved":false},`
  + `"first_row":2,"second_row":2},{"right":"second"}]]]]]],"rulings":[],"acknowledged":[]}`

test "an earlier version's ruling doesn't pass to a line that reads the same" {
  write_decisions(lodger_decisions)
  var desk = desk_for(lodgers([30, 30]), lodgers([50, 50]))
  expect desk.press("\r").contains("p1:2 age 30 50 ✓ ben is right\np1:4 age 30 50 one-off")

  (volunteer, ages) = each(("ben", [30, 50]), ("ben", [40, 50]), ("ada", [50, 30]))
  retype(volunteer, lodgers(ages))
  screen = desk.wait()
  expect screen.contains("p1:4 age 30 50 one-off") and not screen.contains("✓")
}

test "an earlier version's ruling follows its rows once any decision has been saved" {
  write_decisions(lodger_decisions.replace(`"repeat":0`, `"repeat":1`))
  var desk = desk_for(lodgers([30, 30]), lodgers([50, 50]))
  expect desk.press("\ri").contains("✓ illegible\np1:4 age 30 50 ✓ ben is right")

  retype("ben", lodgers([30, 50]))
  expect desk.wait().contains("p1:4 age 30 50 ✓ ben is right")
}

test "an earlier version's ruling can be changed or reopened" {
  write_decisions(lodger_decisions)
  var desk = desk_for(lodgers([30, 30]), lodgers([50, 50]))
  (key, status) = each(("1", "✓ ada is right"), ("u", "one-off"))
  expect desk.press("\r{key}").contains("p1:2 age 30 50 {status}")
}

test "an earlier version's ruling on a shift doesn't settle the value that the shift begins with" {
  write_decisions(shift_decisions)
  var desk = desk_for(family, family_with("Hall,Ann,,Dour,F,9,Scholar,Kent"))
  expect desk.press("\r").contains("✓ ada is right\np1:2 relation Daur Dour one-off")
  expect desk.need() == 2 and desk.charges() == [0, 1]
}

test "an earlier version's ruling on a ditto applies unless the cell now matches" {
  write_decisions(ditto_decisions)
  var desk = desk_for(with_surnames("Hall,Hall,Dunn"), with_surnames(`Hall,","`))
  expect desk.charges() == [1, 0]
  expect desk.settle_and_save("")
    == files_for("ready", ["{mary},agreed", "{ann},agreed", "{tom},settled"])
}

test "a saved reading that's a ditto no longer applies" {
  var desk = desk_for(with_surnames("H?ll,Hall,Hall"), with_surnames("H?ll,Hull,Hall"))
  _ = desk.press("\rtHall\r{down}")
  _ = desk.press("tZoe\r")
  write_decisions(io.read_text(decisions_file).replace("Zoe", each(`\"`, "do", "Do.", "DITTO")))

  var restarted = Desk()
  expect restarted.charges() == [0, 0] and restarted.press("").contains("1 open")
  expect restarted.press("\r{down}tHall\r").contains("0 open") and restarted.charges() == [0, 1]
}

test "a reading that's a ditto doesn't apply if it was saved before rulings had checksums" {
  write_decisions(lodger_decisions.replace(`"right":"second"`, `"reading":"do"`))
  var desk = desk_for(lodgers([30]), lodgers([50]))
  expect desk.charges() == [0, 0] and desk.press("").contains("1 open")
}
