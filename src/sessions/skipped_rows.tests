// The dittos below a skipped row, and what a ruling on that row does to them.
import /src/fixtures { mary }
import ./desk { Desk, desk_for, down, escape, files_for, illegible, retype, small_archive, up }

with Fs, Disk, FileInfo, FileControl = small_archive()

const john_dunn = "Dunn,John,Head,M,40,Miner,Devon"
const dunns: List<Text> = ["Dunn,Ruth,Wife,F,37,,Devon", "Dunn,Tom,Son,M,5,Scholar,Devon"]
const dittoed_dunns: List<Text> = [`",Ruth,Wife,F,37,,"`, `",Tom,Son,M,5,Scholar,"`]
const unread_row = illegible(6) + "[illegible]"

// This copy has Mary Hall, and then the head of the Dunns and the rest of them.
fn with_head(head: Str = john_dunn, rest: [Text] = dunns) -> List<Text> {
  [mary, Text(head)] + rest
}

// This one skips the head, and dittos the rest.
const without_head: List<Text> = [mary] + dittoed_dunns

// What's saved if the page is ready. A head of "" is left out.
fn dunn_files(head: Str, rest: [Text], basis: Str) -> List<Text> {
  kept: List<Text> = if head == "" { [] } else { ["{head},one copy"] }
  files_for("ready", ["{mary},agreed"] + kept + rest.map(row => "{row},{basis}"))
}

test "a skipped line that the partner marked doesn't take the row below it" {
  var desk = desk_for(with_head("[illegible]"), without_head)
  expect desk.causes() == "1 skipped on 2, 2 handwriting on 3, 2 handwriting on 4"
  expect desk.settle_and_save("1{down}".repeat(5)) == dunn_files(unread_row, dunns, "settled")
  expect desk.charges() == [0, 1]
}

test "dittos below a skipped row are listed as its entry, and aren't charged" {
  surname = each("D?nn", "Dnnn")
  head = john_dunn.replace("Dunn", surname)
  var desk = desk_for(with_head(head), without_head)
  screen = desk.press("\r")
  expect screen.contains("3 open") and screen.count("surname Dunn \" ({surname})") == 2
  _ = desk.press(escape)

  expect desk.settle_and_save("1" + "{down}{each("1", "tDunn\r")}".repeat(2))
    == dunn_files(head.replace("D?nn", "[illegible]"), dunns, "settled")
  expect desk.charges() == [0, 1]
}

test "a ditto below a skipped row is chosen as its entry" {
  var desk =
    desk_for(with_head(john_dunn, [dunns[0].replace("Dunn", "Dunne"), dunns[1]]), without_head)
  screen = desk.press("\r")
  expect screen.contains("2 open") and screen.contains(`p1:3 surname Dunne " (Dunn)`)
  _ = desk.press(escape)

  expect desk.settle_and_save(each("1{down}2", "{down}2{up}1")) == files_for("ready", [
    "{mary},agreed",
    "{john_dunn},one copy",
    "{dunns[0]},settled",
    "{dunns[1]},agreed",
  ])
  expect desk.charges() == [1, 1]
}

test "ruling a skipped row out opens the cells that matched through it" {
  var desk = desk_for(with_head(), without_head)
  expect desk.press("").contains("19 confirmed (100.0%) 1 open")
  expect desk.settle_and_save("2") == files_for("4 open")
  if each(false, true) { desk = Desk() }

  screen = desk.press("\r")
  expect screen.contains("15 confirmed (78.9%) 4 open")
  for line in [3, 4] {
    expect screen.contains("p1:{line} surname Dunn \" (Hall) one-off")
    expect screen.contains("p1:{line} birthplace Devon \" (Kent) one-off")
  }

  _ = desk.press(escape)
  expect desk.settle_and_save("") == files_for("4 open")
  expect desk.settle_and_save("{down}1".repeat(4)) == dunn_files("", dunns, "settled")
  expect desk.charges() == [1, 4]

  expect desk.settle_and_save("1") == dunn_files(john_dunn, dunns, "agreed")
  expect desk.press("").contains("19 confirmed (100.0%) 0 open") and desk.charges() == [0, 1]
  expect desk.settle_and_save("2") == dunn_files("", dunns, "settled")
  expect desk.settle_and_save("u") == files_for("1 open") and desk.charges() == [0, 0]
}

test "ruling a skipped row illegible opens them as hard handwriting" {
  var desk = desk_for(with_head(), without_head)
  expect desk.settle_and_save("i") == files_for("4 open")
  expect desk.causes() == "1 skipped on 2, 2 handwriting on 3, 2 handwriting on 4"
  expect desk.settle_and_save("{down}1".repeat(4)) == dunn_files(unread_row, dunns, "settled")
  expect desk.press("").contains("15 confirmed") and desk.charges() == [0, 0]
}

test "no ruling on a skipped row opens a ditto that matches its own copy's entry" {
  rest = dunns.map(row => row.replace("Dunn", "Hall").replace("Devon", "Kent"))
  var desk = desk_for(with_head(john_dunn, rest), without_head)
  (key, head) = each(("1", john_dunn), ("2", ""), ("i", unread_row[..]))
  expect desk.settle_and_save(key) == dunn_files(head, rest, "agreed")
}

test "ruling a skipped row out opens the dittos below it in the partner's copy too" {
  var desk = desk_for(with_head(john_dunn, dittoed_dunns), [mary] + dunns)
  expect desk.press("").contains("19 confirmed (100.0%) 1 open")

  screen = desk.press("\r2")
  expect screen.contains("15 confirmed (78.9%) 4 open")
  for line in [3, 4] {
    expect screen.contains("p1:{line} surname \" (Hall) Dunn one-off")
    expect screen.contains("p1:{line} birthplace \" (Kent) Devon one-off")
  }

  _ = desk.press(escape)
  expect desk.settle_and_save("{down}2".repeat(4)) == dunn_files("", dunns, "settled")
  expect desk.charges() == [5, 0]
}

test "a blank in a skipped row doesn't excuse the dittos below it" {
  head = john_dunn.replace("Devon", "")
  var desk = desk_for(with_head(head), without_head)
  screen = desk.press("\r")
  expect screen.contains("17 confirmed (89.4%) 3 open")
  expect screen.count(`birthplace Devon " (Kent)`) == 2

  _ = desk.press(escape)
  expect desk.settle_and_save("1{down}".repeat(3)) == dunn_files(head, dunns, "settled")
  expect desk.charges() == [0, 3]
}

test "the cells below a row that was ruled out are open again once it's ruled illegible" {
  var desk = desk_for(with_head(), without_head)
  expect desk.press("\r2" + "{down}1".repeat(4)).contains("0 open")
  expect desk.press(up.repeat(4) + "i").contains("15 confirmed (78.9%) 4 open")
  expect desk.charges() == [0, 0]
}

test "the rulings and charges for a skip go when the row is put back" {
  var desk = desk_for(with_head(), without_head)
  expect desk.settle_and_save("2" + "{down}1".repeat(4)) == dunn_files("", dunns, "settled")

  retype("ben", with_head(john_dunn, dittoed_dunns))
  expect desk.wait().contains("26 confirmed (100.0%) 0 open") and desk.charges() == [0, 0]
  expect desk.settle_and_save("") == files_for("ready", with_head().map(row => "{row},agreed"))
}
