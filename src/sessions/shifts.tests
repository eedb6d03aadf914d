// Values that are in the wrong columns, or a row out of step.
import /src/fixtures { family, family_with, halls }
import ./desk { Desk, desk_for, down, escape, illegible, small_archive, up }

with Fs, Disk, FileInfo, FileControl = small_archive()

// This form has two columns each for an age and a birthplace.
const split_columns = "name,male age,female age,occupation,county,parish,infirmity"

// Returns John and his five sons, each of whom is given as an age and an occupation.
fn sons(details: [Str]) -> List<Text> {
  names = ["Tom", "Hugh", "Fred", "Will", "Sam"]
  halls[..1] + List.filled_by(5, at => "Hall,{names[at]},Son,M,{details[at]},Kent")
}

test "a value that was left out is part of the shift that it caused" {
  var desk = desk_for(family, family_with("Hall,Ann,F,9,Scholar,Kent"))
  expect desk.causes() == "1 shifted on 2" and desk.need() == 1
}

test "a shift through equal neighbors is one difference" {
  desk =
    desk_for(["Tom,9,,Scholar,Durham,Durham"], ["Tom,9,,,Scholar,Durham,Durham"], split_columns)
  expect desk.causes() == "1 shifted on 1"
}

test "a misreading among shifted values is settled and charged by itself" {
  var desk = desk_for(family, family_with("Hall,Ann,,Daur,F,8,Scholar,Kent"))
  screen = desk.press("\r")
  expect screen.contains("15 confirmed (100.0%) 2 open") and desk.need() == 3
  expect screen.contains("p1:2 relation Daur|F|9")
  expect screen.contains("shifted column\np1:2 age 9 8 one-off")

  expect desk.press("1").contains("✓ ada is right\np1:2 age 9 8 one-off")
  expect desk.charges() == [0, 1]

  settled = desk.press("{down}2")
  expect settled.contains("✓ ada is right\np1:2 age 9 8 ✓ ben is right")
  expect desk.charges() == [1, 1]
  expect desk.examples("ben") == ["from relation"]
  expect desk.examples("ada") == [`age: you typed "9" for "8"`]

  var restarted = Desk()
  _ = restarted.press("\r")
  expect restarted.press(down) == settled and restarted.charges() == [1, 1]
}

test "a moved value is named by copy 2's column while the shift is settled for copy 2" {
  var desk = desk_for(family_with("Hall,Ann,,Daur,F,8,Scholar,Kent"), family)
  expect desk.press("\r{down}2").contains("shifted column\np1:2 occupation 8 9 ✓ ben is right")
  expect desk.press("{up}2").contains("✓ ben is right\np1:2 age 8 9 ✓ ben is right")
  expect desk.charges() == [2, 0]
  expect desk.examples("ada") == ["from relation", `age: you typed "8" for "9"`]
  expect desk.press("{down}t").contains("p1, line 2, age")

  _ = desk.press(escape)
  expect desk.press("{up}u").contains("shifted column\np1:2 occupation 8 9 ✓ ben is right")
  expect desk.charges() == [1, 0]
}

test "the first or last of the moved values is compared too, however it was misread" {
  (ben, shifted_from, listed) = each(
    ("Hall,Ann,Daur,F,,8,Scholar,Kent", "age", "age 9 8"),
    ("Hall,Ann,,Daur,F,9,Scholar,Devon", "relation", "birthplace Kent Devon"),
    ("Hall,Ann,F,9,Scholar,Devon", "relation", "birthplace Kent Devon"),
  )
  var desk = desk_for(family, family_with(ben))
  screen = desk.press("\r")
  expect screen.contains("(100.0%) 2 open") and screen.contains("Status\np1:2 {shifted_from} ")
  expect screen.contains("shifted column\np1:2 {listed} one-off")

  _ = desk.press("1{down}2")
  expect desk.charges() == [1, 1] and desk.examples("ben") == ["from {shifted_from}"]
}

test "a mark among shifted values is hard handwriting until it's been read" {
  var desk = desk_for(
    family_with("Hall,Ann,Daur,F,?,Scholar,Kent"),
    family_with("Hall,Ann,,Daur,F,?,Scholar,Kent"),
  )
  screen = desk.press("\r")
  expect screen.contains("shifted column\np1:2 age ? ? hard handwriting") and desk.need() == 4
  expect screen.contains("15 confirmed")
  expect desk.press("1").contains("15 confirmed") and desk.need() == 3
  expect desk.press("{down}t9\r").contains("15 confirmed (100.0%) 0 open")
  expect desk.charges() == [0, 1]
}

test "a mark that ends a shifted row is for the value that it stands for, and covers the rest" {
  var desk = desk_for(family, family_with(each("Hall,Ann,,Daur,F,?", "Hall,Daur,F,?")))
  listed = ["age 9 ?", "occupation Scholar (?)", "birthplace Kent (?)"]
  expect desk.press("\r")
    .contains(listed.map(entries => "p1:2 {entries} hard handwriting").join("\n"))
  expect desk.press("1{down}".repeat(4)).contains("0 open") and desk.charges() == [0, 1]
}

test "a value that each volunteer misplaced is settled by itself" {
  var desk = desk_for(["Ann,9,,Scholar,Kent"], ["Ann,,9,Scholar,,Kent"], split_columns)
  expect desk.settle_and_save("2{down}1")[1].lines()[1] == "p1,Ann,,9,Scholar,Kent,,,settled"
  expect desk.charges() == [1, 1]
  expect desk.settle_and_save("i{down}i")[1].lines()[1]
    == "p1,Ann,{illegible(2)}Scholar,{illegible(2)},settled"
}

test "a mark between two misplaced values is compared where it stands" {
  var desk = desk_for(["Tom,9,,Scholar,Kent,Hythe"], ["Tom,,9,Scholar,K?nt,,Hythe"], split_columns)
  expect desk.press("\r{down}1").contains("p1:1 county Kent K?nt ✓ ada is right")
  expect desk.causes() == "2 shifted on 1, 1 handwriting on 1" and desk.charges() == [0, 0]
  expect desk.press(escape).contains("2 confirmed")
  expect desk.settle_and_save("1{down}{down}1")[1].lines()[1]
    == "p1,Tom,9,,Scholar,Kent,Hythe,,settled"
}

test "two columns that have slid by a row aren't two skipped rows" {
  details = ["19,Carter", "17,Groom", "15,Porter", "12,Scholar", "3,", ","]
  var desk = desk_for(sons(details[..5]), sons(details[1..]))
  expect desk.causes()
    == "2 shifted on 2, 2 shifted on 3, 2 shifted on 4, 2 shifted on 5, 1 shifted on 6"
  expect desk.press("").contains("32 confirmed (100.0%) 9 open") and desk.need() == 9

  screen = desk.press("\t\t")
  expect screen.contains("2 patterns") and screen.contains("age is a row out of step 5")
  expect screen.contains("occupation is a row out of step 4")
}

test "brothers who differ only in their names and ages can still be skipped, one by each" {
  whole = sons(["19,Miner", "17,Miner", "15,Miner", "13,Miner", "11,Miner"])
  var desk = desk_for(whole[..1] + whole[2..], whole[..5])
  expect desk.causes() == "1 skipped on 2, 1 skipped on 6"
  expect desk.press("").contains("28 confirmed") and desk.need() == 6
}
