// Rulings, readings and the selection stay with their lines while the volunteers edit their files.
import io
import /src/fixtures { halls, lodgers }
import ./desk { Desk, ben_file, desk_for, down, escape, retype, small_archive }

with Fs, Disk, FileInfo, FileControl = small_archive()

test "a key settles the selected difference, even after another appears above it" {
  var desk = Desk()
  _ = desk.press("\r{down}")
  io.save(ben_file, io.read_text(ben_file).replace("John", "Jack"))
  expect desk.wait().contains("John Jack one-off")
  expect desk.press("1").contains("Snsan ✓ ada is right")
}

test "the selection stays on its line when one above it that reads the same is corrected" {
  var desk = desk_for(lodgers([30, 30, 30]), lodgers([50, 50, 50]))
  _ = desk.press("\r{down}")
  retype("ben", lodgers([30, 50, 50]))
  _ = desk.wait()
  expect desk.press("2").contains("p1:4 age 30 50 ✓ ben is right\np1:6 age 30 50 one-off")
}

test "a reading goes to its own difference, even if that's corrected while it's typed" {
  var desk = Desk()
  _ = desk.press("\r{down}tSusan")
  io.save(ben_file, io.read_text(ben_file).replace("Snsan", "Susan"))
  _ = desk.wait()
  expect not desk.press("\r").contains("✓")
}

test "a reading doesn't go to a line that reads the same, if its own is corrected meanwhile" {
  var desk = desk_for(lodgers([30, 30]), lodgers([50, 50]))
  _ = desk.press("\rt40")
  retype("ben", lodgers([30, 50]))
  _ = desk.wait()
  expect desk.press("\r").contains("p1:4 age 30 50 one-off")
}

test "a ruling doesn't pass to a line that reads the same when its own is corrected" {
  var desk = desk_for(lodgers([30, 30]), lodgers([50, 50]))
  expect desk.press("\r2").contains("p1:2 age 30 50 ✓ ben is right\np1:4 age 30 50 one-off")

  retype("ben", lodgers([30, 50]))
  expect desk.wait().contains("p1:4 age 30 50 one-off")
  expect desk.press("{escape}\t\t\t").contains("ada 1 96.2% 1 ·\nben 1 96.2% 1 ·")

  var restarted = Desk()
  expect restarted.press("\r").contains("p1:4 age 30 50 one-off")
}

test "a ruling stays when a line above it that reads the same is corrected" {
  var desk = desk_for(lodgers([30, 30]), lodgers([50, 50]))
  _ = desk.press("\r{down}2")
  retype("ben", lodgers([30, 50]))
  expect desk.wait().contains("p1:4 age 30 50 ✓ ben is right")
  expect desk.press("1").contains("p1:4 age 30 50 ✓ ada is right")
  expect desk.press("u").contains("p1:4 age 30 50 one-off")

  retype("ben", lodgers([50, 50]))
  expect not desk.wait().contains("✓")
}

test "a ruling on a skipped twin stays when the page is finished" {
  lodger = Text("NK,NK,Lodger,M,30,Sailor,NK")
  ben = [halls[0].replace("40", "46"), lodger, halls[5]]
  var desk = desk_for([halls[0], lodger, lodger, halls[5]], ben, is_ben_finished: false)
  expect desk.press("\r{down}1").contains("(no row) ✓ ada is right")

  io.append_lines(ben_file, "p1,[end]\n")
  expect desk.wait().contains("(no row) ✓ ada is right")
}
