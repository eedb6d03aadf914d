// The list of differences, and the rows that are shown below it.
import io
import /src/fixtures { halls, header, household, page_text }
import ./desk { Desk, ben_file, desk_for, down, escape, small_archive }

with Fs, Disk, FileInfo, FileControl = small_archive()

test "Enter opens a page's differences, with the rows around the selected one" {
  var desk = Desk()
  screen = desk.press("\r")
  expect screen.contains("(no row) skipped row\nP2:5 name Susan Snsan recurring slip")
  expect screen.contains("3 ada Turner Samuel Son 12") and screen.contains("3 ben - - -")
  expect desk.press(down).contains("5 ben Turner Snsan Daughter")
  expect desk.press(escape).contains("Typed by")
}

test "the rows scroll sideways to the column that differs" {
  io.save(ben_file, header + page_text("P2", household).replace("Essex", "Sussex"))
  var desk = Desk((40, 24))
  expect desk.press("\r").contains("Laundress Sussex")
}

test "the rows scroll sideways to both columns of a moved value" {
  io.save(
    ben_file,
    header
      + page_text("P2", household).replace("Wife,61,Laundress,Essex", ",Wife,61,Laundress,Essax"),
  )
  var desk = Desk((40, 24))
  expect desk.press("\r{down}").contains("Essex │\n│7 ben 61 Laundress Essax")
}

test "long entries that differ near their ends can be told apart" {
  farmer = "Hall,John,Head,M,40,Farmer of 120 acres employing 3 men,Kent"
  var desk = desk_for([farmer], [farmer.replace("3 men", "5 men")])
  expect desk.press("\r").contains(each("employing 3 men", "employing 5 men"))
}

test "both entries of the selected difference are shown whole, up to two lines of them" {
  (column, stem) = (each(0, 3, 6), "x".repeat(each(1..140)))
  rows = ["3", "5"].map(ending => {
    var cells = halls[0].split(',').map(cell => Text(cell))
    cells[column] = stem + ending
    cells.join(",")
  })

  var desk = desk_for([rows[0]], [rows[1]])
  screen = desk.press("\r").replace("\n", "")
  expect screen.contains("{stem}3") and screen.contains("{stem}5")
}

test "a page can disappear while it's open" {
  var desk = Desk()
  _ = desk.press("\r")
  io.remove(ben_file)
  expect desk.wait().contains("There are no differences here.")
}
