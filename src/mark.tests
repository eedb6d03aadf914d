import ./fixtures { row }

fn covered(line: Str, other: Str) -> Text {
  var cells = row(line)
  count = cover(edit cells, row(other))
  expect count == cells.count(cell => cell.text == "(?)")
  cells.map(cell => cell.text).join(",")
}

test covered {
  "?", "Hall,Mary,,Kent"              => "?,(?),,(?)"
  "[illegible],,,", "Hall,Mary,,Kent" => "[illegible],(?),,(?)"
  "Hall,Ma?y", "Hall,Mary,?,Kent"     => "Hall,Ma?y,(?),(?)"
  ",,?", "Hall,Mary,Wife,Kent"        => ",,?,(?)"
  "?,,Wife", "Hall,Mary,Wife,Kent"    => "?,,Wife"
  "Hall,?", "?"                       => "Hall,?"
  ",", "Hall,Mary"                    => ","
}
