import ./fixtures { row }
import ./legacy

fn covered(line: Str, other: Str) -> Text {
  var cells = row(line)
  cover(edit cells, row(other))
  expect legacy.count_covered(row(line), row(other)) == cells.count(cell => cell.text == "(?)")
  cells.map(cell => cell.text).join(",")
}

test covered {
  "?", "Hall,Mary,,Kent"              => "?,(?),,(?)"
  "[illegible],,,", "Hall,Mary,,Kent" => "[illegible],(?),,(?)"
  "Hall,Ma?y", "Hall,Mary,?,Kent"     => "Hall,Ma?y,(?),(?)"
  ",,?", "Hall,Mary,Wife,Kent"        => ",,?,(?)"
  "?,,Wife", "Hall,Mary,Wife,Kent"    => "?,,Wife"
  "Hall,?", "?"                       => "Hall,?"
  ",", "Hall,Mary"                    => ","
}
