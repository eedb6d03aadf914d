import csv
import ./entry { Entry }

test "only a cell with a comma or a quote is quoted" {
  expect csv_line(["a b", "", "a,b", `5"`, "a;b", "\u{feff}a"])
    == `a b,,"a,b","5""",a;b,` + "\u{feff}a\n"
}

test "whatever was typed reads back from one line" (typed: List<Text>) {
  cells = [Text("p1")] + typed.map(cell => Entry(cell).text)
  expect csv.rows(csv_line(cells), ',') == [cells] and csv_line(cells).lines().size == 1
}
