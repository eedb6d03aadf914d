fn rows_of(file: Str, page: Str) -> List<Text> {
  parse(file).pages[page].rows.map(row => row.map(cell => cell.text).join("|"))
}

test "rows are grouped by page, whatever the case of its name" {
  file = "Page,Name,Age\nP1,Ann,12\n\np1,Tom\n,Sue,3,extra\n,,\np2,Joe,40\n"
  expect parse(file).columns == ["name", "age"]
  expect rows_of(file, "p1") == ["Ann|12", "Tom", "Sue|3|extra"]
  expect rows_of(file, "p2") == ["Joe|40"]
}

test "a page is finished by an end mark, or by going on to another" {
  expect not parse("page,name\np1,Ann\n").pages["p1"].is_finished
  expect parse("page,name\np1,Ann\np2,Joe\n").pages["p1"].is_finished
  expect parse("page,name\np1,Ann\np1,[END]\n").pages["p1"].is_finished
  expect not parse("page,name\np1,[end]\np1,Ann\n").pages["p1"].is_finished
  expect rows_of("page,name\np1,Ann\np1,[end],\n", "p1") == ["Ann"]
}

test "a page's name or an end mark can be alone on its line" {
  file = "page,name\np1,Ann\np2\n,Joe\n[end]\n"
  expect rows_of(file, "p1") == ["Ann"] and rows_of(file, "p2") == ["Joe"]
  expect parse(file).pages["p2"].is_finished
}

test "a ditto in the page column is the page above" {
  expect rows_of("page,name\np1,Ann\n\",Tom\np2,Joe\n\",Sue\n", "p1") == ["Ann", "Tom"]
}

test "a ditto that's a word names a page of its own" {
  name = each("do", "do.", "ditto")
  expect rows_of("page,name\np1,Ann\n{name},Tom\n", name) == ["Tom"]
}

test "page names that are filled in ahead of the typing finish nothing" {
  pages = parse("page,name\np1,Ann\np1,\np2,\np2,\np3,\n").pages
  expect not pages[each("p1", "p2", "p3")].is_finished
}

test "going back to an earlier page doesn't finish the one that's half typed" {
  file = "page,name\np1,Ann\np2,Joe\np1,{each("Tom", "[end]")}\n"
  expect not parse(file).pages["p2"].is_finished
}

type Name = p1 | p2 | p3

table Content | cell: Str {
  nothing     | ""
  row         | "Ann"
  end         | "[end]"
}

test "a page is finished just if it was ended, or left for a later one, since its last row" (
  lines: List<(Name, Content)>,
) {
  file = "page,name\n" + lines.map(((name, content)) => "{name.name},{content.cell}\n").join("")
  typed = lines.filter(line => line.1 is not :nothing)
  for (name, _) in lines {
    page = parse(file).pages[name.name]
    expect page.rows.size == typed.count(line => line == (name, :row))

    start = typed.find_where(line => line.0 == name) else typed.size
    last_row = typed.find_last_where(line => line == (name, :row)) else start
    earlier_pages = typed[..start].map(line => line.0)
    expect page.is_finished
      == typed[last_row..].any(line => line != (name, :row) and not earlier_pages.has(line.0))
  }
}

table Repeat | cell: Str? {
  in_full    | none
  blank      | ""
  ditto      | `"`
}

test "each row is on its own page, however that page's name is repeated" (
  lines: List<(Name, Repeat)>,
) {
  var file = "page,number\n", expected = Map<Text, List<Text>>()
  for at, (name, repeat) in lines {
    cell = if at > 0 and lines[at - 1].0 == name { repeat.cell else name.name } else { name.name }
    file.add("{cell},{at}\n")
    expected.get_or_insert(name.name, []).push("{at}")
  }

  expect Map.of(parse(file).pages.keys(), key => (key, rows_of(file, key))) == expected
}

test "a file that's cut off anywhere gives only whole rows" {
  file = "page,name,age\np1,Ann,12\np1,Renée,40\n"
  size = each(0..file.size)
  rows = parse(file.bytes[..size]).pages.get("p1")?.rows else []
  expect rows == if size < 24 { [] } else { [[Entry("Ann"), Entry("12")]] }
  expect parse(file.bytes[..size]).has_partial_line == (size is not 0 | 14 | 24)
}

test "a spreadsheet's file is read" {
  expect rows_of("\u{feff}page;name;job\r\np1;Ann;\"Cook; maid\"\r\n", "p1") == ["Ann|Cook; maid"]
}

test "ditto marks and stray quotes stay in their own cells" {
  file = "page,a,b,c\np1,\",\",12\np1,\"Polly,x,3\np1,Tom,y,4\n"
  expect rows_of(file, "p1") == [`"|"|12`, `"Polly|x|3`, "Tom|y|4"]
}

test "a ditto mark and a quoted cell can be in one row" {
  file = "page,a,b,c,d\np1,\",Ann,\"Cook, maid\"\np1,\",Sue,\",\"Cook, maid\"\n"
  expect rows_of(file, "p1") == [`"|Ann|Cook, maid`, `"|Sue|"|Cook, maid`]
}

// README.md gives this limit.
test "a lone quote is a ditto, even where it could begin a quoted cell" {
  expect rows_of("page,a,b\np1,\", junior\"\n", "p1") == [`"|junior"`]
}

table Written | typed: Str            | meant: Str {
  plain       | "Ann"                 | "Ann"
  blank       | ""                    | ""
  ditto       | `"`                   | `"`
  saved_ditto | `""""`                | `"`
  part_ditto  | `Hythe "`             | `Hythe "`
  saved_part  | `"Hythe """`          | `Hythe "`
  inches      | `5'6"`                | `5'6"`
  inner_ditto | `St " Lane`           | `St " Lane`
  quoted      | `"Kent"`              | "Kent"
  divided     | `"Cook, maid; nurse"` | "Cook, maid; nurse"
  trailing    | `"Cook,"`             | "Cook,"
  nickname    | `Mary "Polly"`        | `Mary "Polly"`
  escaped     | `"""Polly"", Mary"`   | `"Polly", Mary`
}

test "a cell reads the same whatever else is in its row" (row: List<Written>) {
  separator = each(",", ", ", ";", "\t")
  line = row.map(cell => "{cell.typed}{separator}").join("")
  expect rows_of("page{separator}name\np1{separator}{line}last\n", "p1")
    == [row.map(cell => "{cell.meant}|").join("") + "last"]
}

test "a file that isn't a transcript is refused" {
  expect parse(each("name,age\n", "page\n")) fails :bad_header
  expect parse("page,name\n,Ann\n") fails :no_page
  expect parse([0xe9, '\n']) fails :not_utf8
}

test "any lines can be read" (body: Text) {
  expect parse("page,name\np1,Ann\n{body}\n").pages["p1"].rows[0] == [Entry("Ann")]
}
