import ./fixtures { row }

// Spaces separate the rows.
fn spelled_out(page: Str) -> Text {
  typed = Frozen.of(PageCopy { name: "p1", rows: page.words().map(line => row(line)) })
  resolved(typed).rows.map(cells => cells.map(cell => cell.meaning().text).join(",")).join(" ")
}

test "a ditto has four spellings, in any case" {
  expect Entry(each(`"`, "do", " Do ", "DO.", "ditto", "Ditto")).is_ditto
  expect not Entry(each("", `""`, "Hythe do", "Doe", "ditto.", "d.o", "do?", "Dô")).is_ditto
}

test "a run of dittos stands for the entry at its top, in its own column" {
  expect spelled_out(`Hall,Kent ",do DO.,Devon Dunn,ditto ","`)
    == "Hall,Kent Hall,Kent Hall,Devon Dunn,Devon Dunn,Devon"
}

test "a ditto on the first line or under a blank stands for nothing" {
  page = each(`",Ann do,Tom`, `Hall,Ann ,Tom ",Sue do,Joe`, `Ann,Kent Tom Sue,"`)
  expect spelled_out(page) == page
}

test "a ditto under a mark, or under a cell after a closing mark, stands for a mark" {
  expect spelled_out(`H?ll,Ann,Kent ",T?m ",Sue,"`) == "H?ll,Ann,Kent H?ll,T?m H?ll,Sue,?"
}

test "a ditto that stands for a mark doesn't close its row" {
  expect spelled_out(`Ann,C?ok,Kent Tom," Sue,Maid,do`) == "Ann,C?ok,Kent Tom,C?ok Sue,Maid,do"
}
