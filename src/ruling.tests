import ./shift { Shift }

fn cell(first: Str, second: Str) -> What {
  :cell(Cell { column: 0, first: Entry(first), second: Entry(second) })
}

fn charged(what: What, ruling: Ruling?) -> List<Side> {
  Side.all.filter(side => is_charged(side, what, ruling))
}

test "a misreading is charged once it's settled, to whoever had it wrong" {
  what = cell("Hall", "Hull")
  expect charged(what, none) == []
  expect charged(what, :right(:first)) == [:second]
  expect charged(what, :reading("HULL ")) == [:first]
  expect charged(what, :reading("Hill")) == [:first, :second]
}

test "nobody is charged for what the third reader can't read either" {
  expect charged(cell("Hall", "Hull"), each(Ruling.illegible, Ruling.reading("H?ll"))) == []
}

test "marking an entry unreadable isn't an error, but leaving it blank is" {
  expect charged(cell("?", ""), :reading("Hall")) == [:second]
}

test "a row is charged to the volunteer whose copy isn't chosen" {
  what = each(What.omission(:second), What.shift(Shift { start: 0, end: 3, offset: 1 }))
  expect charged(what, none) == []
  expect charged(what, :right(:first)) == [:second]
  expect charged(what, :right(:second)) == [:first]
}
