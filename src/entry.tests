fn verdict(first: Str, second: Str) -> Verdict { compare(Entry(first), Entry(second)) }

test "case and spacing aren't disagreements, but accents are" {
  expect verdict(" Mary  Ann", "mary ann ") == :confirmed
  expect verdict("Ren\u{e9}e", "Rene\u{301}e") == :confirmed
  expect verdict("Renée", "Renee") == :different
}

test "two blanks confirm nothing, and one is a disagreement" {
  expect verdict("", " ") == :empty
  expect verdict("", "Scholar") == :different
}

test "a mark is never confirmed, even by the same mark" {
  mark = each("?", "???", "Sm?th", "[unreadable]", "[Illegible]", "ILLEGIBLE", "John [illegible]")
  expect verdict(mark, each(mark, "Smith", "")) == :unreadable
}

test "an unread cell is just like a typed question mark" { expect Entry.unread() == Entry("?") }

test "entries resemble each other if half of them is the same" {
  expect resemble(Entry("Turner"), Entry("Tumer"))
  expect resemble(Entry("Turner"), Entry("?"))
  expect not resemble(Entry("Turner"), Entry("Taylor"))
  expect not resemble(Entry(""), Entry("?"))
}

test "unreadable pairs lower the agreement, and blank ones leave it alone" {
  var tally = Tally {}
  tally.count(Entry(""), Entry(""))
  expect tally.agreement() is none

  for text in ["Ann", "12", "?"] { tally.count(Entry(text), Entry(text)) }
  expect tally == Tally { confirmed: 2, unreadable: 1 }
  expect tally.agreement() == 666
}
