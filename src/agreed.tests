import ./fixtures { page_text, pages_of }

const john = "Hall,John,Head,40,Miner,Kent"
const ann = "Hall,Ann,Daur,9,Scholar,Kent"
const hugh = "Dunn,Hugh,Head,60,Groom,Devon"

const for_ada = Ruling.right(:first)
const for_ben = Ruling.right(:second)

// Returns what's written between John and Hugh, with ~ for [illegible]. A row of "" is skipped.
fn merged(ada: Str, ben: Str, rulings: [Ruling] = []) -> Text {
  copies = [ada, ben].map(row => page_text("p1", [john, Text(row), hugh]))
  var page = copy pages_of([("ada", copies[0]), ("ben", copies[1])])["p1"]
  expect page.rulings.size == rulings.size
  page.rulings = rulings.map(ruling => some(ruling))

  rows = lines(page).map(line => "{line.texts().join(",")} ({line.basis().title})")
  expect rows.first() == "{john} (agreed)" and rows.last() == "{hugh} (agreed)"
  rows[1..rows.size - 1].join("\n").replace("[illegible]", "~")
}

test "where the copies match, it's copy 1's entry with its spacing tidied" {
  expect merged(`", ANN  Mary ,Daur,9`, `",Ann Mary,daur,9,,`) == `",ANN Mary,Daur,9,, (agreed)`
}

test "a settled cell has what was chosen or typed" {
  (ruling, name) = each(
    (for_ada, "Ann"),
    (for_ben, "Amy"),
    (Ruling.reading("Anna"), "Anna"),
    (Ruling.reading(""), ""),
    (Ruling.illegible, "~"),
  )
  expect merged(ann, ann.replace("Ann", "Amy"), [ruling])
    == "Hall,{name},Daur,9,Scholar,Kent (settled)"
}

test "a skipped row is written, left out or illegible, whoever skipped it" {
  (ada, ben, for_typist, for_skipper) =
    each((ann, "", for_ada, for_ben), ("", ann, for_ben, for_ada))
  expect merged(ada, ben, [for_typist]) == "{ann} (one copy)"
  expect merged(ada, ben, [for_skipper]) == ""
  expect merged(ada, ben, [:illegible]) == "~,~,~,~,~,~ (one copy)"
}

test "a mark in a skipped row is illegible, and so is the rest if it ends the row" {
  expect merged("Hall,A?n,Daur,9", "", [for_ada]) == "Hall,~,Daur,9,, (one copy)"
  expect merged("", "Hall,,Daur,[unreadable]", [for_ben]) == "Hall,,Daur,~,~,~ (one copy)"
}

test "a cell is unread only if it's after both copies' marks" {
  expect merged("Hall,?", "Hall,Ann,,?", [for_ben, :reading("9")]) == "Hall,Ann,,9,~,~ (settled)"
  expect merged("Hall,Ann,?", "Hall,Ann,Daur", [for_ben]) == "Hall,Ann,Daur,,, (settled)"
}

test "an earlier version's ruling for a cell that's now covered doesn't write the mark" {
  expect merged(ann, "Hall,Ann,Daur,9,?", [for_ada, for_ben])
    == "Hall,Ann,Daur,9,Scholar,~ (settled)"
}
