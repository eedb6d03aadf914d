import ./fixtures { household, page_text, transcripts }

const whole = page_text("P1", household)
const misread = whole.replace("Louisa", "Lonisa")

fn paired(files: [(Str, Str)], decided: Decisions = Decisions {}) -> Paired {
  pair_up(transcripts(files), decided, Paired {})
}

// Ada is ruled right about Louisa.
fn one_ruling() -> Decisions {
  page = paired([("ada", whole), ("ben", misread)]).pages["p1"]
  var decided = Decisions {}
  decided.apply(:settle(page.pairing, page.bookmark(0), :right(:first)))
  decided
}

test "a page waits for its second copy" {
  found = paired([("ben", whole + "P2,Hall\n"), ("ada", whole)])
  expect found.pages.map((_, page) => page.pairing)
    == [Pairing { page: "p1", first: "ada", second: "ben" }]
  expect found.waiting == [SingleCopy { page: "P2", volunteer: "ben" }]
}

test "a ruling follows its rows, and lapses if either is retyped" {
  longer = "P1,Abbot,Job,Lodger,50,Groom,Wales\n" + misread
  expect paired([("ada", whole), ("ben", longer)], one_ruling()).pages["p1"].rulings
    == [none, :right(:first)]

  retyped = whole.replace("Louisa", "Lois")
  expect paired([("ada", retyped), ("ben", misread)], one_ruling()).pages["p1"].rulings == [none]
}

test "a ruling isn't charged to another volunteer who typed the same" {
  expect paired([("ada", whole), ("cy", misread)], one_ruling()).pages["p1"].rulings == [none]
}

test "a third copy is reported, and displaces neither a longer one nor a settled pair" {
  stray = paired([("abe", "P1,Hall\n"), ("ada", whole), ("ben", misread)])
  expect stray.problems == ["P1 was typed by abe, ada, ben. Only ada and ben are compared."]

  settled = paired([("abe", whole + whole), ("ada", whole), ("ben", misread)], one_ruling())
  expect settled.problems == stray.problems
}

test "copies with different columns aren't compared" {
  var files = transcripts([("ada", whole)])
  files["ben"] = Frozen.of(transcript.parse("page,name,surname\n" + whole))
  found = pair_up(files, Decisions {}, Paired {})
  expect found.pages.is_empty() and found.problems.size == 1
}

test "a third copy with another header doesn't stop the other two from being compared" {
  var files = transcripts([("ada", whole), ("ben", page_text("P1", household[1..]))])
  files["cy"] = Frozen.of(transcript.parse("page,name,surname\n" + whole))
  expect pair_up(files, Decisions {}, Paired {}).pages.get("p1")?.pairing
    == Pairing { page: "p1", first: "ada", second: "ben" }
}

data DrawnCopy { has_other_header: Bool, rows: u8 }

test "a page is compared just if two of its copies have the same header" (drawn: [DrawnCopy?; 4]) {
  copies = drawn.filter_map(one => one)
  var files = Transcripts()
  for at, one in copies {
    header = if one.has_other_header { "page,name\n" } else { "page,surname\n" }
    rows = household[..one.rows % household.size]
    files["v{at}"] = Frozen.of(transcript.parse(header + page_text("P1", rows)))
  }

  others = copies.count(one => one.has_other_header)
  expect pair_up(files, Decisions {}, Paired {}).pages.has("p1")
    == (others >= 2 or copies.size - others >= 2)
}

test "following a growing file gives the same result as starting afresh" {
  var current = Paired {}
  for size in 0..=misread.size {
    files = transcripts([("ada", whole), ("ben", misread[..size])])
    current = pair_up(files, one_ruling(), current)
    expect current == pair_up(files, one_ruling(), Paired {})
  }
}
