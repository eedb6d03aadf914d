import ./decisions { Decisions }
import ./page { pair_up }
import ./transcript

// Each file is given as a volunteer's name and all of its text.
fn readiness_of(files: [(Str, Str)]) -> Readiness {
  read = Map.of(files, ((name, text)) => (Text(name), Frozen.of(transcript.parse(text))))
  Readiness(read, pair_up(read, Decisions {}, Paired {}))
}

fn statuses(files: [(Str, Str)]) -> List<Text> {
  readiness_of(files).pages.map((_, page) => "{page.name} {page.status.title()}")
}

test "a page has the first status that applies" {
  ada = "page,name\np1,Ann,9\np1,Tom\n[end]\n"
  (ben, status) = each(
    ("page,name\n", "one copy"),
    ("page,who\np1,Amy,9\n", "other header"),
    ("page,name\np1,Amy,9\np1,Tim\n", "unfinished"),
    ("page,name\np1,Amy,9\np1,Tim\n[end]\n", "2 open"),
    (ada, "extra column"),
  )
  expect statuses([("ada", ada), ("ben", ben)]) == ["p1 {status}"]
  expect statuses([("ada", ben), ("ben", ada)]) == ["p1 {status}"]
}

test "a page that both have finished with no rows is ready" {
  empty = "page,name\np1,[end]\n"
  expect statuses([("ada", empty), ("ben", empty)]) == ["p1 ready"]
}

test "pages go by name, whatever its case, and are spelled as in copy 1" {
  ada = "page,name\np2,Ann\nP10,Tom\n[end]\n"
  ben = "page,name\nP2,Ann\nZ1,Sam\na1,Joe\n"
  expect statuses([("ben", ben), ("ada", ada)])
    == ["a1 one copy", "P10 one copy", "p2 ready", "Z1 one copy"]
}

test "a third copy changes nothing, whatever its header" {
  whole = "page,name\np1,Ann\np1,Tom\n[end]\n"
  stray = each("page,name\nP1,Amy\n", "page,who\nP1,Amy\n")
  expect statuses([("abe", stray), ("ada", whole), ("ben", whole)]) == ["p1 ready"]
}

test "the archive's header is the commonest, and on a tie the first volunteer's of those" {
  (a, b, c) = ("page,a\n", "page,b\n", "page,c\n")
  expect readiness_of([("ada", a), ("ben", b), ("cy", "Page; B\n")]).columns == ["b"]
  expect readiness_of([("ben", a), ("ada", b), ("cy", c)]).columns == ["b"]
  expect readiness_of([("ada", a), ("ben", c), ("cy", b), ("di", b), ("ed", c)]).columns == ["c"]
}

test "a file with no header yet has no say in the archive's" {
  expect readiness_of([("abe", ""), ("ada", "page,na"), ("ben", "page,name\n")]).columns == ["name"]
  expect readiness_of([("abe", "")]) == Readiness {}
}
