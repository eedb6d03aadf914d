import ./difference { Side }
import ./fixtures { halls_with, page_text, row, transcripts }
import ./page { Paired, pair_up }

// Pairs up the lines of Ada's and Ben's files, with these rulings from before there were snapshots.
fn page_with(ada: Str, ben: Str, saved: [(Subject, Ruling)]) -> Page {
  var decided = Decisions {}
  decided.legacy[Pairing { page: "p1", first: "ada", second: "ben" }] = Map.of_pairs(saved)
  pair_up(transcripts([("ada", ada), ("ben", ben)]), decided, Paired {}).pages["p1"]
}

test "a saved ruling stays with its own row when another line has the same mark" {
  // Ben marks Ann and Tom, and Ada skips Tom. These were saved before a mark covered anything.
  marked = each("[illegible]", "Hall,?")
  subject = Subject {
    first: "",
    second: marked.lower_ascii().replace(",", "\t"),
    repeat: 0,
    column: 0,
  }

  ada = page_text("P1", halls_with([("Tom", "")]))
  ben = page_text("P1", halls_with([("Ann", marked), ("Tom", marked)]))
  page = page_with(ada, ben, [
    (subject, :right(:first)),
    (Subject { ..subject, repeat: 1 }, :right(:second)),
  ])
  expect page.rulings.last() == some(some(Ruling.right(:second)))
  expect page.rulings.count(ruling => ruling is not none) == 1
}

test "a saved ruling for a blank that's now covered stays settled, and charges nobody" {
  subject = Subject { first: "hall\tann\twife", second: "hall\t?", repeat: 0, column: 2 }
  page = page_with("P1,Hall,Ann,Wife\n", "P1,Hall,?\n", [(subject, :right(each(Side.all)))])
  expect page.rulings is [none, some(_)]
  expect not Side.all.any(side => page.is_charged(1, side))
}

test "an earlier version's ruling on a marked line isn't doubted for another marked line above" {
  subject = Subject {
    first: "hall\ttom\tson\tm\t5\tscholar\tkent",
    second: "?",
    repeat: 0,
    column: 6,
  }

  ben = page_text("P1", halls_with([("Ann", "?"), ("Tom", "?")]))
  page = page_with(page_text("P1", halls_with([])), ben, [(subject, :right(:first))])
  expect page.rulings.last() == some(some(Ruling.right(:first)))
}

test "an earlier version's ruling stays on a shift that now starts sooner" {
  (ada, ben) = ("Hall,Ann,9,Scholar,Kent", "Hall,Ann,,8,Scholar,Kent")
  (first, second) = (ada.lower_ascii().replace(",", "\t"), ben.lower_ascii().replace(",", "\t"))

  // That version had 9 against a blank, and then a shift from the next column.
  page = page_with("P1,{ada}\n", "P1,{ben}\n", [
    (Subject { first, second, repeat: 0, column: 2 }, :right(:second)),
    (Subject { first, second, repeat: 0, column: 3 }, :right(:first)),
  ])
  expect page.difference(0).what is :shift(_) and page.rulings == [:right(:first), none]
}

test "a line was two omissions if a mark covers two thirds of it" {
  whole = row("Hall,Ann,Daur,9,Scholar,Kent")
  (typed, expected) = each(("?", true), ("Hall,?", true), ("Hall,Ann,?", false), ("Hall", false))
  expect was_two_omissions(whole, row(typed)) == expected
  expect was_two_omissions(row(typed), whole) == expected
}
