import ./fixtures { pages_of }

fn sheet_for(volunteer: Str, ruling: Ruling?) -> Text {
  ada = "p1,Hall,Ann,Wife,34\np1,Cole,Joe\np2,Bunce,Susan,Aunt,,Nurse\np2,Dean,Amy,Cook\n"
  ben = "p1,Hall,Wife,34\np2,Bnnce,Snsan,Annt,,Nnrse\np2,Dean,?,Maid\n"
  sheet(volunteer, lessons(pages_of([("ada", ada), ("ben", ben)], ruling), volunteer))
}

test "a list has the commonest errors first, with a few examples" {
  expect sheet_for("ben", :right(:first)) == """
    Practice list for ben

    1. Watch for "u" typed as "n" (4 times)
       p2, line 1, surname: you typed "Bnnce" for "Bunce"
       p2, line 1, name: you typed "Snsan" for "Susan"
       p2, line 1, relation: you typed "Annt" for "Aunt"

    2. Keep each value in its own column (1 time)
       p1, line 1, from name

    3. Check that no row is skipped (1 time)
       p1, line 2

    4. Reread the relation column (1 time)
       p2, line 2, relation: you typed "Maid" for "Cook"

    """
}

test "nothing is listed before it's settled, or for the volunteer who was right" {
  expect sheet_for(each("ada", "ben"), none).contains("Nothing to practice")
  expect sheet_for("ada", :right(:first)).contains("Nothing to practice")
}

test "a row that isn't on the page is the error of whoever typed it" {
  expect sheet_for("ada", :right(:second)).contains("no row is added")
}
