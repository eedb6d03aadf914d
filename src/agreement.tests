import ./fixtures { pages_of }
import ./ruling { Ruling }

fn measured(ruling: Ruling?) -> Agreement {
  pages = pages_of(
    [
      ("ada", "p1,Hall,Ann,Wife,?\np2,Cole,Tom,Son,9\n"),
      ("ben", "p1,Hull,Ann,Wife,?\n"),
      ("cy", "p2,Cole,Tom,Son,9\n"),
    ],
    ruling,
  )
  measure(pages, hands.parse("page,hand\np1,Moss"))
}

test "agreement is added up by column, by hand and by volunteer" {
  sums = measured(none)
  first_page = Tally { confirmed: 2, unreadable: 1, different: 1 }
  expect sums.overall == Tally { ..first_page, confirmed: 6 }
  expect sums.by_column["surname"] == Tally { confirmed: 1, different: 1 }
  expect sums.by_column["age"] == Tally { confirmed: 1, unreadable: 1 }
  expect sums.by_hand["Moss"] == first_page
  expect sums.by_hand["(unknown)"] == Tally { confirmed: 4 }
  expect sums.by_volunteer["ada"] == Volunteer { pages: 2, tally: sums.overall, open: 2 }
  expect sums.by_volunteer["ben"] == Volunteer { pages: 1, tally: first_page, open: 2 }
}

test "settling charges the volunteer who was wrong, and confirms nothing more" {
  sums = measured(:reading("Hall"))
  expect sums.by_volunteer.map((name, one) => "{name} {one.open} {one.charged}")
    == ["ada 0 0", "ben 0 1", "cy 0 0"]
  expect sums.overall == measured(none).overall
}
