import ./fixtures { pages_of }
import ./hands
import ./ruling { Ruling }

fn ranked(files: [(Str, Str)], ruling: Ruling? = none) -> List<Text> {
  pages = pages_of(files, ruling)
  patterns = pattern.find_all(pages, hands.parse("page,hand\np1,Moss\np2,Moss\np3,Moss"))
  rank(pages, patterns)
    .map(page => "{page.key} {page.score()} {page.causes.map(cause => cause.name).join(",")}")
}

const ada = "p1,Hall,Ann,Wife,34\np2,Bunce,Susan,Aunt\np3,?,Tom\np3,Cole,Joe\np3,Dean,Amy,Cook\n"
const ben = "p1,Hall,Wife,34\np2,Bnnce,Snsan,Annt\np3,?,Tom\np3,Dean,Amy,Maid\n"

test "pages that need the original most come first" {
  expect ranked([("ada", ada), ("ben", ben)])
    == ["p3 8 handwriting,skipped,misread", "p2 3 slip,slip,slip", "p1 1 shifted"]
}

test "settled differences don't count, and a tie goes by the page's name" {
  expect ranked([("ada", ada), ("ben", ben)], :illegible).map(line => line[..4])
    == ["p1 0", "p2 0", "p3 0"]
}

test "a confusion that's put down to a hand is hard handwriting, and not a slip" {
  files: [(Str, Str)] = [
    ("ada", "p1,Hall\np2,Hall\n"),
    ("ben", "p1,Holl\np3,Hall\n"),
    ("cy", "p2,Holl\np3,Holl\n"),
  ]
  expect ranked(files) == ["p1 3 handwriting", "p2 3 handwriting", "p3 3 handwriting"]
}
