import ./fixtures { pages_of }

fn patterns(files: [(Str, Str)], hand_lines: Str = "") -> List<(Text, Int, Text?)> {
  found = find_all(pages_of(files), hands.parse("page,hand\n" + hand_lines))
  found.map(pattern => (pattern.topic.title(), pattern.places.size, pattern.hand))
}

test "a confusion recurs at its third case, whichever way round it goes" {
  ada = "p1,Bunce\np1,Lonisa\np1,Susan\n"
  expect patterns([("ada", ada), ("ben", "p1,Bnnce\np1,Louisa\np1,Susan\n")]) == []
  expect patterns([("ada", ada), ("ben", "p1,Bnnce\np1,Louisa\np1,Susau\n")])
    == [("n confused with u", 3, none)]
}

test "a shift is reported the first time" {
  expect patterns([("ada", "p1,Hall,Ann,Wife,34\n"), ("ben", "p1,Hall,Wife,34\n")])
    == [("columns shifted from name", 1, none)]
}

test "a confusion among shifted values is a case like any other" {
  ada = "p1,Bunce,Ann\np1,Louisa,Amy\np1,Hall,Susan,Wife,34\n"
  expect patterns([("ada", ada), ("ben", "p1,Bnnce,Ann\np1,Lonisa,Amy\np1,Hall,,Snsan,Wife,34\n")])
    == [("n confused with u", 3, none), ("columns shifted from name", 1, none)]
}

test "a confusion that different pairs meet in one hand is put down to the hand" {
  one_hand = "p1,Moss\np2,Moss\np3,Moss"
  mixed: [(Str, Str)] = [
    ("ada", "p1,Hall\np2,Hall\n"),
    ("ben", "p1,Holl\np3,Hall\n"),
    ("cy", "p2,Holl\np3,Holl\n"),
  ]
  expect patterns(mixed, one_hand)[0].2 == "Moss"
  expect patterns(mixed, each("", "p1,Moss\np2,Moss\np3,Reed"))[0].2 is none

  all_by_ben: [(Str, Str)] = [
    ("ada", "p1,Hall\np2,Hall\n"),
    ("ben", "p1,Holl\np2,Holl\np3,Holl\n"),
    ("cy", "p3,Hall\n"),
  ]
  expect patterns(all_by_ben, one_hand)[0].2 is none
}

test "a column that has slid isn't taken for misread letters" {
  ada = "p1,Hall,Ann,,41\np1,Hall,Tom,,11\np1,Hall,Sue,,14\np1,Hall,Joe,,44\n"
  ben = "p1,Hall,Ann,,11\np1,Hall,Tom,,14\np1,Hall,Sue,,44\np1,Hall,Joe\n"
  expect patterns([("ada", ada), ("ben", ben)]) == [("age is a row out of step", 4, none)]
  expect pages_of([("ada", ada), ("ben", ben)])["p1"].comparison.tally().different == 0
}

fn seen_on(pages: [Str]) -> Pattern {
  Pattern {
    topic: :shift("age"),
    places: pages.map(page => Place { page, difference: 0 }),
    hand: none,
  }
}

test "an acknowledged pattern is quiet until it has new cases" {
  first = seen_on(["p1", "p1"])
  expect first.new_cases(Map()) == 2

  acknowledged = Map.of_pairs([(first.topic, first.counts())])
  expect first.new_cases(acknowledged) == 0
  expect seen_on(["p1"]).new_cases(acknowledged) == 0
  expect seen_on(["p1", "p2"]).new_cases(acknowledged) == 1
}
