import ./fixtures { row }

// Each letter is a row, and its capital is that row with one cell corrected.
fn spelled(letters: Str) -> Outline {
  of(letters.char_list().map(letter => row("{letter.lower_ascii()},{Int(letter)}")))
}

// Draws where each row has gone, with - for one that can't be found.
fn followed(then: Str, now: Str) -> Text {
  follow(spelled(then), spelled(now)).map(place => place.map(at => "{at}") else "-").join("")
}

test "rows are followed past others that are put in, taken out or retyped" {
  expect followed("abc", "xabyc") == "124"
  expect followed("abc", "bc") == "-01"
  expect followed("abc", each("aBc", "axc")) == "0-2"
  expect followed("a", "xyza") == "3"
  expect followed("ab", "") == "--" and followed("", "ab") == ""
}

test "a row isn't taken for another that reads the same" {
  expect followed("xaya", "xAya") == "0-23"
  expect followed("xAya", "xaya") == "0-23"
  expect followed("xaya", "xya") == "0-12"
  expect followed("xya", "xaya") == "023"
  expect followed("aaa", "aAa") == "0-2"
  expect followed("aa", "aaa") == "01"
  expect followed("xa", "Xaya") == "-1"
}

test "a corrected row isn't taken for a twin that was typed later" {
  expect followed("xa", each("xAa", "xAyza")) == "0-"
  expect followed("aa", "Aaa") == "-1"
}

test "a row is lost if the copy can't show which of two it is" {
  expect followed("xaay", "xay") == "0--2"
  expect followed("xay", "xaay") == "0-3"
  expect followed("xababy", "xaby") == "0----3"
  expect followed("xab", "xba") == "0--"
}

test "a fingerprint is what earlier versions saved" {
  expect fingerprint(row(each("Hall,Ann,Wife", "HALL, ann ,Wife"))) == 0x6f3a57dd
}

type Letter = Int where 0 <= it <= 3
type Letters = List<Letter> where it.size <= 5

data Story { cost: Int, appended: Int, places: List<Size?> }

// Lists every series of edits from `then` to now[at..].
fn stories(then: [Letter], now: [Letter], at: Size) -> List<Story> {
  if then.is_empty() {
    return [Story { cost: 0, appended: now.size - at, places: [] }]
  }

  var found = preceded(stories(then[1..], now, at), 10, [none])
  if at < now.size {
    cost = if then[0] == now[at] { 0 } else if then[0] / 2 == now[at] / 2 { 1 } else { 10 }
    place = if cost == 0 { some(at) } else { none }
    found += preceded(stories(then[1..], now, at + 1), cost, [place])
    found += preceded(stories(then, now, at + 1), 10, [])
  }

  found
}

fn preceded(rest: [Story], cost: Int, places: [Size?]) -> List<Story> {
  rest.map(story => Story { ..story, cost: cost + story.cost, places: places + story.places })
}

test "a row is found just where all the cheapest edits put it" (then: Letters, now: Letters) {
  growth = max(now.size - then.size, 0)
  all = stories(then, now, 0).map(story => Story {
    ..story,
    cost: story.cost + 10 * story.appended - 2 * min(story.appended, growth),
  })

  least = all.map(story => story.cost).min()
  cheapest = all.filter(story => story.cost == least)
  rows = spelled("aAbB")
  for at, place in follow(then.map(letter => rows[letter]), now.map(letter => rows[letter])) {
    is_agreed = cheapest.all(story => story.places[at] == cheapest[0].places[at])
    expect place == if is_agreed { cheapest[0].places[at] } else { none }
  }
}
