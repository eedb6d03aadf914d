// Says whose handwriting each original page is in.
import ./entry { Entry, ditto_mark }
import ./transcript

pub type Hands { by_page: Map<Text, Text> = Map() }

pub type Invalid {}

pub fn Hands.new() -> Hands { Hands {} }

// The file has a transcript's form, with a column called "hand" and a row for each page.
pub fn parse(bytes: [u8]) -> Hands {
  file = transcript.parse(concat([bytes, "\n"])) catch transcript.Invalid(_) { fail Invalid {} }
  column = file.columns.find("hand") else fail Invalid {}

  // A hand goes by the first spelling of its name.
  var hands = Hands {}, spellings = Map<Text, Text>()
  var hand = Entry.blank()
  for key, page in file.pages {
    typed = page.rows.last()?.get(column) else Entry.blank()
    if typed.key != ditto_mark { hand = typed }
    if hand.kind is not :blank {
      hands.by_page[key] = spellings.get_or_insert(hand.key, hand.text)
    }
  }

  hands
}

pub fn Hands.of_page(self, key: Str) -> Text? { @by_page.get(key) }

pub fn Hands.label(self, key: Str) -> Text { @of_page(key) else "(unknown)" }

test "a hand is the same whatever the case of its name" {
  hands = parse("page,hand\np1,J. Moss\np2,J. MOSS")
  expect hands.label(each("p1", "p2")) == "J. Moss"
}

test "a page's hand is found by the column's name" {
  hands = parse("Page,Parish,Hand\nP1,Hythe,J. Moss\nP2,Hythe\nP3,Deal,A. Reed")
  expect hands.label("p1") == "J. Moss" and hands.label("p3") == "A. Reed"
  expect hands.label(each("p2", "p4")) == "(unknown)"
  expect parse(each("", "page,parish", "hand")) fails Invalid {}
}

test "a ditto is the hand of the page above" {
  hands = parse("page,hand\np1,Moss\np2,\"\np3,\np4,\"")
  expect hands.label("p2") == "Moss" and hands.label("p4") == "(unknown)"
}

test "a ditto that's a word names a hand of its own" {
  expect parse("page,hand\np1,Moss\np2,Do").label("p2") == "Do"
}
