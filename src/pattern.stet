// Groups the differences that are alike. A pattern blames no volunteer.
import ./difference { Side, What }
import ./hands { Hands }
import ./letters
import ./naming { Place }
import ./page { Page }

// A confusion of letters has to be seen this often to count as recurring.
const min_confusions = 3

pub type Topic =
  | letters(Text, Text)  // In alphabetical order, since nobody knows yet which is right.
  | shift(from_column: Text)
  | slide(column: Text)

pub fn Topic.title(self) -> Text {
  match self {
    :letters(one, other) => "{one} confused with {other}"
    :shift(column) => "columns shifted from {column}"
    :slide(column) => "{column} is a row out of step"
  }
}

pub data Pattern {
  topic: Topic,
  places: List<Place>,
  // The original hand that seems to be the cause, if there's one.
  hand: Text?,
}

// How many cases of a pattern each page has.
pub type Counts = Map<Text, Int>

pub fn Pattern.counts(self) -> Counts {
  var counts = Counts()
  for place in @places { counts.increment(place.page) }
  counts
}

// This goes page by page, so that cases that are corrected on one don't hide new ones on another.
pub fn Pattern.new_cases(self, acknowledged: Map<Topic, Counts>) -> Int {
  seen = acknowledged.get(@topic) else return @places.size
  @counts().map((key, count) => count - min(count, seen.get(key) else 0)).sum()
}

// Returns the commonest first.
pub fn find_all(pages: Map<Text, Page>, hands: Hands) -> List<Pattern> {
  var groups = Map<Topic, List<Place>>()
  for key, page in pages {
    for difference, found in page.comparison.differences {
      topic = topic_of(found.what, page) else continue
      groups.get_or_insert(topic, []).push(Place { page: key, difference })
    }
  }

  var patterns = List<Pattern>()
  for topic, places in groups {
    if topic is not :letters(_, _) {
      patterns.push(Pattern { topic, places, hand: none })
    } else if places.size >= min_confusions {
      patterns.push(Pattern { topic, places, hand: hand_behind(places, pages, hands) })
    }
  }

  patterns.sort_by(pattern => -pattern.places.size)
  patterns
}

fn topic_of(what: What, page: Page) -> Topic? {
  match what {
    :omission(_) => none
    :shift(span) => :shift(page.column_name(span.start))
    :cell(cell) if cell.has_slid => :slide(page.column_name(cell.column))
    :cell(cell) if cell.has_ditto() => none
    :cell(cell) => {
      (one, other) = try letters.confused(cell.first, cell.second)
      if one < other { :letters(one, other) } else { :letters(other, one) }
    }
  }
}

// A confusion is put down to a hand that has three quarters of its cases, unless one volunteer
// typed all of those, which would explain them just as well.
fn hand_behind(places: [Place], pages: Map<Text, Page>, hands: Hands) -> Text? {
  for hand, cases in places.group_by(place => hands.of_page(place.page)) {
    if cases.size * 4 >= places.size * 3 and not share_a_volunteer(cases, pages) { return hand }
  }

  none
}

fn share_a_volunteer(places: [Place], pages: Map<Text, Page>) -> Bool {
  Side.all.any(side => {
    volunteer = pages[places[0].page].volunteer(side)
    places.all(place => pages[place.page].side_of(volunteer) is not none)
  })
}
