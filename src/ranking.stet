// Sorts the differences by their likely cause, and ranks the pages for a third reading.
import ./difference { What }
import ./entry { compare }
import ./page { Page }
import ./pattern { Pattern }

// The weight says how much an open difference needs someone to look at the original.
pub table Cause | title: Str           | weight: Int {
  handwriting   | "hard handwriting"   | 3
  skipped       | "skipped row"        | 3
  misread       | "one-off difference" | 2
  slip          | "recurring slip"     | 1
  shifted       | "shifted column"     | 1
}

pub data RankedPage {
  key: Text,
  causes: List<Cause>,  // One for each of the page's differences.
  open: List<Cause>,    // One for each that isn't settled.
}

pub fn RankedPage.score(self) -> Int { @open.sum(cause => cause.weight) }

pub fn rank(pages: Map<Text, Page>, patterns: [Pattern]) -> List<RankedPage> {
  var causes = Map<Text, List<Cause>>()
  for key, page in pages {
    causes[key] = page.comparison.differences.map(found => own_cause(found.what))
  }

  for pattern in patterns {
    if pattern.topic is not :letters(_, _) { continue }
    for place in pattern.places {
      causes[place.page][place.difference] = if pattern.hand is none { :slip } else { :handwriting }
    }
  }

  var ranked = List<RankedPage>()
  for key, page in pages {
    var open = List<Cause>()
    for at, cause in causes[key] {
      if page.rulings[at] is none { open.push(cause) }
    }

    ranked.push(RankedPage { key, causes: causes[key], open })
  }

  ranked.sort_by_int(page => -page.score())
  ranked
}

// What can be told from the difference alone.
fn own_cause(what: What) -> Cause {
  match what {
    :omission(_) => :skipped
    :shift(_) => :shifted
    :cell(cell) if cell.has_slid => :shifted
    :cell(cell) if compare(cell.first, cell.second) is :unreadable => :handwriting
    :cell(_) => :misread
  }
}
