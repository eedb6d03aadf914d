// Makes a volunteer's practice list, from the errors that have been charged to them.
import ./difference { Cell, Side }
import ./entry { Entry }
import ./letters
import ./page { Page }
import ./ruling { Ruling }

const max_lessons = 5
const max_examples = 3

pub data Lesson { advice: Text, count: Size, examples: List<Text> }

data Mistake { advice: Text, example: Text }

// Returns the commonest first.
pub fn lessons(pages: Map<Text, Page>, volunteer: Str) -> List<Lesson> {
  claim result.size <= 5

  var found = mistakes(pages, volunteer)
    .group_by(mistake => mistake.advice)
    .map((advice, alike) => Lesson {
      advice,
      count: alike.size,
      examples: alike.first_items(max_examples).map(mistake => mistake.example),
    })

  found.sort_by(lesson => -lesson.count)
  found.truncate(max_lessons)
  found
}

fn mistakes(pages: Map<Text, Page>, volunteer: Str) -> List<Mistake> {
  claim if every _, page in pages { page.rulings.all(ruling => ruling is none) } {
    result.is_empty()
  }

  var found = List<Mistake>()
  for _, page in pages {
    side = page.side_of(volunteer) else continue
    for at, settled in page.rulings {
      if settled is some(ruling) and page.is_charged(at, side) {
        found.push(describe(page, at, ruling, side))
      }
    }
  }

  found
}

fn describe(page: Page, at: Size, ruling: Ruling, side: Side) -> Mistake {
  found = page.difference(at)
  place = "{page.name()}, line {found.line + 1}"
  match found.what {
    :omission(missing) if missing == side => Mistake {
      advice: "Check that no row is skipped",
      example: place,
    }
    :omission(_) => Mistake { advice: "Check that no row is added or typed twice", example: place }
    :shift(span) => Mistake {
      advice: "Keep each value in its own column",
      example: "{place}, from {page.column_name(span.start)}",
    }
    :cell(cell) => {
      (typed, right) = (cell.entry(side), ruling.entry_for(cell))
      column = page.column_of(at)
      Mistake {
        advice: cell_advice(cell, column, typed, right),
        example: "{place}, {column}: you typed \"{typed.label()}\" for \"{right.meaning().text}\"",
      }
    }
  }
}

fn cell_advice(cell: Cell, column: Str, typed: Entry, right: Entry) -> Text {
  if cell.has_slid { return "Keep the {column} column level with its rows" }
  confusion = if cell.has_ditto() { none } else { letters.confused(typed, right) }
  (wrong, meant) = confusion else return "Reread the {column} column"
  "Watch for \"{meant}\" typed as \"{wrong}\""
}

pub fn sheet(volunteer: Str, list: [Lesson]) -> Text {
  var text = "Practice list for {volunteer}\n"
  if list.is_empty() {
    text.add("\nNothing to practice: there are no settled errors.\n")
  }

  for at, lesson in list {
    text.add("\n{at + 1}. {lesson.advice} ({lesson.count.with_noun("time", "times")})\n")
    for example in lesson.examples { text.add("   {example}\n") }
  }

  text
}
