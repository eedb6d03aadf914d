// Pairs up the volunteers' copies of each page, and puts the coordinator's rulings beside them.
import ./bookmark { Bookmark }
import ./comparison { Comparison }
import ./decisions { Decisions, Pairing }
import ./difference { Cell, Difference, Side }
import ./ditto { Fate, Fates }
import ./ruling { Ruling }
import ./transcript { PageCopy, Transcript }
import ./entry { Entry, compare }

// The transcripts go by their volunteers' names.
pub type Transcripts = Map<Text, Frozen<Transcript>>

pub data Page {
  pairing: Pairing,
  columns: List<Text>,
  comparison: Frozen<Comparison>,
  rulings: List<Ruling?>,  // One for each of the comparison's differences.
}

// The rulings on skipped rows say how the dittos below them read, and so what else is a difference.
pub fn Page.new(
  pairing: Pairing,
  columns: [Text],
  compared: Frozen<Comparison>,
  decided: Decisions,
) -> Page {
  claim result.follows(decided) and result.pairing == pairing
  claim result.comparison.first == compared.first and result.comparison.second == compared.second
  claim result.comparison.lines == compared.lines

  page = with_rulings(pairing, columns, compared, decided)
  fates = page.fates()
  if fates == compared.resolved.fates { return page }

  with_rulings(pairing, columns, Frozen.of(compared.with_fates(fates)), decided)
}

fn with_rulings(
  pairing: Pairing,
  columns: [Text],
  compared: Frozen<Comparison>,
  decided: Decisions,
) -> Page {
  claim result.follows(decided)

  rulings = decided.rulings(pairing, compared.snapshot, compared.differences)
  Page { pairing, columns, comparison: compared, rulings }
}

fn Page.fates(self) -> (Fates, Fates) {
  var first = Fates(), second = Fates()
  for at, found in @comparison.differences {
    :missing(skipper, row) = @comparison.lines[found.line] else continue
    fate: Fate = match @rulings[at] {
      some(:right(side)) if side == skipper => :ruled_out
      none | some(:right(_)) => continue
      some(:illegible | :reading(_)) => :illegible
    }

    if skipper is :first { second[row] = fate } else { first[row] = fate }
  }

  (first, second)
}

// Each difference has the ruling that was made about it, or else none.
pub spec fn Page.follows(self, decided: Decisions) -> Bool {
  decided.shows_each(@pairing, @comparison.snapshot, @comparison.differences, @rulings)
}

spec fn Page.is_from(self, transcripts: Transcripts) -> Bool {
  transcripts.get(@pairing.first) is some(first)
    and transcripts.get(@pairing.second) is some(second)
    and first.pages.get(@pairing.page) == @comparison.first
    and second.pages.get(@pairing.page) == @comparison.second
}

pub fn Page.name(self) -> Str { @comparison.first.name }

pub fn Page.volunteer(self, side: Side) -> Str {
  if side is :first { @pairing.first } else { @pairing.second }
}

pub fn Page.side_of(self, volunteer: Str) -> Side? {
  Side.all.first_where(side => @volunteer(side) == volunteer)
}

pub fn Page.column_name(self, column: Size) -> Text { @columns.get(column) else "(extra)" }

pub fn Page.difference(self, at: Size) -> read Difference { @comparison.differences[at] }

pub fn Page.open_count(self) -> Size { @rulings.count(ruling => ruling is none) }

// A moved value goes by the first copy's column, unless its shift is settled for the second.
pub fn Page.column_of(self, at: Size) -> Text {
  what = @difference(at).what
  if what is :cell(Cell { moved_to: some(column), .. }) {
    its_shift = @comparison.differences[..at].find_last_where(found => found.what is :shift(_))
      else panic("a moved value is listed after its shift")
    if @rulings[its_shift] == :right(:second) { return @column_name(column) }
  }

  @column_name(what.first_column())
}

pub fn Page.bookmark(self, at: Size) -> Bookmark {
  Bookmark { snapshot: @comparison.snapshot, spot: @difference(at).spot }
}

pub fn Page.is_charged(self, difference: Size, side: Side) -> Bool {
  claim if @rulings[difference] is none { not result }

  // Nor is it ever charged to the one who was right.
  claim if @rulings[difference] == :right(side) { not result }
  claim if @rulings[difference] is some(:reading(text))
      and @difference(difference).what is :cell(cell) {
    if cell.entry(side).meaning().key == Entry(text).key { not result }
  }

  // A volunteer whose row or readable entry is ruled against is charged, unless that's a ditto
  // for a row that they skipped.
  claim if @rulings[difference] == :right(side.other()) {
    result
      or (@difference(difference).what is :cell(cell)
        and (compare(cell.first, cell.second) is not :different
          or cell.entry(side).borrowed is not none))
  }

  // Nobody is charged for a cell that they marked or that their mark covers, whatever the ruling.
  claim if @difference(difference).what is :cell(cell) {
    if @comparison.is_marked(@difference(difference).line, side, cell) { not result }
  }

  ruling.is_charged(side, @difference(difference).what, @rulings[difference])
}

pub data SingleCopy { page: Text, volunteer: Text }

pub data TypedPage { name: Text, copies: Size }

pub data Paired {
  typed: Map<Text, TypedPage> = Map(),  // Every page, whether or not it's compared.
  pages: Map<Text, Page> = Map(),
  waiting: List<SingleCopy> = [],
  problems: List<Text> = [],
}

// A page whose copies are the same as in `earlier` isn't lined up again.
pub fn pair_up(transcripts: Transcripts, decided: Decisions, earlier: Paired) -> Paired {
  claim every _, page in result.pages { page.follows(decided) }

  // Each side of a page is its own volunteer's copy as it is now, or the wrong one could be
  // charged.
  claim every _, page in result.pages { page.is_from(transcripts) }

  var typists = Map<Text, List<Text>>()
  for volunteer, file in transcripts {
    for key, _ in file.pages { typists.get_or_insert(key, []).push(volunteer) }
  }

  var paired = Paired {}
  for key in typists.keys().sorted() {
    // Without this, the first claim is proved only by a long search.
    invariant every _, page in paired.pages { page.follows(decided) }

    volunteers = typists[key].sorted()
    name = transcripts[volunteers[0]].pages[key].name
    paired.typed[key] = TypedPage { name, copies: volunteers.size }
    pairing = choose_pair(key, volunteers, transcripts, decided) else {
      paired.waiting.push(SingleCopy { page: name, volunteer: volunteers[0] })
      continue
    }

    both = "{pairing.first} and {pairing.second}"
    if volunteers.size > 2 {
      paired.problems.push("{name} was typed by {volunteers.join(", ")}. Only {both} are compared.")
    }

    first = transcripts[pairing.first]
    second = transcripts[pairing.second]
    if first.columns != second.columns {
      paired.problems.push_unique("{both} have different headers, so their pages aren't compared.")
      continue
    }

    compared = reuse_or_compare(first.pages[key], second.pages[key], earlier.pages.get(key))
    paired.pages[key] = Page(pairing, first.columns, compared, decided)
  }

  paired
}

// Of more than two copies, a pair that has rulings stays together. Otherwise it's the longest two
// that share a header, so that a row with a mistyped page name doesn't displace a real copy.
fn choose_pair(
  key: Str,
  volunteers: [Text],
  transcripts: Transcripts,
  decided: Decisions,
) -> Pairing? {
  claim if result is some(pair) { pair.page == key }

  var pairs = List<Pairing>()
  for at, first in volunteers {
    for second in volunteers[at + 1..] { pairs.push(Pairing { page: key, first, second }) }
  }

  pairs.max_by(pair => {
    (first, second) = (transcripts[pair.first], transcripts[pair.second])
    rows = first.pages[key].rows.size + second.pages[key].rows.size
    (decided.has_rulings(pair), first.columns == second.columns, rows)
  })
}

fn reuse_or_compare(
  first: Frozen<PageCopy>,
  second: Frozen<PageCopy>,
  earlier: read Page?,
) -> Frozen<Comparison> {
  claim result.first == first and result.second == second

  if earlier is some(page) and page.comparison.first == first and page.comparison.second == second {
    return page.comparison
  }

  Frozen.of(Comparison(first, second))
}
