// Short ways to write test data.
import ./decisions { Decisions }
import ./difference { Difference }
import ./entry { Entry, Row }
import ./page { Page, Paired, Transcripts, pair_up }
import ./ruling { Ruling }
import ./transcript { PageCopy }

pub fn row(line: Str) -> Row { line.split(',').map(cell => Entry(cell)) }

pub fn page_copy(lines: [Text], is_finished: Bool = true) -> Frozen<PageCopy> {
  Frozen.of(PageCopy { name: "p1", rows: lines.map(line => row(line)), is_finished })
}

// Neighbors on this page are much alike, as they are in a real household.
pub const household: List<Text> = [
  "Turner,John,Head,41,Miner,Kent",
  "Turner,Hannah,Wife,38,,Kent",
  "Turner,Samuel,Son,12,Scholar,Kent",
  "Turner,Daniel,Son,12,Scholar,Kent",
  "Turner,Susan,Daughter,7,Scholar,Kent",
  "Bunce,Edward,Head,67,Carter,Devon",
  "Bunce,Louisa,Wife,61,Laundress,Essex",
]

pub const header = "page,surname,name,relation,age,job,born\n"

// Returns a finished page's lines, as they are in a volunteer's file.
pub fn page_text(name: Str, rows: [Text]) -> Text {
  rows.map(line => "{name},{line}\n").join("") + "{name},[end]\n"
}

// Each file is given as a volunteer's name and the lines below the header.
pub fn transcripts(files: [(Str, Str)]) -> Transcripts {
  Map.of(files, ((name, lines)) => (Text(name), Frozen.of(transcript.parse(header + lines))))
}

// Pairs up these files, and gives every difference the same ruling.
pub fn pages_of(files: [(Str, Str)], ruling: Ruling? = none) -> Map<Text, Page> {
  var pages = pair_up(transcripts(files), Decisions {}, Paired {}).pages
  given = ruling else return pages
  for key in pages.keys() { pages[key] = settled_page(pages[key], (_, _) => given) }
  pages
}

// Pairs up Ada's and Ben's finished copies of one page. A row of "" is skipped.
pub fn page_of(ada: [Text], ben: [Text], ruling: Ruling? = none) -> Page {
  pages_of([("ada", page_text("p1", ada)), ("ben", page_text("p1", ben))], ruling)["p1"]
}

// Settles a page from the top down, since a ruling on a skipped row can open cells below it.
pub fn settled_page(open: Page, choose: fn(Size, Difference) -> Ruling) -> Page {
  var page = open, decided = Decisions {}, at: Size = 0
  while at < page.rulings.size {
    decided.apply(:settle(page.pairing, page.bookmark(at), choose(at, page.difference(at))))
    page = Page(page.pairing, page.columns, page.comparison, decided)
    at += 1
  }

  page
}

// Left alone, two copies of these have 41 confirmed cells. Ann and Jane differ in only two.
pub const halls: List<Text> = [
  "Hall,John,Head,M,40,Miner,Kent",
  "Hall,Mary,Wife,F,38,,Kent",
  "Hall,Ann,Daur,F,9,Scholar,Kent",
  "Hall,Jane,Daur,F,7,Scholar,Kent",
  "Hall,Tom,Son,M,5,Scholar,Kent",
  "Dunn,Hugh,Head,M,60,Groom,Devon",
]

// Each change is a name and what's typed for that person's row, which is "" if it's skipped.
pub fn halls_with(changes: [(Str, Str)]) -> List<Text> {
  halls
    .map(line => Text(changes.first_where(change => line.contains(",{change.0},"))?.1 else line))
    .filter(line => not line.is_empty())
}

pub const mary = halls[1]
pub const ann = halls[2]
pub const tom = halls[4]
pub const family: List<Text> = [mary, ann, tom]

// The family's page, with this typed for Ann.
pub fn family_with(line: Str) -> List<Text> { [mary, Text(line), tom] }

// The family's page, with these three surnames.
pub fn with_surnames(surnames: Str) -> List<Text> {
  cells = surnames.split(',').list()
  List.filled_by(3, at => family[at].replace("Hall", cells[at]))
}

// The page has a nameless lodger of each of these ages, on lines 2, 4 and so on.
pub fn lodgers(ages: [Int]) -> List<Text> {
  var rows = List<Text>()
  for at, age in ages { rows += [halls[at], "NK,NK,Lodger,M,{age},Sailor,NK"] }
  rows
}
