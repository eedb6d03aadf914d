import ./decisions { Decisions }
import ./difference { Side }
import ./fixtures { halls, transcripts }
import ./page { Page, Paired, pair_up }
import ./ruling { Ruling }

// What a volunteer has typed for one of three lodgers, whose lines read the same.
type Lodger = Int where 0 <= it < 3

table Typed | age: Str {
  right     | "30"
  wrong     | "50"
  other     | "80"
  marked    | "?"
  skipped   | ""
}

// Each volunteer has typed the page's lines up to `reached`.
data Typist { lodgers: [Typed; 3], reached: Size, growth: Int = 0 }

// A row, and the line of the original that it was typed from.
data Source { line: Size, text: Text }

// A layout has an L for each lodger's line.
fn Typist.rows(self, layout: Str) -> List<Source> {
  var rows = List<Source>()
  for line in 0..min(@reached, layout.size) {
    if layout[line] != 'L' {
      rows.push(Source { line, text: halls[line % halls.size] })
      continue
    }

    typed = @lodgers[layout[..line].count("L")]
    if typed is not :skipped {
      rows.push(Source { line, text: "NK,NK,Lodger,M,{typed.age},Sailor,NK" })
    }
  }

  rows
}

// A copy that has both lost a row and gained its twin looks just as if the row had been moved, and
// no program could tell which. So each copy here only gains rows, or only loses them.
fn Typist.change_to(edit self, next: Typist, layout: Str) {
  gain = next.rows(layout).size - @rows(layout).size
  if gain * @growth >= 0 { self = Typist { ..next, growth: @growth + gain } }
}

// A difference as someone who has the original would name it. A copy has one row of it, or none.
data Origin { rows: [List<Source>; 2], column: Size, files: List<List<Source>> }

fn origins(page: Page, files: [List<Source>]) -> List<Origin> {
  page.comparison.differences.map(found => Origin {
    rows: [row_at(files[0], found.spot.first_row), row_at(files[1], found.spot.second_row)],
    column: found.spot.subject.column,
    files,
  })
}

fn row_at(file: [Source], position: Size?) -> List<Source> {
  if position is some(at) { [file[at]] } else { [] }
}

// If one of its rows has gone, a difference lasts while the other faces a new one that's the same.
fn Origin.has_become(self, now: Origin) -> Bool {
  @column == now.column
    and [0, 1].any(side => @rows[side] == now.rows[side] and not @rows[side].is_empty())
    and [0, 1].all(
      side => @rows[side] == now.rows[side]
        or (@rows[side] is [was]
          and now.rows[side] is [row]
          and was.text == row.text
          and not now.files[side].has(was)
          and not @files[side].has(row))
    )
}

fn looked_at(files: [List<Source>], decided: Decisions) -> Page {
  texts = files.map(rows => "p1\n" + rows.map(row => "p1,{row.text}\n").join(""))
  pair_up(transcripts([("ada", texts[0]), ("ben", texts[1])]), decided, Paired {}).pages["p1"]
}

// A decision picks a difference, and says who is right or else reopens it.
type Event = retype(Side, Lodger, Typed) | type_on(Side) | decide(u8, Side?)

fn play(layout: Str, start: [[Typed; 3]; 2], reached: Size, events: [Event]) {
  var typists = start.map(lodgers => Typist { lodgers, reached })
  var decided = Decisions {}, model = List<(Origin, Ruling)>()
  for event in events {
    var next = copy typists
    if event is :retype(side, lodger, typed) { next[Int(side)].lodgers[lodger] = typed }
    if event is :type_on(side) { next[Int(side)].reached += 1 }
    for side in 0..2 { typists[side].change_to(next[side], layout) }
    files = typists.map(typist => typist.rows(layout))
    page = looked_at(files, decided)
    listed = origins(page, files)
    if event is :decide(choice, right) and not listed.is_empty() {
      at = choice % listed.size
      model.retain(made => not made.0.has_become(listed[at]))
      if right is some(side) {
        decided.apply(:settle(page.pairing, page.bookmark(at), :right(side)))
        model.push((listed[at], :right(side)))
      } else {
        decided.apply(:reopen(page.pairing, page.bookmark(at)))
      }
    }

    for at, shown in looked_at(files, decided).rulings {
      about_it = model.filter(made => made.0.has_become(listed[at])).map(made => made.1)
      expect shown == if Set.of(about_it).size == 1 { about_it.first() } else { none }
    }
  }
}

test "rulings stay with their lines as twins are retyped, skipped and put back" (
  start: [[Typed; 3]; 2],
  is_growing: Bool,
  events: List<Event>,
) {
  play(".L.L.L", start, if is_growing { 2 } else { 6 }, events)
}

// The files can't show which of two neighbors that read the same was skipped.
type Present = Typed where it is not :skipped

test "a ruling stays with its line however twins that are neighbors are retyped" (
  ada: [Present; 3],
  ben: [Present; 3],
  after: List<(Side, Lodger, Present)>,
  ruled: u8,
) {
  start: [[Typed; 3]; 2] = [[ada[0], ada[1], ada[2]], [ben[0], ben[1], ben[2]]]
  retyping = after.map(((side, lodger, typed)) => Event.retype(side, lodger, typed))
  play(each(".LLL.", "LLL"), start, 5, [Event.decide(ruled, :first)] + retyping)
}

fn sources(rows: [Str]) -> List<Source> { rows.map(text => Source { line: 0, text }) }

test "a ruling stays with one copy's row, if the other's gives way to one that reads the same" {
  (right, wrong) = ("NK,NK,Lodger,M,30", "NK,NK,Lodger,M,50")
  ada = sources([halls[0], halls[2], right])
  early = looked_at([ada, sources([halls[0], wrong])], Decisions {})
  var decided = Decisions {}
  decided.apply(:settle(early.pairing, early.bookmark(1), :right(:first)))
  later = looked_at([ada, sources([halls[0], right, halls[2], wrong])], decided)
  expect later.rulings == [none, :right(:first)]
}

test "a ruling on one of two added rows that read the same goes when either is taken out" {
  (ben, extra) = (sources([halls[0], halls[1]]), "NK,NK,Lodger")
  page = looked_at([sources([halls[0], extra, extra, halls[1]]), ben], Decisions {})
  var decided = Decisions {}
  decided.apply(:settle(page.pairing, page.bookmark(each(0, 1)), :right(:second)))
  expect looked_at([sources([halls[0], extra, halls[1]]), ben], decided).rulings == [none]
}

// A copy of a page with three lodgers, whose first is typed correctly.
fn with_lodgers(middle: Typed, last: Typed) -> List<Source> {
  Typist { lodgers: [:right, middle, last], reached: 6 }.rows(".L.L.L")
}

test "a ruling on a last line that's taken out doesn't pass to a twin that's put back above" {
  ended = with_lodgers(:skipped, :skipped) + sources(["[end]"])
  (ada, ben, ben_later) = each(
    (with_lodgers(:other, :other), with_lodgers(:skipped, :right), with_lodgers(:right, :skipped)),
    (with_lodgers(:skipped, :other), with_lodgers(:right, :wrong), with_lodgers(:wrong, :other)),
    (with_lodgers(:skipped, :other), ended, ended),
  )
  page = looked_at([ada, ben], Decisions {})
  var decided = Decisions {}
  decided.apply(:settle(page.pairing, page.bookmark(page.rulings.size - 1), :right(:first)))
  later = looked_at([with_lodgers(:other, :skipped), ben_later], decided)
  expect not later.rulings.is_empty() and later.rulings.all(ruling => ruling is none)
}
