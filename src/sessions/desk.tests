// The tests in this folder press keys in the whole interface, with a fake disk and no terminal.
// This file has what they share.
import io
import system { FakeDisk }
import extra/term_ui as ui
import /src/app { App }
import /src/archive { Archive }
import /src/fixtures { header, household, mary, page_text, tom }
import /src/view

pub const up = "\x1b[A"
pub const down = "\x1b[B"
pub const escape = "\x1b"

pub const ada_file = "census/volunteers/ada.csv"
pub const ben_file = "census/volunteers/ben.csv"
pub const decisions_file = "census/review/decisions.json"

const hall_columns = "surname,name,relation,sex,age,occupation,birthplace"
pub const agreed_header = "page,{hall_columns},basis\n"

// Each test begins with this disk. On P2, Ben skips Samuel, and types three n's for u's. On P1,
// neither can read an age.
pub fn small_archive() -> FakeDisk {
  first = "P1,Hall,Ann,Wife,?,,Kent\nP1,Hall,Tom,Son,9,,Kent\n"
  misread = page_text("P2", household[..2] + household[3..])
    .replace("Bunce", "Bnnce")
    .replace("Susan", "Snsan")
  var disk = FakeDisk.new()
  disk.files["census/pages.csv"] = copy "page,hand\nP1,Moss\nP2,Reed\n".bytes
  disk.files[ada_file] = concat([header, first, page_text("P2", household)])
  disk.files[ben_file] = concat([header, misread, first])
  disk
}

// Replaces the volunteers' files with Ada's and Ben's finished copies of the page p1.
pub fn write_copies(ada: [Text], ben: [Text], columns: Str = hall_columns) {
  io.save(ada_file, "page,{columns}\n{page_text("p1", ada)}")
  io.save(ben_file, "page,{columns}\n{page_text("p1", ben)}")
}

pub fn retype(volunteer: Str, rows: [Text]) {
  path: Path = "census/volunteers/{volunteer}.csv"
  io.save(path, "{io.read_text(path).lines()[0]}\n{page_text("p1", rows)}")
}

pub fn write_decisions(saved: Str) {
  io.make_folders("census/review")
  io.save(decisions_file, saved)
}

// One coordinator's run of the program.
pub data Desk { app: App, session: ui.Session, selected: Text = "" }

// Starts on the files as they are.
pub fn Desk.new(size: (Int, Int) = (80, 24)) -> Desk {
  Desk { app: App { archive: Archive.open("census") }, session: ui.Session.new(size) }
}

// Starts on these copies of the page p1.
pub fn desk_for(
  ada: [Text],
  ben: [Text],
  columns: Str = hall_columns,
  is_ben_finished: Bool = true,
) -> Desk {
  write_copies(ada, ben, columns)
  if not is_ben_finished {
    io.save(ben_file, io.read_text(ben_file).trim_suffix("p1,[end]\n"))
  }

  Desk()
}

// Returns the screen after these keys, with each run of spaces as one.
pub fn Desk.press(edit self, keys: Str) -> Text {
  @session.send_keys(keys, uses_alt: false)
  frame = @session.render((edit provider) => with ui.View = edit provider { view.show(edit @app) })
  @selected = squeezed(ui.highlighted_text(frame))
  squeezed(frame.text())
}

fn squeezed(text: Str) -> Text {
  text.lines().map(line => line.words().list().join(" ")).join("\n")
}

// Returns the screen a second later, when the files have been checked.
pub fn Desk.wait(edit self) -> Text {
  _ = @press("")
  @session.advance(1s)
  @press("")
}

// Says how many differences each line has of each cause.
pub fn Desk.causes(self) -> Text {
  report = @app.archive.report
  var counts = Map<Text, Int>()
  for at, found in report.page("p1").comparison.differences {
    counts.increment("{report.ranked[0].causes[at].name} on {found.line + 1}")
  }

  counts.map((kind, count) => "{count} {kind}").join(", ")
}

pub fn Desk.need(self) -> Int { @app.archive.report.ranked[0].score() }

// Returns Ada's charges, and then Ben's.
pub fn Desk.charges(self) -> List<Size> {
  ["ada", "ben"].map(name => @app.archive.report.agreement.by_volunteer[name].charged)
}

// Returns the examples from line 2 in the list that's saved for this volunteer.
pub fn Desk.examples(self, volunteer: Str) -> List<Text> {
  @app.archive.save_practice(volunteer)
  list = io.read_text("census/review/practice/{volunteer}.txt")
  list.lines().filter_map(line => Text(try line.strip_prefix("   p1, line 2, ")))
}

// Presses these keys among the page's differences, and returns the files that w then saves.
pub fn Desk.settle_and_save(edit self, keys: Str) -> List<Text> {
  _ = @press("\r{keys}{escape}")
  expect @press("w").contains("Saved in review")
  saved_files()
}

pub fn saved_files() -> List<Text> {
  ["status", "agreed"].map(name => io.read_text("census/review/{name}.csv"))
}

// What's saved for an archive with only the page p1.
pub fn files_for(status: Str, rows: [Text] = []) -> List<Text> {
  ["page,status\np1,{status}\n", agreed_header + rows.map(row => "p1,{row}\n").join("")]
}

// The family's agreed rows, with this line for Ann.
pub fn around(line: Str) -> List<Text> { ["{mary},agreed", Text(line), "{tom},agreed"] }

pub fn illegible(count: Size) -> Text { "[illegible],".repeat(count) }
