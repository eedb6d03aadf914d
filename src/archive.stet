// Reads the archive's folder as it changes, and saves the coordinator's work in its review/ folder.
import file_changes { SaveOptions }
import io
import json
import ./decisions { Change, Decisions }
import ./export
import ./hands
import ./legacy
import ./practice
import ./report { Report, Sources }
import ./roster { Roster }
import ./transcript

const hands_file = "pages.csv"
const decisions_file = "review/decisions.json"

// The files that are there, by their paths in the folder. One that can't be looked up has none.
type Stamps = Map<Text, io.Stat?>

pub data Refusal { reason: Text }

pub type Archive {
  folder: Path,
  // A file that couldn't be read is left out of these, so that it's tried again.
  loaded: Stamps = Map(),
  pub readonly report: Frozen<Report> = Frozen.of(Report {}),
}

// Fails if this isn't an archive, or its decisions can't be read.
pub fn Archive.open(folder: Path) -> Archive {
  var archive = Archive { folder }
  _ = archive.read_decisions()
  archive.refresh()
  archive
}

// Rereads the files that have changed. One that's damaged is reported among the problems.
pub fn Archive.refresh(edit self) {
  roster = Roster(io.list_names("{@folder}/volunteers"))
  stamps = @look(roster)
  is_same_roster = roster == @report.sources.roster
  if is_same_roster and stamps == @loaded and @report.sources.unreadable.is_empty() { return }

  var sources = Sources { roster }, loaded = Stamps()
  for name, stamp in stamps {
    @load(name, stamp is not none and @loaded.get(name) == some(stamp), edit sources) catch e {
      sources.unreadable[name] = match e {
        io.Error(failure) => "{failure}"
        json.Error(failure) => "{failure}"
        transcript.Invalid(invalid) => Text(invalid.message)
        hands.Invalid(_) =>
          "it has to be UTF-8, with the column \"page\" first, and a column \"hand\""
      }

      continue
    }

    loaded[name] = stamp
  }

  if is_same_roster and loaded == @loaded and sources.unreadable == @report.sources.unreadable {
    return
  }

  @loaded = loaded
  @report = Frozen.of(@report.updated(sources))
}

fn Archive.look(self, roster: Roster) -> Stamps {
  listed = roster.volunteers.keys().map(name => "volunteers/{name}")
  var stamps = Stamps()
  for name in listed + [hands_file, decisions_file] {
    stamp = io.stat(@path(name)) catch _ {
      stamps[name] = none  // Reading it will say why.
      continue
    }

    // A file that's listed but missing is a link to nothing.
    if stamp is not none or listed.has(name) { stamps[name] = stamp }
  }

  stamps
}

fn Archive.path(self, name: Str) -> Path {
  @folder.inside(name) else panic("a listed name is inside its folder")
}

fn Archive.load(self, name: Str, is_unchanged: Bool, edit sources: Sources) {
  before = @report.sources
  if name.strip_prefix("volunteers/") is some(file) {
    volunteer = copy sources.roster.volunteers[file]
    sources.transcripts[volunteer] = if is_unchanged {
      before.transcripts[volunteer]
    } else {
      Frozen.of(transcript.parse(io.read(@path(name))))
    }
  } else if name == hands_file {
    sources.hands = if is_unchanged { before.hands } else { hands.parse(io.read(@path(name))) }
  } else {
    sources.decided = if is_unchanged { before.decided } else { @read_decisions() }
  }
}

fn Archive.read_decisions(self) -> Decisions {
  saved = io.read(@path(decisions_file)) catch io.Error { reason: :missing, .. } {
    return Decisions {}
  }

  json.decode_saved<Decisions>(saved)
}

// The change is made to what the file holds now, so another coordinator's decisions are kept.
pub fn Archive.decide(edit self, change: Change) {
  claim if succeeds { io.update returned _ } else { identical(@report, old @report) }

  // What's shown afterward comes from the decisions that were written out.
  claim if succeeds {
    last json.encode<Decisions>(value) returned _ and identical(value, @report.sources.decided)
  }

  io.make_folders("{@folder}/review")
  var decided = Decisions {}
  io.update("{@folder}/review/decisions.json", wait: 2s, saved => {
    decided = if saved is some(bytes) { json.decode_saved<Decisions>(bytes) } else { Decisions {} }
    for _, page in @report.paired.pages { legacy.upgrade(page, edit decided) }
    decided.apply(change)
    json.encode(decided).into_bytes()
  })

  @loaded[decisions_file] = none
  sources = Sources { ..copy @report.sources, decided }
  @report = Frozen.of(@report.updated(sources))
}

pub fn Archive.save_practice(self, volunteer: Str) {
  // A list is only ever made from the decisions that the file holds.
  claim before io.save(_, _) {
    last Archive.read_decisions returned saved and saved == @report.sources.decided
  }

  if @read_decisions() != @report.sources.decided { fail io.error(@path(decisions_file), :changed) }

  sheet = practice.sheet(volunteer, practice.lessons(@report.paired.pages, volunteer))
  io.make_folders("{@folder}/review/practice")
  io.save("{@folder}/review/practice/{volunteer}.txt", sheet)
}

pub fn Archive.save_agreed(edit self) {
  // Nothing is saved unless every volunteer's file and the decisions that were shown have been
  // read.
  claim before Archive.write_agreed(archive) {
    Archive.reread returned _
      and archive.report.sources.decided == (old @report).sources.decided
      and every file, _ in archive.report.sources.unreadable { file == hands_file }
  }

  shown = copy @report
  @reread() catch e { fail Refusal { reason: "{e}" } }
  for file, reason in @report.sources.unreadable {
    if file != hands_file { fail Refusal { reason: "{file} can't be read: {reason}" } }
  }

  if @report.sources.decided != shown.sources.decided {
    fail Refusal { reason: "{decisions_file} has changed since it was shown" }
  }

  @write_agreed()
}

// Reads even the files that look the same, since a stamp doesn't show every change.
fn Archive.reread(edit self) {
  for name in @loaded.keys() { @loaded[name] = none }
  @refresh()
}

fn Archive.write_agreed(self) {
  files = [
    ("status.csv", export.status_csv(@report.value)),
    ("agreed.csv", export.agreed_csv(@report.value)),
  ]

  // The two files belong together. So coordinators take turns, and neither file is replaced until
  // both have been written out.
  review = io.Folder.open_or_create("{@folder}/review")
  _turn = review.lock(wait: 2s)
  file_changes.save_many(
    batch => for (name, text) in files {
      batch.stage(review, name, SaveOptions { mode: 0o666 }, add => add(text.bytes))
    }
  )
}
