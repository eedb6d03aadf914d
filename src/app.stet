// The state of the interface, and the actions that reach the archive.
import io
import json
import ./archive { Archive, Refusal }
import ./bookmark { Bookmark, Moves }
import ./cursor { Cursor }
import ./decisions { Change, Pairing }
import ./naming { Subject }
import ./pattern { Topic }
import ./report { Report }

pub table Tab | title: Str {
  pages       | "Pages"
  agreement   | "Agreement"
  patterns    | "Patterns"
  volunteers  | "Volunteers"
  files       | "Files"
}

// Whose differences are open.
pub type Scope = page(key: Text) | pattern(Topic)

// A third reading that's being typed. It names its difference, since the list may change meanwhile.
pub data Draft { pairing: Pairing, bookmark: Bookmark, title: Text, text: Text = "" }

pub type Notice = done(Text) | failed(Text)

pub data App {
  archive: Archive,
  tab: Tab = :pages,
  page: Cursor<Text> = Cursor {},
  pattern: Cursor<Topic> = Cursor {},
  volunteer: Cursor<Text> = Cursor {},
  scope: Scope? = none,
  difference: Cursor<(Text, Subject)> = Cursor {},
  draft: Draft? = none,
  notice: Notice? = none,
  // Why the folder can't be read, if it can't. The screen then shows what it held before.
  outage: Text? = none,
}

pub fn App.refresh(edit self) {
  before = copy @archive.report
  @outage = none
  @archive.refresh() catch e { @outage = "Not up to date: {e}" }
  if @difference.key is some(selected) {
    @difference.key = find_again(selected, before.value, @archive.report.value)
  }
}

// A difference's subject may pass to another line that reads the same, but the selection mustn't.
fn find_again(selected: (Text, Subject), before: Report, after: Report) -> (Text, Subject)? {
  (key, subject) = selected
  then = (try before.paired.pages.get(key)).comparison
  now = (try after.paired.pages.get(key)).comparison
  spot = (try then.differences.first_where(found => found.spot.subject == subject)).spot
  moves = Moves(then.snapshot, now.snapshot)
  (key, (try now.differences.first_where(found => moves.lead(spot, found.spot))).spot.subject)
}

pub fn App.open(edit self, scope: Scope) {
  @scope = scope
  @difference = Cursor {}
}

pub fn App.decide(edit self, change: Change) {
  @notice = none
  @archive.decide(change) catch e { @notice = :failed("Not saved: {e}") }
}

pub fn App.save_practice(edit self, volunteers: [Text]) {
  for volunteer in volunteers {
    @archive.save_practice(volunteer) catch e {
      reason = match e {
        io.Error(failure) => "{failure}"
        json.Error(_) => "review/decisions.json is damaged"
      }

      @notice = :failed("Saving stopped at {volunteer}'s list: {reason}")
      return
    }
  }

  saved = if volunteers is [only] { "{only}.txt" } else { "{volunteers.size} lists" }
  @report_saved("Saved {saved} in review/practice.")
}

pub fn App.save_agreed(edit self) {
  @archive.save_agreed() catch e {
    @notice = :failed(match e {
      Refusal(refusal) => "Not saved: {refusal.reason}"
      io.Error(failure) => "Saving stopped: {failure}"
    })

    return
  }

  written = @archive.report.readiness.ready_count()
  held_back = @archive.report.readiness.pages.size - written
  pages = written.with_noun("page", "pages")
  @report_saved("Saved in review: {pages} written, {held_back.with_commas()} held back.")
}

fn App.report_saved(edit self, message: Str) {
  caveat = if @archive.report.problems().is_empty() {
    ""
  } else {
    " Some pages may be left out: see Files."
  }

  @notice = :done("{message}{caveat}")
}
