// The state of the interface, and the actions that reach the archive.
import ./archive { Archive }
import ./cursor { Cursor }
import ./difference { Subject }
import ./pattern { Topic }

// Whose differences are open.
pub type Scope = page(key: Text) | pattern(Topic)

pub data App {
  archive: Archive,
  page: Cursor<Text> = Cursor {},
  scope: Scope? = none,
  difference: Cursor<(Text, Subject)> = Cursor {},
  // Why the folder can't be read, if it can't. The screen then shows what it held before.
  outage: Text? = none,
}

pub fn App.refresh(edit self) {
  @outage = none
  @archive.refresh() catch e { @outage = "Not up to date: {e}" }
}

pub fn App.open(edit self, scope: Scope) {
  @scope = scope
  @difference = Cursor {}
}
