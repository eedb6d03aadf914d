// The state of the interface, and the actions that reach the archive.
import ./archive { Archive }
import ./cursor { Cursor }

pub data App {
  archive: Archive,
  page: Cursor<Text> = Cursor {},
  // Why the folder can't be read, if it can't. The screen then shows what it held before.
  outage: Text? = none,
}

pub fn App.refresh(edit self) {
  @outage = none
  @archive.refresh() catch e { @outage = "Not up to date: {e}" }
}
