// The screens' own tests are in sessions/.
import io
import ./archive { Archive }
import ./sessions/desk { Desk, ada_file, ben_file, small_archive }

with Fs, Disk, FileInfo, FileControl = small_archive()

test "it says so while the folder can't be read" {
  var desk = Desk()
  io.rename("census/volunteers", "census/moved")
  expect desk.wait().contains("Not up to date")

  io.rename("census/moved", "census/volunteers")
  expect not desk.wait().contains("Not up to date")
}

type Action = use(event: u8) | cut_file(lines: u8)

test "any keys work on a screen of any size, while a file changes" (
  columns: u8,
  rows: u8,
  actions: List<Action>,
) {
  whole = io.read_text(ben_file)
  var written = whole
  ada = io.read_text(ada_file)
  var desk = Desk((Int(columns), Int(rows) / 4))
  _ = desk.press("")
  for action in actions {
    match action {
      :use(choice) => {
        events = desk.session.active_events().filter(event => event is not :key(:char('q'), _))
        desk.session.send_event(events[choice % events.size])
      }
      :cut_file(lines) => {
        written = whole.lines().first_items(lines % 12).join("\n") + "\n"
        io.save(ben_file, written)
      }
    }

    _ = desk.wait()
  }

  expect desk.app.archive.report.paired == Archive.open("census").report.paired
  expect io.read_text(ben_file) == written and io.read_text(ada_file) == ada
}
