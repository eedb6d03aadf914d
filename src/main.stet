// census-watch FOLDER
//
// Watches an archive's two typed copies of each census page, until the user quits.
import cli
import io
import json
import screen_io { ScreenIo }
import terminal
import extra/term_ui as ui
import ./app { App }
import ./archive { Archive }
import ./view

// Compares the two typed copies of each census page in FOLDER/volunteers, as the files grow.
data Options { folder: cli.File }

Options is cli.Cli { folder as "FOLDER" }

// How long the program has to finish after a signal such as SIGTERM.
const time_to_stop = 5s

// Takes over the terminal, runs the view until it ends, and then puts the terminal back.
fn run_on_screen(edit app: App) -> ui.Ending {
  (ending, received) = terminal.full_screen(time_to_stop, screen => with ScreenIo = screen.io() {
    ui.run(
      edit app,
      ui.Options { uses_alt: false },
      (edit draft, edit provider) => with ui.View = edit provider { view.show(edit draft) },
    )
  })

  // If a signal stopped the program, it exits by that signal once main has returned.
  if received is some(signal) { Signals.exit_with_signal(signal) }
  ending
}

fn main() -> u8 {
  options = cli.read<Options>("census-watch") catch e { return cli.report(e) }
  archive = Archive.open(options.folder.path()) catch e {
    return match e {
      io.Error(reason) => io.report(1, "census-watch: can't read the archive: {reason}")
      json.Error(reason) => io.report(1, "census-watch: review/decisions.json is damaged: {reason}")
    }
  }

  var app = App { archive }
  ending = run_on_screen(edit app) catch e {
    return io.report(1, "census-watch: can't use the terminal: {e}")
  }

  match ending {
    :quit => 0
    :interrupted => 130  // as a shell reports Ctrl-C
  }
}
