// The recurring confusions and shifts, which the coordinator can acknowledge.
import extra/term_ui as ui
import /src/app { App }
import /src/pattern { Pattern }
import /src/report { Report }
import ./widgets { number_column }

const columns = [
  ui.TableColumn { title: "Pattern", width: :weighted(3) },
  number_column("Cases"),
  number_column("Pages"),
  ui.TableColumn { title: "Likely cause", width: :weighted(2) },
  ui.TableColumn { title: "Status", width: :fixed(12) },
]

pub fn show(edit app: App, report: Report) {
  patterns = report.patterns
  if patterns.is_empty() {
    return widgets.placeholder("No shifts or recurring confusions so far.")
  }

  app.pattern.follow(patterns.size, at => patterns[at].topic, selected => list(report, selected))
  chosen = patterns[app.pattern.position]
  if ui.is_pressed(:enter, help: "cases") { app.open(:pattern(chosen.topic)) }
  if report.new_cases(chosen) > 0 {
    if ui.is_pressed(:char('a'), help: "acknowledge") {
      app.decide(:acknowledge(chosen.topic, chosen.counts()))
    }
  } else if ui.is_pressed(:char('u'), help: "mark as new") {
    app.decide(:unacknowledge(chosen.topic))
  }
}

fn list(report: Report, selected: Size) -> Size {
  ui.table_list("patterns", columns, report.patterns.size, selected, (row, column) => {
    pattern = report.patterns[row]
    match column {
      0 => ui.label(pattern.topic.title())
      1 => widgets.count(pattern.places.size)
      2 => widgets.count(pattern.counts().size)
      3 => ui.label(if pattern.hand is some(hand) { "hand of {hand}" } else { "typing slip" })
      else => status(report.new_cases(pattern))
    }
  })
}

fn status(new_cases: Int) {
  if new_cases == 0 { return ui.label("acknowledged", style: widgets.dim) }
  ui.label("{new_cases} new", style: widgets.doubtful)
}
